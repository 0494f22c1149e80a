// When the episode or the pick changes, everyone glides to their new place.
import ../rules/drawing { Placement }

const glide_ms = 700.0

pub helper glide_to(goal: Placement) {
  pub var drawn = goal

  task glide {
    restart on goal

    if Window.matches_media("(prefers-reduced-motion: reduce)") { @drawn = goal }
    start = copy @drawn
    began = await Window.next_frame()
    while @drawn != goal {
      left = max(1.0 - (await Window.next_frame() - began) / glide_ms, 0.0)
      @drawn = start.toward(goal, 1.0 - left * left * left)
    }
  }
}
