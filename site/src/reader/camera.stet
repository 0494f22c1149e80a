// Points the picture at the whole web or at a close-up, and glides there when that changes.
import ../rules/drawing { Lettering, Placement }
import ../rules/framing { Framing }
import ../rules/name_tags { sides_for }
import ../rules/point { Point }
import ./viewport { follow_the_window }
import ./visit

const glide_ms = 700.0

// `zoom` gives how many times the visitor has enlarged the picture. If it were a number, each step
// of a zoom would be a new argument, and all of the picture would be drawn again.
pub helper camera(zoom: fn() -> F64) {
  var wants_whole = false

  live window = follow_the_window()
  live screen = @window.viewport.screen
  live whole = Placement(visit.web, visit.layout, @screen)
  live lit_names = visit.lit_people.map(position => visit.web.people[position].name)

  pub live is_close_up = not @lit_names.is_empty() and not @wants_whole

  live framing = if @is_close_up {
    Framing.close_up(@whole, @lit_names, @window.viewport)
  } else {
    Framing { placement: @whole }
  }

  live goal = @framing.placement

  pub var drawn = @goal

  pub live lettering = Lettering(@screen)

  pub live sides =
    sides_for(visit.web, visit.lit_people, visit.lit_links, @goal, @lettering, @framing.hidden)

  // Zooming in uses up the boost first, so that names in a crowd move apart.
  pub live boost = max(@drawn.boost / zoom(), 1.0)

  task close_in {
    restart on visit.asked_name, visit.asked_goal

    @wants_whole = false
  }

  task glide {
    restart on @goal

    if Window.matches_media("(prefers-reduced-motion: reduce)") { @drawn = @goal }
    start = copy @drawn
    began = await Window.next_frame()
    while @drawn != @goal {
      left = max(1.0 - (await Window.next_frame() - began) / glide_ms, 0.0)
      @drawn = start.toward(@goal, 1.0 - left * left * left)
    }
  }

  // Leaves a close-up until the next pick.
  pub fn show_all() { @wants_whole = true }

  pub fn spot(name: Str) -> Point {
    @drawn.spots.get(name) else @goal.spots.get(name) else Point {}
  }
}
