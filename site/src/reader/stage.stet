// The picture of the web. When the episode changes, everyone glides to their new place.
import extra/zoomable { Zoomable }
import ../portrait { emblem_of, hue_of }
import ../rules/drawing { Curve, Placement, Thread, label_lines, threads_of }
import ../rules/entries { Bond, Character }
import ../rules/point { Point }
import ../rules/web { Person }
import ./visit

const glide_ms = 700.0
const narrow_screen = "(max-width: 600px)"

pub view Stage() {
  var is_upright = Window.matches_media(narrow_screen)
  live goal = Placement(visit.web, visit.layout, @is_upright)
  var drawn = @goal
  live threads = threads_of(visit.web)

  task follow_the_window {
    loop {
      await Window.wait_for(["resize"])
      @is_upright = Window.matches_media(narrow_screen)
    }
  }

  task glide {
    restart on @goal

    if Window.matches_media("(prefers-reduced-motion: reduce)") { @drawn = @goal }
    start = copy @drawn
    began = await Window.next_frame()
    while @drawn != @goal {
      left = max(1.0 - (await Window.next_frame() - began) / glide_ms, 0.0)
      @drawn = start.toward(@goal, 1.0 - left * left * left)
    }
  }

  fn spot(name: Str) -> Point {
    @drawn.spots.get(name) else @goal.spots.get(name) else Point {}
  }

  fn curve(thread: Thread) -> Curve {
    Curve(spot(thread.link.relationship.from), spot(thread.link.relationship.to), thread.bend)
  }

  <section class="stage dark" aria-label="The web">
    <Zoomable label="Web of characters" fills={true} wheel_zooms={true}>
      corner = @drawn.corner()
      <svg class="web" viewBox="{corner.x} {corner.y} {@drawn.size.x} {@drawn.size.y}">
        for i, thread in @threads key i { <Line thread={thread} curve={curve(thread)}/> }
        for (position, face) in visit.web.faces() key face.name {
          <Token person={visit.web.people[position]} face={face} at={spot(face.name)}/>
        }
      </svg>
    </Zoomable>
    <Legend/>
  </section>
}

view Line(thread: Thread, curve: Curve) {
  Curve { start, control, end, .. } = curve

  <path
    class="thread"
    data-bond={thread.link.relationship.bond}
    d="M {start.x} {start.y} Q {control.x} {control.y} {end.x} {end.y}"
  />
}

// Every face keeps its own token. When a mask comes off, its token shrinks and glides over to its
// wearer's shoulder.
view Token(person: Person, face: Character, at: Point) {
  live mask_number = person.masks().find(face)

  <g
    class="token"
    data-name={face.name}
    class.mask={@mask_number is not none}
    style.--hue="{hue_of(face.name)}"
    style.--mask-number="{@mask_number else 0}"
    transform="translate({at.x} {at.y})"
  >
    <g class="disc">
      <circle r="30"/>
      <text aria-hidden="true">{emblem_of(face)}</text>
    </g>
    if @mask_number is none {
      for i, line in label_lines(face.name, 16) key i {
        <text class="name" y={51 + 19 * i}>{line}</text>
      }
    }
  </g>
}

view Legend() {
  <ul class="legend" aria-label="Kinds of relationship">
    for bond in Bond.all if visit.web.links.any(link => link.relationship.bond == bond) {
      <li data-bond={bond}>{bond.label}</li>
    }
  </ul>
}
