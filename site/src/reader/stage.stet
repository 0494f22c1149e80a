// The picture of the web. When the episode changes, everyone glides to their new place.
import icons { Icon }
import extra/zoomable { Zoomable }
import ../rules/drawing { Curve, Lettering, Placement, Thread, label_lines, threads_of }
import ../rules/entries { Bond }
import ../rules/name_tags { sides_for }
import ../rules/point { Point }
import ./token { Name, Token }
import ./visit

const glide_ms = 700.0
const narrow_screen = "(max-width: 600px)"

pub view Stage() {
  var is_upright = Window.matches_media(narrow_screen)
  live goal = Placement(visit.web, visit.layout, @is_upright)
  var drawn = @goal
  live lettering = Lettering(@is_upright)
  live sides = sides_for(visit.web, visit.lit_people, visit.lit_links, @goal, @lettering)
  live threads = threads_of(visit.web.all_links() + visit.past_steps)

  task follow_the_window {
    loop {
      await Window.wait_for(["resize"])
      @is_upright = Window.matches_media(narrow_screen)
    }
  }

  task glide {
    restart on @goal

    if Window.matches_media("(prefers-reduced-motion: reduce)") { @drawn = @goal }
    start = copy @drawn
    began = await Window.next_frame()
    while @drawn != @goal {
      left = max(1.0 - (await Window.next_frame() - began) / glide_ms, 0.0)
      @drawn = start.toward(@goal, 1.0 - left * left * left)
    }
  }

  fn spot(name: Str) -> Point {
    @drawn.spots.get(name) else @goal.spots.get(name) else Point {}
  }

  fn curve(thread: Thread) -> Curve {
    statement = thread.link.tie.statement()
    Curve(spot(statement.subject()), spot(statement.object()), thread.bend)
  }

  <section class="stage dark" aria-label="The web">
    <Zoomable label="Web of characters" fills={true} wheel_zooms={true}>
      corner = @drawn.corner()
      <svg
        class="web"
        class.spotlit={visit.selected is not none}
        viewBox="{corner.x} {corner.y} {@drawn.size.x} {@drawn.size.y}"
      >
        for i, thread in @threads key i { <Line thread={thread} curve={curve(thread)}/> }
        for i, thread in @threads if visit.lit_links.has(thread.link) key i {
          <Caption thread={thread} curve={curve(thread)}/>
        }
        for (position, face) in visit.web.faces() key face.name {
          <Token
            position={position}
            face={face}
            at={spot(face.name)}
            side={@sides.get(position)}
            lettering={@lettering}
          />
        }
        // A picked name is drawn again on top, so that no crowd can cover it.
        for position in visit.picked key position {
          name = visit.web.people[position].name
          <g class="picked" transform="translate({spot(name).x} {spot(name).y})" aria-hidden="true">
            <Name name={name} side={@sides[position]} lettering={@lettering}/>
          </g>
        }
      </svg>
    </Zoomable>
    <Legend/>
  </section>
}

view Line(thread: Thread, curve: Curve) {
  Curve { start, control, end, .. } = curve

  <path
    class="thread"
    class.lit={visit.lit_links.has(thread.link)}
    class.shared-mask={thread.link.tie is :shared_mask(_)}
    class.ended={thread.link.has_ended()}
    data-bond={thread.link.tie.bond()}
    d="M {start.x} {start.y} Q {control.x} {control.y} {end.x} {end.y}"
  />
}

// A link's words, with an arrow that says which way to read them.
view Caption(thread: Thread, curve: Curve) {
  (tip, angle) = curve.arrow(38.0)
  tie = thread.link.tie
  lines = label_lines(thread.link.phrase(), 14)

  <g
    class="caption"
    class.shared-mask={tie is :shared_mask(_)}
    data-bond={tie.bond()}
    aria-hidden="true"
  >
    <path d="M 2 0 L -11 -6 L -11 6 Z" transform="translate({tip.x} {tip.y}) rotate({angle})"/>
    <g transform="translate({curve.middle.x} {curve.middle.y}) rotate({curve.tilt})">
      for i, line in lines key i { <text y={-6 + 21 * i}>{line}</text> }
      if thread.link.has_ended() { <text y={-6 + 21 * lines.size}>"(ended)"</text> }
    </g>
  </g>
}

view Legend() {
  <ul class="legend" aria-label="Kinds of relationship">
    for bond in Bond.all if visit.web.links.any(link => link.tie.bond() == bond) {
      <li data-bond={bond}>{bond.label}</li>
    }
    if not visit.web.mask_links.is_empty() { <li class="shared-mask">"Shared mask"</li> }
    if not visit.past_steps.is_empty() { <li class="ended">"Ended"</li> }
    if not visit.dead.is_empty() { <li class="dead"><Icon name={icons.skull}/>"Dead"</li> }
  </ul>
}
