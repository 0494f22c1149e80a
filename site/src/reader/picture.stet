// Draws the web: its lines, their words, and a token for each face.
import ../rules/drawing { Curve, Lettering, Thread, bulk_for, label_lines, threads_of }
import ../rules/framing { Framing }
import ../rules/name_tags { sides_for }
import ../rules/point { Point }
import ../rules/sentence { Sentence }
import ./glide { glide_to }
import ./token { Name, Token }
import ./visit

// `zoom` is how many times the visitor has enlarged it.
pub view Picture(framing: Framing, lettering: Lettering, zoom: F64) {
  live glide = glide_to(framing.placement)

  // Zooming in uses up the boost first, so that names in a crowd move apart.
  live boost = max(@glide.drawn.boost / zoom, 1.0)
  live sides = sides_for(
    visit.web, visit.lit_people, visit.lit_links, framing.placement, lettering, framing.hidden,
  )
  live threads = threads_of(visit.web.standing_links() + visit.past_steps)

  fn spot(name: Str) -> Point {
    @glide.drawn.spots.get(name) else framing.placement.spots.get(name) else Point {}
  }

  fn curve(thread: Thread) -> Curve {
    statement = thread.link.tie.statement()
    Curve(spot(statement.subject()), spot(statement.object()), thread.bend)
  }

  corner = @glide.drawn.corner()

  <svg
    class="web"
    class.spotlit={visit.selected is not none}
    style.--bulk="{bulk_for(@boost)}"
    viewBox="{corner.x} {corner.y} {@glide.drawn.size.x} {@glide.drawn.size.y}"
  >
    for i, thread in @threads key i { <Line thread={thread} curve={curve(thread)}/> }
    for i, thread in @threads if visit.lit_links.has(thread.link) key i {
      <Caption thread={thread} curve={curve(thread)} bulk={bulk_for(@boost)}/>
    }
    for (position, face) in visit.web.faces() key face.name {
      <Token
        position={position}
        face={face}
        at={spot(face.name)}
        side={@sides.get(position)}
        lettering={lettering}
        boost={if @sides.has(position) { @boost } else { 1.0 }}
      />
    }
    // These names are drawn again, so that no token covers one. The picked name is on top.
    for position in visit.lit_people.reversed() key position {
      name = visit.web.people[position].name
      <g class="raised" transform="translate({spot(name).x} {spot(name).y})" aria-hidden="true">
        <Name name={name} side={@sides[position]} lettering={lettering} boost={@boost}/>
      </g>
    }
  </svg>
}

view Line(thread: Thread, curve: Curve) {
  Curve { start, control, end, .. } = curve

  <path
    class="thread"
    class.lit={visit.lit_links.has(thread.link)}
    class.shared-mask={thread.link.tie is :shared_mask(_)}
    class.ended={thread.link.has_ended()}
    data-bond={thread.link.tie.bond()}
    d="M {start.x} {start.y} Q {control.x} {control.y} {end.x} {end.y}"
  />
}

// A link's words, with an arrow that says which way to read them.
view Caption(thread: Thread, curve: Curve, bulk: F64) {
  (tip, angle) = curve.arrow(38.0 * bulk)
  tie = thread.link.tie
  lines = label_lines(Sentence.of_link(visit.web, thread.link).phrase(), 14)

  <g
    class="caption"
    class.shared-mask={tie is :shared_mask(_)}
    data-bond={tie.bond()}
    aria-hidden="true"
  >
    <path
      d="M 2 0 L -11 -6 L -11 6 Z"
      transform="translate({tip.x} {tip.y}) rotate({angle}) scale({bulk})"
    />
    <g transform="translate({curve.middle.x} {curve.middle.y}) rotate({curve.tilt}) scale({bulk})">
      for i, line in lines key i { <text y={-6 + 21 * i}>{line}</text> }
      if thread.link.has_ended() { <text y={-6 + 21 * lines.size}>"(ended)"</text> }
    </g>
  </g>
}
