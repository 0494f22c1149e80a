// Draws the web: its lines, their words, and a token for each face.
import ../rules/drawing { Curve, Thread, bulk_for, label_lines, threads_of }
import ../rules/sentence { Sentence }
import ./camera { camera }
import ./token { Name, Token }
import ./visit

pub view Picture(camera: camera) {
  live threads = threads_of(visit.web.standing_links() + visit.past_steps)

  fn curve(thread: Thread) -> Curve {
    statement = thread.link.tie.statement()
    Curve(camera.spot(statement.subject()), camera.spot(statement.object()), thread.bend)
  }

  corner = camera.drawn.corner()

  <svg
    class="web"
    class.spotlit={visit.selected is not none}
    style.--bulk="{bulk_for(camera.boost)}"
    viewBox="{corner.x} {corner.y} {camera.drawn.size.x} {camera.drawn.size.y}"
  >
    for i, thread in @threads key i { <Line thread={thread} curve={curve(thread)}/> }
    for i, thread in @threads if visit.lit_links.has(thread.link) key i {
      <Caption thread={thread} curve={curve(thread)} bulk={bulk_for(camera.boost)}/>
    }
    for (position, face) in visit.web.faces() key face.name {
      <Token
        position={position}
        face={face}
        at={camera.spot(face.name)}
        side={camera.sides.get(position)}
        lettering={camera.lettering}
        boost={if camera.sides.has(position) { camera.boost } else { 1.0 }}
      />
    }
    // These names are drawn again, so that no token covers one. The picked name is on top.
    for position in visit.lit_people.reversed() key position {
      name = visit.web.people[position].name
      <g
        class="raised"
        transform="translate({camera.spot(name).x} {camera.spot(name).y})"
        aria-hidden="true"
      >
        <Name
          name={name}
          side={camera.sides[position]}
          lettering={camera.lettering}
          boost={camera.boost}
        />
      </g>
    }
  </svg>
}

view Line(thread: Thread, curve: Curve) {
  Curve { start, control, end, .. } = curve

  <path
    class="thread"
    class.lit={visit.lit_links.has(thread.link)}
    class.shared-mask={thread.link.tie is :shared_mask(_)}
    class.ended={thread.link.has_ended()}
    data-bond={thread.link.tie.bond()}
    d="M {start.x} {start.y} Q {control.x} {control.y} {end.x} {end.y}"
  />
}

// A link's words, with an arrow that says which way to read them.
view Caption(thread: Thread, curve: Curve, bulk: F64) {
  (tip, angle) = curve.arrow(38.0 * bulk)
  tie = thread.link.tie
  lines = label_lines(Sentence.of_link(visit.web, thread.link).phrase(), 14)

  <g
    class="caption"
    class.shared-mask={tie is :shared_mask(_)}
    data-bond={tie.bond()}
    aria-hidden="true"
  >
    <path
      d="M 2 0 L -11 -6 L -11 6 Z"
      transform="translate({tip.x} {tip.y}) rotate({angle}) scale({bulk})"
    />
    <g transform="translate({curve.middle.x} {curve.middle.y}) rotate({curve.tilt}) scale({bulk})">
      for i, line in lines key i { <text y={-6 + 21 * i}>{line}</text> }
      if thread.link.has_ended() { <text y={-6 + 21 * lines.size}>"(ended)"</text> }
    </g>
  </g>
}
