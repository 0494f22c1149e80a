// The picture of the web. When the episode changes, everyone glides to their new place.
import icons { Icon }
import extra/gestures { Motion }
import extra/zoomable { Zoom, Zoomable }
import extra/zoomable/buttons { Buttons }
import extra/zoomable/zoom { Extent }
import ../rules/drawing { Curve, Lettering, Placement, Thread, bulk_for, label_lines, threads_of }
import ../rules/entries { Bond }
import ../rules/framing { Framing }
import ../rules/name_tags { sides_for }
import ../rules/point { Point }
import ./token { Name, Token }
import ./viewport { follow_the_window }
import ./visit

const glide_ms = 700.0
const most_zoom = 8.0

pub view Stage() {
  live window = follow_the_window()
  live screen = @window.viewport.screen
  var zoom = Zoom()
  var wants_whole = false
  live lettering = Lettering(@screen)
  live whole = Placement(visit.web, visit.layout, @screen)
  live lit_names = visit.lit_people.map(position => visit.web.people[position].name)
  live is_close_up = not @lit_names.is_empty() and not @wants_whole
  live framing = if @is_close_up {
    Framing.close_up(@whole, @lit_names, @window.viewport)
  } else {
    Framing { placement: @whole }
  }

  live goal = @framing.placement
  var drawn = @goal

  // Zooming in uses up the boost first, so that names in a crowd move apart.
  live boost = max(@drawn.boost / @zoom.scale, 1.0)
  live sides =
    sides_for(visit.web, visit.lit_people, visit.lit_links, @goal, @lettering, @framing.hidden)
  live threads = threads_of(visit.web.all_links() + visit.past_steps)

  // The visitor's own zoom would hide part of a new close-up, or of the whole web.
  task reset_zoom {
    restart on visit.asked_name, visit.asked_goal

    (@zoom, @wants_whole) = (Zoom(), false)
  }

  task glide {
    restart on @goal

    if Window.matches_media("(prefers-reduced-motion: reduce)") { @drawn = @goal }
    start = copy @drawn
    began = await Window.next_frame()
    while @drawn != @goal {
      left = max(1.0 - (await Window.next_frame() - began) / glide_ms, 0.0)
      @drawn = start.toward(@goal, 1.0 - left * left * left)
    }
  }

  // A factor of 0 means all the way out. One step out from a close-up is the whole web too.
  fn zoom_by(factor: F64) {
    if factor == 0.0 or (factor < 1.0 and @zoom.scale == 1.0) {
      (@zoom, @wants_whole) = (Zoom(), true)
    } else {
      // The picture is just the size of its frame, so any unit will do.
      side = Extent(1.0, 1.0)
      @zoom.follow(Motion { x: 0.5, y: 0.5, scale: factor }, side, side, most_zoom)
    }
  }

  fn spot(name: Str) -> Point {
    @drawn.spots.get(name) else @goal.spots.get(name) else Point {}
  }

  fn curve(thread: Thread) -> Curve {
    statement = thread.link.tie.statement()
    Curve(spot(statement.subject()), spot(statement.object()), thread.bend)
  }

  <section class="stage dark" aria-label="The web">
    <Zoomable
      label="Web of characters"
      zoom={edit @zoom}
      most={most_zoom}
      fills={true}
      wheel_zooms={true}
    >
      corner = @drawn.corner()
      <svg
        class="web"
        class.spotlit={visit.selected is not none}
        style.--bulk="{bulk_for(@boost)}"
        viewBox="{corner.x} {corner.y} {@drawn.size.x} {@drawn.size.y}"
      >
        for i, thread in @threads key i { <Line thread={thread} curve={curve(thread)}/> }
        for i, thread in @threads if visit.lit_links.has(thread.link) key i {
          <Caption thread={thread} curve={curve(thread)} bulk={bulk_for(@boost)}/>
        }
        for (position, face) in visit.web.faces() key face.name {
          <Token
            position={position}
            face={face}
            at={spot(face.name)}
            side={@sides.get(position)}
            lettering={@lettering}
            boost={if @sides.has(position) { @boost } else { 1.0 }}
          />
        }
        // These names are drawn again, so that no token covers one. The picked name is on top.
        for position in visit.lit_people.reversed() key position {
          name = visit.web.people[position].name
          <g class="raised" transform="translate({spot(name).x} {spot(name).y})" aria-hidden="true">
            <Name name={name} side={@sides[position]} lettering={@lettering} boost={@boost}/>
          </g>
        }
      </svg>
    </Zoomable>
    // These stand in for Zoomable's own, which take a close-up for the whole picture.
    <div class="zoom-controls">
      <Buttons
        can_zoom_in={@zoom.scale < most_zoom}
        can_zoom_out={@zoom.scale > 1.0 or @is_close_up}
        on.zoom={zoom_by(value)}
      />
    </div>
    <Legend/>
  </section>
}

view Line(thread: Thread, curve: Curve) {
  Curve { start, control, end, .. } = curve

  <path
    class="thread"
    class.lit={visit.lit_links.has(thread.link)}
    class.shared-mask={thread.link.tie is :shared_mask(_)}
    class.ended={thread.link.has_ended()}
    data-bond={thread.link.tie.bond()}
    d="M {start.x} {start.y} Q {control.x} {control.y} {end.x} {end.y}"
  />
}

// A link's words, with an arrow that says which way to read them.
view Caption(thread: Thread, curve: Curve, bulk: F64) {
  (tip, angle) = curve.arrow(38.0 * bulk)
  tie = thread.link.tie
  lines = label_lines(thread.link.phrase(), 14)

  <g
    class="caption"
    class.shared-mask={tie is :shared_mask(_)}
    data-bond={tie.bond()}
    aria-hidden="true"
  >
    <path
      d="M 2 0 L -11 -6 L -11 6 Z"
      transform="translate({tip.x} {tip.y}) rotate({angle}) scale({bulk})"
    />
    <g transform="translate({curve.middle.x} {curve.middle.y}) rotate({curve.tilt}) scale({bulk})">
      for i, line in lines key i { <text y={-6 + 21 * i}>{line}</text> }
      if thread.link.has_ended() { <text y={-6 + 21 * lines.size}>"(ended)"</text> }
    </g>
  </g>
}

view Legend() {
  <ul class="legend" aria-label="Kinds of relationship">
    for bond in Bond.all if visit.web.links.any(link => link.tie.bond() == bond) {
      <li data-bond={bond}>{bond.label}</li>
    }
    if not visit.web.mask_links.is_empty() { <li class="shared-mask">"Shared mask"</li> }
    if not visit.past_steps.is_empty() { <li class="ended">"Ended"</li> }
    if not visit.dead.is_empty() { <li class="dead"><Icon name={icons.skull}/>"Dead"</li> }
  </ul>
}
