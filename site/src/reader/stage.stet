// The stage: the picture of the web, which the visitor can zoom, and its legend.
import icons { Icon }
import extra/gestures { Motion }
import extra/zoomable { Zoom, Zoomable }
import extra/zoomable/buttons { Buttons }
import extra/zoomable/zoom { Extent }
import ../rules/entries { Bond }
import ./camera { camera }
import ./picture { Picture }
import ./visit

const most_zoom = 8.0

pub view Stage() {
  var zoom = Zoom()

  live shot = camera(() => @zoom.scale)

  // The visitor's own zoom would hide part of a new close-up, or of the whole web.
  task reset_zoom {
    restart on visit.asked_name, visit.asked_goal

    @zoom = Zoom()
  }

  <section class="stage dark" aria-label="The web">
    <Zoomable
      label="Web of characters"
      zoom={edit @zoom}
      most={most_zoom}
      fills={true}
      wheel_zooms={true}
    >
      <Picture camera={@shot}/>
    </Zoomable>
    <ZoomButtons zoom={edit @zoom} is_close_up={@shot.is_close_up} on.show_all={@shot.show_all()}/>
    <Legend/>
  </section>
}

// These stand in for Zoomable's own, which take a close-up for the whole picture.
view ZoomButtons(edit zoom: Zoom, is_close_up: Bool, on.show_all) {
  // A factor of 0 means all the way out. One step out from a close-up is the whole web too.
  fn zoom_by(factor: F64) {
    if factor == 0.0 or (factor < 1.0 and @zoom.scale == 1.0) {
      @zoom = Zoom()
      return on.show_all()
    }

    // The picture is just the size of its frame, so any unit will do.
    side = Extent(1.0, 1.0)
    @zoom.follow(Motion { x: 0.5, y: 0.5, scale: factor }, side, side, most_zoom)
  }

  <div class="zoom-controls">
    <Buttons
      can_zoom_in={@zoom.scale < most_zoom}
      can_zoom_out={@zoom.scale > 1.0 or is_close_up}
      on.zoom={zoom_by(value)}
    />
  </div>
}

view Legend() {
  <ul class="legend" aria-label="Kinds of relationship">
    for bond in Bond.all if visit.web.relationships.any(link => link.tie.bond() == bond) {
      <li data-bond={bond}>{bond.label}</li>
    }
    if not visit.web.mask_links.is_empty() { <li class="shared-mask">"Shared mask"</li> }
    if not visit.past_steps.is_empty() { <li class="ended">"Ended"</li> }
    if not visit.dead.is_empty() { <li class="dead"><Icon name={icons.skull}/>"Dead"</li> }
  </ul>
}
