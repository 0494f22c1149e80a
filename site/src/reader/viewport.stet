// Works out the picture's room from the window's size. To measure it would make every page test
// need a real browser, so the sizes here are copied from the styles, which say so where they're
// set. viewport.tests compares the two.
import ../rules/point { Point }
import ../rules/screen { Screen, Viewport }

const is_narrow = "(max-width: 600px)"
const panel_is_below = "(max-width: 860px)"

// With the panel at the side, the picture has the window but for these pixels. The bars are the top
// bar, the timeline and a line of the legend, and have 10 pixels to spare.
const panel_width = 384.0
const bars_height = 170.0

// With the panel below, the stage has this share of the window's height. The picture leaves some
// of that for the legend, and keeps clear of the zoom buttons by its padding.
const stage_share = 0.64
const picture_padding = 32.0

// A phone held sideways has no pixels to spare for a second line.
table legend_height(screen: Screen) -> F64 {
  :roomy or :upright => 58.0
  :sideways          => 32.0
}

// From the frame's corner to the far side of the zoom buttons, with 4 pixels to spare across.
const buttons_size = Point { x: 116.0, y: 40.0 }

// A keyboard can take all the height that there was.
const least_room = Point { x: 50.0, y: 50.0 }

pub helper follow_the_window() {
  pub var viewport = viewport_now()

  task follow {
    loop {
      await Window.wait_for(["resize"])
      @viewport = viewport_now()
    }
  }
}

fn viewport_now() -> Viewport {
  (width, height) = Window.size()
  screen: Screen = if height <= 500 and 2 * width >= 3 * height {
    :sideways
  } else if Window.matches_media(is_narrow) {
    :upright
  } else {
    :roomy
  }

  window = Point { x: F64(width), y: F64(height) }
  if Window.matches_media(panel_is_below) {
    above_the_panel(screen, window)
  } else {
    beside_the_panel(screen, window)
  }
}

fn beside_the_panel(screen: Screen, window: Point) -> Viewport {
  room = window.minus(Point { x: panel_width, y: bars_height })
  Viewport { screen, room: room.at_least(least_room), buttons: buttons_size }
}

fn above_the_panel(screen: Screen, window: Point) -> Viewport {
  room = Point { ..window, y: window.y * stage_share - (picture_padding + legend_height(screen)) }
  buttons = buttons_size.minus(Point { y: picture_padding })
  Viewport { screen, room: room.at_least(least_room), buttons }
}
