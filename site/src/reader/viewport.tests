import test_tabs { css, wait }
import ../helpers { sample_at }

with test_tabs

test "the sizes that are copied from the styles are what the styles give, or a little safer" {
  set_time_limit(2m)
  (width, height, screen): (Int, Int, Screen) = each(
    (1280, 800, :roomy),
    (861, 700, :roomy),
    (860, 700, :roomy),
    (390, 844, :upright),
    (932, 430, :sideways),
    (844, 390, :sideways),
  )

  tab = sample_at(10)
  tab.resize(width, height)
  wait(100ms)
  window = Point { x: F64(width), y: F64(height) }
  (viewport, padding) = if width <= 860 {
    (above_the_panel(screen, window), picture_padding)
  } else {
    (beside_the_panel(screen, window), 0.0)
  }

  frame = tab.bounding_box(css(".zoomable-frame"))
  room = Point { x: frame.width, y: frame.height - padding }
  expect room.x == viewport.room.x and -0.1 < room.y - viewport.room.y < 27.0

  buttons = tab.bounding_box(css(".zoom-controls > *"))
  covered = Point { x: frame.x - buttons.x, y: frame.y - buttons.y }.plus(room)
  expect 0.0 <= viewport.buttons.x - covered.x <= 4.0
  expect (viewport.buttons.y - covered.y).abs() < 0.1
}
