import test_tabs { BoundingBox, BrowserTab, css, wait }
import ../helpers { attributes, choose, open_guide, owl_guide, sample_at, token, watch }
import ../rules/entries { Character, disguise, relationship }
import ../rules/guide { Guide }
import ../rules/long_serial { long_serial }
import ../rules/point { Point }
import ../rules/sample { saltlight }

with test_tabs

fn place_of(tab: BrowserTab, name: Str) -> Text {
  transform = tab.attribute(css(".token[aria-label='{name}']"), "transform") else ""
  transform.replace("translate(", "").replace(")", "")
}

// Each line's color and the people at its ends, as found from the coordinates that were drawn.
fn lines(tab: BrowserTab) -> List<Text> {
  names = attributes(tab, ".token:not(.mask)", "aria-label")
  places = names.map(name => place_of(tab, name))
  (paths, bonds) = (attributes(tab, ".thread", "d"), attributes(tab, ".thread", "data-bond"))
  List.filled_by(paths.size, i => {
    from = places.find_where(place => paths[i].starts_with("M {place} ")) else return "adrift"
    to = places.find_where(place => paths[i].ends_with(" {place}")) else return "adrift"
    "{names[from]} {bonds[i]} {names[to]}"
  })
}

test "each line runs between the right two people" {
  tab = sample_at(1)
  expect lines(tab) == [
    "Captain Rook work Governor Thorne",
    "Captain Rook rivalry The Heron",
    "Governor Thorne rivalry Wren Ashby",
    "Granny Moss friendship Wren Ashby",
    "Isolde Thorne family Governor Thorne",
    "Pip Marlow friendship Wren Ashby",
    "Pip Marlow work Granny Moss",
    "The Heron rivalry Tobias Ashby",
    "Wren Ashby family Tobias Ashby",
  ]
  expect tab.texts(css(".legend li")) == ["Family", "Friends", "Enemies", "Work"]
}

test "a mask joins its wearer at the reveal, and brings its lines along" {
  tab = sample_at(6)
  expect tab.count(css(".mask")) == 0
  expect place_of(tab, "The Heron") != place_of(tab, "Isolde Thorne")
  watch(tab, 7)
  expect attributes(tab, ".mask", "aria-label") == ["The Heron"]
  expect place_of(tab, "The Heron") == place_of(tab, "Isolde Thorne")
  expect lines(tab).filter(line => line.starts_with("Captain Rook")) == [
    "Captain Rook work Governor Thorne",
    "Captain Rook rivalry Isolde Thorne",
    "Captain Rook love Isolde Thorne",
  ]

  paths = attributes(tab, ".thread", "d")
  expect Set.of(paths).size == paths.size
}

test "a glide that's interrupted ends where that episode was the first time" {
  tab = sample_at(3)
  before = attributes(tab, ".thread", "d")
  watch(tab, 10)
  tab.type("Look back at an episode", "7")
  wait(100ms)
  tab.type("Look back at an episode", "3")
  wait(1s)
  expect attributes(tab, ".thread", "d") == before
}

test "a picked name is drawn, however many lines hem it in" {
  set_time_limit(2m)
  shared = owl_guide([disguise(2, "Owl", "Ann"), disguise(2, "Owl", "Bo")], others: ["Di"])
  tab = if each(true, false) { open_guide(shared, 2, "fan") } else { sample_at(10) }
  tab.resize(each(390, 1280), 800)
  tab.set_reduced_motion(true)
  for name in attributes(tab, ".token:not(.mask)", "aria-label") {
    tab.press_in(css(token(name)), "enter")
    expect tab.texts(css("{token(name)} .name")).join(" ") == name
    expect tab.texts(css(".web > .raised:last-child .name")).join(" ") == name
  }
}

// Each is linked only to the next.
fn sixty() -> Guide {
  cast = List.filled_by(60, i => Character { name: "Person {i + 1}", debut: 1 })
  facts = List.filled_by(59, i => relationship(1, :other, cast[i].name, "knows", cast[i + 1].name))
  Guide("Sixty", [""], cast, facts)
}

fn are_in_the_picture(tab: BrowserTab, selector: Str) -> Bool {
  frame = tab.bounding_box(css(".zoomable-frame"))
  tab.bounding_boxes(css(selector)).all(box => {
    frame.x <= box.x <= frame.x + frame.width - box.width
      and frame.y <= box.y <= frame.y + frame.height - box.height
  })
}

// A line of type is about 1.15 times as tall as its size, and under 1.2.
fn are_readable(boxes: [BoundingBox]) -> Bool { boxes.all(box => box.height >= 12.0 * 1.2) }

fn are_apart(boxes: [BoundingBox]) -> Bool {
  boxes.all(box => boxes.count(other => other.overlaps(box)) == 1)
}

test "the picture closes in on a picked person or a trail, and Everyone shows it all again" {
  set_time_limit(2m)
  (width, height) = each((390, 844), (390, 660), (740, 360), (1280, 800))
  tab = open_guide(sixty(), 1, "fan")
  tab.resize(width, height)
  wait(1s)
  whole = tab.attribute(css(".web"), "viewBox")
  tab.click("Zoom in")
  choose(tab, "Search the cast", "Person 30")
  wait(1s)
  expect tab.texts(css(".token.lit .name")) == ["Person 29", "Person 30", "Person 31"]
  expect are_in_the_picture(tab, ".token.lit") and not are_in_the_picture(tab, ".token")
  expect are_readable(tab.bounding_boxes(css(".token.lit .name")))

  choose(tab, "Find a connection to", "Person 34")
  wait(1s)
  expect tab.count(css(".token.lit")) == 5 and are_in_the_picture(tab, ".token.lit")
  expect are_readable(tab.bounding_boxes(css(".token.lit .name")))

  tab.click("Zoom in")
  tab.click("Everyone")
  wait(1s)
  expect tab.count(css(".token")) == 60 and are_in_the_picture(tab, ".token")
  expect tab.attribute(css(".web"), "viewBox") == whole
}

test "Show all and Zoom out leave a close-up for the whole web, and keep the pick" {
  set_time_limit(2m)
  (width, height) = each((390, 844), (1280, 800))
  tab = open_guide(sixty(), 1, "fan")
  tab.resize(width, height)
  wait(1s)
  expect tab.is_disabled("Show all") and tab.is_disabled("Zoom out")
  choose(tab, "Search the cast", "Person 30")
  tab.click("Zoom in")
  if each(true, false) {
    tab.click("Show all")
  } else {
    tab.click("Zoom out")
    wait(1s)
    expect are_in_the_picture(tab, ".token.lit") and not are_in_the_picture(tab, ".token")
    tab.click("Zoom out")
  }

  wait(1s)
  expect tab.count(css(".token")) == 60 and are_in_the_picture(tab, ".token")
  expect tab.texts(css(".token[aria-pressed=true] .name, .profile h2"))
    == ["Person 30", "Person 30"]
  expect tab.is_disabled("Show all") and tab.is_disabled("Zoom out")

  choose(tab, "Search the cast", "Person 10")
  wait(1s)
  expect are_in_the_picture(tab, ".token.lit") and not are_in_the_picture(tab, ".token")

  choose(tab, "Find a connection to", "Person 14")
  tab.click("Show all")
  wait(1s)
  expect tab.count(css(".token.lit")) == 5 and are_in_the_picture(tab, ".token")
  expect tab.is_visible("They’re 4 steps apart, as of episode 1.")
}

test "the buttons zoom in eight times at most, and zooming out from a corner leaves no gap" {
  set_time_limit(2m)
  tab = open_guide(sixty(), 1, "fan")
  frame = tab.bounding_box(css(".zoomable-frame"))
  for _ in 0..3 { tab.click("Zoom in") }
  wait(1s)
  expect tab.is_disabled("Zoom in") and tab.bounding_box(css(".web")).width == 8.0 * frame.width

  for _ in 0..60 { tab.press_in(css(".zoomable-frame"), "left") }
  tab.click("Zoom out")
  wait(1s)
  web = tab.bounding_box(css(".web"))
  expect web.width == 4.0 * frame.width and web.x == frame.x
}

test "on a phone, the names around anyone in a tangled cast can be read" {
  set_time_limit(3m)
  tab = open_guide(long_serial(59), 59, "fan")
  (width, height) = each((390, 844), (667, 331))
  tab.resize(width, height)
  tab.set_reduced_motion(true)
  people = attributes(tab, ".token:not(.mask)", "aria-label")
  expect people.size == 57
  for name in people {
    tab.press_in(css(token(name)), "enter")
    names = tab.bounding_boxes(css(".token.lit .name"))
    expect are_in_the_picture(tab, ".token.lit") and are_readable(names) and are_apart(names)
  }
}

// How far apart each two people stand, in pixels.
fn gaps(tab: BrowserTab) -> List<F64> {
  middles = tab.bounding_boxes(css(".token:not(.mask) circle"))
    .map(box => Point { x: box.x + box.width / 2.0, y: box.y + box.height / 2.0 })
  middles.flat_map(one => middles.map(other => one.minus(other).length()))
}

// `before` has the gaps under Everyone.
fn expect_a_close_up(tab: BrowserTab, before: [F64]) {
  for i, gap in gaps(tab) { expect gap > before[i] - 0.1 }
  expect are_in_the_picture(tab, ".token.lit")
  expect are_readable(tab.bounding_boxes(css(".token.lit .name")))
  expect are_apart(tab.bounding_boxes(css(".token.lit .tag, .zoom-controls > *")))
}

fn sized(guide: Guide, watched: Size, size: (Int, Int)) -> BrowserTab {
  tab = open_guide(guide, watched, "fan")
  tab.set_reduced_motion(true)
  tab.resize(size.0, size.1)
  wait(100ms)
  tab
}

test "on a phone held sideways, the picture closes in on Wren and the five who are linked to her" {
  set_time_limit(2m)
  tab = sized(saltlight, 10, each((667, 331), (844, 390)))
  before = gaps(tab)
  choose(tab, "Search the cast", "Wren Ashby")
  expect tab.count(css(".token.lit .name")) == 6
  expect_a_close_up(tab, before)
}

test "sideways, whoever is picked, nobody moves closer and the names can be read" {
  set_time_limit(6m)
  size = each((568, 320), (667, 331), (844, 390), (932, 430))
  tab = sized(saltlight, each(1, 5, 10), size)
  before = gaps(tab)
  people = attributes(tab, ".token:not(.mask)", "aria-label")
  for name in people {
    tab.press_in(css(".token[aria-label='{name}']"), "enter")
    expect_a_close_up(tab, before)
  }

  for name in ["Pip Marlow", "Isolde Thorne", "Tobias Ashby"] {
    choose(tab, "Search the cast", "Captain Rook")
    choose(tab, "Find a connection to", name)
    expect_a_close_up(tab, before)
  }
}

test "a close-up still has a size when a keyboard leaves the stage no height" {
  tab = sized(saltlight, 10, each((667, 100), (932, 150)))
  tab.visit("/?who=Wren%20Ashby")
  view_box = (tab.attribute(css(".web"), "viewBox") else "").words().list()
  expect view_box[2..].all(side => 0.0 < (side.to_float() else 0.0) < 100000.0)
}

// The step between the two, in the picture's own units.
fn from_wren_to_pip(tab: BrowserTab) -> Point {
  ends = ["Wren Ashby", "Pip Marlow"].map(name => {
    numbers = place_of(tab, name).words().list().filter_map(it => it.to_float())
    Point { x: numbers[0], y: numbers[1] }
  })

  ends[1].minus(ends[0])
}

test "a close-up is stretched just if the window is 500 tall at most, and half again as wide" {
  (size, is_stretched) = each(((750, 500), true), ((749, 500), false), ((752, 501), false))
  tab = sized(saltlight, 10, size)
  whole = from_wren_to_pip(tab)
  choose(tab, "Search the cast", "Wren Ashby")
  close_up = from_wren_to_pip(tab)
  expect close_up.y == whole.y
  expect if is_stretched { close_up.x / whole.x > 1.1 } else { close_up.x == whole.x }
}

test "the web is turned on its side just if the window is 600 wide at most" {
  tab = sized(saltlight, 10, (1280, 800))
  choose(tab, "Search the cast", "Wren Ashby")
  unturned = from_wren_to_pip(tab)
  for (width, expected) in [(600, unturned.quarter_turn()), (601, unturned)] {
    tab.resize(width, 800)
    wait(100ms)
    expect from_wren_to_pip(tab) == expected
  }
}
