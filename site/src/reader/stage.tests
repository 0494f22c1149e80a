import test_tabs { BrowserTab, css, wait }
import ../helpers { attributes, open_guide, owl_guide, sample_at, token, watch }
import ../rules/entries { disguise }

with test_tabs

fn place_of(tab: BrowserTab, name: Str) -> Text {
  transform = tab.attribute(css(".token[aria-label='{name}']"), "transform") else ""
  transform.replace("translate(", "").replace(")", "")
}

// Each line's color and the people at its ends, as found from the coordinates that were drawn.
fn lines(tab: BrowserTab) -> List<Text> {
  names = attributes(tab, ".token:not(.mask)", "aria-label")
  places = names.map(name => place_of(tab, name))
  (paths, bonds) = (attributes(tab, ".thread", "d"), attributes(tab, ".thread", "data-bond"))
  List.filled_by(paths.size, i => {
    from = places.find_where(place => paths[i].starts_with("M {place} ")) else return "adrift"
    to = places.find_where(place => paths[i].ends_with(" {place}")) else return "adrift"
    "{names[from]} {bonds[i]} {names[to]}"
  })
}

test "each line runs between the right two people" {
  tab = sample_at(1)
  expect lines(tab) == [
    "Captain Rook work Governor Thorne",
    "Captain Rook rivalry The Heron",
    "Governor Thorne rivalry Wren Ashby",
    "Granny Moss friendship Wren Ashby",
    "Isolde Thorne family Governor Thorne",
    "Pip Marlow friendship Wren Ashby",
    "Pip Marlow work Granny Moss",
    "The Heron rivalry Tobias Ashby",
    "Wren Ashby family Tobias Ashby",
  ]
  expect tab.texts(css(".legend li")) == ["Family", "Friends", "Enemies", "Work"]
}

test "a mask joins its wearer at the reveal, and brings its lines along" {
  tab = sample_at(6)
  expect tab.count(css(".mask")) == 0
  expect place_of(tab, "The Heron") != place_of(tab, "Isolde Thorne")
  watch(tab, 7)
  expect attributes(tab, ".mask", "aria-label") == ["The Heron"]
  expect place_of(tab, "The Heron") == place_of(tab, "Isolde Thorne")
  expect lines(tab).filter(line => line.starts_with("Captain Rook")) == [
    "Captain Rook work Governor Thorne",
    "Captain Rook rivalry Isolde Thorne",
    "Captain Rook love Isolde Thorne",
  ]

  paths = attributes(tab, ".thread", "d")
  expect Set.of(paths).size == paths.size
}

test "a glide that's interrupted ends where that episode was the first time" {
  tab = sample_at(3)
  before = attributes(tab, ".thread", "d")
  watch(tab, 10)
  tab.type("Look back at an episode", "7")
  wait(100ms)
  tab.type("Look back at an episode", "3")
  wait(1s)
  expect attributes(tab, ".thread", "d") == before
}

test "a picked name is drawn, however many lines hem it in" {
  shared = owl_guide([disguise(2, "Owl", "Ann"), disguise(2, "Owl", "Bo")], others: ["Di"])
  tab = if each(true, false) { open_guide(shared, 2, "fan") } else { sample_at(10) }
  tab.resize(each(390, 1280), 800)
  tab.set_reduced_motion(true)
  for name in attributes(tab, ".token:not(.mask)", "aria-label") {
    tab.press_in(css(token(name)), "enter")
    expect tab.texts(css("{token(name)} .name")).join(" ") == name
    expect tab.texts(css(".picked .name")).join(" ") == name
  }
}
