import test_tabs { BrowserTab, css }
import ../helpers { attributes, open_editor, pick, remove_character, sample_at, sentences, watch }

with test_tabs

fn verdict(tab: BrowserTab) -> Text { tab.texts(css(".verdict")).join("") }

test "a connection gets shorter when a mask comes off" {
  tab = sample_at(8)
  pick(tab, "Felix Dray")
  tab.type("Find a connection to", "sable")
  tab.press("enter")
  expect verdict(tab) == "They’re 4 steps apart, as of episode 8."
  watch(tab, 9)
  expect verdict(tab) == "They’re 2 steps apart, as of episode 9."
  expect tab.texts(css(".stop b")) == ["Felix Dray", "Granny Moss", "Doctor Sable"]
  expect tab.texts(css(".stop small")) == ["Also The Tidemaster"]
  expect sentences(tab, "The trail")
    == ["Felix Dray lodges with Granny Moss", "The Tidemaster is blackmailing Doctor Sable"]
  expect attributes(tab, ".thread.lit", "data-bond") == ["other", "rivalry"]
  tab.click(css(".stop b", text: "Felix Dray"))
  expect tab.texts(css(".face h2")) == ["Felix Dray"]
}

test "two identities are strangers until the reveal" {
  tab = sample_at(6)
  tab.visit("/?who=The%20Heron&to=Isolde%20Thorne")
  expect verdict(tab) == "They’re 1 step apart, as of episode 6."
  watch(tab, 7)
  expect verdict(tab) == "They’re the same person."
}

test "looking back to before someone appeared hides the connection" {
  tab = sample_at(8)
  tab.visit("/?who=Pip%20Marlow&to=Marina%20Vale")
  expect verdict(tab) == "They’re 2 steps apart, as of episode 8."
  tab.type("Look back at an episode", "7")
  expect verdict(tab) == "" and tab.texts(css(".face h2")) == ["Pip Marlow"]
}

test "people whom only a later episode connects are said to be unconnected" {
  tab = sample_at(1)
  open_editor(tab)
  remove_character(tab, "Governor Thorne")
  tab.click("Done")
  tab.visit("/?who=Isolde%20Thorne&to=Wren%20Ashby")
  expect verdict(tab) == "Nothing that you know of connects them."
  expect tab.count(css(".thread.lit")) == 0
  watch(tab, 2)
  expect verdict(tab) == "They’re 2 steps apart, as of episode 2."
}

test "someone isn't offered as their own connection, once it's known who they are" {
  tab = sample_at(6)
  pick(tab, "Isolde Thorne")
  tab.type("Find a connection to", "heron")
  expect tab.texts(css(".found b")) == ["The Heron"]
  tab.press("escape")
  watch(tab, 7)
  tab.type("Find a connection to", "the heron")
  expect tab.is_visible("Nobody you’ve met matches that.")
}
