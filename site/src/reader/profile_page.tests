import test_tabs { css }
import ../helpers { attributes, pick, profile_names, sample_at, sentences, watch }

with test_tabs

test "a visitor wanders from one person to the next, and Back retraces his steps" {
  tab = sample_at(1)
  pick(tab, "The Heron")
  expect attributes(tab, ".token.lit", "aria-label")
    == ["Captain Rook", "The Heron", "Tobias Ashby"]
  expect tab.count(css(".thread.lit")) == 2 and tab.count(css(".caption")) == 2
  tab.click(css(".sentence", text: "Captain Rook is hunting The Heron"))
  expect profile_names(tab) == ["Captain Rook"]
  tab.back()
  expect profile_names(tab) == ["The Heron"]
  tab.click("Everyone")
  expect profile_names(tab) == [] and tab.count(css(".lit")) == 0
  tab.press_in(css(".token[aria-label='Pip Marlow']"), "enter")
  expect profile_names(tab) == ["Pip Marlow"]
}

test "two identities have separate pages until the reveal, and then one" {
  tab = sample_at(6)
  pick(tab, "The Heron")
  expect profile_names(tab) == ["The Heron"] and sentences(tab, "Known so far") == []
  expect sentences(tab, "Relationships") == [
    "Captain Rook is hunting The Heron",
    "The Heron leaves clues for Wren Ashby",
    "The Heron stole a necklace from Isolde Thorne",
  ]

  watch(tab, 7)
  expect profile_names(tab) == ["Isolde Thorne", "Also The Heron"]
  expect sentences(tab, "Unmasked") == ["The Heron is really Isolde Thorne"]
  expect sentences(tab, "Known so far").size == 2
  expect sentences(tab, "Relationships").size == 7
}

test "a false belief is an ordinary fact until it's corrected" {
  tab = sample_at(5)
  pick(tab, "Tobias Ashby")
  drowned = "Tobias Ashby: Drowned on the night the lamp went out."
  expect sentences(tab, "Known so far") == [drowned]
  expect not sentences(tab, "Turned out false").has(drowned)
  watch(tab, 6)
  expect sentences(tab, "Known so far") == []
  expect sentences(tab, "Turned out false").has(drowned)
  expect tab.is_visible("He’s alive, in the crypt under the chapel.")
  expect tab.is_visible("Believed from episode 2 until 6")
}

test "an address can't be used to guess at a name" {
  tab = sample_at(7)
  tab.visit("/?who=Marina%20Vale")
  still_to_come = tab.texts(css("body"))
  expect tab.is_visible("You haven’t met anyone by that name.")
  tab.visit("/?who=Made%20Up")
  expect tab.texts(css("body")) == still_to_come
}

test "a profile dates each thing, and has only that person's mistakes" {
  tab = sample_at(8)
  pick(tab, "Juno Marlow")
  expect tab.texts(css(".face hgroup p")) == ["First seen in episode 3"]
  expect tab.texts(css("[aria-label=Relationships] small"))
    == ["Family · Episode 3", "Love · Episode 5", "Work · Episode 7"]
  expect sentences(tab, "Turned out false") == ["Juno Marlow smuggles for The Tidemaster"]
  expect tab.texts(css(".caption text"))
    == ["is the big", "sister of", "is falling for", "spies for"]
}
