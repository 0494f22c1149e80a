import ./entries { Character }

const cast: List<Character> = [
  Character { name: "Ann", debut: 1 },
  Character { name: "Di", debut: 3 },
]

const court = Guide("Moon Court", List.filled(6, ""), cast, [])

fn court_at(watched: Size) -> Book { Book { id: 2, guide: court, watched } }

test "a pick waits until all its people have been met, and is made once" {
  pick = each(Pick { who: "Di" }, Pick { who: "Ann", to: "Di" }, Pick { who: "Di", to: "Ann" })
  var landing = Landing(2, court, pick)
  expect landing.arrive(court_at(0), none) is none
  expect landing.arrive(court_at(2), none) is none
  expect landing.arrive(court_at(3), 2) is none
  expect landing.arrive(court_at(3), none) == pick
  expect landing.arrive(court_at(4), none) is none
}

test "another book, or another guide in the same book, ends the wait for good" {
  newer = court.changed(:add_character(Character { name: "Ed", debut: 1 }))
  other = each(Book { ..court_at(4), id: 3 }, Book { ..court_at(4), guide: newer })
  var landing = Landing(2, court, Pick { who: "Ann" })
  expect landing.arrive(other, none) is none
  expect landing.arrive(court_at(4), none) is none
}
