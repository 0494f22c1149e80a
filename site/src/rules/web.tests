import random
import ./entries { Fact, disguise, note, relationship }
import ./guide { Guide }
import ./sample { saltlight }
import ./stories { Story, Watched }

fn web_at(episode: Size) -> Web { Web(Known(saltlight, episode)) }

fn faces(episode: Size, name: Str) -> List<Text> {
  web = web_at(episode)
  web.people[web.find(name) else return []].faces.map(it => it.name)
}

fn neighbors(episode: Size, name: Str) -> List<Text> {
  web = web_at(episode)
  position = web.find(name) else return []
  web.relationships_of(position).map(link => web.people[link.other_end(position)].name)
}

test "a mask is a separate person until it comes off" {
  expect faces(6, "The Heron") == ["The Heron"] and faces(6, "Isolde Thorne") == ["Isolde Thorne"]
  expect faces(7, "The Heron") == ["Isolde Thorne", "The Heron"]
  expect faces(9, "Nobody") == ["The Ferryman", "Nobody"]
  expect faces(10, "Nobody") == ["The Ferryman", "Nobody", "Marina Vale"]
}

test "a false unmasking joins two people, and its correction parts them" {
  expect faces(3, "Felix Dray") == ["Felix Dray"]
  expect faces(4, "Felix Dray") == ["The Heron", "Felix Dray"]
  expect faces(6, "Felix Dray") == ["Felix Dray"]
  expect neighbors(4, "Felix Dray")
    == ["Captain Rook", "Granny Moss", "Wren Ashby", "Isolde Thorne"]
  expect neighbors(6, "Felix Dray") == ["Granny Moss", "Juno Marlow"]
}

test "a name that's still to come isn't found" {
  expect web_at(7).find("Marina Vale") is none and web_at(8).find("Marina Vale") is not none
}

test "the order in which things were entered doesn't show" (episode: Size) {
  characters = saltlight.characters.reversed()
  backward = Guide(saltlight.title, saltlight.episodes, characters, saltlight.facts.reversed())
  expect Web(Known(backward, episode % 11)) == web_at(episode % 11)
}

test "nor does it in any other guide" (story: Story, episode: Watched, seed: u64) {
  guide = story.guide()
  var rng = random.new(seed), characters = guide.characters, facts = guide.facts
  rng.shuffle(edit characters)
  rng.shuffle(edit facts)
  shuffled = Guide(guide.title, guide.episodes, characters, facts)
  expect Web(Known(shuffled, episode)) == Web(Known(guide, episode))
}

test "entries that read alike don't change places" {
  love = relationship(1, :love, "Ann", "knows", "Bo")
  drowned = note(1, "Ann", "Drowned.")
  (one, other): (Fact, Fact) = each(
    (love, relationship(1, :work, "Ann", "knows", "Bo")),
    (
      relationship(1, :love, "Ann Lee", "knows", "Bo"),
      relationship(1, :love, "Ann", "Lee knows", "Bo"),
    ),
    (disguise(1, "Ann", "Bo"), relationship(1, :other, "Ann", "is really", "Bo")),
    (drowned.proved_false(2, "She swam."), drowned.proved_false(3, "She swam.")),
    (drowned.proved_false(2, "She swam."), drowned.proved_false(2, "She flew.")),
    (love.ended(2, "They part."), love.ended(3, "They part.")),
    (love.ended(2, "They part."), love.ended(2, "They quarrel.")),
  )

  cast = ["Ann", "Ann Lee", "Bo"].map(name => Character { name, debut: 1 })
  expect Web(Known(Guide("Ties", ["", "", ""], cast, [one, other]), 3))
    == Web(Known(Guide("Ties", ["", "", ""], cast, [other, one]), 3))
}

test "an ending changes nobody's names, or which of them is real" (story: Story, episode: Watched) {
  guide = story.guide()
  facts = guide.facts.map(it => Fact { ..it, ending: none })
  endless = Guide(guide.title, guide.episodes, guide.characters, facts)
  expect Web(Known(guide, episode)).people == Web(Known(endless, episode)).people
}
