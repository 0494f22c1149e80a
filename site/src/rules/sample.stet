// The guide that a first visit opens with. The serial is made up, so there's nothing to ruin.
import ./entries { Character, Episode, Fact, death, disguise, note, relationship }
import ./guide { Guide }

pub const saltlight: Guide = Guide(
  "Saltlight",
  titles,
  cast,
  ties + secrets + notes + deaths,
) catch _ {
  panic("the sample breaks a rule")
}

const titles: List<Text> = [
  "The Dark Lighthouse",
  "A Feather on the Sill",
  "The Governor’s Ball",
  "Low Tide",
  "Letters from Nobody",
  "The Wrong Man",
  "The Heron Lands",
  "Blood and Salt",
  "The Drowned Bell",
  "First Light",
]

fn meet(debut: Episode, emblem: Str, name: Str, about: Str) -> Character {
  Character { name, debut, about, emblem }
}

const cast: List<Character> = [
  meet(
    1,
    "🧭",
    "Wren Ashby",
    "Fifteen, and keeping the lighthouse alone since the night it went dark.",
  ),
  meet(
    1,
    "🕯️",
    "Tobias Ashby",
    "Keeper of the Saltlight for twenty years. He never missed a night.",
  ),
  meet(1, "🎣", "Pip Marlow", "Knows every roof in Gull Harbor, mostly from falling off them."),
  meet(1, "👑", "Governor Thorne", "Runs the town from a house with its back to the sea."),
  meet(1, "🎻", "Isolde Thorne", "Plays the violin beautifully, and faints at loud noises."),
  meet(1, "🎭", "The Heron", "A masked thief who leaves one gray feather wherever something was."),
  meet(1, "⚔️", "Captain Rook", "Commands the harbor guard, and hasn’t slept since spring."),
  meet(
    1,
    "🍵",
    "Granny Moss",
    "Keeps the tea shop on the quay, where everyone tells her everything.",
  ),
  meet(2, "🃏", "Felix Dray", "A card player who came on the mail boat, with no luggage."),
  meet(2, "🌿", "Doctor Sable", "The only doctor in town, and the only coroner."),
  meet(3, "🎩", "Lord Vane", "Owns nine ships, and has insured them all very well."),
  meet(3, "⛵", "Juno Marlow", "Sails at night, with no lamp and no paperwork."),
  meet(4, "🛶", "The Ferryman", "A hooded figure who rows the marsh, and takes no fare."),
  meet(4, "🐙", "The Tidemaster", "Gives the wreckers their orders. None of them has seen a face."),
  meet(5, "✉️", "Nobody", "Signs the warnings that keep turning up under the lighthouse door."),
  meet(6, "🔔", "Sister Agnes", "Rings the bell for every wreck, and writes down every name."),
  meet(8, "🐚", "Marina Vale", "Captain of the Petrel, which struck the reef fifteen years ago."),
]

const ties: List<Fact> = [
  relationship(1, :family, "Wren Ashby", "is the daughter of", "Tobias Ashby")
    .proved_false(8, "He pulled her from the wreck of the Petrel as a baby."),
  relationship(1, :friendship, "Pip Marlow", "is best friends with", "Wren Ashby"),
  relationship(1, :friendship, "Granny Moss", "looks after", "Wren Ashby")
    .proved_false(9, "She was keeping watch on her."),
  relationship(1, :work, "Pip Marlow", "runs errands for", "Granny Moss"),
  relationship(1, :family, "Isolde Thorne", "is the daughter of", "Governor Thorne"),
  relationship(1, :work, "Captain Rook", "answers to", "Governor Thorne"),
  relationship(1, :rivalry, "Captain Rook", "is hunting", "The Heron"),
  relationship(1, :rivalry, "Governor Thorne", "wants to evict", "Wren Ashby"),
  relationship(1, :rivalry, "The Heron", "put out the lamp of", "Tobias Ashby")
    .proved_false(4, "The wreckers put it out. The Heron came to warn him."),
  relationship(2, :friendship, "The Heron", "leaves clues for", "Wren Ashby"),
  relationship(2, :other, "Felix Dray", "lodges with", "Granny Moss"),
  relationship(2, :work, "Doctor Sable", "signed the death record of", "Tobias Ashby"),
  relationship(2, :rivalry, "The Heron", "stole a necklace from", "Isolde Thorne"),
  relationship(2, :love, "Felix Dray", "is courting", "Isolde Thorne")
    .ended(3, "Her father has promised her to Lord Vane."),
  relationship(3, :love, "Lord Vane", "is engaged to", "Isolde Thorne"),
  relationship(3, :other, "Governor Thorne", "is in debt to", "Lord Vane"),
  relationship(3, :family, "Juno Marlow", "is the big sister of", "Pip Marlow"),
  relationship(3, :love, "Captain Rook", "is secretly in love with", "Isolde Thorne"),
  relationship(4, :friendship, "The Ferryman", "saved the life of", "Wren Ashby"),
  relationship(4, :work, "Juno Marlow", "smuggles for", "The Tidemaster")
    .proved_false(7, "She joined the wreckers to spy on them."),
  relationship(4, :rivalry, "The Tidemaster", "wanted rid of", "Tobias Ashby"),
  relationship(5, :other, "Nobody", "writes warnings to", "Wren Ashby"),
  relationship(5, :rivalry, "The Tidemaster", "is blackmailing", "Doctor Sable"),
  relationship(5, :love, "Juno Marlow", "is falling for", "Felix Dray"),
  relationship(6, :friendship, "Sister Agnes", "is hiding", "Tobias Ashby"),
  relationship(6, :work, "Lord Vane", "sells shipping lists to", "The Tidemaster"),
  relationship(7, :work, "Juno Marlow", "spies for", "The Heron"),
  relationship(8, :family, "Marina Vale", "is the mother of", "Wren Ashby"),
  relationship(8, :family, "Tobias Ashby", "adopted", "Wren Ashby"),
  relationship(8, :family, "Sister Agnes", "is the twin of", "Marina Vale"),
  relationship(9, :rivalry, "The Tidemaster", "wrecked the ship of", "Marina Vale"),
  relationship(10, :rivalry, "Captain Rook", "arrests", "Lord Vane"),
  relationship(10, :love, "Tobias Ashby", "keeps a light for", "Marina Vale"),
]

const secrets: List<Fact> = [
  disguise(4, "The Heron", "Felix Dray")
    .proved_false(6, "The feathers were planted. The Heron strikes while Felix is in a cell."),
  disguise(7, "The Heron", "Isolde Thorne"),
  disguise(8, "Nobody", "The Ferryman"),
  disguise(9, "The Tidemaster", "Granny Moss"),
  disguise(10, "The Ferryman", "Marina Vale"),
]

const notes: List<Fact> = [
  note(1, "Wren Ashby", "Wears half of a brass compass on a string."),
  note(2, "Tobias Ashby", "Drowned on the night the lamp went out.")
    .proved_false(6, "He’s alive, in the crypt under the chapel."),
  note(3, "Isolde Thorne", "Left her own ball early, with a headache."),
  note(4, "Felix Dray", "Arrested with a pocketful of gray feathers."),
  note(5, "Granny Moss", "Has never been seen to drink her own tea."),
  note(7, "The Heron", "Steals only cargo that was taken from wrecks."),
  note(8, "Marina Vale", "Went down with her ship.")
    .proved_false(10, "She reached the marsh, and has been rowing it ever since."),
  note(9, "The Ferryman", "Carries the other half of a brass compass."),
  note(10, "Wren Ashby", "Lights the lamp."),
]

const deaths: List<Fact> = [
  death(2, "Tobias Ashby", "His coat washes up on the reef.")
    .proved_false(6, "The death record was forged."),
]
