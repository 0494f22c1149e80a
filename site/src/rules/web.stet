// The people and the links between them, as a visitor sees them at one episode.
import ./entries { Bond, Character, Disguise, Ending, Relationship, Statement }
import ./identities { Identities, any_order_joins_alike, are_chained, are_the_ones_that_join }
import ./known { Belief, Known, Mistake, each_name_has_one_face }
import ./order { beliefs_in_order, characters_in_order, mistakes_in_order }

// Someone who goes by one or more identities, which are their faces. `name` is the real one.
pub data Person { key name: Text, faces: List<Character> }

// What a line in the web stands for.
pub type Tie = relationship(Relationship) | shared_mask(Disguise)

// A tie, and the positions in `Web.people` of the two people whom it joins. They're the same
// position if a relationship's two names have turned out to be one person.
pub data Link { from: Size, to: Size, tie: Tie, since: Int, ending: Ending? }

// Everything is sorted by episode and then by its words, and never left in the order that it was
// entered. An author tends to enter a mask right after its wearer, which would be a hint.
pub type Web {
  pub readonly episode: Size,
  pub readonly titles: List<Text>,
  pub readonly people: List<Person>,
  // The web's lines are in these two. Nothing that has ended is in either.
  pub readonly relationships: List<Link>,
  // These run from each shared mask to those who still wear it.
  pub readonly mask_links: List<Link>,
  pub readonly joining: List<Disguise>,
  // Each belief is in one of these two.
  pub readonly standing: List<Belief>,
  pub readonly ended: List<Belief>,
  pub readonly mistakes: List<Mistake>,
}
  claim every belief in @standing { belief.ending is none }
  claim every belief in @ended { belief.ending is not none }
  // There's one link for each relationship that stands, and no other.
  claim @relationships.map(belief_of) == @standing.filter(it => it.statement is :relationship(_))
  claim every link in @relationships { joins_its_people(link, @people) }
  claim are_the_mask_links(@mask_links, @people, @standing)
  claim every link in @mask_links { link.tie is :shared_mask(it) and not @joining.has(it) }
  claim are_counted_once(@people)
  claim every person in @people { each_name_has_one_face(person.faces) }

pub spec fn belief_of(link: Link) -> Belief {
  Belief { statement: link.tie.statement(), since: link.since, ending: link.ending }
}

// A mask has one link to each other person who wears it, and there are no others.
spec fn are_the_mask_links(links: [Link], people: [Person], beliefs: [Belief]) -> Bool {
  (every earlier, link in links {
    link.tie is :shared_mask(_)
      and beliefs.has(belief_of(link))
      and joins_its_people(link, people)
      and link.from != link.to
      and every other in links[..earlier] { other.from != link.from or other.to != link.to }
  })
    and every belief in beliefs {
      if belief.statement is :disguise(it) {
        (any person in people { person.goes_by(it.mask) and person.goes_by(it.wearer) })
          or any link in links {
            people[link.from].goes_by(it.mask) and people[link.to].goes_by(it.wearer)
          }
      }
    }
}

// A link runs from the person who has its first name to the person who has its second.
pub spec fn joins_its_people(link: Link, people: [Person]) -> Bool {
  link.from < people.size
    and link.to < people.size
    and people[link.from].goes_by(link.tie.statement().subject())
    and people[link.to].goes_by(link.tie.statement().object())
}

// Each person's real name is one of their faces, and no two people share a name.
spec fn are_counted_once(people: [Person]) -> Bool {
  every position, person in people {
    person.goes_by(person.name) and every face in person.faces {
      every other in 0..people.size { other == position or not people[other].goes_by(face.name) }
    }
  }
}

pub fn Web.new(known: Known) -> Web {
  claim result.episode == known.episode and result.titles == known.titles
  claim is_permutation(result.standing, known.beliefs.filter(it => it.ending is none))
  claim is_permutation(result.ended, known.beliefs.filter(it => it.ending is not none))
  claim is_permutation(result.mistakes, known.mistakes)

  // A disguise that has ended counts here like any other.
  claim are_the_ones_that_join(result.joining, disguises_in(known.beliefs))
  claim are_grouped(result.people, known.characters, result.joining)

  // The harm that mustn't happen: two people are made one by a mask that both have worn. Whatever
  // someone wears, they're nobody's other name unless they're said to be a mask themselves.
  claim every person in result.people {
    every face in person.faces {
      face.name == person.name or any belief in known.beliefs {
        belief.statement is :disguise(it) and it.mask == face.name
      }
    }
  }

  // Nor is a mask shared before he believes that it has a second wearer.
  claim every it in disguises_in(known.beliefs) {
    result.joining.has(it) or any other in disguises_in(known.beliefs) {
      other.mask == it.mask and other.wearer != it.wearer
    }
  }

  // These are the three counts: of relationships, of people, and of the masks that they wear.
  claim result.relationships.size
    == known.beliefs.count(it => it.statement is :relationship(_) and it.ending is none)
  claim result.people.sum(person => person.faces.size) == known.characters.size

  beliefs = beliefs_in_order(known.beliefs)
  standing = beliefs.filter(it => it.ending is none)
  mistakes = mistakes_in_order(known.mistakes)
  identities = Identities(disguises_in(beliefs))
  proof any_order_joins_alike(
    identities.joining,
    disguises_in(beliefs),
    disguises_in(known.beliefs),
  )
  prove every it in identities.joining {
    any belief in known.beliefs { belief.statement == :disguise(it) }
  }

  people = gather(characters_in_order(known.characters), identities)
  Web {
    episode: known.episode,
    titles: known.titles,
    people,
    relationships: relationships_between(people, standing),
    mask_links: mask_links_between(people, standing),
    joining: identities.joining,
    standing,
    ended: beliefs.filter(it => it.ending is not none),
    mistakes,
  }
}

// Every character is some person's face, and shares that person with exactly those characters that
// the disguises chain it to.
pub spec fn are_grouped(people: [Person], characters: [Character], disguises: [Disguise]) -> Bool {
  (every character in characters {
    any person in people { person.faces.has(character) }
  })
    and every person in people {
      every face in person.faces {
        characters.has(face) and every other in characters {
          person.faces.has(other) == are_chained(disguises, face.name, other.name)
        }
      }
    }
}

fn gather(characters: [Character], identities: Identities) -> List<Person> {
  proved require every disguise in identities.joining {
    any character in characters { character.name == disguise.wearer }
  }

  claim are_grouped(result, characters, identities.joining)
  claim are_counted_once(result)
  claim every it in identities.joining {
    every person in result {
      if person.goes_by(it.mask) { person.goes_by(it.wearer) }
    }
  }

  claim every person in result {
    every face in person.faces {
      face.name == person.name or any it in identities.joining { it.mask == face.name }
    }
  }

  claim result.sum(person => person.faces.size) == characters.size

  var faces_of = Map<Text, List<Character>>()
  for done, face in characters {
    invariant every placed in characters[..done] {
      faces_of.get(identities.real_name(placed.name)) is some(faces) and faces.has(placed)
    }

    invariant every name, faces in faces_of {
      every placed in faces {
        characters.has(placed) and identities.real_name(placed.name) == name
      }
    }

    invariant faces_of.values().sum(faces => faces.size) == done
    invariant every _, faces in faces_of { not faces.is_empty() }

    faces_of.get_or_insert(identities.real_name(face.name), []).push(face)
  }

  faces_of.map((name, faces) => Person { name, faces })
}

internal fn disguises_in(beliefs: [Belief]) -> List<Disguise> {
  claim every disguise: Disguise {
    result.has(disguise) == any belief in beliefs { belief.statement == :disguise(disguise) }
  }

  beliefs.filter_map(it => if it.statement is :disguise(disguise) { disguise } else { none })
}

fn relationships_between(people: [Person], beliefs: [Belief]) -> List<Link> {
  claim result.map(belief_of) == beliefs.filter(it => it.statement is :relationship(_))
  claim every link in result { joins_its_people(link, people) }

  positions = positions_of(people)
  beliefs.filter_map(belief => {
    :relationship(relationship) = belief.statement else return none
    (from, to) = (positions[relationship.from], positions[relationship.to])
    Link { from, to, tie: :relationship(relationship), since: belief.since, ending: belief.ending }
  })
}

// If someone is said to wear a mask twice, or under two names, the first of those is its link.
fn mask_links_between(people: [Person], beliefs: [Belief]) -> List<Link> {
  claim are_the_mask_links(result, people, beliefs)

  positions = positions_of(people)
  var links = List<Link>()
  for belief in beliefs {
    :disguise(disguise) = belief.statement else continue
    (from, to) = (positions[disguise.mask], positions[disguise.wearer])
    if from == to or links.any(it => it.from == from and it.to == to) { continue }
    links.push(Link {
      from,
      to,
      tie: :shared_mask(disguise),
      since: belief.since,
      ending: belief.ending,
    })
  }

  links
}

fn positions_of(people: [Person]) -> Map<Text, Size> {
  claim are_right(result, people)

  var positions = Map<Text, Size>()
  for position, person in people {
    for face in person.faces { positions[face.name] = position }
  }

  positions
}

spec fn are_right(positions: Map<Text, Size>, people: [Person]) -> Bool {
  every name, position in positions { position < people.size and people[position].goes_by(name) }
}

pub fn Person.goes_by(self, name: Str) -> Bool { @faces.any(face => face.name == name) }

pub fn Person.real_face(self) -> Character {
  @faces.first_where(face => face.name == @name) else panic("a real name is one of the faces")
}

pub fn Person.masks(self) -> List<Character> { @faces.filter(face => face.name != @name) }

pub fn Tie.statement(self) -> Statement {
  match self {
    :relationship(it) => :relationship(it)
    :shared_mask(it) => :disguise(it)
  }
}

pub fn Tie.bond(self) -> Bond? {
  if self is :relationship(it) { it.bond } else { none }
}

pub fn Link.has_ended(self) -> Bool { @ending is not none }

pub fn Link.touches(self, position: Int) -> Bool { @from == position or @to == position }

// The two ends, whichever way the link runs.
pub fn Link.pair(self) -> (Size, Size) { (min(@from, @to), max(@from, @to)) }

pub fn Link.other_end(self, position: Int) -> Size {
  if @from == position { @to } else { @from }
}

// A name that's still to come gets the same answer as one that's made up.
pub fn Web.find(self, name: Str) -> Size? {
  claim every position, person in @people { (result == position) == person.goes_by(name) }
  claim if result is some(position) { position < @people.size }

  @people.find_where(person => person.goes_by(name))
}

pub fn Web.face(self, name: Str) -> Character? {
  @people[try @find(name)].faces.first_where(face => face.name == name)
}

// The rest of the names of whoever goes by `name`.
pub fn Web.other_names(self, name: Str) -> List<Text> {
  claim every other: Text {
    result.has(other)
      == (other != name
        and any person in @people { person.goes_by(name) and person.goes_by(other) })
  }

  @people[@find(name) else return []].faces.map(face => face.name).filter(other => other != name)
}

pub fn Web.unmaskings(self) -> List<Belief> {
  @standing.filter(belief => belief.statement is :disguise(it) and @joining.has(it))
}

// The disguises that join nobody.
pub fn Web.shared_masks(self) -> List<Belief> {
  @standing.filter(belief => belief.statement is :disguise(it) and not @joining.has(it))
}

// Every line that's in the web, and that a connection tries before the past.
pub fn Web.standing_links(self) -> List<Link> { @relationships + @mask_links }

// The lines that ended relationships and a shared mask's ended disguises would have.
pub fn Web.past_links(self) -> List<Link> {
  claim every link in result {
    @ended.has(belief_of(link)) and joins_its_people(link, @people)
  }

  relationships_between(@people, @ended) + mask_links_between(@people, @ended)
}

pub fn Web.relationships_of(self, position: Int) -> List<Link> {
  claim if @people.get(position) is some(person) {
    result == @relationships.filter(
      it => person.goes_by(it.tie.statement().subject())
        or person.goes_by(it.tie.statement().object())
    )
  }

  @relationships.filter(it => it.touches(position))
}

// Each face with its person's position. The masks come last, so that they're drawn on top.
pub fn Web.faces(self) -> List<(Size, Character)> {
  var faces = List<(Size, Character)>()
  for position, person in @people { faces.push((position, person.real_face())) }
  for position, person in @people { faces.append(person.masks().map(mask => (position, mask))) }
  faces
}

pub fn Web.mask_count(self) -> Int {
  claim result == @people.sum(person => person.faces.size) - @people.size

  @people.sum(person => person.faces.size - 1)
}

pub fn Web.title(self) -> Str { @titles.last() else "" }
