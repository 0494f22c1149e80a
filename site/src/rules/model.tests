// A slow, plain account of what a visitor should be shown. It's worked out straight from the guide,
// and mustn't share any code with the rules that it checks.
import ./deaths { names_of_the_dead }
import ./entries { Character, Ending, Fact, Statement }
import ./guide { Guide }
import ./known { Known }
import ./profile { Profile }
import ./recap { Recap }
import ./search { search }
import ./stories { Story, Watched }
import ./web { Web }

pub data Model {
  met: List<Character>,
  standing: List<Fact>,
  ended: List<Fact>,
  disproved: List<Fact>,
  joined: List<(Text, Text)>,
}

pub fn Model.new(guide: Guide, episode: Int) -> Model {
  told = guide.facts.filter(fact => fact.revealed <= episode)
  believed = told.filter(fact => (fact.correction?.episode else episode + 1) > episode)
  Model {
    met: guide.characters.filter(character => character.debut <= episode),
    standing: believed.filter(fact => (fact.ending?.episode else episode + 1) > episode),
    ended: believed.filter(fact => (fact.ending?.episode else episode + 1) <= episode),
    disproved: told.filter(fact => (fact.correction?.episode else episode + 1) <= episode),
    joined: joined_among(disguises_among(believed)),
  }
}

fn disguises_among(facts: [Fact]) -> List<(Text, Text)> {
  facts.filter_map(fact => match fact.statement {
    :disguise(it) => (it.mask, it.wearer)
    else => none
  })
}

// A mask is joined if its wearers are all one person already, as a single wearer always is.
fn joined_among(disguises: [(Text, Text)]) -> List<(Text, Text)> {
  var joined = List<(Text, Text)>()
  loop {
    next = disguises.filter(((mask, wearer)) => {
      person = reached_from(wearer, joined)
      disguises.all(((worn, by)) => worn != mask or person.has(by))
    })

    if next == joined { return next }
    joined = next
  }
}

// All the names of whoever goes by `name`, in order.
pub fn Model.aliases(self, name: Str) -> List<Text> { reached_from(name, @joined) }

fn reached_from(name: Str, joined: [(Text, Text)]) -> List<Text> {
  var names: List<Text> = [name]
  for _ in joined {
    for (mask, wearer) in joined {
      if names.has(mask) and not names.has(wearer) { names.push(wearer) }
      if names.has(wearer) and not names.has(mask) { names.push(mask) }
    }
  }

  names.sorted()
}

pub fn Model.people(self) -> List<List<Text>> {
  @met
    .map(it => it.name)
    .sorted()
    .filter(name => @aliases(name)[0] == name)
    .map(name => @aliases(name))
}

// The people, the relationships and the masks that have come off.
pub fn Model.counts(self) -> List<Int> {
  relationships = @standing.count(fact => fact.statement is :relationship(_))
  [@people().size, relationships, @met.size - @people().size]
}

fn Model.is_shared(self, fact: Fact) -> Bool {
  fact.statement is :disguise(it) and not @joined.has((it.mask, it.wearer))
}

// Each shared mask, with the names of each other person who still wears it.
pub fn Model.wearings(self) -> List<(Text, List<Text>)> {
  shared = disguises_among(@standing).filter(it => not @joined.has(it))
  wearings = shared.map(((mask, wearer)) => (mask, @aliases(wearer)))
  Set.of(wearings.filter(((mask, names)) => not names.has(mask))).map(it => it).sorted()
}

// The names that are marked as dead, in order.
pub fn Model.dead(self) -> List<Text> {
  @met.map(it => it.name).sorted().filter(name => {
    @standing.any(fact => fact.statement is :death(it) and @aliases(name).has(it.name))
  })
}

// The people who match by a name, and those who only match by something that's said of them.
pub fn Model.search(self, typed: Str) -> (List<List<Text>>, List<List<Text>>) {
  by_name = @people().filter(names => names.any(name => has_words(name, typed)))
  by_words = @people().filter(names => {
    @met.any(it => names.has(it.name) and has_words(it.about, typed))
      or @standing.any(
        it => it.statement is :note(note) and names.has(note.name) and has_words(note.text, typed)
      )
  })

  (by_name, by_words.filter(names => not by_name.has(names)))
}

fn plainly(text: Str) -> Text { text.replace("É", "E").lower_ascii() }

fn has_words(text: Str, typed: Str) -> Bool { plainly(text).contains(plainly(typed.trim())) }

fn is_about(statement: Statement, names: [Text]) -> Bool {
  match statement {
    :relationship(it) => names.has(it.from) or names.has(it.to)
    :disguise(it) => names.has(it.mask) or names.has(it.wearer)
    :note(it) => names.has(it.name)
    :death(it) => names.has(it.name)
  }
}

fn names_of(web: Web, name: Str) -> List<Text> {
  web.people[web.find(name) else return []].faces.map(it => it.name).sorted()
}

// These are for comparing lists of facts whose order doesn't matter.
fn dated(statement: Statement, since: Int) -> Text { "{since} {statement}" }

fn listed(facts: [Fact]) -> List<Text> {
  facts.map(it => dated(it.statement, it.revealed)).sorted()
}

fn spanned(statement: Statement, since: Int, ending: Ending?) -> Text {
  "{dated(statement, since)} {ending?.episode else 0} {ending?.outcome else ""}"
}

fn with_endings(facts: [Fact]) -> List<Text> {
  facts.map(it => spanned(it.statement, it.revealed, it.ending)).sorted()
}

test "the people and the counts are the model's" (story: Story, episode: Watched) {
  (web, model) = (Web(Known(story.guide(), episode)), Model(story.guide(), episode))
  expect web.people.map(person => names_of(web, person.name)).sorted() == model.people()
  expect [web.people.size, web.relationships.size, web.mask_count()] == model.counts()
  expect web.faces().map(((_, face)) => face.name).sorted() == model.met.map(it => it.name).sorted()
}

test "someone's real name is the one under all of their masks" (story: Story, episode: Watched) {
  joined = Model(story.guide(), episode).joined
  for person in Web(Known(story.guide(), episode)).people {
    // With masks in a circle none is bare, and the story doesn't say who's real.
    bare = person.faces.filter(face => joined.all(((mask, _)) => mask != face.name))
    expect bare.all(face => face.name == person.name)
  }
}

test "a shared mask has one link to each other wearer" (story: Story, episode: Watched) {
  web = Web(Known(story.guide(), episode))
  ends = web.mask_links.map(it => (web.people[it.from].name, names_of(web, web.people[it.to].name)))
  expect ends.sorted() == Model(story.guide(), episode).wearings()
}

test "the dead are the model's" (story: Story, episode: Watched) {
  dead = names_of_the_dead(Web(Known(story.guide(), episode)))
  expect dead.map(name => name).sorted() == Model(story.guide(), episode).dead()
}

test "a search finds the model's people, by name first and then A to Z" (
  story: Story,
  episode: Watched,
) {
  (web, model) = (Web(Known(story.guide(), episode)), Model(story.guide(), episode))
  for typed in ["", "ann", " LEE ", "owl", "eloi", "knows", "really", "o", "nobody"] {
    matches = search(web, typed)
    (by_name, by_words) = model.search(typed)
    expect matches.size == by_name.size + by_words.size
    for (found, expected) in [
      (matches[..by_name.size], by_name),
      (matches[by_name.size..], by_words),
    ] {
      expect found.map(it => names_of(web, it.real_name)).sorted() == expected
      expect found.map(it => plainly(it.face.name))
        == found.map(it => plainly(it.face.name)).sorted()
      expect found.all(it => has_words(it.reason else it.face.name, typed))
    }
  }
}

test "a profile has all that's known of a person under any name" (story: Story, episode: Watched) {
  (web, model) = (Web(Known(story.guide(), episode)), Model(story.guide(), episode))
  for names in model.people() {
    profile = Profile(web, web.find(names[0]) else panic("they've been met"))
    believed = model.standing.filter(fact => is_about(fact.statement, names))
    expect profile.relationships.map(it => dated(it.tie.statement(), it.since)).sorted()
      == listed(believed.filter(it => it.statement is :relationship(_)))
    expect profile.unmaskings.map(it => dated(it.statement, it.since)).sorted()
      == listed(believed.filter(it => it.statement is :disguise(_) and not model.is_shared(it)))
    expect profile.shared_masks.map(it => dated(it.statement, it.since)).sorted()
      == listed(believed.filter(it => model.is_shared(it)))
    expect profile.notes.map(it => dated(it.statement, it.since)).sorted()
      == listed(believed.filter(it => it.statement is :note(_)))
    expect profile.deaths.map(it => dated(it.statement, it.since)).sorted()
      == listed(believed.filter(it => it.statement is :death(_)))
    expect profile.ended.map(it => spanned(it.statement, it.since, it.ending)).sorted()
      == with_endings(model.ended.filter(fact => is_about(fact.statement, names)))
    expect profile.mistakes.map(it => dated(it.statement, it.since)).sorted()
      == listed(model.disproved.filter(fact => is_about(fact.statement, names)))
  }
}

test "the news is what has changed since the episode before" (story: Story, episode: Watched) {
  (before, now) = (Model(story.guide(), episode - 1), Model(story.guide(), episode))
  recap = Recap(Web(Known(story.guide(), episode)))
  (news, learned) = (
    recap.unmaskings + recap.shared_masks + recap.relationships + recap.notes + recap.deaths,
    now.standing.filter(fact => not before.standing.has(fact)),
  )
  expect news.map(it => dated(it.statement, it.since)).sorted() == listed(learned)
  expect recap.shared_masks.map(it => dated(it.statement, it.since)).sorted()
    == listed(learned.filter(it => now.is_shared(it)))
  expect recap.ended.map(it => spanned(it.statement, it.since, it.ending)).sorted()
    == with_endings(now.ended.filter(fact => not before.ended.has(fact)))
  expect recap.mistakes.map(it => dated(it.statement, it.since)).sorted()
    == listed(now.disproved.filter(fact => not before.disproved.has(fact)))
  expect recap.newcomers.map(it => it.name).sorted()
    == now.met.filter(it => not before.met.has(it)).map(it => it.name).sorted()
}
