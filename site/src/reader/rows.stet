// The panel's lists, and the rows that they're made of. A list of beliefs or of mistakes is drawn
// only if it has some.
import icons { Icon }
import ../portrait { Portrait }
import ../rules/entries { Statement }
import ../rules/known { Belief, Mistake }
import ../rules/sentence { Sentence }
import ./visit

pub view Group(title: Str, children: view(), ...section) {
  <section class="group" aria-label={title} ...>
    <h3>{title}</h3>
    <ul>children()</ul>
  </section>
}

// A row that opens the profile of whoever goes by `name`.
pub view Row(name: Str, children: view(), ...li) {
  fn open() {
    visit.select(name)
    Window.scroll_into_view("panel-top")
  }

  <li ...>
    <button class="plain entry" on.click={open()}>
      if visit.web.face(name) is some(face) { <Portrait character={face}/> }
      <span class="words">children()</span>
    </button>
  </li>
}

// This is drawn only if whoever goes by `name` is dead.
pub view DeadMark(name: Str) {
  if visit.dead.has(name) {
    <span class="badge dead-mark"><Icon name={icons.skull}/>"Dead"</span>
  }
}

pub view Beliefs(title: Str, beliefs: [Belief]) {
  if beliefs.is_empty() { return }

  <Group title={title}>
    for i, it in beliefs key i { <FactRow statement={it.statement} since={it.since}/> }
  </Group>
}

pub view Endings(beliefs: [Belief]) {
  if beliefs.is_empty() { return }

  <Group title="No longer">
    for i, it in beliefs key i { <EndedRow belief={it}/> }
  </Group>
}

pub view Mistakes(mistakes: [Mistake]) {
  if mistakes.is_empty() { return }

  <Group title="Turned out false">
    for i, it in mistakes key i { <MistakeRow mistake={it}/> }
  </Group>
}

// For something that still stands.
pub view FactRow(statement: Statement, since: Int) {
  sentence = Sentence(visit.web, statement, none)

  <Row name={leads_to(sentence)}>
    <Words sentence={sentence}/>
    <small>
      if statement is :relationship(relationship) {
        <span class="bond" data-bond={relationship.bond}>"{relationship.bond.label} · "</span>
      }
      "Episode {since}"
    </small>
  </Row>
}

view EndedRow(belief: Belief) {
  ending = belief.ending else return
  sentence = Sentence(visit.web, belief.statement, ending)

  <Row name={leads_to(sentence)}>
    <Words sentence={sentence}/>
    if not ending.outcome.is_empty() { <span class="outcome">{ending.outcome}</span> }
    <small>"From episode {belief.since} until {ending.episode}"</small>
  </Row>
}

view MistakeRow(mistake: Mistake) {
  sentence = Sentence.of_mistake(mistake)

  <Row name={leads_to(sentence)}>
    <del><Words sentence={sentence}/></del>
    if not mistake.correction.truth.is_empty() {
      <span class="truth">{mistake.correction.truth}</span>
    }
    <small>"Believed from episode {mistake.since} until {mistake.correction.episode}"</small>
  </Row>
}

fn leads_to(sentence: Sentence) -> Text { sentence.leads_to(visit.web, visit.selected) }

pub view Words(sentence: Sentence) {
  statement = sentence.statement

  <span class="sentence">
    <b>{statement.subject()}</b>
    match statement {
      :relationship(_) | :disguise(_) => { " {sentence.phrase()} " <b>{statement.object()}</b> }
      :note(_) => ": {sentence.phrase()}"
      :death(_) => " {sentence.phrase()}"
    }
  </span>
  if statement is :death(it) and not it.how.is_empty() { <span class="how">{it.how}</span> }
}
