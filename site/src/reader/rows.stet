// The rows that the panel's lists are made of.
import icons { Icon }
import ../portrait { Portrait }
import ../rules/entries { Statement }
import ../rules/known { Belief, Mistake }
import ./visit

pub view Group(title: Str, children: view(), ...section) {
  <section class="group" aria-label={title} ...>
    <h3>{title}</h3>
    <ul>children()</ul>
  </section>
}

// A row that opens the profile of whoever goes by `name`.
pub view Row(name: Str, children: view(), ...li) {
  fn open() {
    visit.select(name)
    Window.scroll_into_view("panel-top")
  }

  <li ...>
    <button class="plain entry" on.click={open()}>
      if visit.web.face(name) is some(face) { <Portrait character={face}/> }
      <span class="words">children()</span>
    </button>
  </li>
}

// This is drawn only if whoever goes by `name` is dead.
pub view DeadMark(name: Str) {
  if visit.dead.has(name) {
    <span class="badge dead-mark"><Icon name={icons.skull}/>"Dead"</span>
  }
}

pub view FactRow(statement: Statement, since: Int, leads_to: Str, is_shared: Bool = false) {
  <Row name={leads_to}>
    <Sentence statement={statement} is_shared={is_shared}/>
    <small>
      if statement is :relationship(relationship) {
        <span class="bond" data-bond={relationship.bond}>"{relationship.bond.label} · "</span>
      }
      "Episode {since}"
    </small>
  </Row>
}

pub view Beliefs(title: Str, beliefs: [Belief]) {
  if not beliefs.is_empty() {
    <Group title={title}>
      for i, it in beliefs key i {
        <FactRow statement={it.statement} since={it.since} leads_to={it.statement.subject()}/>
      }
    </Group>
  }
}

// Each row leads to the mask, or to its wearer if this is the page of whoever has the mask.
pub view SharedMasks(beliefs: [Belief], page_of: Size? = none) {
  if not beliefs.is_empty() {
    <Group title="Shared masks">
      for i, it in beliefs key i {
        (mask, wearer) = (it.statement.subject(), it.statement.object())
        leads_to = if visit.web.find(mask) == page_of { wearer } else { mask }
        <FactRow statement={it.statement} since={it.since} leads_to={leads_to} is_shared={true}/>
      }
    </Group>
  }
}

pub view EndedRow(belief: Belief, leads_to: Str) {
  ending = belief.ending else return

  <Row name={leads_to}>
    <Sentence statement={belief.statement} has_ended={true}/>
    if not ending.outcome.is_empty() { <span class="outcome">{ending.outcome}</span> }
    <small>"From episode {belief.since} until {ending.episode}"</small>
  </Row>
}

pub view MistakeRow(mistake: Mistake, leads_to: Str) {
  <Row name={leads_to}>
    <del><Sentence statement={mistake.statement}/></del>
    if not mistake.correction.truth.is_empty() {
      <span class="truth">{mistake.correction.truth}</span>
    }
    <small>"Believed from episode {mistake.since} until {mistake.correction.episode}"</small>
  </Row>
}

// `is_shared` says that it's a disguise whose mask has several wearers.
pub view Sentence(statement: Statement, is_shared: Bool = false, has_ended: Bool = false) {
  <span class="sentence">
    <b>{statement.subject()}</b>
    match statement {
      :relationship(it) => { " {it.phrase} " <b>{it.to}</b> }
      :disguise(it) => {
        if has_ended { " was worn by " } else if is_shared { " is worn by " } else { " is really " }
        <b>{it.wearer}</b>
      }
      :note(it) => ": {it.text}"
      :death(_) => if has_ended { " was dead" } else { " is dead" }
    }
  </span>
  if statement is :death(it) and not it.how.is_empty() { <span class="how">{it.how}</span> }
}
