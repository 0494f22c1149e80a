// What the panel shows while nobody is selected: the counts, the episode's news and the cast.
import text_search
import widgets/tabs
import ../rules/recap { Recap }
import ./rows { Beliefs, DeadMark, Endings, Group, Mistakes, Row }
import ./visit

type Section = news | cast

var section = Section.news

pub view Overview() {
  if visit.is_sample and visit.watched == 1 {
    <p class="welcome">
      "This serial is made up, so spoil it freely. Pick anyone to see who they know, then press "
      <b>"I’ve watched more"</b>
      " and see what changes. You can start your own under "
      <b>"Guides"</b>
      "."
    </p>
  }
  <dl class="counts">
    <div><dt>"People"</dt><dd>"{visit.web.people.size}"</dd></div>
    <div><dt>"Relationships"</dt><dd>"{visit.web.relationships.size}"</dd></div>
    <div><dt>"Unmasked"</dt><dd>"{visit.web.mask_count()}"</dd></div>
  </dl>
  <tabs.Tabs
    id="overview"
    aria-label="Overview"
    items={Section.all}
    selected={@section}
    on.select={@section = value}
  >
    view label(tab) {
      if tab == :news { "New in episode {visit.episode}" } else { "Cast so far" }
    }
  </tabs.Tabs>
  <tabs.Panel id="overview">
    if @section == :news { <News/> } else { <Cast/> }
  </tabs.Panel>
}

view News() {
  live recap = Recap(visit.web)

  if @recap.is_empty() {
    <p class="empty">"The guide has nothing new for this episode."</p>
  }
  <Beliefs title="Unmasked" beliefs={@recap.unmaskings}/>
  <Beliefs title="Shared masks" beliefs={@recap.shared_masks}/>
  <Beliefs title="Deaths" beliefs={@recap.deaths}/>
  <Endings beliefs={@recap.ended}/>
  <Mistakes mistakes={@recap.mistakes}/>
  if not @recap.newcomers.is_empty() {
    <Group title="New faces">
      for face in @recap.newcomers key face.name {
        <Row name={face.name}><b>{face.name}</b><small>{face.about}</small></Row>
      }
    </Group>
  }
  <Beliefs title="New relationships" beliefs={@recap.relationships}/>
  <Beliefs title="Also learned" beliefs={@recap.notes}/>
}

view Cast() {
  <Group title="A to Z">
    for person in visit.web.people.sorted_by(it => text_search.fold(it.name)) {
      position = visit.web.find(person.name) else continue
      <Row name={person.name}>
        <b>{person.name}</b>
        <DeadMark name={person.name}/>
        <small>
          for mask in person.masks() key mask.name { "Also {mask.name} · " }
          {visit.web.relationships_of(position).size.with_noun("relationship", "relationships")}
        </small>
      </Row>
    }
  </Group>
}
