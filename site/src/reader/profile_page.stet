// One person's page in the panel.
import icons { Icon }
import ../portrait { Portrait }
import ../rules/entries { Statement }
import ../rules/profile { Profile }
import ./finder { Finder }
import ./rows { Beliefs, DeadMark, EndedRow, FactRow, Group, MistakeRow, SharedMasks }
import ./visit

pub view ProfilePage(position: Size) {
  live profile = Profile(visit.web, position)
  live person = @profile.person

  fn other_name(statement: Statement) -> Text {
    if @person.goes_by(statement.subject()) { statement.object() } else { statement.subject() }
  }

  <article class="profile">
    for face in [@person.real_face()] + @person.masks() key face.name {
      <header class="face" class.alias={face.name != @person.name}>
        <Portrait character={face}/>
        <hgroup>
          if face.name == @person.name { <h2>{face.name}</h2> } else { <h3>"Also {face.name}"</h3> }
          <p>"First seen in episode {face.debut}"</p>
          <DeadMark name={face.name}/>
        </hgroup>
        if not face.about.is_empty() { <p class="about">{face.about}</p> }
      </header>
    }
    <div class="trace">
      <Icon name={icons.route}/>
      <Finder
        label="Find a connection to"
        left_out={@person.name}
        on.pick={visit.connect_to(value)}
      />
    </div>
    <Beliefs title="Deaths" beliefs={@profile.deaths}/>
    <Beliefs title="Unmasked" beliefs={@profile.unmaskings}/>
    <SharedMasks beliefs={@profile.shared_masks} page_of={position}/>
    <Beliefs title="Known so far" beliefs={@profile.notes}/>
    <Group title="Relationships">
      for i, link in @profile.relationships key i {
        statement = link.tie.statement()
        <FactRow statement={statement} since={link.since} leads_to={other_name(statement)}/>
      }
      if @profile.relationships.is_empty() { <li class="none muted">"None that you know of."</li> }
    </Group>
    if not @profile.ended.is_empty() {
      <Group title="No longer">
        for i, belief in @profile.ended key i {
          <EndedRow belief={belief} leads_to={other_name(belief.statement)}/>
        }
      </Group>
    }
    if not @profile.mistakes.is_empty() {
      <Group title="Turned out false">
        for i, mistake in @profile.mistakes key i {
          <MistakeRow mistake={mistake} leads_to={other_name(mistake.statement)}/>
        }
      </Group>
    }
  </article>
}
