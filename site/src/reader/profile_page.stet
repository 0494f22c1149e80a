// One person's page in the panel.
import icons { Icon }
import ../portrait { Portrait }
import ../rules/profile { Profile }
import ./finder { Finder }
import ./rows { Beliefs, DeadMark, Endings, FactRow, Group, Mistakes }
import ./visit

pub view ProfilePage(position: Size) {
  live profile = Profile(visit.web, position)
  live person = @profile.person

  <article class="profile">
    for face in [@person.real_face()] + @person.masks() key face.name {
      <header class="face" class.alias={face.name != @person.name}>
        <Portrait character={face}/>
        <hgroup>
          if face.name == @person.name { <h2>{face.name}</h2> } else { <h3>"Also {face.name}"</h3> }
          <p>"First seen in episode {face.debut}"</p>
          <DeadMark name={face.name}/>
        </hgroup>
        if not face.about.is_empty() { <p class="about">{face.about}</p> }
      </header>
    }
    <div class="trace">
      <Icon name={icons.route}/>
      <Finder
        label="Find a connection to"
        left_out={@person.name}
        on.pick={visit.connect_to(value)}
      />
    </div>
    <Beliefs title="Deaths" beliefs={@profile.deaths}/>
    <Beliefs title="Unmasked" beliefs={@profile.unmaskings}/>
    <Beliefs title="Shared masks" beliefs={@profile.shared_masks}/>
    <Beliefs title="Known so far" beliefs={@profile.notes}/>
    <Group title="Relationships">
      for i, link in @profile.relationships key i {
        <FactRow statement={link.tie.statement()} since={link.since}/>
      }
      if @profile.relationships.is_empty() { <li class="none muted">"None that you know of."</li> }
    </Group>
    <Endings beliefs={@profile.ended}/>
    <Mistakes mistakes={@profile.mistakes}/>
  </article>
}
