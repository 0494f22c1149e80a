// How two people are connected, as far as the visitor knows.
import ../rules/chain { Step }
import ../rules/sentence { Sentence }
import ../rules/web { Link }
import ./rows { Group, Row, Words }
import ./visit

pub view Connection(from: Size, to: Size) {
  <article class="connection">
    <h2>"{visit.asked_name} and {visit.asked_goal}"</h2>
    <p class="verdict" role="status">
      match visit.trail {
        none => "Nothing that you know of connects them."
        some([]) => "They’re the same person."
        some(
          steps
        ) => "They’re {steps.size.with_noun("step", "steps")} apart, as of episode {visit.episode}."
      }
      if not visit.past_steps.is_empty() {
        " Nothing that still stands connects them, so this goes through the past."
      }
    </p>
    <Group title="The trail">
      <Stop position={from}/>
      if visit.trail is some(steps) {
        for i, step in steps key i {
          <Hop step={step}/>
          <Stop position={step.arrives_at}/>
        }
      } else {
        <Stop position={to}/>
      }
    </Group>
  </article>
}

view Stop(position: Size) {
  person = visit.web.people.get(position) else return

  <Row class="stop" name={person.name}>
    <b>{person.name}</b>
    for mask in person.masks() key mask.name { <small>"Also {mask.name}"</small> }
  </Row>
}

view Hop(step: Step) {
  Link { tie, ending, .. } = step.link

  <li
    class="hop"
    class.shared-mask={tie is :shared_mask(_)}
    class.ended={ending is not none}
    data-bond={tie.bond()}
  >
    <Words sentence={Sentence.of_link(visit.web, step.link)}/>
    if ending is some(end) { <small>"Ended in episode {end.episode}"</small> }
  </li>
}
