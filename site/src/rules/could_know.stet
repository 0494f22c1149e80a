// Each lemma takes one guide, and traces what a visitor is shown back to entries that he could know
// of at his episode.
import ./chain { shortest_chain }
import ./entries { Fact }
import ./guide { Guide }
import ./known { Known, belief_in, has_ended_by, is_believed_at, stands_at }
import ./web { Web }

// The harm that mustn't happen: a line or a face in the web that he couldn't know of. Nor is any
// left out.
pub proof fn the_web_is_what_he_could_know(guide: Guide, episode: Size) {
  claim if Web(Known(guide, episode)) returns web {
    every link in web.relationships {
      any fact in guide.facts {
        fact.statement == link.tie.statement() and stands_at(fact, episode)
      }
    }
  }

  claim if Web(Known(guide, episode)) returns web {
    every link in web.mask_links {
      any fact in guide.facts {
        fact.statement == link.tie.statement() and stands_at(fact, episode)
      }
    }
  }

  claim if Web(Known(guide, episode)) returns web {
    every person in web.people {
      every face in person.faces { guide.characters.has(face) and face.debut <= episode }
    }
  }

  claim if Web(Known(guide, episode)) returns web {
    web.relationships.size
      == guide.facts.count(it => it.statement is :relationship(_) and stands_at(it, episode))
  }

  claim if Web(Known(guide, episode)) returns web {
    web.people.size + web.mask_count() == guide.characters.count(it => it.debut <= episode)
  }

  relationships_are_counted(guide.facts, episode)
  each_belief_is_a_fact(guide, episode)
}

// Nor is a step of a connection ever something that's still to come, or that has been proved false.
// It's marked as ended just when it has ended.
pub proof fn a_step_is_what_he_could_know(guide: Guide, episode: Size, from: Size, to: Size) {
  claim if Web(Known(guide, episode)) returns web {
    if shortest_chain(web, from, to) returns some(steps) {
      every step in steps {
        any fact in guide.facts {
          fact.statement == step.link.tie.statement()
            and is_believed_at(fact, episode)
            and step.link.has_ended() == has_ended_by(fact, episode)
        }
      }
    }
  }

  each_belief_is_a_fact(guide, episode)
}

internal proof fn each_belief_is_a_fact(guide: Guide, episode: Size) {
  claim if Web(Known(guide, episode)) returns web {
    every belief in web.standing {
      any fact in guide.facts {
        fact.statement == belief.statement and stands_at(fact, episode)
      }
    }
  }

  claim if Web(Known(guide, episode)) returns web {
    every belief in web.ended {
      any fact in guide.facts {
        fact.statement == belief.statement
          and is_believed_at(fact, episode)
          and has_ended_by(fact, episode)
      }
    }
  }
}

proof fn relationships_are_counted(facts: [Fact], episode: Size) {
  claim facts
      .filter_map(it => belief_in(it, episode))
      .count(it => it.statement is :relationship(_) and it.ending is none)
    == facts.count(it => it.statement is :relationship(_) and stands_at(it, episode))

  if facts.size > 0 { relationships_are_counted(facts[..facts.size - 1], episode) }
}
