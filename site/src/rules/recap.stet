// What the visitor's latest episode changed.
import ./entries { Character }
import ./known { Belief, Mistake }
import ./web { Web }

pub data Recap {
  unmaskings: List<Belief>,
  shared_masks: List<Belief>,
  deaths: List<Belief>,
  ended: List<Belief>,
  mistakes: List<Mistake>,
  newcomers: List<Character>,
  relationships: List<Belief>,
  notes: List<Belief>,
}

pub fn Recap.new(web: Web) -> Recap {
  news = web.standing.filter(it => it.since == web.episode)
  Recap {
    unmaskings: web.unmaskings().filter(it => it.since == web.episode),
    shared_masks: web.shared_masks().filter(it => it.since == web.episode),
    deaths: news.filter(it => it.statement is :death(_)),
    ended: web.ended.filter(it => it.ending?.episode == web.episode),
    mistakes: web.mistakes.filter(it => it.correction.episode == web.episode),
    newcomers: web.people.flat_map(person => person.faces.filter(it => it.debut == web.episode)),
    relationships: news.filter(it => it.statement is :relationship(_)),
    notes: news.filter(it => it.statement is :note(_)),
  }
}

pub fn Recap.is_empty(self) -> Bool {
  self == Recap {
    unmaskings: [],
    shared_masks: [],
    deaths: [],
    ended: [],
    mistakes: [],
    newcomers: [],
    relationships: [],
    notes: [],
  }
}
