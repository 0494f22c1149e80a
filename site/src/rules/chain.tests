import ./entries { Character, Fact, disguise, relationship }
import ./guide { Guide }
import ./known { Known }

type Someone = Int where 0 <= it < 7
type Early = Int where 1 <= it <= 3
type Watched = Int where 1 <= it <= 5

// It ends `lasts` episodes after its reveal, and is proved false `fools` episodes after that.
data Tie {
  a: Someone,
  b: Someone,
  is_disguise: Bool,
  revealed: Early,
  lasts: Early?,
  fools: Early?,
}

fn Tie.ends_in(self) -> Int { @revealed + (@lasts else no_way) }

fn Tie.false_in(self) -> Int { @revealed + (@lasts else 0) + (@fools else no_way) }

// The tables count a step as 100, and one that has ended as 101.
const a_step = 100
const no_way = 9999

fn guide_of(ties: [Tie]) -> Guide {
  facts = ties.map(tie => {
    var fact = if tie.is_disguise {
      disguise(tie.revealed, "{tie.a}", "{tie.b}")
    } else {
      relationship(tie.revealed, :other, "{tie.a}", "knows", "{tie.b}")
    }

    if tie.lasts is not none { fact = fact.ended(tie.ends_in(), "") }
    if tie.fools is not none { fact.proved_false(tie.false_in(), "") } else { fact }
  })

  Guide(
    "Ties",
    List.filled(9, ""),
    List.filled_by(7, i => Character { name: "{i}", debut: 1 }),
    facts,
  )
}

// The slow, plain answer, which shares nothing with the code. Every tie starts as one step, and a
// disguise takes none once the wearers of its mask are no steps apart. The past is only
// for those whom nothing else connects.
fn distances(ties: [Tie], episode: Int) -> List<List<Int>> {
  believed = ties.filter(it => it.revealed <= episode < it.false_in())
  var table = table_of(believed, _ => a_step)
  for _ in 0..7 {
    table = table_of(believed, tie => {
      wearings = believed.filter(it => it.is_disguise and it.a == tie.a)
      if tie.is_disguise and wearings.all(it => table[it.b][tie.b] == 0) { return 0 }
      if tie.ends_in() <= episode { a_step + 1 } else { a_step }
    })
  }

  present = table_of(believed, tie => {
    if table[tie.a][tie.b] == 0 { 0 } else if tie.ends_in() <= episode { no_way } else { a_step }
  })

  List.filled_by(7, a => List.filled_by(7, b => {
    if present[a][b] < no_way { present[a][b] } else { table[a][b] }
  }))
}

// Floyd and Warshall's table.
fn table_of(ties: [Tie], steps: fn(Tie) -> Int) -> List<List<Int>> {
  var table = List.filled_by(7, a => List.filled_by(7, b => if a == b { 0 } else { no_way }))
  for tie in ties {
    table[tie.a][tie.b] = min(table[tie.a][tie.b], steps(tie))
    table[tie.b][tie.a] = table[tie.a][tie.b]
  }

  for via in 0..7 {
    for a in 0..7 {
      for b in 0..7 {
        table[a][b] = min(table[a][b], table[a][via] + table[via][b])
      }
    }
  }

  table
}

test "a chain is unbroken, and as short as the visitor's beliefs allow" (
  ties: List<Tie>,
  episode: Watched,
) {
  web = Web(Known(guide_of(ties), episode))
  for a, row in distances(ties, episode) {
    for b, distance in row {
      (some(from), some(to)) = (web.find("{a}"), web.find("{b}")) else panic("all are met")
      steps = shortest_chain(web, from, to)
      length = steps.map(all => a_step * all.size + all.count(it => it.link.has_ended()))
      expect (length else no_way) == distance

      var here = from
      for step in steps else continue {
        expect step.link.touches(here) and step.link.other_end(here) == step.arrives_at
        expect web.find(step.link.tie.statement().subject()) == step.link.from
        expect web.find(step.link.tie.statement().object()) == step.link.to
        here = step.arrives_at
      }

      expect here == to
    }
  }
}
