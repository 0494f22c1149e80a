import ./entries { Character, Fact, disguise, relationship }
import ./guide { Guide }
import ./known { Known }

type Someone = Int where 0 <= it < 7
type Early = Int where 1 <= it <= 3

data Tie { a: Someone, b: Someone, is_disguise: Bool, revealed: Early, lasts: Early? }

const no_way = 99

fn guide_of(ties: [Tie]) -> Guide {
  facts = ties.map(tie => {
    fact = if tie.is_disguise {
      disguise(tie.revealed, "{tie.a}", "{tie.b}")
    } else {
      relationship(tie.revealed, :other, "{tie.a}", "knows", "{tie.b}")
    }

    if tie.lasts is some(lasts) { fact.proved_false(tie.revealed + lasts, "") } else { fact }
  })

  Guide(
    "Ties",
    List.filled(6, ""),
    List.filled_by(7, i => Character { name: "{i}", debut: 1 }),
    facts,
  )
}

// The slow, plain answer, which shares nothing with the code. Every tie starts as one step, and a
// disguise takes none once the wearers of its mask are no steps apart.
fn distances(ties: [Tie], episode: Int) -> List<List<Int>> {
  believed = ties.filter(it => it.revealed <= episode < it.revealed + (it.lasts else no_way))
  var table = table_of(believed, _ => 1)
  for _ in 0..7 {
    table = table_of(believed, tie => {
      wearings = believed.filter(it => it.is_disguise and it.a == tie.a)
      if tie.is_disguise and wearings.all(it => table[it.b][tie.b] == 0) { 0 } else { 1 }
    })
  }

  table
}

// Floyd and Warshall's table.
fn table_of(ties: [Tie], steps: fn(Tie) -> Int) -> List<List<Int>> {
  var table = List.filled_by(7, a => List.filled_by(7, b => if a == b { 0 } else { no_way }))
  for tie in ties {
    table[tie.a][tie.b] = min(table[tie.a][tie.b], steps(tie))
    table[tie.b][tie.a] = table[tie.a][tie.b]
  }

  for via in 0..7 {
    for a in 0..7 {
      for b in 0..7 {
        table[a][b] = min(table[a][b], table[a][via] + table[via][b])
      }
    }
  }

  table
}

test "a chain is unbroken, and as short as the visitor's beliefs allow" (
  ties: List<Tie>,
  episode: Early,
) {
  web = Web(Known(guide_of(ties), episode))
  for a, row in distances(ties, episode) {
    for b, distance in row {
      (some(from), some(to)) = (web.find("{a}"), web.find("{b}")) else panic("all are met")
      steps = shortest_chain(web, from, to)
      expect (steps?.size else no_way) == distance

      var here = from
      for step in steps else continue {
        expect step.link.touches(here) and step.link.other_end(here) == step.arrives_at
        expect web.find(step.link.tie.statement().subject()) == step.link.from
        expect web.find(step.link.tie.statement().object()) == step.link.to
        here = step.arrives_at
      }

      expect here == to
    }
  }
}
