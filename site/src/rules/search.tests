import ./entries { Character, disguise }
import ./guide { Guide }
import ./known { Known }

// Names that are made of these often match each other, or hold one another.
const name_parts: List<Text> = ["A", "E", "É", "N"]

type NamePart = Int where 0 <= it < 4

test "a whole name finds its owner first, in any capitals" (
  cast: List<(NamePart, List<NamePart>)>,
) {
  spellings = cast.map(((first, rest)) => ([first] + rest).map(it => name_parts[it]).join(""))
  names = Set.of(spellings).into_list()
  web = Web(Known(Guide("Owls", [""], names.map(name => Character { name, debut: 1 })), 1))
  for name in names {
    for typed in [copy name, " {name.lower_ascii()} "] {
      expect search(web, typed).first()?.real_name == name
    }
  }
}

test "so does any of a person's names, whoever wears whom" (
  cast: List<(NamePart, List<NamePart>)>,
  masks: List<(u8, u8)>,
) {
  spellings = cast.map(((first, rest)) => ([first] + rest).map(it => name_parts[it]).join(""))
  names = Set.of(spellings + ["AN", "ANN", "NAN"]).into_list()
  facts = masks.map(
    ((mask, wearer)) => disguise(1, names[Int(mask) % names.size], names[Int(wearer) % names.size])
  )
  web = Web(Known(Guide("Owls", [""], names.map(name => Character { name, debut: 1 }), facts), 1))
  for name in names {
    for typed in [copy name, " {unicode.lower(name)} "] {
      matches = search(web, typed)
      expect matches.first()?.face.name == name
      expect Set.of(matches.map(it => it.real_name)).size == matches.size
    }
  }
}

test "a whole name comes first without its accents too, and after one that's closer" {
  names: List<Text> = ["Chloe Zoey", "Zoë", "ZOE", "zoe"]
  cast = names.map(name => Character { name, debut: 1 })
  web = Web(Known(Guide("Owls", [""], cast, [disguise(1, "Zoë", "Chloe Zoey")]), 1))
  expect search(web, "zoe").map(it => it.face.name) == ["zoe", "ZOE", "Zoë"]
}
