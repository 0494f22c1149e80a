import ./entries { Character }
import ./guide { Guide }
import ./known { Known }

// Names that are made of these often match each other, or hold one another.
const name_parts: List<Text> = ["A", "E", "É", "N"]

type NamePart = Int where 0 <= it < 4

test "a whole name finds its owner first, in any capitals" (
  cast: List<(NamePart, List<NamePart>)>,
) {
  spellings = cast.map(((first, rest)) => ([first] + rest).map(it => name_parts[it]).join(""))
  names = Set.of(spellings).into_list()
  web = Web(Known(Guide("Owls", [""], names.map(name => Character { name, debut: 1 })), 1))
  for name in names {
    for typed in [copy name, " {name.lower_ascii()} "] {
      expect search(web, typed).first()?.real_name == name
    }
  }
}
