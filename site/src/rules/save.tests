import ./entries { Character, disguise, note, relationship }
import ./sample { saltlight }
import ./stories { Story, Watched }

data Reading { story: Story, watched: Watched }

fn shelf_of(readings: [Reading]) -> Shelf {
  var shelf = Shelf()
  shelf.restore(1, saltlight, Guide.blank(`"guide":{"id":7,"watched":2}`, 2))
  for reading in readings {
    shelf.set_watched(shelf.receive(reading.story.guide()), reading.watched)
  }

  shelf
}

test "a save that isn't damaged is read just as it was" (readings: [Reading; 2]) {
  expect Save(json.encode(shelf_of(readings))) == Save { shelf: shelf_of(readings) }
}

test "so is one from before guides were read one at a time" {
  save = Save(
    `{"books":[{"id":3,"guide":{"title":"Owls","episodes":["One","",""],"characters":[{"name":"Ann","debut":1,"about":"Tall.","emblem":"A"},{"name":"Owl","debut":1,"about":"","emblem":""}],"facts":[{"statement":{"type":"relationship","from":"Ann","phrase":"hunts","to":"Owl","bond":"rivalry"},"revealed":1},{"statement":{"type":"disguise","mask":"Owl","wearer":"Ann"},"revealed":2,"correction":{"episode":3,"truth":"No."}},{"statement":{"type":"note","name":"Ann","text":"Hums."},"revealed":1}]},"watched":2}],"last_opened":3,"next_id":5}`
  )

  cast: List<Character> = [
    Character { name: "Ann", debut: 1, about: "Tall.", emblem: "A" },
    Character { name: "Owl", debut: 1 },
  ]

  guide = Guide("Owls", ["One", "", ""], cast, [
    relationship(1, :rivalry, "Ann", "hunts", "Owl"),
    disguise(2, "Owl", "Ann").proved_false(3, "No."),
    note(1, "Ann", "Hums."),
  ])

  expect save.shelf.books == [Book { id: 3, guide, watched: 2 }] and save.unread == []
}

type Harm = cut_off | dropped(u8) | inserted(Char)

// The harm is done at a place in the text of one book.
test "any harm to one book spares the others, and what can't be read is kept" (
  readings: [Reading; 2],
  victim: u8,
  place: u16,
  harm: Harm,
) {
  shelf = shelf_of(readings)
  (text, hit) = (json.encode(shelf), Int(victim) % 3)
  record = json.encode(shelf.books[hit])
  (head, some(tail)) = text.cut_text(record) else panic("each book is in the save")
  front = record.first_bytes(Int(place) % record.size)
  rest = record[front.size..]
  harmed: Text = match harm {
    :cut_off => front
    :dropped(count) => front + rest[rest.first_bytes(count).size..]
    :inserted(char) => "{front}{char}{rest}"
  }

  save = Save(head + harmed + (if harm == :cut_off { "" } else { tail }))
  for i, book in shelf.books {
    if i < hit or (i > hit and harm != :cut_off) { expect save.shelf.books.has(book) }
  }

  expect save.unread.any(it => it.contains(harmed.trim()))
    or save.shelf.books.has(json.decode_strict<Book>(harmed))
}

fn small(id: Str, watched: Str) -> Text {
  `{"id":` + id + `,"guide":` + json.encode(Guide.blank("Owls", 9)) + `,"watched":` + watched + "}"
}

fn save_of(records: [Text], next_id: Str) -> Text {
  `{"books":[` + records.join(",") + `],"last_opened":1,"next_id":` + next_id + "}"
}

test "a guide whose bookmark is damaged opens with everything hidden" {
  record = small("1", each("-1", `"9"`, "1.5", "null"))
  save = Save(save_of([record], "2"))
  expect save.shelf.books == [Book { id: 1, guide: Guide.blank("Owls", 9), watched: 0 }]
  expect save.unread == [record]
}

test "damaged ids lose no guide and no bookmark" {
  (id, next_id) = (each("1", "7", "null", "{Int.max_value()}"), each("1", "3", `"x"`))
  var shelf = Save(save_of([small("1", "4"), small(id, "5")], next_id)).shelf
  _ = shelf.start("Bats", 2)
  expect shelf.books.map(it => it.watched) == [4, 5, 0]
  expect Set.of(shelf.books.map(it => it.id)).size == 3
}

test "a field that isn't known doesn't keep a guide shut, and isn't lost" {
  record = small("1", "4").replace(`"facts"`, `"rating":5,"facts"`)
  save = Save(save_of([record], "2"))
  expect save.shelf.books.map(it => it.watched) == [4] and save.unread == [record]
}

test "with no guide to read, there's the sample" {
  text = each("", "null", "[]", `{"books":[1`, `{"books":7}`)
  expect Save(text).shelf.books == Shelf().books and Save(text).unread == [text]
}
