// The editor's table of characters, and the form for one of them.
import fields
import icons { Icon }
import extra/data_table { DataTable, column }
import widgets/dialog
import ../portrait { Portrait }
import ../rules/drafts { CharacterDraft }
import ../rules/entries { Character }
import ./desk
import ./form { Another, Form, FormDialog, RowButtons }

data Row { name: Text, debut: Int, about: Text, emblem: Text }
Row is fields.Fields

pub view Characters() {
  var form: Form<Character> = :closed
  var removing: Text? = none

  live rows = desk.guide.characters.map(it => Row {
    name: it.name,
    debut: it.debut,
    about: it.about,
    emblem: it.emblem,
  })

  live columns = [
    column("name", "Character", width: 240),
    column("debut", "First seen", width: 130),
    column("about", "As we first know them", sortable: false),
    data_table.actions_column("Actions", 96),
  ]
  live table = data_table.table(@rows, row => row.name, @columns, default_sort: "debut")

  // An action would outlast this view, and its question would stay if the editor had to close.
  task ask_and_remove {
    run while @removing is not none

    await remove(copy (@removing else return))
    @removing = none
  }

  <DataTable table={@table} label="Characters" empty="No characters yet. Who do we meet first?">
    view buttons() {
      <button class="primary" on.click={@form = :adding}>
        <Icon name={icons.plus}/>"Add a character"
      </button>
    }
    view cell(row, field) {
      character = desk.guide.characters.first_where(it => it.name == row.name) else return
      match field {
        "name" => <span class="row"><Portrait character={character}/><b>{row.name}</b></span>
        "debut" => "Episode {row.debut}"
        "about" => "{row.about}"
        else => <RowButtons
          entry={character}
          name={row.name}
          on.edit={@form = :editing(character)}
          on.remove={@removing = row.name}
        />
      }
    }
  </DataTable>
  match @form {
    :closed => {}
    :adding => <CharacterForm before={none} on.close={@form = :closed}/>
    :editing(character) => <CharacterForm before={character} on.close={@form = :closed}/>
  }
}

fn remove(name: Str) {
  count = desk.guide.entries_about(name)
  if count == 0 {
    return desk.apply_or_say_why(:remove_character(name, 0), "Removed {name}.")
  }

  entries = "{count.with_noun("entry", "entries")} about them"
  detail = "{entries} will go too."
  if await dialog.confirm("Remove {name}?", detail, accept: "Remove", is_destructive: true) {
    desk.apply_or_say_why(:remove_character(name, count), "Removed {name} and {entries}.")
  }
}

view CharacterForm(before: Character?, on.close) {
  var draft = if before is some(character) {
    CharacterDraft.of(character)
  } else {
    CharacterDraft {}
  }

  another = Another { draft: CharacterDraft { debut: @draft.debut }, first_field: "character-name" }

  <FormDialog
    title={if before is none { "Add a character" } else { "Edit a character" }}
    draft={edit @draft}
    save={typed => save_character(typed, before)}
    another={if before is none { another } else { none }}
    on.close={on.close()}
  >
    <label>
      "Name"
      <input
        id="character-name"
        aria-describedby="name-hint"
        autocomplete="off"
        value={edit @draft.name}
        autofocus
      />
    </label>
    <small class="hint" id="name-hint">
      "Give each secret identity a character of its own, and join them under Disguises."
    </small>
    <div class="pair">
      <label>"First seen in episode" <input inputmode="numeric" value={edit @draft.debut}/></label>
      <label>"Emoji, if you like" <input value={edit @draft.emblem}/></label>
    </div>
    <label>
      "As we first know them"
      <textarea aria-describedby="about-hint" value={edit @draft.about}></textarea>
    </label>
    <small class="hint" id="about-hint">
      "This shows from their first episode on. Put anything we learn later under Notes."
    </small>
  </FormDialog>
}

fn save_character(draft: CharacterDraft, before: Character?) {
  character = draft.read(desk.guide, before)
  match before {
    none => desk.apply(:add_character(character), "Added {character.name}.")
    some(earlier) => desk.apply(:replace_character(earlier, character), "Saved {character.name}.")
  }
}
