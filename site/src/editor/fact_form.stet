// The form for a relationship, a disguise, a note or a death.
import widgets/combobox
import ../rules/entries { Bond, Fact }
import ../rules/fact_drafts { FactDraft, Kind, names_to_offer }
import ./desk
import ./form { Another, FormDialog }

pub view FactForm(kind: Kind, before: Fact?, on.close) {
  var draft = if before is some(fact) { FactDraft.of(fact) } else { FactDraft { kind } }

  another = Another {
    draft: FactDraft { kind, revealed: @draft.revealed },
    first_field: "fact-subject",
  }

  <FormDialog
    title={if before is none { "Add a {kind.name}" } else { "Edit a {kind.name}" }}
    draft={edit @draft}
    save={typed => save_fact(typed, before)}
    another={if before is none { another } else { none }}
    on.close={on.close()}
  >
    <StatementFields draft={edit @draft}/>
    <div class="pair">
      <label>"Revealed in episode" <input inputmode="numeric" value={edit @draft.revealed}/></label>
      if kind == :relationship {
        <label>
          "Kind"
          <select value={edit @draft.bond}>
            for bond in Bond.all { <option value={bond.name}>{bond.label}</option> }
          </select>
        </label>
      }
    </div>
    <label><input type="checkbox" checked={edit @draft.has_ending}/>"It comes to an end"</label>
    if @draft.has_ending {
      <div class="pair">
        <label>"Ends in episode" <input inputmode="numeric" value={edit @draft.ends}/></label>
        <label>
          "What happens" <input placeholder="Optional" value={edit @draft.outcome}/>
        </label>
      </div>
      <small class="hint">
        "Until then, nothing will show that it ends. If it starts again, enter it again."
      </small>
    }
    <label><input type="checkbox" checked={edit @draft.is_false}/>"It turns out to be false"</label>
    if @draft.is_false {
      <div class="pair">
        <label>
          "Proved false in episode" <input inputmode="numeric" value={edit @draft.corrected}/>
        </label>
        <label>"What we learn instead" <input value={edit @draft.truth}/></label>
      </div>
      <small class="hint">"Until then, it will look like any other fact."</small>
    }
  </FormDialog>
}

view StatementFields(edit draft: FactDraft) {
  match @draft.kind {
    :relationship => {
      <NameField id="fact-subject" label="Who" name={edit @draft.subject}/>
      <label>
        "How they’re related"
        <input placeholder="is the sister of" value={edit @draft.words}/>
      </label>
      <NameField id="fact-object" label="To whom" name={edit @draft.object}/>
    }
    :disguise => {
      <div class="pair">
        <NameField id="fact-subject" label="The secret identity" name={edit @draft.subject}/>
        <NameField id="fact-object" label="Is really" name={edit @draft.object}/>
      </div>
      <small class="hint">
        "They’ll be two separate people until the reveal, and one after it, "
        "as long as the mask’s known wearers are all one person. "
        "Otherwise it’s shared, and stands by itself with a line to each wearer. "
        "The page can’t tell which wearer did what the mask did. "
        "If an earlier unmasking was wrong, mark that one as false."
      </small>
    }
    :note => {
      <NameField id="fact-subject" label="About" name={edit @draft.subject}/>
      <label>"What we learn" <textarea value={edit @draft.words}></textarea></label>
    }
    :death => {
      <NameField id="fact-subject" label="Who" name={edit @draft.subject}/>
      <label>"How, if you like" <input value={edit @draft.words}/></label>
      <small class="hint">
        "They’ll be marked as dead under all of their names, once those are joined. "
        "A shared mask’s death marks none of its wearers, and theirs doesn’t mark the mask. "
        "The page can’t tell which wearer died, so enter that death too. "
        "A faked death turns out to be false, and a return to life is an ending."
      </small>
    }
  }
}

view NameField(id: HtmlName, label: Str, edit name: Text) {
  live options = names_to_offer(@name, desk.guide)

  <div class="name-field">
    <label for={id}>{label}</label>
    <combobox.Combobox
      id={id}
      mode={:auto_highlight}
      text={@name}
      options={@options}
      on.input={@name = value}
      on.pick={@name = value}
    >
      view row(option) { {option} }
    </combobox.Combobox>
  </div>
}

fn save_fact(draft: FactDraft, before: Fact?) {
  fact = draft.read(desk.guide, before)
  match before {
    none => desk.apply(:add_fact(fact), "Added “{fact.statement.sentence()}”")
    some(earlier) => desk.apply(:replace_fact(earlier, fact), "Saved “{fact.statement.sentence()}”")
  }
}
