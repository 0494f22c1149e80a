// The editor's table of relationships, of disguises, of notes or of deaths.
import fields
import icons { Icon }
import extra/data_table { DataTable, column }
import ../rules/entries { Fact }
import ../rules/fact_drafts { Kind, kind_of }
import ./desk
import ./fact_form { FactForm }
import ./form { Form, RowButtons }

data Row { position: Size, sentence: Text, revealed: Int, ends: Int?, corrected: Int? }
Row is fields.Fields

table heading(kind: Kind) -> Str {
  :relationship => "Relationship"
  :disguise     => "Disguise"
  :note         => "Note"
  :death        => "Death"
}

table when_empty(kind: Kind) -> Str {
  :relationship => "No relationships yet. Each one draws a line between two characters."
  :disguise     => "No disguises yet. Add both identities as characters, and then join them here."
  :note         => "No notes yet. Use them for whatever we learn about someone along the way."
  :death        => "No deaths yet. Each one marks a character as dead, from the episode that reveals it."
}

pub view Facts(kind: Kind) {
  var form: Form<Fact> = :closed

  live facts = desk.guide.facts.filter(fact => kind_of(fact.statement) == kind)
  live rows = List.filled_by(@facts.size, position => row_for(@facts[position], position))
  live columns = [
    column("sentence", heading(kind)),
    column("revealed", "Revealed", width: 140),
    column("ends", "Ends", width: 140),
    column("corrected", "Proved false", width: 150),
    data_table.actions_column("Actions", 96),
  ]
  live table = data_table.table(@rows, row => "{row.position}", @columns, default_sort: "revealed")

  <DataTable table={@table} label="{heading(kind)}s" empty={when_empty(kind)}>
    view buttons() {
      <button class="primary" on.click={@form = :adding}>
        <Icon name={icons.plus}/>"Add a {kind.name}"
      </button>
    }
    view cell(row, field) {
      fact = @facts.get(row.position) else return
      match field {
        "sentence" => "{row.sentence}"
        "revealed" => "Episode {row.revealed}"
        "ends" => if row.ends is some(episode) { <span class="badge">"Episode {episode}"</span> }
        "corrected" => if row.corrected is some(episode) {
          <span class="badge danger">"Episode {episode}"</span>
        }
        else => <RowButtons
          entry={fact}
          name={row.sentence}
          on.edit={@form = :editing(fact)}
          on.remove={desk.apply_or_say_why(:remove_fact(fact), "Removed “{row.sentence}”")}
        />
      }
    }
  </DataTable>
  match @form {
    :closed => {}
    :adding => <FactForm kind={kind} before={none} on.close={@form = :closed}/>
    :editing(fact) => <FactForm kind={kind} before={fact} on.close={@form = :closed}/>
  }
}

fn row_for(fact: Fact, position: Size) -> Row {
  Row {
    position,
    sentence: fact.statement.sentence(),
    revealed: fact.revealed,
    ends: fact.ending?.episode,
    corrected: fact.correction?.episode,
  }
}
