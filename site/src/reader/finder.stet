// A field for picking someone whom the visitor has met.
import widgets/combobox
import ../portrait { Portrait }
import ../rules/search { search }
import ./rows { DeadMark }
import ./visit

// `left_out` is the real name of someone who shouldn't be offered.
pub view Finder(label: Str, left_out: Str = "", on.pick: Text) {
  var typed = ""

  live matches = search(visit.web, @typed).filter(it => it.real_name != left_out)

  <combobox.Combobox
    class="finder"
    aria-label={label}
    placeholder="{label}…"
    mode={:auto_highlight}
    no_options="Nobody you’ve met matches that."
    text={@typed}
    options={@matches}
    on.input={@typed = value}
    on.pick={
      @typed = ""
      on.pick(value.face.name)
    }
  >
    view row(found) {
      <Portrait character={found.face}/>
      <span class="found">
        <b>{found.face.name}</b>
        <DeadMark name={found.face.name}/>
        if found.face.name != found.real_name { <small>"Really {found.real_name}"</small> }
        if found.reason is some(reason) { <small>{reason}</small> }
      </span>
    }
  </combobox.Combobox>
}
