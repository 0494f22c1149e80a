// The author's side of the page, where every episode shows at once.
import icons { Icon }
import widgets/tabs
import ./characters { Characters }
import ./desk
import ./episode_titles { GuardRefusedTitles }
import ./episodes { Episodes }
import ./facts { Facts }

table Section   | label: Str {
  characters    | "Characters"
  relationships | "Relationships"
  disguises     | "Disguises"
  notes         | "Notes"
  deaths        | "Deaths"
  episodes      | "Episodes"
}

pub view Editor() {
  var section = Section.characters

  <main class="editor">
    <div class="sheet">
      <header>
        <hgroup>
          <h2>"Behind the scenes"</h2>
          <p role="status">
            if desk.status.is_empty() {
              "Everything is in view here. Changes are saved as you go."
            } else {
              {desk.status}
            }
          </p>
        </hgroup>
        <button class="ghost" aria-label="Undo" disabled={not desk.can_undo} on.click={desk.undo()}>
          <Icon name={icons.undo_2}/>
          <span class="wide-only">"Undo"</span>
        </button>
        <button class="ghost" aria-label="Redo" disabled={not desk.can_redo} on.click={desk.redo()}>
          <Icon name={icons.redo_2}/>
          <span class="wide-only">"Redo"</span>
        </button>
      </header>
      <tabs.Tabs
        id="editor"
        aria-label="Entries"
        items={Section.all}
        selected={@section}
        on.select={@section = value}
      >
        view label(tab) { {tab.label} }
      </tabs.Tabs>
      <tabs.Panel id="editor">
        match @section {
          :characters => <Characters/>
          :relationships => <Facts kind={:relationship}/>
          :disguises => <Facts kind={:disguise}/>
          :notes => <Facts kind={:note}/>
          :deaths => <Facts kind={:death}/>
          :episodes => <Episodes/>
        }
      </tabs.Panel>
    </div>
  </main>
  <GuardRefusedTitles/>
}
