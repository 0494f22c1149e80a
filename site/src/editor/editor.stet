// The author's side of the page, where every episode shows at once.
import icons { Icon }
import ./characters { Characters }
import ./desk

pub view Editor() {
  <main class="editor">
    <div class="sheet">
      <header>
        <hgroup>
          <h2>"Behind the scenes"</h2>
          <p role="status">
            if desk.status.is_empty() {
              "Everything is in view here. Changes are saved as you go."
            } else {
              {desk.status}
            }
          </p>
        </hgroup>
        <button class="ghost" disabled={not desk.can_undo} on.click={desk.undo()}>
          <Icon name={icons.undo_2}/>
          "Undo"
        </button>
        <button class="ghost" disabled={not desk.can_redo} on.click={desk.redo()}>
          <Icon name={icons.redo_2}/>
          "Redo"
        </button>
      </header>
      <Characters/>
    </div>
  </main>
}
