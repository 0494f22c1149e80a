// Asks for a guide's file.
import uploads
import widgets/dialog
import ./inbox

pub view OpenDialog(on.close) {
  fn open(files: [File]) {
    for file in files { inbox.open_file(file) }
    on.close()
  }

  <dialog.Dialog aria-label="Open a guide" on.close={on.close()}>
    <div class="stack">
      <h2>"Open a guide"</h2>
      <uploads.DropZone class="empty" on.files={open(value)}>
        <p>
          "Drop a guide’s file here. Nothing in it will show until you say how far you’ve watched."
        </p>
        <uploads.FileButton class="primary" accept=".json" on.files={open(value)}>
          "Choose a file"
        </uploads.FileButton>
      </uploads.DropZone>
      <button class="ghost" on.click={on.close()}>"Cancel"</button>
    </div>
  </dialog.Dialog>
}
