// Says that something saved couldn't be read. It shows none of it, since that could spoil.
import browser
import widgets/dialog
import ./library

pub const discard_question = "Discard what couldn’t be read?"

pub view UnreadNotice() {
  if not library.unread.is_empty() {
    <div class="unreadable alert warning" role="alert">
      <div class="row">
        <p>"Some of what was saved here couldn’t be read. It’s kept until you discard it."</p>
        <button class="small" on.click={download()}>"Save it as a file"</button>
        <button class="small" on.click={ask_and_discard()}>"Discard it"</button>
      </div>
    </div>
  }
}

fn download() {
  Files.download(File([library.unread.join("\n")], "Unreadable guides.txt"))
}

action ask_and_discard() {
  skip if running

  texts = copy library.unread
  detail = "It will be gone from this browser for good, unless you’ve saved it as a file."
  if await dialog.confirm(discard_question, detail, accept: "Discard", is_destructive: true) {
    library.discard(texts)
  }
}
