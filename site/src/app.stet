// A guide to a serial's characters that shows each visitor only what he has watched.
import site
import widgets/dialog
import widgets/toasts
import ./editor/desk
import ./editor/editor { Editor }
import ./library
import ./reader/curtain { Curtain }
import ./reader/panel { Panel }
import ./reader/stage { Stage }
import ./reader/timeline { BookmarkDialog, Timeline }
import ./reader/visit
import ./rules/pass { Pass }
import ./rules/shelf { Shelf }
import ./sharing/inbox { LinkWatcher }
import ./saving
import ./top_bar { TopBar }
import ./unread_notice { UnreadNotice, discard_question }
import ./unsaved { AskBeforeClosing }

const config = site.Config { base: "./" }

// The bookmark is set only by answering "How far have you watched?".
claim never uses Shelf.set_watched except [BookmarkDialog]

// With any other pass, the editor shows only episodes that the visitor has watched or written.
claim before Pass.after_warning(_) { dialog.confirm(title: desk.warning) returned true }

// What couldn't be read is erased only when the visitor asks.
claim before saving.discard(_) { dialog.confirm(title: discard_question) returned true }
claim never uses Storage.set except [saving.write, saving.put_aside, saving.discard]

view Page() {
  <div class="app">
    <title>"{library.spine.title} · Character Web"</title>
    <TopBar/>
    <UnreadNotice/>
    if library.is_unsaved {
      <p class="unsaved alert warning" role="alert">
        "This browser couldn’t save your latest changes. To keep them, press Share and save a file."
      </p>
      <AskBeforeClosing/>
    }
    if desk.is_open { <Editor key={library.spine.id}/> } else { <Reader key={library.spine.id}/> }
  </div>
  <dialog.ConfirmDialog/>
  <toasts.ToastList/>
  <LinkWatcher/>
}

view Reader() {
  <main class="reader">
    if visit.web.people.is_empty() { <Curtain/> } else { <Stage/><Panel/> }
    <Timeline/>
  </main>
}
