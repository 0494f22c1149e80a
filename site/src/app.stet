// A guide to a serial's characters that shows each visitor only what he has watched.
import site
import widgets/dialog
import ./editor/desk
import ./editor/editor { Editor }
import ./library
import ./reader/curtain { Curtain }
import ./reader/panel { Panel }
import ./reader/stage { Stage }
import ./reader/timeline { Timeline }
import ./reader/visit
import ./top_bar { TopBar }

const config = site.Config { base: "./" }

view Page() {
  <div class="app">
    <TopBar/>
    if desk.is_open { <Editor/> } else { <Reader key={library.book.id}/> }
  </div>
  <dialog.ConfirmDialog/>
}

view Reader() {
  <main class="reader">
    if visit.web.people.is_empty() { <Curtain/> } else { <Stage/><Panel/> }
    <Timeline/>
  </main>
}
