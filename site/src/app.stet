// A guide to a serial's characters that shows each visitor only what he has watched.
import site
import ./library
import ./reader/visit
import ./reader/curtain { Curtain }
import ./reader/panel { Panel }
import ./reader/stage { Stage }
import ./reader/timeline { Timeline }

const config = site.Config { base: "./" }

view Page() {
  <div class="app">
    <header class="top dark"><h1>{library.book.guide.title}</h1></header>
    <main class="reader">
      if visit.web.people.is_empty() { <Curtain/> } else { <Stage key={library.book.id}/><Panel/> }
      <Timeline/>
    </main>
  </div>
}
