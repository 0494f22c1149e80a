// What stands in for the web while the visitor has met nobody.
import icons { Icon }
import ./timeline { BookmarkDialog }
import ./visit

pub view Curtain() {
  var is_asking = false

  <section class="curtain dark">
    <Icon name={icons.drama}/>
    if visit.episode == 0 {
      <h2>"No spoilers here"</h2>
      <p>
        "Say how far you’ve watched, and this guide will show only what you could know by then."
      </p>
      <button class="primary" on.click={@is_asking = true}>"Choose my episode"</button>
    } else {
      <h2>"An empty stage"</h2>
      <p>"Nobody has appeared by episode {visit.episode}."</p>
    }
  </section>
  if @is_asking { <BookmarkDialog on.close={@is_asking = false}/> }
}
