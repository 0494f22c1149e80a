// The menu for moving between the guides on the shelf, and for starting or removing one.
import icons { Icon }
import widgets/dialog
import widgets/menus
import ./editor/desk
import ./editor/serial_form { SerialForm }
import ./library
import ./rules/entries { Episode }
import ./sharing/open_dialog { OpenDialog }
import ./switching { switch_to }

pub view GuideMenu() {
  var is_starting = false
  var is_opening = false

  <menus.Menu class="ghost" aria-label="Guides">
    view label() {
      <Icon name={icons.library_big}/><span class="wide-only">"Guides"</span>
    }
    for book in library.spines {
      <menus.RadioItem checked={book.id == library.spine.id} on.click={switch_to(book.id)}>
        <span class="spine">
          {book.title}
          <small>"{book.watched} of {book.episode_count} watched"</small>
        </span>
      </menus.RadioItem>
    }
    <hr/>
    <menus.MenuItem on.click={@is_starting = true}>
      <Icon name={icons.plus}/>"Start my own guide"
    </menus.MenuItem>
    <menus.MenuItem on.click={@is_opening = true}>
      <Icon name={icons.folder_open}/>"Open a file"
    </menus.MenuItem>
    <menus.MenuItem on.click={ask_and_remove()}>
      <Icon name={icons.trash_2}/>"Remove this guide"
    </menus.MenuItem>
  </menus.Menu>
  if @is_opening { <OpenDialog on.close={@is_opening = false}/> }
  if @is_starting {
    <SerialForm
      before={none}
      on.start={start(value.title, value.episode_count)}
      on.close={@is_starting = false}
    />
  }
}

fn start(title: Str, episode_count: Episode) {
  switch_to(library.start(title, episode_count))
  desk.open_new(title, episode_count)
}

action ask_and_remove() {
  skip if running

  (id, title) = (library.spine.id, copy library.spine.title)
  detail = "It will be gone from this browser for good, unless you have its link or its file."
  if await dialog.confirm("Remove {title}?", detail, accept: "Remove", is_destructive: true) {
    switch_to(library.remove(id))
  }
}
