// Offers the open guide as a link or a file. Neither is shown, since even its length would say how
// much is still to come.
import browser
import icons { Icon }
import json
import widgets/dialog
import ../library
import ./inbox { link_prefix }
import ./packing

pub view ShareDialog(on.close) {
  var link: Text? = none
  var notice = ""

  // The link is made ahead, because some browsers only copy straight after a click.
  task make_link {
    restart on library.book.guide

    @link = none
    code = await packing.pack(copy library.book.guide)
    @link = "{Window.address().cut('#').0.cut('?').0}#{link_prefix}{code}"
  }

  action copy_link() {
    skip if running

    was_copied = await Clipboard.write(copy (@link else return))
    @notice = if was_copied {
      "Copied."
    } else {
      "This browser wouldn’t copy it. Send the file instead."
    }
  }

  <dialog.Dialog aria-label="Share this guide" on.close={on.close()}>
    <div class="stack">
      <h2>"Share this guide"</h2>
      <p>
        "Your friends start with everything hidden, and each sets their own bookmark. "
        "They get the guide as it is now, so send it again when you’ve added to it."
      </p>
      <div class="row">
        <button class="primary" disabled={@link is none} on.click={copy_link()}>
          <Icon name={icons.link}/>"Copy a link"
        </button>
        <button on.click={download()}><Icon name={icons.download}/>"Save as a file"</button>
        <button class="ghost end" on.click={on.close()}>"Close"</button>
      </div>
      <small class="muted">
        "The whole guide is inside the link, so some chat apps find it too long. "
        "If so, send the file, which opens from the Guides menu. It makes a good backup too."
      </small>
      <p role="status">{@notice}</p>
    </div>
  </dialog.Dialog>
}

fn download() {
  guide = library.book.guide
  Files.download(File([json.encode(guide)], "{guide.title}.json"))
}
