// Offers the open guide as a link or a file. Neither is shown, since even its length would say how
// much is still to come.
import browser
import icons { Icon }
import json
import widgets/dialog
import ../library
import ../reader/visit
import ../rules/landing { Pick }
import ./packing { Packed }

// `pick` is what the link can open on.
pub view ShareDialog(pick: Pick?, on.close) {
  var is_ticked = false
  var guide_code: Text? = none
  var pick_code: Text? = none
  var notice = ""

  // This is none until each part that the link needs has been packed.
  live packed: Packed? = if @is_ticked and pick is not none {
    Packed { guide: try @guide_code, pick: try @pick_code }
  } else {
    Packed { guide: try @guide_code }
  }

  // The codes are made ahead, because some browsers only copy straight after a click.
  task pack_guide {
    restart on library.book.guide

    @guide_code = none
    @guide_code = await packing.pack(copy library.book.guide)
  }

  task pack_pick {
    restart on pick

    @pick_code = none
    @pick_code = await packing.pack(copy (pick else return))
  }

  action copy_link() {
    skip if running

    link = @packed?.link() else return
    was_copied = await Clipboard.write(link)
    @notice = if was_copied {
      "Copied."
    } else {
      "This browser wouldn’t copy it. Send the file instead."
    }
  }

  <dialog.Dialog aria-label="Share this guide" on.close={on.close()}>
    <div class="stack">
      <h2>"Share this guide"</h2>
      <p>
        "Your friends start with everything hidden, and each sets their own bookmark. "
        "They get the guide as it is now, so send it again when you’ve added to it."
      </p>
      if pick is some(it) {
        // What was copied before the tick isn't this link.
        <PickBox pick={it} is_ticked={edit @is_ticked} on.change={@notice = ""}/>
      }
      <div class="row">
        <button class="primary" disabled={@packed is none} on.click={copy_link()}>
          <Icon name={icons.link}/>"Copy a link"
        </button>
        <button on.click={download()}><Icon name={icons.download}/>"Save as a file"</button>
        <button class="ghost end" on.click={on.close()}>"Close"</button>
      </div>
      <small class="muted">
        "The whole guide is inside the link, so some chat apps find it too long. "
        "If so, send the file, which opens from the Guides menu. It makes a good backup too."
      </small>
      <p role="status">{@notice}</p>
    </div>
  </dialog.Dialog>
}

// The link has the name that was picked, even if the profile is headed by its wearer's. Otherwise
// the answer to "Who's Owl?" would unmask Owl for a friend who's further behind.
view PickBox(pick: Pick, edit is_ticked: Bool, ...label) {
  real_name = visit.web.people[visit.web.find(pick.who) else return].name

  <label style.overflow-wrap="anywhere" ...>
    <input type="checkbox" checked={edit @is_ticked}/>
    if pick.to is some(goal) { "Open on {pick.who} and {goal}" } else { "Open on {real_name}" }
  </label>
  if pick.to is some(goal) {
    <NameWarning name={pick.who} place={:connection_start}/>
    <NameWarning name={goal} place={:connection_goal}/>
  } else {
    <NameWarning name={pick.who} place={:profile}/>
  }
}

// Where a name is in a pick, and how to put another there.
table Place        | advice: Str {
  profile          | "To send that name instead, close this, type it in “Search the cast”, and share again."
  connection_start | "To send that name instead, close this, and find the connection again with it typed in “Search the cast”."
  connection_goal  | "To send that name instead, close this, and find the connection again with it typed in “Find a connection to”."
}

// The page can't know which name the friend asked about, so any other name calls for a warning.
view NameWarning(name: Str, place: Place) {
  others = visit.web.other_names(name)

  if others.is_empty() { return }

  <div class="alert warning" style.overflow-wrap="anywhere">
    <p>
      "With this ticked, a friend will land on " <b>{name}</b> ", who is also "
      for i, other in others key i {
        if i > 0 {
          if i + 1 == others.size { " and " } else { ", " }
        }
        <b>{other}</b>
      }
      ". If they asked about {if others.size == 1 { others[0][..] } else { "one of those" }}, "
      "that gives away the secret. {place.advice}"
    </p>
  </div>
}

fn download() {
  guide = library.book.guide
  Files.download(File([json.encode(guide)], "{guide.title}.json"))
}
