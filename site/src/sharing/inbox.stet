// Takes in the guides that come by a link or a file.
import json
import router
import widgets/dialog
import widgets/toasts
import ../library
import ../reader/visit
import ../rules/guide { Guide }
import ../rules/landing { Landing }
import ../rules/shelf { Spine }
import ../switching { switch_to }
import ./packing { Packed, Parcel }

pub view LinkWatcher() {
  task watch {
    restart on router.fragment()

    if Packed.in_fragment(router.fragment()) is some(packed) { open_link(packed) }
  }
}

action open_link(packed: Packed) {
  queue if running

  // Otherwise a reload would bring the same guide in again.
  router.replace("?")
  await receive(
    await packed.unpack(),
    "That link is damaged, or was cut short. Ask for the file instead.",
  )
}

pub action open_file(file: File) {
  queue if running

  text = if Files.size(file) <= packing.max_guide_bytes {
    await Files.read_text(file)
  } else {
    none
  }

  await receive(
    json.try_decode<Guide>(text else "").map(guide => Parcel { guide }),
    "That file isn’t a guide that this page can read.",
  )
}

// A complaint never says what was wrong with a guide, since that could name someone still to come.
fn receive(received: Parcel?, complaint: Str) {
  Parcel { guide, pick } = received else return toasts.show(complaint, kind: :error, duration: 0s)
  id = await shelve(guide)
  switch_to(id)
  visit.land_when_ready(Landing(id, guide, pick))
}

// Returns the id of the book that has the guide.
fn shelve(guide: Guide) -> Int {
  if library.find_copy(guide) is some(id) { return id }

  if library.find_namesake(guide) is some(namesake) and await wants_update(namesake) {
    library.receive_instead_of(namesake.id, guide)
  } else {
    library.receive(guide)
  }
}

fn wants_update(namesake: Spine) -> Bool {
  await dialog.confirm(
    "You already have a guide to {namesake.title}",
    "Replacing it keeps your bookmark at episode {namesake.watched}, and loses any changes that you made to it.",
    accept: "Replace mine",
    decline: "Keep both",
    is_destructive: true,
  )
}
