// Opens another of the guides on the shelf.
import ./editor/desk
import ./library
import ./reader/visit

// Leaves the editor, and forgets where the visitor was in the guide that was open before.
pub fn switch_to(id: Int) {
  desk.close()
  visit.start_over()
  library.open(id)
}
