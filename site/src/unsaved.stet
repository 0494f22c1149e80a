// Guards work that's only in this tab.
import router

// While this is drawn, the browser asks before the tab is reloaded or closed.
pub view AskBeforeClosing() {
  live leaving = router.hold_before_leaving(true, "Leave without saving?")

  // Back only changes who's selected, which loses nothing.
  task allow_back {
    run while @leaving.is_held

    @leaving.go_on()
  }
}
