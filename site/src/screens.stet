// Which screen is showing, and how the address follows it: a link opens a friend's run, and stays
// in the address only while that shows.
import router
import ./buttons
import ./drums
import ./rules/link
import ./rules/run { Run }

// A bad link gives the first screen, with a notice.
pub type Screen = menu | bad_link | playing | paused | replay | example | best(Run) | friend(Run)

pub var showing = Screen.menu

pub fn show(next: Screen) {
  @showing = next

  // A key that's let go on another screen may never be reported.
  buttons.release_all()

  // If the link stayed, opening it again would do nothing.
  if next is not :friend(_) and not router.fragment().is_empty() { router.replace("/") }
}

task open_links {
  restart on router.fragment()

  if router.fragment().is_empty() {
    if @showing is :friend(_) { show(:menu) }
  } else if link.open(router.fragment()) is some((harvest, won)) {
    drums.choose(harvest)
    show(:friend(won))
  } else {
    show(:bad_link)
  }
}
