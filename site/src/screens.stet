// Which screen is showing, and how the address follows it: a link opens a friend's run, and stays
// in the address only while that shows.
import router
import ./buttons
import ./drums
import ./rules/link
import ./rules/race { Rival, Whose }
import ./rules/run { Run }

// A bad link gives the first screen, with a notice.
pub type Screen = menu | bad_link | playing | paused | replay(Subject)

// A replay is of the game that she's playing, or else of the example, her best or a friend's run.
// Any of those becomes her rival if she plays on from it.
pub type Subject = game | watched(Rival)

pub var showing = Screen.menu

live is_showing_link = @showing is :replay(:watched(rival)) and rival.whose == :friend

pub fn show(take next: Screen) {
  @showing = next

  // A key that's let go on another screen may never be reported.
  buttons.release_all()

  // If the link stayed, opening it again would do nothing.
  if not @is_showing_link and not router.fragment().is_empty() { router.replace("/") }
}

pub fn watch(whose: Whose, take run: Run) { show(:replay(:watched(Rival { whose, run }))) }

task open_links {
  restart on router.fragment()

  if router.fragment().is_empty() {
    if @is_showing_link { show(:menu) }
  } else if link.open(router.fragment()) is some((harvest, won)) {
    drums.choose(harvest)
    watch(:friend, won)
  } else {
    show(:bad_link)
  }
}
