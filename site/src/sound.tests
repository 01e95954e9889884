import test_tabs { wait }
import ./helpers { Ear, flutter_into_comb, open_game, open_menu, perform }

with test_tabs, Speaker = Ear {}

// A jump's tone is the only one that doubles its pitch.
fn jumps_heard() -> Int {
  Speaker.play.calls.count(call => call.args.tone.to == 2.0 * call.args.tone.from)
}

test "a jump is heard once, unless the sound is off, which it stays after a reload" {
  set_time_limit(3m)
  tab = open_game()
  wait(1s)
  tab.press("space")
  wait(1500ms)
  expect jumps_heard() == 1

  tab.press("m")
  tab.reload()
  tab.click("Play Clover")
  heard = Speaker.play.calls.size
  tab.press("space")
  wait(1500ms)
  expect Speaker.play.calls.size == heard

  tab.click("Pause")
  expect not tab.is_checked("Sound")
  tab.click("Sound")
  tab.click("Start over")
  tab.press("space")
  wait(200ms)
  expect jumps_heard() == 2
}

// A wingbeat sounds at every third tick, and is the only tone that starts at this pitch.
test "her wings are heard for as long as she flutters, even against a comb" {
  set_time_limit(3m)
  _ = perform(:lavender, flutter_into_comb)
  expect Speaker.play.calls.count(call => call.args.tone.from == 190.0) == 10
}

// By then the example has jumped, landed and gathered pollen.
test "a ghost makes no sound" {
  set_time_limit(3m)
  tab = open_menu()
  tab.click("The example")
  tab.click("Play Clover")
  heard = Speaker.play.calls.size
  wait(4s)
  expect tab.is_visible("Racing the example 0:08.3") and Speaker.play.calls.size == heard
}
