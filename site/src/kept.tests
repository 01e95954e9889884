import test_tabs { BrowserTab, wait }
import ./helpers { has_kept, hop, keep, open_menu, play_hop, saved_clover, text_of }
import ./rules/examples { example }

with test_tabs

// The replay opens 45 ticks before her first jump.
fn watch_first_jump(tab: BrowserTab) -> Int {
  tab.click("Watch your best")
  45 + (tab.value("Moment").to_int() else panic("no moment"))
}

test "a win is kept for its own drum, and can be watched after a reload" {
  set_time_limit(3m)
  tab = open_menu()
  expect not tab.is_visible("Watch your best")
  tab.click("Play Clover")
  play_hop(tab, 54)
  tab.reload()
  expect watch_first_jump(tab) == 55
  expect text_of(tab, "h1, #earned, .honor")
    == "Your best run|Reached the axle in 0:06.4|No fluttering"
  expect text_of(tab, "#summary") == "Clover · 0 of 3 pollen · 122 of 416 cells emptied"
  tab.click("All drums")
  tab.click("Orange blossom")
  expect not tab.is_visible("Watch your best")
}

test "a drum that has a time but no run keeps its next win, even a slower one" {
  set_time_limit(3m)
  tab = open_menu()
  saved = saved_clover(300, has_all_pollen: true, has_no_flutter: true)
  tab.store(:local, "scores", saved)
  expect not tab.is_visible("Watch your best")
  tab.click("Play Clover")
  play_hop(tab, 0)
  tab.click("All drums")
  expect text_of(tab, ".drum .best, .drum .honor") == "0:05.0|All the pollen|No fluttering"
  tab.click("Watch your best")
  expect text_of(tab, "#earned, .honor, .best") == "Reached the axle in 0:08.6|No fluttering"
  expect tab.stored(:local, "scores") == saved
}

test "a kept run that can't be read counts as none, and harms no other" {
  set_time_limit(3m)
  tab = open_menu()
  keep(tab, :orange, example(:orange))
  for damaged in ["nonsense", "\{", "Ez".repeat(50_000), tape.write(hop(54).controls[..200])] {
    tab.store(:local, "run/clover", damaged)
    tab.reload()
    expect not tab.is_visible("Watch your best")
  }

  tab.click("Play Clover")
  play_hop(tab, 60)
  expect has_kept(tab, :clover, hop(60))
  tab.click("All drums")
  tab.click("Orange blossom")
  tab.click("Watch your best")
  expect text_of(tab, "#summary").starts_with("Orange blossom · 3 of 3 pollen")
}

test "a run that another tab keeps is offered, and is never replaced by a slower one" {
  set_time_limit(3m)
  tab = open_menu()
  keep(tab, :clover, hop(0))
  expect tab.is_visible("Watch your best")
  tab.click("Play Clover")
  tab.store(:local, "run/clover", tape.write(hop(54).controls), is_heard: false)
  play_hop(tab, 60)
  tab.click("All drums")
  expect has_kept(tab, :clover, hop(54)) and watch_first_jump(tab) == 55
}

test "watching an example, or leaving a run unfinished, keeps nothing" {
  tab = open_menu()
  tab.click("Watch a bee do it")
  tab.type("Moment", "500")
  tab.click("Try it yourself")
  wait(500ms)
  tab.press("v")
  expect tab.stored_keys(:local).is_empty()
}
