import test_tabs { BrowserTab, css, wait }
import ./helpers { open_game, open_menu, play_hop, saved_clover, text_of, win_clover }

with test_tabs

const clover_row = ".drum:nth-child(1) small"

test "a win is shown with its honors, and is still there after a reload" {
  set_time_limit(3m)
  tab = open_game()
  win_clover(tab)
  expect text_of(tab, ".honor") == "No fluttering"
  tab.reload()
  expect text_of(tab, ".drum .best") == "0:05.4"
  expect text_of(tab, "{clover_row} .honor") == "No fluttering"
  expect text_of(tab, ".drum:nth-child(2) small") == "Not yet escaped"
}

test "the quicker of the old time and the new one is kept, with the honors of both" {
  set_time_limit(3m)
  (old_ticks, best) = each((300, "0:05.0"), (600, "0:05.4"))
  tab = open_menu()
  tab.store(:local, "scores", saved_clover(old_ticks, has_all_pollen: true))
  tab.click("Play Clover")
  win_clover(tab)
  expect text_of(tab, ".best") == "Your best is {best}"
  tab.click("All drums")
  expect text_of(tab, ".drum .best") == best
  expect text_of(tab, "{clover_row} .honor") == "All the pollen|No fluttering"
}

test "neither an example nor an unfinished run earns anything" {
  tab = open_menu()
  tab.click("Watch a bee do it")
  tab.click("Try it yourself")
  wait(500ms)
  tab.press("v")
  tab.click("All drums")
  expect text_of(tab, clover_row) == "Not yet escaped"
}

test "scores that can't be read are ignored" {
  tab = open_menu()
  tab.store(:local, "scores", each("nonsense", saved_clover(-5, has_all_pollen: true)))
  tab.reload()
  expect text_of(tab, clover_row) == "Not yet escaped"
}

const orange = `"orange":{"ticks":900,"has_all_pollen":true,"has_no_flutter":true}`

fn rows(tab: BrowserTab) -> List<Text> { tab.texts(css(".drum .best, .drum .honor")) }

test "a damaged score counts as none, and the other drums keep theirs through a later win" {
  set_time_limit(3m)
  tab = open_menu()
  tab.store(:local, "scores", `{"best":{` + orange + `,"lavender":{"ticks":-1}}}`)
  if each(true, false) { tab.reload() }
  expect rows(tab) == ["0:15.0", "All the pollen", "No fluttering"]
  expect tab.count(css(".drum small", text: "Not yet escaped")) == 5
  tab.click("Play Clover")
  play_hop(tab, 54)
  tab.reload()
  expect rows(tab) == ["0:06.4", "No fluttering", "0:15.0", "All the pollen", "No fluttering"]
  expect text_of(tab, "#score-orange .best, #score-lavender") == "0:15.0|Not yet escaped"
}

test "saved text that can't be read at all is set aside at the next win" {
  set_time_limit(3m)
  cut_short = `{"best":{` + orange
  tab = open_game()
  tab.store(:local, "scores", cut_short)
  play_hop(tab, 54)
  tab.reload()
  expect rows(tab) == ["0:06.4", "No fluttering"]
  expect tab.stored(:local, "scores.unread") == cut_short
}

test "an unknown drum's score outlasts a win, and text that lost a damaged score is set aside" {
  set_time_limit(3m)
  thistle = `"thistle":{"ticks":900,"has_all_pollen":true,"has_no_flutter":true}`
  earlier = `{"best":{` + thistle + `,"clover":{"ticks":"x"}}}`
  tab = open_menu()
  tab.store(:local, "scores", earlier)
  tab.reload()
  expect tab.count(css(".drum small", text: "Not yet escaped")) == 6
  tab.click("Play Clover")
  play_hop(tab, 54)
  expect text_of(tab, "h1, [role=alert]") == "She reached the axle in 0:06.4"

  clover = `"clover":{"ticks":387,"has_all_pollen":false,"has_no_flutter":true}`
  expect tab.stored(:local, "scores") == `{"best":{` + thistle + "," + clover + `}}`
  expect tab.stored(:local, "scores.replaced") == earlier
}
