import test_tabs { BrowserTab, css }
import ./helpers { has_kept, hop, keep, open_game, open_menu, play_hop, text_of }
import ./rules/readings

with test_tabs

fn choice(tab: BrowserTab) -> Text { text_of(tab, ".against [aria-pressed=true]") }

test "each race is against the run that was kept when it began" {
  set_time_limit(5m)
  tab = open_game()
  expect tab.count(css(".racing")) == 0
  play_hop(tab, 60)
  expect text_of(tab, "h1, #verdict") == "She reached the axle in 0:06.5"

  tab.click("Start over")
  expect text_of(tab, ".racing") == "Racing your best 0:06.5"
  play_hop(tab, 54)
  expect text_of(tab, "#verdict") == "0.11 s ahead of your best"

  tab.press("r")
  expect text_of(tab, ".racing") == "Racing your best 0:06.4"
  play_hop(tab, 55)
  expect text_of(tab, "#verdict") == "0.01 s behind your best" and has_kept(tab, :clover, hop(54))

  tab.click("Next: Orange blossom")
  expect tab.count(css(".racing")) == 0
}

test "a tie is level, and keeps the earlier run" {
  set_time_limit(3m)
  tab = open_game()
  play_hop(tab, 35)
  tab.click("Start over")
  play_hop(tab, 36)
  expect text_of(tab, "#verdict") == "Level with your best" and has_kept(tab, :clover, hop(35))
}

test "a run that another tab keeps during a race doesn't change the rival" {
  set_time_limit(3m)
  tab = open_menu()
  keep(tab, :clover, hop(60))
  tab.click("Play Clover")
  keep(tab, :clover, hop(54))
  play_hop(tab, 54)
  expect text_of(tab, "#verdict") == "0.11 s ahead of your best"
}

test "the same keys give the same run with any rival or none, and earn only her own honors" {
  set_time_limit(3m)
  (label, verdict) = each(
    ("Your best", "0.30 s behind your best"),
    ("The example", "0.30 s behind the example"),
    ("Nobody", ""),
  )

  tab = open_menu()
  keep(tab, :clover, example(:clover))
  tab.click(label)
  tab.click("Play Clover")
  tab.store(:local, "run/clover", none)
  play_hop(tab, 0)
  expect has_kept(tab, :clover, hop(0)) and text_of(tab, "#verdict") == verdict
  expect text_of(tab, "#summary") == "Clover · 1 of 3 pollen · 127 of 416 cells emptied"
  tab.click("All drums")
  expect text_of(tab, ".drum .best, .drum .honor") == "0:08.6|No fluttering"
}

test "the choice begins at Your best, and holds for every drum until a reload" {
  set_time_limit(3m)
  tab = open_menu()
  expect tab.name_of(css(".against")) == "Race against" and choice(tab) == "Your best"
  tab.press_in("The example", "enter")
  tab.click("Play Clover")
  expect text_of(tab, ".racing") == "Racing the example 0:08.3"
  tab.click("Pause")
  tab.click("All drums")
  tab.click("Manuka")
  expect choice(tab) == "The example"
  tab.click("Play Manuka")
  expect text_of(tab, ".racing") == "Racing the example {readings.clock(example(:manuka).ticks())}"
  tab.reload()
  expect choice(tab) == "Your best"
}
