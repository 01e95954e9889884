import test_tabs { css, wait }
import ./helpers { open_game, open_menu, seconds_played, text_of }

with test_tabs

test "Space starts the first drum, and doesn't also make her jump" {
  tab = open_menu()
  wait(500ms)
  tab.press("space")
  expect text_of(tab, ".advice strong").trim() == "Clover." and seconds_played(tab) == 0.0
  wait(500ms)
  tab.press("v")
  expect tab.count(css(".marks span")) == 0
}

test "the drum that's chosen is the one that's previewed and played" {
  tab = open_menu()
  tab.click("Manuka")
  expect tab.name_of(css("canvas")) == "The Manuka drum, from above"
  tab.click("Play Manuka")
  expect text_of(tab, ".advice strong").trim() == "Manuka."
  expect text_of(tab, ".spin small") == "Reverses in 6 s"
}

test "a drum that's left partway starts afresh" {
  tab = open_game()
  wait(1s)
  tab.click("Pause")
  tab.click("All drums")
  tab.click("Play Clover")
  expect seconds_played(tab) == 0.0
}

// The browser works each example out for itself, so this also checks that it gets the same run.
test "every drum has an example that gathers all of its pollen" {
  set_time_limit(3m)
  tab = open_menu()
  for title in ["Clover", "Orange blossom", "Lavender", "Buckwheat", "Heather", "Manuka"] {
    tab.click(title)
    tab.click("Watch a bee do it")
    expect text_of(tab, "#summary").starts_with("{title} · 3 of 3 pollen")
    tab.click("All drums")
  }

  tab.click("Watch a bee do it")
  tab.click("Try it yourself")
  expect text_of(tab, ".advice strong").trim() == "Manuka."
}
