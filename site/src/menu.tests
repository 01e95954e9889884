import test_tabs { css, wait }
import ./helpers { open_game, open_menu, rgb_at, seconds_played, text_of }
import ./rules/examples { example }
import ./rules/plane { Vector }

with test_tabs

test "Space starts the first drum, and doesn't also make her jump" {
  tab = open_menu()
  wait(500ms)
  tab.press("space")
  expect text_of(tab, ".advice strong").trim() == "Clover." and seconds_played(tab) == 0.0
  wait(500ms)
  tab.press("v")
  expect tab.count(css(".marks span")) == 0
}

test "the drum that's chosen is the one that's previewed and played" {
  tab = open_menu()
  tab.click("Manuka")
  expect tab.name_of(css("canvas")) == "The Manuka drum, from above"
  tab.click("Play Manuka")
  expect text_of(tab, ".advice strong").trim() == "Manuka."
  expect text_of(tab, ".spin small") == "Reverses in 6 s"
}

test "the preview shows the example from above, with the bee and the pollen going round" {
  set_time_limit(3m)
  tab = open_menu()
  wait(1900ms)
  tab.resize(1600, 1000)
  wait(100ms)
  shown = example(:clover)
  now = shown.frames[120]
  bee = now.bee.flight.at.vector()

  // This is the fur between two of her stripes.
  stripe_gap = Vector { x: if now.bee.faces_left { 7.0 } else { -7.0 }, y: -11.0 }
  box = tab.bounding_box(css("canvas"))
  for (point, color) in [
    (bee + stripe_gap.turned(bee.angle()), (255, 210, 60)),
    (shown.level.pollen[1].vector().turned(now.drum.angle), (0xff, 0xe6, 0xf7)),
  ] {
    pixel = Vector { x: box.width, y: box.height } / 2.0 + point * (box.width / 2.0 / 930.0)
    expect rgb_at(tab, "canvas", pixel.x, pixel.y) == color
  }
}

test "a drum that's left partway starts afresh" {
  tab = open_game()
  wait(1s)
  tab.click("Pause")
  tab.click("All drums")
  tab.click("Play Clover")
  expect seconds_played(tab) == 0.0
}

// The browser works each example out for itself, so this also checks that it gets the same run.
test "every drum has an example that gathers all of its pollen" {
  set_time_limit(3m)
  tab = open_menu()
  for title in ["Clover", "Orange blossom", "Lavender", "Buckwheat", "Heather", "Manuka"] {
    tab.click(title)
    tab.click("Watch a bee do it")
    expect text_of(tab, "#summary").starts_with("{title} · 3 of 3 pollen")
    tab.click("All drums")
  }

  tab.click("Watch a bee do it")
  tab.click("Try it yourself")
  expect text_of(tab, ".advice strong").trim() == "Manuka."
}
