import test_tabs { BrowserTab, css, wait }
import ./helpers { open_game, open_menu, seconds_played, text_of }
import ./pixels { Color, whole_drum }
import ./rules/examples { example }
import ./rules/plane { Vector }

with test_tabs

test "Space starts the first drum, and doesn't also make her jump" {
  tab = open_menu()
  wait(500ms)
  tab.press("space")
  expect text_of(tab, ".advice strong").trim() == "Clover." and seconds_played(tab) == 0.0
  wait(500ms)
  tab.press("v")
  expect tab.count(css(".marks span")) == 0
}

test "the drum that's chosen is the one that's previewed and played" {
  tab = open_menu()
  tab.click("Manuka")
  expect tab.name_of(css("canvas")) == "The Manuka drum, from above"
  tab.click("Play Manuka")
  expect text_of(tab, ".advice strong").trim() == "Manuka."
  expect text_of(tab, ".spin small") == "Reverses in 6 s"
}

test "the preview shows the example from above, with the bee, the combs and the honey going round" {
  set_time_limit(3m)
  tab = open_menu()
  wait(1900ms)
  tab.resize(1600, 1000)
  wait(100ms)
  shown = example(:clover)
  now = shown.frames[120]
  preview = whole_drum(tab, "canvas", shown.level)

  // This is the fur between two of her stripes.
  bee = now.bee.flight.at.vector()
  stripe_gap = Vector { x: if now.bee.faces_left { 7.0 } else { -7.0 }, y: -11.0 }
  expect preview.color_at(bee + stripe_gap.turned(bee.angle())) == (255, 210, 60)

  grain = shown.level.pollen[1].vector()
  expect preview.color_at(grain.turned(now.drum.angle)) == (0xff, 0xe6, 0xf7)

  // The cells nearest the axle never empty. Only honey is this red.
  inner = shown.level.cells.filter(cell => cell.radius < 250).map(cell => cell.place().vector())
  expect not inner.is_empty()
  expect inner.all(cell => preview.color_at(cell.turned(now.drum.angle)).0 > 240)

  flying = shown.drops.filter_map(drop => drop).filter(drop => {
    drop.tick <= 120 and shown.level.is_open(now.drum.place_of(drop.spot_at(120)))
  })

  expect not flying.is_empty()
  expect flying.all(drop => preview.color_at(drop.spot_at(120).vector()) == (0xff, 0xc6, 0x2e))
}

// The colors along a line across the preview, which the combs pass as they turn.
fn colors_across_preview(tab: BrowserTab) -> List<Color> {
  preview = whole_drum(tab, "canvas", Harvest.clover.level())
  List.filled_by(40, i => preview.color_at(Vector { x: 40.0 * F64(i - 20), y: 200.0 }))
}

test "with reduced motion the preview stands still, but the game runs" {
  set_time_limit(3m)
  tab = open_menu()
  tab.set_reduced_motion(true)
  tab.reload()
  wait(200ms)
  still = colors_across_preview(tab)
  wait(3s)
  expect colors_across_preview(tab) == still
  tab.set_reduced_motion(false)
  wait(1s)
  expect colors_across_preview(tab) != still

  tab.set_reduced_motion(true)
  tab.click("Play Clover")
  wait(2s)
  expect text_of(tab, "#time") == "0:02.0"
}

test "a drum that's left partway starts afresh" {
  tab = open_game()
  wait(1s)
  tab.click("Pause")
  tab.click("All drums")
  tab.click("Play Clover")
  expect seconds_played(tab) == 0.0
}

// The browser works each example out for itself, so this also checks that it gets the same run.
test "every drum has an example that gathers all of its pollen" {
  set_time_limit(3m)
  tab = open_menu()
  for title in ["Clover", "Orange blossom", "Lavender", "Buckwheat", "Heather", "Manuka"] {
    tab.click(title)
    tab.click("Watch a bee do it")
    expect text_of(tab, "#summary").starts_with("{title} · 3 of 3 pollen")
    tab.click("All drums")
  }

  tab.click("Watch a bee do it")
  tab.click("Try it yourself")
  expect text_of(tab, ".advice strong").trim() == "Manuka."
}
