import test_tabs { BrowserTab, css, wait }
import ./helpers { has_kept, hop, keep, link_to, open_elsewhere, open_menu, play_hop, text_of }
import ./rules/bee { Controls }
import ./rules/examples { example }
import ./rules/tape

with test_tabs

const refusal = "That link doesn't hold a run."

fn saved(tab: BrowserTab) -> List<(Text, Text?)> {
  tab.stored_keys(:local).map(key => (key, tab.stored(:local, key)))
}

test "a friend's run earns nothing, and is raced again at each Start over" {
  set_time_limit(5m)
  address = link_to(:clover, hop(54))
  tab = open_elsewhere(address)
  expect text_of(tab, "h1, #earned, .honor")
    == "A friend's run|Reached the axle in 0:06.4|No fluttering"
  expect text_of(tab, "#summary") == "Clover · 0 of 3 pollen · 122 of 416 cells emptied"
  tab.type("Moment", "387")
  tab.click("All drums")
  expect text_of(tab, "#score-clover") == "Not yet escaped" and saved(tab).is_empty()

  tab.visit(address)
  tab.click("Race this run")
  expect text_of(tab, ".racing") == "Racing your friend 0:06.4"
  play_hop(tab, 0)
  expect text_of(tab, "#verdict, .best") == "2.18 s behind your friend|Your best is 0:08.6"
  expect has_kept(tab, :clover, hop(0))

  tab.click("Start over")
  play_hop(tab, 54)
  expect text_of(tab, "#verdict") == "Level with your friend"

  tab.click("Next: Orange blossom")
  tab.press("r")
  expect tab.count(css(".racing")) == 0
}

test "every way of starting over keeps the friend, and All drums goes back to the chosen rival" {
  set_time_limit(3m)
  tab = open_menu()
  tab.click("The example")
  tab.click("Manuka")
  tab.visit(link_to(:clover, hop(54)))
  tab.press_in("Race this run", "enter")
  for keys in [["r", "x"], ["escape", "r"], ["v", "r"]] {
    for key in keys { tab.press(key) }
    expect text_of(tab, ".racing") == "Racing your friend 0:06.4"
  }

  tab.click("Pause")
  tab.click("Start over")
  expect text_of(tab, ".racing") == "Racing your friend 0:06.4"
  tab.click("Pause")
  tab.click("All drums")
  tab.click("Play Clover")
  tab.press("r")
  expect text_of(tab, ".racing") == "Racing the example 0:08.3"
}

test "a link opens from its start, whatever the tab was showing" {
  set_time_limit(3m)
  address = link_to(:clover, hop(54))
  tab = open_menu()
  match each("game", "pause", "race", "other link", "bad link") {
    "game" => tab.click("Play Clover")
    "pause" => {
      tab.click("Play Clover")
      tab.click("Pause")
    }
    "race" => {
      tab.visit(address)
      tab.click("Race this run")
    }
    "other link" => {
      tab.visit(link_to(:heather, example(:heather)))
      tab.type("Moment", "900")
    }
    else => tab.visit("/#nonsense")
  }

  tab.visit(address)
  expect text_of(tab, "h1, #moment, dialog, .notice") == "A friend's run|0:00.1 / 0:06.4"
}

test "a friend's run outlasts a reload, and Back leaves it" {
  set_time_limit(3m)
  tab = open_menu()
  tab.visit(link_to(:buckwheat, example(:buckwheat)))
  tab.reload()
  expect text_of(tab, "#summary").starts_with("Buckwheat · 3 of 3 pollen")
  expect text_of(tab, "h1, .honor") == "A friend's run|All the pollen|No fluttering"
  tab.back()
  expect tab.count(css(".menu")) == 1 and not tab.is_visible(refusal)
}

test "a link that doesn't hold a whole win gives the first screen, and changes nothing" {
  set_time_limit(5m)
  whole = tape.write(hop(54).controls)
  bad_links = [
    "clover-{whole[..whole.size / 2]}",
    "clover-{tape.write(hop(54).controls[..193])}",
    "thistle-{whole}",
    "clover-{tape.write(List.filled(18_000, Controls {}))}",
    "clover-{"x7_Q~".repeat(20_000)}",
    "clover-{"Ez".repeat(50_000)}",
    "buckwheat-{"HaIa".repeat(9_000)}",
    "clover-%E0%ff%",
    "clover",
  ]

  tab = open_menu()
  keep(tab, :clover, hop(60))
  before = saved(tab)
  for text in bad_links {
    tab.click("Play Clover")
    tab.visit("/#{text}")
    expect tab.is_visible(refusal) and tab.is_visible("Watch your best") and saved(tab) == before
    fresh = open_elsewhere("/#{text}")
    expect fresh.is_visible(refusal) and saved(fresh).is_empty()
    fresh.close()
  }

  tab.click("Watch your best")
  tab.click("All drums")
  expect not tab.is_visible(refusal)
}

// README.md gives this link.
test "a written-out link opens, and a bad one's notice lasts through a choice but not a reload" {
  set_time_limit(3m)
  tab = open_elsewhere("/#clover-EzEzEbFaEzErFaEzEzEoFaEzEzEcFaEzEqFaEzEnFaEoFaEpFaEzEfFaEl")
  expect text_of(tab, "h1, #earned, .honor")
    == "A friend's run|Reached the axle in 0:06.4|No fluttering"
  tab.visit("/#nonsense")
  expect tab.is_visible(refusal) and tab.address() == "/"
  tab.click("Heather")
  expect text_of(tab, ".notice, .primary") == "{refusal}|Play Heather"
  tab.reload()
  expect text_of(tab, ".notice, .primary") == "Play Clover"
}
