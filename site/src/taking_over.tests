// Playing on from a moment of the example, her best or a friend's run.
import test_tabs { BrowserTab, css, wait }
import ./helpers {
  copy_address, finish, has_kept, hop, keep, link_to, open_elsewhere, open_menu, play_from,
  play_hop, practice_remark, text_of, ticks_recorded, wait_ticks,
}
import ./rules/examples { example }

with test_tabs

fn watch_friend() -> BrowserTab { open_elsewhere(link_to(:clover, hop(54))) }

test "the example becomes her rival, until she starts over as Race against says" {
  set_time_limit(3m)
  tab = open_menu()
  tab.click("Nobody")
  tab.click("Watch a bee do it")
  play_from(tab, 300)
  expect text_of(tab, "#time, #pollen, .racing") == "0:05.0|2 of 3|Racing the example 0:08.3"
  wait(1s)
  tab.press("v")
  expect text_of(tab, "h1, #practice") == "Her run so far|{practice_remark}"
  expect ticks_recorded(tab) == "360" and tab.count(css(".marks span")) == 4

  // Her last leap ends at tick 307, and the example's next begins at 326.
  mark = tab.bounding_box(css(".marks span:last-child"))
  marks = tab.bounding_box(css(".marks"))
  expect (360.0 * (mark.x + mark.width - marks.x) / marks.width).round() == 307.0
  expect example(:clover).frames[326].bee.motion == :jumping

  tab.click("Start over")
  expect text_of(tab, "#time, #pollen, .racing") == "0:00.0|0 of 3"
  tab.press("v")
  expect not tab.is_visible(practice_remark)
}

test "finishing the example's run or a friend's earns nothing, even after going back in it" {
  set_time_limit(3m)
  is_friend = each(true, false)
  won = if is_friend { hop(54) } else { example(:clover) }
  tab = if is_friend { watch_friend() } else { open_menu() }
  if not is_friend { tab.click("Watch a bee do it") }
  for back in [1, 5] {
    play_from(tab, won.ticks() - back)
    wait(2s)
    expect text_of(tab, "#verdict, .honor, .best, #practice")
      == "Level with {if is_friend { "your friend" } else { "the example" }}|{practice_remark}"
    expect tab.stored_keys(:local).is_empty()
  }

  expect copy_address(tab) == link_to(:clover, won)
}

test "one tick of a friend's run makes it practice, but from tick 0 it's her own" {
  set_time_limit(5m)
  tab = watch_friend()
  play_from(tab, 1)
  wait_ticks(tab, 53)
  finish(tab, hop(54), 54)
  expect ticks_recorded(tab) == "387" and tab.stored_keys(:local).is_empty()

  play_from(tab, 0)
  play_hop(tab, 54)
  expect text_of(tab, "#verdict, .honor, .best, #practice")
    == "Level with your friend|No fluttering|Your best is 0:06.4"
  expect has_kept(tab, :clover, hop(54))
}

test "a friend stays her rival when she starts over, and that run is her own" {
  set_time_limit(3m)
  tab = watch_friend()
  tab.type("Moment", "130")
  tab.press("p")
  expect text_of(tab, "#time, .racing") == "0:02.1|Racing your friend 0:06.4"
  expect not tab.address().contains("#")
  tab.press("r")
  expect text_of(tab, "#time, .racing") == "0:00.0|Racing your friend 0:06.4"
  play_hop(tab, 60)
  expect has_kept(tab, :clover, hop(60)) and not tab.is_visible(practice_remark)
}

test "her best becomes her rival, and a win from it is her own, even just after a practice" {
  set_time_limit(3m)
  tab = open_menu()
  keep(tab, :clover, hop(60))
  tab.click("The example")
  tab.click("Watch a bee do it")
  play_from(tab, 100)
  tab.click("Pause")
  tab.click("All drums")

  tab.click("Watch your best")
  tab.type("Moment", "54")
  tab.press("p")
  expect text_of(tab, "#time, .racing") == "0:00.9|Racing your best 0:06.5"
  finish(tab, hop(54), 54)
  expect text_of(tab, "#verdict, .honor, .best, #practice")
    == "0.11 s ahead of your best|No fluttering|Your best is 0:06.4"
  expect has_kept(tab, :clover, hop(54))
  tab.click("Start over")
  expect text_of(tab, ".racing") == "Racing the example 0:08.3"
}

test "in each of these replays, there's no playing on from the axle" {
  (button, last) = each(("Watch a bee do it", "500"), ("Watch your best", "394"), ("", "387"))
  tab = open_menu()
  keep(tab, :clover, hop(60))
  if button.is_empty() { tab.visit(link_to(:clover, hop(54))) } else { tab.click(button) }
  expect tab.is_enabled("Play from here")
  tab.type("Moment", last)
  before = tab.screen()
  tab.press("p")
  tab.press_in("Play from here", "enter")
  expect tab.is_disabled("Play from here") and tab.screen() == before
}

test "P takes the moment of the replay that's showing, whatever has the focus" {
  tab = open_menu()
  tab.visit(link_to(:heather, example(:heather)))
  tab.type("Moment", "900")
  tab.visit(link_to(:clover, hop(54)))
  if each(true, false) { tab.focus("Race this run") }
  tab.press("p")
  tab.press("v")
  expect ticks_recorded(tab) == "10" and text_of(tab, "#summary").starts_with("Clover")
}

test "a win from her best in the last drum earns its time and honors, and has no Next" {
  set_time_limit(3m)
  tab = open_menu()
  keep(tab, :manuka, example(:manuka))
  tab.click("Manuka")
  tab.click("Watch your best")
  play_from(tab, 1444)
  wait(2s)
  expect text_of(tab, "h1, #verdict, .honor")
    == "She reached the axle in 0:24.0|Level with your best|All the pollen|No fluttering"
  expect text_of(tab, "header button") == "All drums|Copy link|Start over"
  tab.click("All drums")
  expect text_of(tab, "#score-manuka :is(.best, .honor)") == "0:24.0|All the pollen|No fluttering"
}
