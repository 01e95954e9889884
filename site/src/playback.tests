// Follows one eventful run from the keys, through the browser's storage and a link, to the replay.
import test_tabs { BrowserTab, css, wait }
import ./helpers {
  Move, copy_address, has_kept, make_moves, open_elsewhere, open_menu, rehearse, text_of,
}
import ./pixels { Color, rgb_at }
import ./rules/bee { grooming_ticks }
import ./rules/harvests { Harvest }
import ./rules/link

with test_tabs

const through_buckwheat: List<Move> = [
  Move { heading: :right, holds_jump: true, tenths: 4 },
  Move { tenths: 6 },
  Move { heading: :right, tenths: 5 },
  Move { heading: :right, holds_jump: true, tenths: 6 },
  Move { heading: :right, holds_jump: true, tenths: 8 },
  Move { heading: :right, holds_jump: true, tenths: 8 },
  Move { holds_jump: true, tenths: 7 },
  Move { heading: :right, tenths: 4 },
  Move { holds_jump: true, tenths: 3 },
  Move { heading: :left, holds_jump: true, tenths: 6 },
  Move { holds_jump: true, tenths: 7 },
  Move { holds_jump: true, tenths: 7 },
  Move { holds_jump: true, tenths: 7 },
  Move { heading: :left, holds_jump: true, tenths: 3 },
]

test "in this run she flutters, steers while fluttering, bumps a comb and is gummed" {
  played = rehearse(Harvest.buckwheat.level(), through_buckwheat)
  expect played.is_won() and played.frames.any(frame => frame.bee.motion == :bumping)
  expect played.frames.any(frame => frame.bee.gum == grooming_ticks)
  expect played.frames.any(frame => {
    frame.bee.is_fluttering and played.controls[frame.drum.tick - 1].heading != :still
  })
}

// The replay's words, and a grid of the colors in each picture, at a few ticks.
fn read_back(tab: BrowserTab) -> (List<Text>, List<Color>) {
  var words = List<Text>(), colors = List<Color>()
  for tick in [130, 300, 478] {
    tab.type("Moment", "{tick}")
    wait(100ms)
    words.push(text_of(tab, "#summary, .honor, #moment, figcaption"))
    for canvas in [".from-drum canvas", ".from-room canvas"] {
      step = tab.bounding_box(css(canvas)).width / 8.0
      for i in 0..49 {
        colors.push(rgb_at(tab, canvas, step * F64(i % 7 + 1), step * F64(i / 7 + 1)))
      }
    }
  }

  (words, colors)
}

test "its kept run and its link give the very same recording, on a slow screen or a fast one" {
  set_time_limit(10m)
  (rate, other_rate) = each((30, 144), (144, 30))
  played = rehearse(Harvest.buckwheat.level(), through_buckwheat)
  tab = open_menu()
  tab.click("Buckwheat")
  tab.set_frame_rate(rate)
  wait(100ms)
  tab.click("Play Buckwheat")

  // Each key goes down halfway between two ticks, where either screen has got to the same one.
  wait(9ms)
  make_moves(tab, through_buckwheat[..7])
  tab.press("escape")
  wait(500ms)
  tab.click("Carry on")
  make_moves(tab, through_buckwheat[7..])
  wait(1800ms)
  expect has_kept(tab, :buckwheat, played) and not tab.is_visible("No fluttering")
  (lived, address) = (read_back(tab), copy_address(tab))
  expect link.open(address[2..]) is some((:buckwheat, sent))
    and sent.frames == played.frames
    and sent.drops == played.drops

  tab.reload()
  tab.set_frame_rate(other_rate)
  tab.click("Buckwheat")
  tab.click("Watch your best")
  expect read_back(tab) == lived
  tab.close()

  friend = open_elsewhere(address)
  friend.set_frame_rate(other_rate)
  expect read_back(friend) == lived
}
