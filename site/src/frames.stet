// A hidden tab gets no frames, so a longer gap than this counts as this long.
const longest_gap_ms = 100.0

// Calls `step` once for each frame of the screen, with the seconds since the one before.
pub fn each_frame(step: fn(F64)) {
  var before = await Window.next_frame()
  loop {
    now = await Window.next_frame()
    step((now - before).clamp(0.0, longest_gap_ms) / 1000.0)
    before = now
  }
}
