// The figures that the page shows about a moment in a run.
import ./crank { Drum }
import ./flight { ticks_per_second }
import ./frame { Frame }
import ./level { Level }

// The page warns of a reversal this many ticks before it.
const warning_ticks = 2 * ticks_per_second

// A time such as "1:07.5". It's rounded down, as a stopwatch's is.
pub fn clock(ticks: Int) -> Text {
  tenths = ticks * 10 / ticks_per_second
  "{tenths / 600}:{(tenths / 10 % 60).zero_pad(2)}.{tenths % 10}"
}

// Her weight, where 100 is what she weighs standing on the wall at the start of the first stroke.
// In the air, it's what she'd weigh if she stood where she is.
pub fn weight_percent(level: Level, now: Frame) -> Int {
  full = Drum { spin: level.crank.first_spin }.weight_at(level.start().radius)
  pace = if now.bee.is_standing() { now.bee.pace } else { 0.0 }
  weight = now.drum.weight_at(now.bee.place.radius, pace: pace)
  (100.0 * weight / full).round().to_int_clamped()
}

pub fn seconds_to_reversal(level: Level, now: Frame) -> Int {
  level.crank.ticks_to_reversal(now.drum.tick).ceil_div(ticks_per_second)
}

pub fn is_about_to_reverse(level: Level, now: Frame) -> Bool {
  level.crank.ticks_to_reversal(now.drum.tick) <= warning_ticks
}
