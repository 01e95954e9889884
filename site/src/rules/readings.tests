import ./bee { Bee }
import ./crank { Crank }
import ./plane { Place }

const plain = Level {
  wall: 1018.0,
  crank: Crank { first_spin: 1000, top_spin: 1200, stroke_seconds: 10 },
}

fn weight(spin: Int, radius: F64, pace: F64) -> Int {
  place = Place { radius, angle: 0.0 }
  weight_percent(plain, Frame { drum: Drum { spin }, bee: Bee { ..Bee(plain), place, pace } })
}

expect [0, 5, 6, 3599, 4050].map(clock) == ["0:00.0", "0:00.0", "0:00.1", "0:59.9", "1:07.5"]

test "she weighs less near the axle, in a slow drum, and when she runs against the spin" {
  expect weight(1000, 1000.0, 0.0) == 100
  expect weight(1000, 250.0, 0.0) == 25
  expect weight(-500, 1000.0, 0.0) == 25
  expect weight(1000, 1000.0, -200.0) == 64
  expect weight(-1000, 1000.0, -200.0) == 144
}

test "in the air, the pace that she jumped at no longer counts" {
  place = Place { radius: 100.0, angle: 0.0 }
  flying = Bee { ..Bee(plain), place, pace: -240.0, motion: :flying }
  expect weight_percent(plain, Frame { drum: Drum { spin: 1000 }, bee: flying }) == 10
}

test "the countdown never shows zero, and warns for its last two seconds" {
  (tick, seconds, warns) = each((0, 10, false), (479, 3, false), (480, 2, true), (599, 1, true))
  now = Frame { drum: Drum { tick: Size(tick) }, bee: Bee(plain) }
  expect seconds_to_reversal(plain, now) == seconds and is_about_to_reverse(plain, now) == warns
}
