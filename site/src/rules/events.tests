import ./bee { Controls }
import ./comb { Comb }
import ./crank { Crank }
import ./honey { Cell }
import ./level { Level }
import ./plane { Place }
import ./run { Run }

test "each thing that happens in a run is reported once, in order" {
  var played = Run(Level {
    wall: 800.0,
    crank: Crank { first_spin: 1000, top_spin: 1000, stroke_seconds: 4 },
    combs: [Comb { top: 660.0, middle: 0.0, half_width: 0.5 }],
    cells: [Cell { radius: 640, angle: 0.1, grip: 640 }],
    pollen: [Place { radius: 700.0, angle: 0.0 }],
  })

  for tick in 1..=300 { played.advance(Controls { jumps: tick == 150 }) }
  events =
    List.filled_by(300, i => between(played.frames[i], played.frames[i + 1])).flat_map(it => it)
  expect events == [:gummed, :jumped, :gathered, :bumped, :landed, :reversed]
}
