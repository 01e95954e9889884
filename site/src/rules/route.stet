// A way through a drum, which a bee can follow with nobody at the keys. It never flutters.
import ./bee { Controls, Heading }
import ./level { Level }
import ./run { Run }

// She runs or waits for some ticks, jumps, and then coasts until she lands.
pub data Jump { heading: Heading, ticks: Int }

pub fn follow(level: Level, route: [Jump]) -> Run {
  var run = Run(level)
  for jump in route {
    for _ in 0..jump.ticks { run.advance(Controls { heading: jump.heading }) }
    run.advance(Controls { heading: jump.heading, jumps: true })
    while not run.now().bee.is_standing() and not run.is_over() { run.advance(Controls {}) }
  }

  run
}
