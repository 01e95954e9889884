// Cuts a recording into leaps, and measures how much each one bends.
import ./bee { Motion }
import ./plane { Vector, turn_between }
import ./run { Run }
import ./scene { Scene, Viewpoint }

// The part of a run from one tick to a later one.
pub data Span { from: Int, to: Int }

// Each leap goes from the tick when she left her feet to the tick when she landed, or else to the
// end of the recording.
pub fn leaps(run: Run) -> List<Span> {
  var found = List<Span>()
  for tick in 1..run.frames.size {
    if not run.frames[tick - 1].bee.is_standing() and not found.is_empty() {
      found[found.size - 1].to = tick
    } else if not run.frames[tick].bee.is_standing() {
      found.push(Span { from: tick, to: tick })
    }
  }

  found
}

// The position in the list of the latest leap that had begun by a time.
pub fn latest(spans: [Span], time: F64) -> Int? {
  spans.find_last_where(span => F64(span.from) <= time)
}

// The parts of a leap over which she did nothing but move in one way. Those over which she coasted
// are the replay's solid lines, and `run.coasting_is_straight` applies to each of them.
pub fn stretches(run: Run, leap: Span, motion: Motion) -> List<Span> {
  require 0 <= leap.from <= leap.to < run.frames.size

  claim every span in result {
    leap.from <= span.from < span.to <= leap.to
      and every tick in span.from + 1..=span.to { run.frames[tick].bee.motion == motion }
  }

  var found = List<Span>()
  for tick in leap.from + 1..=leap.to {
    if run.frames[tick].bee.motion != motion { continue }
    if not found.is_empty() and found[found.size - 1].to == tick - 1 {
      found[found.size - 1].to = tick
    } else {
      found.push(Span { from: tick - 1, to: tick })
    }
  }

  found
}

// Where she was at each tick of a span, up to the scene's time.
pub fn path(scene: Scene, span: Span, viewpoint: Viewpoint) -> List<Vector> {
  var points = List<Vector>()
  for tick in span.from..=min(span.to, scene.tick()) {
    points.push(scene.at(F64(tick)).bee(viewpoint))
  }

  if F64(span.from) < scene.time < F64(span.to) { points.push(scene.bee(viewpoint)) }
  points
}

// How many degrees her path turned through while she coasted in a leap. Both viewpoints are
// measured in the same way, from the points that the replay draws.
pub fn bend(run: Run, leap: Span, viewpoint: Viewpoint) -> F64 {
  finished = Scene { run, time: F64(run.ticks()) }
  var total = 0.0
  for span in stretches(run, leap, :coasting) { total += turning(path(finished, span, viewpoint)) }
  total.to_degrees()
}

fn turning(points: [Vector]) -> F64 {
  var total = 0.0
  for i in 2..max(points.size, 2) {
    (before, after) = (points[i - 1] - points[i - 2], points[i] - points[i - 1])
    total += turn_between(before.angle(), after.angle()).abs()
  }

  total
}
