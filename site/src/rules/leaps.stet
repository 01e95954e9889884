// Cuts a recording into leaps, and measures how much each one bends.
import ./bee { Bee }
import ./flight { is_continued }
import ./plane { Vector, turn_between }
import ./run { Run, coasting_is_straight }
import ./scene { Scene, Viewpoint }

// The part of a run from one tick to a later one.
pub data Span { from: Int, to: Int }

// Each leap goes from the tick when she left her feet to the tick when she landed, or else to the
// end of the recording.
pub fn leaps(run: Run) -> List<Span> {
  claim every leap in result { is_leap(run, leap, run.ticks()) }
  claim are_apart(result)
  claim has_all_flight(run, result, run.ticks())

  var found = List<Span>()
  for tick in 1..run.frames.size {
    invariant every leap in found { is_leap(run, leap, tick - 1) }
    invariant run.frames[tick - 1].bee.is_standing() or found.last()?.to == tick - 1
    invariant every i in 0..found.size - 1 { found[i].to < tick - 1 }

    if not run.frames[tick - 1].bee.is_standing() and not found.is_empty() {
      found[found.size - 1].to = tick
    } else if not run.frames[tick].bee.is_standing() {
      found.push(Span { from: tick, to: tick })
    }
  }

  found
}

// Whether that's one whole leap, in the part of the recording that ends at the tick `end`.
spec fn is_leap(run: Run, leap: Span, end: Int) -> Bool {
  1 <= leap.from <= leap.to <= end < run.frames.size
    and run.frames[leap.from - 1].bee.is_standing()
    and not run.frames[leap.from].bee.is_standing()
    and (every tick in leap.from..leap.to { not run.frames[tick].bee.is_standing() })
    and (leap.to == end or run.frames[leap.to].bee.is_standing())
}

// Whether none of her time in the air is left out, up to the tick `end`.
spec fn has_all_flight(run: Run, spans: [Span], end: Int) -> Bool {
  every tick in 0..min(end + 1, run.frames.size) {
    run.frames[tick].bee.is_standing() or any leap in spans { leap.from <= tick <= leap.to }
  }
}

// Whether the spans are in order, and none touches the next.
spec fn are_apart(spans: [Span]) -> Bool {
  every i in 1..spans.size { spans[i - 1].to < spans[i].from }
}

// The position in the list of the latest leap that had begun by a time.
pub fn latest(spans: [Span], time: F64) -> Int? {
  spans.find_last_where(span => F64(span.from) <= time)
}

// What the replay draws of a leap. She can flutter and bump in the same tick.
pub type Doing = coasting | fluttering | bumping

fn is_doing(bee: Bee, doing: Doing) -> Bool {
  match doing {
    :coasting => bee.is_coasting()
    :fluttering => bee.is_fluttering
    :bumping => bee.motion == :bumping
  }
}

// The parts of a leap over which she kept doing one thing. Those over which she coasted are the
// replay's solid lines.
pub fn stretches(run: Run, leap: Span, doing: Doing) -> List<Span> {
  require 0 <= leap.from <= leap.to < run.frames.size

  claim every span in result {
    leap.from <= span.from < span.to <= leap.to
      and every tick in span.from + 1..=span.to { is_doing(run.frames[tick].bee, doing) }
  }

  // No such tick is left out, and no stretch is cut in two. Either would hide some of a bend.
  claim every tick in leap.from + 1..=leap.to {
    not is_doing(run.frames[tick].bee, doing) or any span in result { span.from < tick <= span.to }
  }

  claim are_apart(result)

  var found = List<Span>()
  for tick in leap.from + 1..=leap.to {
    if not is_doing(run.frames[tick].bee, doing) { continue }
    if not found.is_empty() and found[found.size - 1].to == tick - 1 {
      found[found.size - 1].to = tick
    } else {
      found.push(Span { from: tick - 1, to: tick })
    }
  }

  found
}

// The replay never passes off a bent path as coasting, and never hides a flutter or a bump.
pub proof fn stretches_are_honest(run: Run, leap: Span) {
  require 0 <= leap.from <= leap.to < run.frames.size

  claim every span in stretches(run, leap, :coasting) {
    every tick in span.from..=span.to {
      is_continued(run.frames[span.from].bee.flight, run.frames[tick].bee.flight, tick - span.from)
    }
  }

  // This doesn't go by `is_doing`, so that a slip there is caught.
  claim every tick in leap.from + 1..=leap.to {
    bee = run.frames[tick].bee
    covers(stretches(run, leap, :coasting), tick) == bee.is_coasting()
      and covers(stretches(run, leap, :fluttering), tick) == bee.is_fluttering
      and covers(stretches(run, leap, :bumping), tick) == (bee.motion == :bumping)
  }

  prove every span in stretches(run, leap, :coasting) {
    every tick in span.from..=span.to {
      is_continued(run.frames[span.from].bee.flight, run.frames[tick].bee.flight, tick - span.from)
    }
  } by {
    coasting_is_straight(run, span.from, tick)
  }
}

spec fn covers(spans: [Span], tick: Int) -> Bool {
  any span in spans { span.from < tick <= span.to }
}

// Where she was at each tick of a span, up to the scene's time.
pub fn path(scene: Scene, span: Span, viewpoint: Viewpoint) -> List<Vector> {
  spec ticks = max(min(span.to, scene.tick()) + 1 - span.from, 0)
  claim ticks <= result.size <= ticks + 1
  claim every i in 0..ticks {
    identical(result[i], scene.at(F64(span.from + i)).bee(viewpoint))
  }

  claim if result.size > ticks { identical(result[ticks], scene.bee(viewpoint)) }

  var points = List<Vector>()
  for tick in span.from..=min(span.to, scene.tick()) {
    points.push(scene.at(F64(tick)).bee(viewpoint))
  }

  if F64(span.from) < scene.time < F64(span.to) { points.push(scene.bee(viewpoint)) }
  points
}

// How many degrees her path turned through while she coasted in a leap. Both viewpoints are
// measured in the same way, from the points that the replay draws.
pub fn bend(run: Run, leap: Span, viewpoint: Viewpoint) -> F64 {
  finished = Scene { run, time: F64(run.ticks()) }
  var total = 0.0
  for span in stretches(run, leap, :coasting) { total += turning(path(finished, span, viewpoint)) }
  total.to_degrees()
}

fn turning(points: [Vector]) -> F64 {
  var total = 0.0
  for i in 2..max(points.size, 2) {
    (before, after) = (points[i - 1] - points[i - 2], points[i] - points[i - 1])
    total += turn_between(before.angle(), after.angle()).abs()
  }

  total
}
