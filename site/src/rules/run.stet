// A run is its own recording. Playing adds a frame to it, and every picture is drawn from it.
import ./bee { Controls, has_room_ahead }
import ./comb { bee_radius }
import ./flight { is_continued, ticks_per_second }
import ./frame { Frame, are_grains_of, follows }
import ./honey { Cell, Drop, is_thrown }
import ./level { Level }

// The beekeeper stops after five minutes, which also keeps a recording to a few megabytes.
pub const last_tick = 5 * 60 * ticks_per_second

pub type Run {
  pub readonly level: Level,
  pub readonly frames: List<Frame>,
  // What she was asked to do, from each frame to the next. The rest follows from this and the
  // level.
  pub readonly controls: List<Controls>,
  // Each of the level's cells has its drop here, or none while it's full.
  pub readonly drops: List<Drop?>,
}
  claim 1 <= @frames.size <= last_tick + 1
  claim every tick in 0..@frames.size { @frames[tick].drum.tick == tick }
  claim @frames[0].drum.angle == 0.0 and @frames[0].drum.spin == 0
  claim @frames[0].bee.is_standing()
  claim every tick in 1..@frames.size { follows(@level, @frames[tick - 1], @frames[tick]) }
  claim every tick in 0..@frames.size - 1 { not @frames[tick].bee.is_at_axle() }
  claim every frame in @frames { are_grains_of(@level, frame.pollen) }
  claim @drops.size == @level.cells.size
  claim every i in 0..@drops.size { left_on_time(@level.cells[i], @drops[i], @frames) }
  claim @controls.size == @frames.size - 1
  claim identical(@frames[0], Frame.first(@level))
  claim every tick in 0..@controls.size {
    is_step(@level, @drops, @frames[tick], @controls[tick], @frames[tick + 1])
  }

// Whether `after` is just what those controls make of `before`, given the honey that was loose.
spec fn is_step(
  level: Level,
  drops: [Drop?],
  before: Frame,
  controls: Controls,
  after: Frame,
) -> Bool {
  moved = before.next(level, controls)
  is_hit = any drop in drops {
    drop is some(loose) and loose.tick <= before.drum.tick and splatters(loose, moved)
  }

  identical(after, if is_hit { Frame { ..moved, bee: moved.bee.gummed() } } else { moved })
}

// A cell is full until the first tick whose spin is strong enough, and its drop leaves from it
// at that tick.
spec fn left_on_time(cell: Cell, drop: Drop?, frames: [Frame]) -> Bool {
  match drop {
    none => held_until(cell, frames.size, frames)
    some(loose) => loose.tick < frames.size
      and held_until(cell, loose.tick, frames)
      and cell.gives_way(frames[loose.tick].drum.spin)
      and is_thrown(cell, frames[loose.tick].drum, loose)
  }
}

spec fn held_until(cell: Cell, end: Int, frames: [Frame]) -> Bool {
  every tick in 0..min(end, frames.size) { not cell.gives_way(frames[tick].drum.spin) }
}

pub fn Run.new(level: Level) -> Run {
  first = Frame.first(level)
  var drops: List<Drop?> = List.filled(level.cells.size, none)
  honey.shake(level.cells, edit drops, first.drum)
  Run { level, frames: [first], controls: [], drops }
}

pub fn Run.now(self) -> read Frame { @frames[@frames.size - 1] }

pub fn Run.ticks(self) -> Int { @frames.size - 1 }

pub fn Run.is_won(self) -> Bool { @now().bee.is_at_axle() }

pub fn Run.is_over(self) -> Bool { @is_won() or @ticks() == last_tick }

pub fn Run.has_fluttered(self) -> Bool { @frames.any(frame => frame.bee.is_fluttering) }

// Plays one more tick, unless the run is over.
pub fn Run.advance(edit self, controls: Controls) {
  // What has been recorded never changes, and honey that's loose stays on its one flight.
  claim @frames.size == old @frames.size + (if old @is_over() { 0 } else { 1 })
  claim every tick in 0..old @frames.size { identical(@frames[tick], (old @frames)[tick]) }
  claim every i in 0..@drops.size { (old @drops)[i] is none or @drops[i] == (old @drops)[i] }
  claim identical(@level, old @level)
  claim @controls == if old @is_over() { old @controls } else { old @controls + [controls] }

  // No flutter is recorded that wasn't asked for.
  claim if not old @is_over() and @now().bee.is_fluttering { controls.flutters }

  // A bee who's in the air, isn't asked to flutter and has room ahead of her, coasts.
  spec was = (old @frames)[old @frames.size - 1].bee
  claim if not old @is_over() and not was.is_standing() and not controls.flutters {
    is_blocked = not @level.is_open(@now().drum.place_of(was.flight.after(1).at))
    is_blocked or @now().bee.is_coasting()
  }

  if @is_over() { return }
  var frame = @now().next(@level, controls)
  if @drops.any(drop => drop is some(loose) and splatters(loose, frame)) {
    frame.bee = frame.bee.gummed()
  }

  honey.shake(@level.cells, edit @drops, frame.drum)
  @frames.push(frame)
  @controls.push(controls)
}

// Whether there's more to play after that tick.
pub fn Run.can_go_on_from(self, tick: Int) -> Bool {
  require 0 <= tick <= @ticks()

  claim result == (tick < last_tick and not @frames[tick].bee.is_at_axle())

  tick < @ticks() or not @is_over()
}

// The run as it was at that tick. It's cut short, since a long one is slow to play again.
pub fn Run.until(self, tick: Int) -> Run {
  require 0 <= tick <= @ticks()

  // Up to that tick it's this very run, and it has nothing that came later.
  claim identical(result.level, @level) and result.ticks() == tick
  claim every earlier in 0..=tick { identical(result.frames[earlier], @frames[earlier]) }
  claim result.controls == @controls[..tick]
  claim every i in 0..@drops.size { result.drops[i] == left_by(@drops[i], tick) }

  Run {
    level: @level,
    frames: @frames[..tick + 1],
    controls: @controls[..tick],
    drops: @drops.map(drop => if drop is some(loose) and loose.tick <= tick { drop } else { none }),
  }
}

// The run that those controls make. Any that are left when it's over are ignored.
pub fn play_back(level: Level, controls: [Controls]) -> Run {
  claim identical(result.level, level) and result.controls.is_prefix_of(controls)
  claim result.controls.size == controls.size or result.is_over()

  var run = Run(level)
  for next in controls { run.advance(next) }
  run
}

// A drop that brushes her leaves honey on her wings, but neither of them is knocked off course.
// Once a drop is past the wall, it's out of her reach.
fn splatters(drop: Drop, frame: Frame) -> Bool {
  gap = drop.spot_at(frame.drum.tick).vector() - frame.bee.flight.at.vector()
  gap.length() < bee_radius
}

// However long she coasts, she stays on the line that she set out on, at the same speed.
pub proof fn coasting_is_straight(run: Run, from: Int, to: Int) {
  require 0 <= from <= to < run.frames.size
  require every tick in from + 1..=to { run.frames[tick].bee.is_coasting() }

  claim is_continued(run.frames[from].bee.flight, run.frames[to].bee.flight, to - from)

  if to > from { coasting_is_straight(run, from, to - 1) }
}

// Once she's in the air, she keeps to one line until she flutters or something is in her way,
// whatever the crank, the arrow keys and the loose honey do.
pub proof fn flight_is_straight_without_flutter(run: Run, from: Int, to: Int) {
  require 0 <= from <= to < run.frames.size, not run.frames[from].bee.is_standing()
  require every tick in from + 1..=to {
    not run.frames[tick].bee.is_fluttering
      and has_room_ahead(run.level, run.frames[tick].drum, run.frames[tick - 1].bee)
  }

  claim not run.frames[to].bee.is_standing()
  claim is_continued(run.frames[from].bee.flight, run.frames[to].bee.flight, to - from)

  if to > from { flight_is_straight_without_flutter(run, from, to - 1) }
}

// Two runs of one level are the same up to a tick, if their controls have been.
proof fn agree_until(a: Run, b: Run, end: Int) {
  require identical(a.level, b.level), 0 <= end <= min(a.ticks(), b.ticks())
  require every tick in 0..end { a.controls[tick] == b.controls[tick] }

  claim every tick in 0..=end { identical(a.frames[tick], b.frames[tick]) }
  claim every i in 0..a.drops.size { left_by(a.drops[i], end) == left_by(b.drops[i], end) }

  if end > 0 { agree_until(a, b, end - 1) }
}

spec fn left_by(drop: Drop?, tick: Int) -> Drop? {
  if drop is some(loose) and loose.tick <= tick { loose } else { none }
}

// A run's controls make that very run again: each frame, and each drop of honey.
pub proof fn plays_back_exactly(played: Run) {
  claim if play_back(played.level, played.controls) returns again { identical(again, played) }

  if play_back(played.level, played.controls) returns again {
    agree_until(again, played, again.ticks())
  }
}
