// One tick of a run: where the drum and the bee are, and what she has gathered.
import ./bee { Bee, Controls, Heading, keeps_straight }
import ./crank { Drum, is_cranked }
import ./level { Level }

const pollen_reach = 44.0

// `pollen` lists the grains that she carries, by their positions in the level's list.
pub data Frame { drum: Drum, bee: Bee, pollen: List<Int> = [] }

pub fn Frame.first(level: Level) -> Frame { Frame { drum: Drum {}, bee: Bee(level) } }

pub fn Frame.next(self, level: Level, controls: Controls) -> Frame {
  claim follows(level, self, result)
  claim if are_grains_of(level, @pollen) { are_grains_of(level, result.pollen) }

  drum = @drum.next(level.crank)
  bee = @bee.next(level, drum, controls)
  Frame { drum, bee, pollen: gather(level, bee, copy @pollen) }
}

// What always holds between one frame and the next.
pub spec fn follows(level: Level, before: Frame, after: Frame) -> Bool {
  is_cranked(level.crank, before.drum, after.drum)
    and keeps_straight(level, after.drum, before.bee, after.bee)
}

// Whether each of these is one of the level's grains, and none is counted twice.
pub spec fn are_grains_of(level: Level, carried: [Int]) -> Bool {
  every i, grain in carried {
    0 <= grain < level.pollen.size and every earlier in 0..i { carried[earlier] != grain }
  }
}

fn gather(level: Level, bee: Bee, take carried: List<Int>) -> List<Int> {
  claim if are_grains_of(level, old carried) { are_grains_of(level, result) }

  for i, grain in level.pollen {
    is_near = (grain.vector() - bee.place.vector()).length() <= pollen_reach
    if is_near and not carried.has(i) { carried.push(i) }
  }

  carried
}

// The frames of the leap that she's in, or of the one that she'd make by jumping now, if she
// doesn't flutter. It stops when she lands or reaches the axle, or after `ticks`.
pub fn Frame.forecast(self, level: Level, heading: Heading, ticks: Int) -> List<Frame> {
  var frames = List<Frame>()
  var frame = @next(level, Controls { heading, jumps: true })
  loop {
    frames.push(frame)
    if frames.size >= ticks or frame.bee.is_standing() or frame.bee.is_at_axle() { return frames }
    frame = frame.next(level, Controls {})
  }
}
