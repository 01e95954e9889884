// A run as it looks at one moment. The game and both views of the replay draw from a Scene, and
// they differ only in their viewpoint.
import ./frame { Frame }
import ./honey { Drop }
import ./plane { Vector, mix }
import ./run { Run }

// Someone who rides the drum turns with it, and someone in the room looks down on it from above.
pub type Viewpoint = drum | room

// The time is in ticks. It may fall between two of them, since screens run at different rates.
pub data Scene { run: read Run, time: F64 }

// The latest tick that the run had reached at that time.
pub fn Scene.tick(self) -> Int {
  claim 0 <= result <= @run.ticks()
  claim if @is_recorded() { F64(result) <= @time < F64(result) + 1.0 }

  @time.floor().to_int_clamped(0, @run.ticks())
}

spec fn Scene.is_recorded(self) -> Bool { 0.0 <= @time <= F64(@run.ticks()) }

pub fn Scene.frame(self) -> read Frame { @run.frames[@tick()] }

pub fn Scene.at(self, time: F64) -> Scene { Scene { run: @run, time } }

fn Scene.next_frame(self) -> read Frame { @run.frames[min(@tick() + 1, @run.ticks())] }

fn Scene.part_of_tick(self) -> F64 {
  claim if @is_recorded() { identical(result, @time - F64(@tick())) }

  prove if @is_recorded() { 0.0 <= @time - F64(@tick()) <= 1.0 }
  (@time - F64(@tick())).clamp(0.0, 1.0)
}

pub fn Scene.drum_angle(self) -> F64 {
  // It's the recorded angle, and between two ticks it's that far from one's angle to the other's.
  spec from = @run.frames[@tick()].drum.angle
  spec to = @run.frames[min(@tick() + 1, @run.ticks())].drum.angle
  claim if @is_recorded() {
    identical(result, from + (to - from) * (@time - F64(@tick())))
  }

  mix(@frame().drum.angle, @next_frame().drum.angle, @part_of_tick())
}

// Where a point in the room appears from a viewpoint.
pub fn Scene.see(self, point: Vector, viewpoint: Viewpoint) -> Vector {
  match viewpoint {
    :room => point
    :drum => point.turned(-@drum_angle())
  }
}

pub fn Scene.bee(self, viewpoint: Viewpoint) -> Vector {
  // From above, she's where the recording has her, or between two ticks, on the line that joins
  // those spots. The drum's view has that same point, turned back by the drum's angle.
  spec here = @run.frames[@tick()].bee.flight.at.vector()
  spec there = @run.frames[min(@tick() + 1, @run.ticks())].bee.flight.at.vector()
  spec in_room = here + (there - here) * (@time - F64(@tick()))
  claim if @is_recorded() {
    identical(result, if viewpoint == :room { in_room } else { in_room.turned(-@drum_angle()) })
  }

  (from, to) = (@frame().bee.flight.at.vector(), @next_frame().bee.flight.at.vector())
  @see(from + (to - from) * @part_of_tick(), viewpoint)
}

// Before it left, a drop is shown where it left from, and after its splash, where it hit the wall.
pub fn Scene.drop(self, drop: Drop, viewpoint: Viewpoint) -> Vector {
  // In between, it's on its one straight flight, and the drum's view turns it as it does the bee.
  spec in_room = drop.flight.at.vector() + drop.flight.stride.vector() * (@time - F64(drop.tick))
  claim if F64(drop.tick) <= @time <= drop.splash_time(@run.level.wall) {
    identical(result, if viewpoint == :room { in_room } else { in_room.turned(-@drum_angle()) })
  }

  time = @time.clamp(F64(drop.tick), drop.splash_time(@run.level.wall))
  point = drop.flight.at.vector() + drop.flight.stride.vector() * (time - F64(drop.tick))
  @at(time).see(point, viewpoint)
}

// Where one cell's honey is.
pub type Honey = held | flying(Drop) | splashed(Drop)

pub fn Scene.honey(self, cell: Int) -> Honey {
  require 0 <= cell < @run.level.cells.size

  // A cell is shown full just if no spin so far has been enough, whatever is recorded later.
  claim if @is_recorded() {
    (result is :held) == every tick in 0..=@tick() {
      not @run.level.cells[cell].gives_way(@run.frames[tick].drum.spin)
    }
  }

  claim if result is :flying(drop) | :splashed(drop) { @run.drops[cell] == drop }

  drop = @run.drops[cell] else return :held
  if @time < F64(drop.tick) { return :held }
  if @time < drop.splash_time(@run.level.wall) { :flying(drop) } else { :splashed(drop) }
}
