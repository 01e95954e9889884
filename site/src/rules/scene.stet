// A run as it looks at one moment. The game and both views of the replay draw from a Scene, and
// they differ only in their viewpoint.
import ./frame { Frame }
import ./honey { Drop }
import ./plane { Vector, mix }
import ./run { Run }

// Someone who rides the drum turns with it, and someone in the room looks down on it from above.
pub type Viewpoint = drum | room

// The time is in ticks. It may fall between two of them, since screens run at different rates.
pub data Scene { run: read Run, time: F64 }

// The latest tick that the run had reached at that time.
fn Scene.tick_at(self, time: F64) -> Int { time.floor().to_int_clamped(0, @run.ticks()) }

pub fn Scene.tick(self) -> Int { @tick_at(@time) }

pub fn Scene.frame(self) -> read Frame { @run.frames[@tick()] }

pub fn Scene.at(self, time: F64) -> Scene { Scene { run: @run, time } }

fn Scene.next_frame(self) -> read Frame { @run.frames[@tick_at(@time + 1.0)] }

fn Scene.part_of_tick(self) -> F64 { (@time - F64(@tick())).clamp(0.0, 1.0) }

pub fn Scene.drum_angle(self) -> F64 {
  mix(@frame().drum.angle, @next_frame().drum.angle, @part_of_tick())
}

// Where a point in the room appears from a viewpoint.
pub fn Scene.see(self, point: Vector, viewpoint: Viewpoint) -> Vector {
  match viewpoint {
    :room => point
    :drum => point.turned(-@drum_angle())
  }
}

pub fn Scene.bee(self, viewpoint: Viewpoint) -> Vector {
  (from, to) = (@frame().bee.flight.at.vector(), @next_frame().bee.flight.at.vector())
  @see(from + (to - from) * @part_of_tick(), viewpoint)
}

// Before it left, a drop is shown where it left from, and after its splash, where it hit the wall.
pub fn Scene.drop(self, drop: Drop, viewpoint: Viewpoint) -> Vector {
  time = @time.clamp(F64(drop.tick), drop.splash_time(@run.level.wall))
  point = drop.flight.at.vector() + drop.flight.stride.vector() * (time - F64(drop.tick))
  @at(time).see(point, viewpoint)
}

// Where one cell's honey is.
pub type Honey = held | flying(Drop) | splashed(Drop)

pub fn Scene.honey(self, cell: Int) -> Honey {
  drop = @run.drops[cell] else return :held
  if @time < F64(drop.tick) { return :held }
  if @time < drop.splash_time(@run.level.wall) { :flying(drop) } else { :splashed(drop) }
}
