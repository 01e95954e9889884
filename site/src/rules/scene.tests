import ./bee { Controls }
import ./examples { example }
import ./harvests { Harvest }
import ./honey { Cell }
import ./level { Level }
import ./plane { turn_between }
import ./samples { steady }

// The bee stands still for three seconds. The one cell empties at tick 50, at full spin.
fn quiet_run() -> Run {
  cell = Cell { radius: 600, angle: 2.0, grip: 600 }
  var quiet = Run(Level { wall: 1000.0, crank: steady, cells: [cell] })
  for _ in 0..180 { quiet.advance(Controls {}) }
  quiet
}

test "a bee who stands still on the drum goes round in the room" {
  quiet = quiet_run()
  scene = Scene { run: quiet, time: 110.5 }

  // The first 50 ticks turn the drum as far as 24.5 would at full spin.
  expect scene.bee(:room).angle().is_near((24.5 + 60.5) / 60.0, 1e-4)
  expect (scene.bee(:drum) - Vector { y: 982.0 }).length() < 0.05
}

test "a cell's honey is held, then flies, and then stays where it splashed" {
  quiet = quiet_run()
  scene = Scene { run: quiet, time: 0.0 }
  expect scene.at(49.9).honey(0) is :held
  expect scene.at(50.0).honey(0) is :flying(_) and scene.at(129.9).honey(0) is :flying(_)
  :splashed(drop) = scene.at(130.1).honey(0) else panic("it should have splashed")

  // The drop goes atan(8 / 6) around while the drum goes 8 / 6, so it lands 0.406 behind its cell.
  splash = scene.at(each(131.0, 180.0)).drop(drop, :drum)
  expect splash.length().is_near(1000.0, 0.01) and splash.angle().is_near(2.0 - 0.406, 0.001)
}

test "a time outside the recording shows its nearest end" {
  quiet = quiet_run()
  scene = Scene { run: quiet, time: 0.0 }
  expect scene.at(-5.0).bee(:room) == scene.bee(:room)
  expect scene.at(999.0).bee(:room) == scene.at(180.0).bee(:room)
}

test "a drop is drawn where the rules have it" {
  quiet = quiet_run()
  drop = quiet.drops[0] else panic("the cell should have emptied")
  for tick in 50..130 {
    drawn = Scene { run: quiet, time: F64(tick) }.drop(drop, :room)
    expect (drawn - drop.spot_at(tick).vector()).length() < 1e-6
  }
}

// Adding 1.0 to this time rounds it up to 129.
test "a time just short of a tick shows that tick, and not the one after" {
  quiet = quiet_run()
  scene = Scene { run: quiet, time: 127.99999999999999 }
  expect (scene.bee(:room) - scene.at(128.0).bee(:room)).length() < 1e-6
  expect scene.drum_angle().is_near(quiet.frames[128].drum.angle, 1e-9)
}

test "a bee who stands still doesn't move on the drum, through strokes in both directions" {
  var played = Run(Harvest.orange.level())
  for _ in 0..900 { played.advance(Controls {}) }
  for quarter in 0..=3600 {
    seen = Scene { run: played, time: F64(quarter) / 4.0 }.bee(:drum)
    expect (seen - Vector { y: 1042.0 }).length() < 0.05
  }
}

test "the drum's view has the bee where her collisions were worked out" {
  shown = example(each(Harvest.all))
  for tick, frame in shown.frames {
    seen = Scene { run: shown, time: F64(tick) }.bee(:drum)
    expect (seen - frame.bee.place.vector()).length() < 0.01
  }
}

test "in either stroke, a drop is first seen in its own cell, and lands behind it on the wall" {
  level = each(Harvest.all).level()
  var played = Run(level)
  for _ in 0..3000 { played.advance(Controls {}) }
  scene = Scene { run: played, time: 3000.0 }

  var directions = Set<Int>()
  for i, cell in level.cells {
    drop = played.drops[i] else continue
    expect (scene.at(F64(drop.tick)).drop(drop, :drum) - cell.place().vector()).length() < 0.01
    expect scene.honey(i) is :splashed(_)
    splash = scene.drop(drop, :drum)
    expect splash.length().is_near(level.wall, 0.1)

    // If the drum slows while the drop is in the air, the drop may get ahead of it.
    if level.crank.ticks_to_reversal(drop.tick) < 180 { continue }
    direction = level.crank.direction_at(drop.tick)
    expect turn_between(cell.angle, splash.angle()) * F64(direction) < 0.0
    directions.add(direction)
  }

  expect directions.size == 2
}
