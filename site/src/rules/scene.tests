import ./bee { Controls }
import ./crank { Crank }
import ./honey { Cell }
import ./level { Level }

// The bee stands still for three seconds. The one cell empties at tick 50, at full spin.
fn quiet_run() -> Run {
  steady = Crank { first_spin: 1000, top_spin: 1000, stroke_seconds: 60 }
  cell = Cell { radius: 600, angle: 2.0, grip: 600 }
  var quiet = Run(Level { wall: 1000.0, crank: steady, cells: [cell] })
  for _ in 0..180 { quiet.advance(Controls {}) }
  quiet
}

test "a bee who stands still on the drum goes round in the room" {
  quiet = quiet_run()
  scene = Scene { run: quiet, time: 110.5 }

  // The first 50 ticks turn the drum as far as 24.5 would at full spin.
  expect scene.bee(:room).angle().is_near((24.5 + 60.5) / 60.0, 1e-4)
  expect (scene.bee(:drum) - Vector { y: 982.0 }).length() < 0.05
}

test "a cell's honey is held, then flies, and then stays where it splashed" {
  quiet = quiet_run()
  scene = Scene { run: quiet, time: 0.0 }
  expect scene.at(49.9).honey(0) is :held
  expect scene.at(50.0).honey(0) is :flying(_) and scene.at(129.9).honey(0) is :flying(_)
  :splashed(drop) = scene.at(130.1).honey(0) else panic("it should have splashed")

  // The drop goes atan(8 / 6) around while the drum goes 8 / 6, so it lands 0.406 behind its cell.
  splash = scene.at(each(131.0, 180.0)).drop(drop, :drum)
  expect splash.length().is_near(1000.0, 0.01) and splash.angle().is_near(2.0 - 0.406, 0.001)
}

test "a time outside the recording shows its nearest end" {
  quiet = quiet_run()
  scene = Scene { run: quiet, time: 0.0 }
  expect scene.at(-5.0).bee(:room) == scene.bee(:room)
  expect scene.at(999.0).bee(:room) == scene.at(180.0).bee(:room)
}

test "a drop is drawn where the rules have it" {
  quiet = quiet_run()
  drop = quiet.drops[0] else panic("the cell should have emptied")
  for tick in 50..130 {
    drawn = Scene { run: quiet, time: F64(tick) }.drop(drop, :room)
    expect (drawn - drop.spot_at(tick).vector()).length() < 1e-6
  }
}
