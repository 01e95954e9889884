// The game's six drums. Each is named for the flower that its honey came from.
import ./comb { Comb, ring }
import ./crank { Crank }
import ./honey
import ./level { Level }
import ./plane { Place }

pub table Harvest | title: Str       | hint: Str {
  clover          | "Clover"         | "Climb to the axle. The dots show your jump, and a green ring means a step inward."
  orange          | "Orange blossom" | "This beekeeper keeps reversing, and your jumps bend the other way."
  lavender        | "Lavender"       | "Run against the spin and you weigh less, so you jump higher."
  buckwheat       | "Buckwheat"      | "Flying honey gums up your wings, and then you can't flutter for a while."
  heather         | "Heather"        | "The gaps are narrow. Press jump again in the air, and hold it to flutter."
  manuka          | "Manuka"         | "For a moment as the crank reverses, you weigh nothing at all."
}

pub fn Harvest.next(self) -> Harvest? { Harvest.all.get(Int(self) + 1) }

// The weight at the wall ends up near 1,100 in every drum, so these grips let most of the outer
// cells go, and few of the inner ones.
pub fn Harvest.level(self) -> Level {
  layout = @layout()
  Level { ..layout, cells: honey.fill(layout.combs, 480, 1080) }
}

// Each ring is given by its distance from the axle, its number of combs, their width and the angle
// of one of them. The bee starts at angle 0, with room to jump.
fn Harvest.layout(self) -> Level {
  match self {
    :clover => Level {
      wall: 860.0,
      crank: Crank { first_spin: 1020, top_spin: 1130, stroke_seconds: 12 },
      combs: ring(760.0, 8, 15.0, -22.5)
        + ring(614.0, 8, 16.0, 0.0)
        + ring(474.0, 6, 22.0, -22.5)
        + ring(330.0, 4, 36.0, 22.5)
        + ring(190.0, 2, 64.0, -22.5),
      pollen: [grain(700.0, 22.5), grain(416.0, 37.5), grain(272.0, 112.5)],
    }
    :orange => Level {
      wall: 1060.0,
      crank: Crank { first_spin: 900, top_spin: 1000, stroke_seconds: 5 },
      combs: spiral(),
      pollen: [grain(780.0, 0.0), grain(535.0, 40.0), grain(312.0, 152.0)],
    }
    :lavender => Level {
      wall: 1000.0,
      crank: Crank { first_spin: 960, top_spin: 1060, stroke_seconds: 14 },
      combs: ring(850.0, 8, 18.0, -22.5)
        + ring(680.0, 8, 18.0, 0.0)
        + ring(490.0, 6, 24.0, -22.5)
        + ring(300.0, 3, 50.0, 7.5),
      pollen: [grain(770.0, -67.5), grain(600.0, -89.5), grain(400.0, -142.5)],
    }
    :buckwheat => Level {
      wall: 1160.0,
      crank: Crank { first_spin: 860, top_spin: 960, stroke_seconds: 8 },
      combs: ring(1063.0, 12, 7.0, 15.0, rows: 4)
        + ring(945.0, 12, 7.5, 0.0, rows: 5)
        + ring(810.0, 12, 8.0, 15.0, rows: 5)
        + ring(665.0, 6, 13.0, 0.0, rows: 6)
        + ring(505.0, 6, 16.0, 30.0, rows: 6)
        + ring(335.0, 6, 20.0, 0.0, rows: 5)
        + ring(170.0, 3, 44.0, 30.0),
      pollen: [grain(890.0, 30.0), grain(610.0, 60.0), grain(450.0, 90.0)],
    }
    :heather => Level {
      wall: 1080.0,
      crank: Crank { first_spin: 880, top_spin: 980, stroke_seconds: 9 },
      combs: ring(955.0, 6, 32.0, -30.0)
        + ring(800.0, 6, 32.0, 0.0)
        + ring(625.0, 4, 54.0, -30.0)
        + ring(435.0, 3, 76.0, 15.0)
        + ring(235.0, 2, 110.0, -30.0),
      pollen: [grain(730.0, -120.0), grain(550.0, -165.0), grain(360.0, -210.0)],
    }
    :manuka => Level {
      wall: 1300.0,
      crank: Crank { first_spin: 820, top_spin: 930, stroke_seconds: 6 },
      combs: ring(1170.0, 12, 11.0, -15.0)
        + ring(1010.0, 12, 10.0, 0.0)
        + ring(840.0, 8, 15.0, -15.0)
        + ring(660.0, 8, 15.0, 7.5)
        + ring(470.0, 5, 25.0, -15.0)
        + ring(280.0, 3, 60.0, 45.0),
      pollen: [grain(930.0, -60.0), grain(570.0, -82.0), grain(380.0, -159.0)],
    }
  }
}

// Five staircases that wind inward. Each step is 20 degrees on from the last, and is 200 units long
// wherever there is room for that.
fn spiral() -> List<Comb> {
  var combs = List<Comb>()
  for step in 0..7 {
    top = 960.0 - 122.0 * F64(step)
    combs.append(ring(top, 5, min((200.0 / top).to_degrees(), 24.0), 20.0 * F64(step - 1)))
  }

  combs
}

fn grain(radius: F64, degrees: F64) -> Place { Place { radius, angle: degrees.to_radians() } }
