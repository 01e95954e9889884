// The game's six drums. Each is named for the flower that its honey came from.
import ./comb { Comb, ring }
import ./crank { Crank }
import ./honey
import ./level { Level }
import ./plane { Place }

pub table Harvest | title: Str       | hint: Str {
  clover          | "Clover"         | "Jumps drift with the spin. The dots show where yours would go."
  lavender        | "Lavender"       | "Run against the spin and you weigh less, so you jump higher."
  orange          | "Orange blossom" | "This beekeeper keeps reversing, and your jumps bend the other way."
  heather         | "Heather"        | "The gaps are narrow. Press jump again in the air, and hold it to flutter."
  buckwheat       | "Buckwheat"      | "These combs stand on end. Land on their tips."
  manuka          | "Manuka"         | "For a moment as the crank reverses, you weigh nothing at all."
}

pub fn Harvest.next(self) -> Harvest? { Harvest.all.get(Int(self) + 1) }

// The weight at the wall ends up near 1,200 in every drum, so these grips let most of the outer
// cells go, and few of the inner ones.
pub fn Harvest.level(self) -> Level {
  layout = @layout()
  Level { ..layout, cells: honey.fill(layout.combs, 480, 1080) }
}

fn Harvest.layout(self) -> Level {
  match self {
    :clover => Level {
      wall: 820.0,
      crank: Crank { first_spin: 1060, top_spin: 1200, stroke_seconds: 12 },
      combs: ring(712.0, 6, 30.0, 0.0)
        + ring(596.0, 5, 38.0, 40.0)
        + ring(470.0, 4, 48.0, 85.0)
        + ring(335.0, 3, 62.0, 20.0)
        + ring(200.0, 2, 84.0, 110.0),
      pollen: [grain(672.0, 66.0), grain(428.0, 170.0), grain(270.0, 260.0)],
    }
    :lavender => Level {
      wall: 1000.0,
      crank: Crank { first_spin: 1000, top_spin: 1100, stroke_seconds: 14 },
      combs: ring(830.0, 6, 34.0, 0.0)
        + ring(640.0, 5, 42.0, 36.0)
        + ring(430.0, 4, 52.0, 0.0)
        + ring(210.0, 3, 66.0, 45.0),
      pollen: [grain(740.0, -35.0), grain(520.0, 45.0), grain(330.0, 170.0)],
    }
    :orange => Level {
      wall: 1060.0,
      crank: Crank { first_spin: 920, top_spin: 1040, stroke_seconds: 5 },
      combs: spiral(3, 7, 950.0, 118.0, 250.0, 27.0),
      pollen: [grain(760.0, -20.0), grain(560.0, 130.0), grain(330.0, 60.0)],
    }
    :heather => Level {
      wall: 1080.0,
      crank: Crank { first_spin: 900, top_spin: 1010, stroke_seconds: 9 },
      combs: ring(956.0, 6, 48.0, 0.0)
        + ring(812.0, 5, 58.0, 28.0)
        + ring(660.0, 4, 73.0, -20.0)
        + ring(500.0, 3, 99.0, 30.0)
        + ring(335.0, 2, 150.0, 0.0)
        + ring(180.0, 1, 280.0, 90.0),
      pollen: [grain(780.0, -45.0), grain(470.0, 150.0), grain(300.0, 0.0)],
    }
    :buckwheat => Level {
      wall: 1160.0,
      crank: Crank { first_spin: 860, top_spin: 960, stroke_seconds: 8 },
      combs: ring(1063.0, 12, 6.0, 15.0, rows: 4)
        + ring(940.0, 12, 6.0, 0.0, rows: 5)
        + ring(800.0, 8, 7.5, 15.0, rows: 6)
        + ring(650.0, 8, 9.0, 37.5, rows: 6)
        + ring(490.0, 6, 12.0, 0.0, rows: 6)
        + ring(320.0, 4, 19.0, 30.0, rows: 5)
        + ring(150.0, 3, 50.0, 0.0),
      pollen: [grain(890.0, 30.0), grain(600.0, 82.5), grain(456.0, 120.0)],
    }
    :manuka => Level {
      wall: 1300.0,
      crank: Crank { first_spin: 820, top_spin: 930, stroke_seconds: 6 },
      combs: ring(1170.0, 12, 13.0, 0.0)
        + ring(1010.0, 10, 12.0, 18.0)
        + ring(840.0, 8, 15.0, 0.0)
        + ring(660.0, 7, 17.0, 25.0)
        + ring(470.0, 5, 25.0, 0.0)
        + ring(290.0, 3, 76.0, 60.0)
        + ring(150.0, 2, 110.0, 0.0),
      pollen: [grain(930.0, -54.0), grain(570.0, 50.0), grain(360.0, 200.0)],
    }
  }
}

// Each step of an arm is the same length, and is `twist` degrees on from the one below it.
fn spiral(arms: Int, steps: Int, from: F64, rise: F64, length: F64, twist: F64) -> List<Comb> {
  var combs = List<Comb>()
  for step in 0..steps {
    top = from - rise * F64(step)
    combs.append(ring(top, arms, (length / top).to_degrees(), twist * F64(step)))
  }

  combs
}

fn grain(radius: F64, degrees: F64) -> Place { Place { radius, angle: degrees.to_radians() } }
