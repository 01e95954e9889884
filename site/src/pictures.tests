// Reads the replay's two pictures back, and compares them with the recording. The positions here
// are worked out from the frames, and not by the Scene that the painters use.
import math { tau }
import random
import test_tabs { BrowserTab, wait }
import ./helpers { Move, flutter_into_comb, open_game, open_menu, perform, rehearse }
import ./pixels { Canvas, Color, whole_drum }
import ./rules/bee { Controls, Heading }
import ./rules/examples { example }
import ./rules/harvests { Harvest }
import ./rules/honey { Cell }
import ./rules/leaps { Span, leaps, stretches }
import ./rules/level { Level }
import ./rules/plane { Vector }
import ./rules/run { Run }
import ./rules/scene { Viewpoint }

with test_tabs

const white: Color = (0xff, 0xff, 0xff)
const fur: Color = (0xff, 0xd2, 0x3c)

const honey_color: Color = (0xff, 0xab, 0x24)
const pollen_color: Color = (0xff, 0xe6, 0xf7)

const leap_colors: List<Color> = [
  (0x5e, 0xe7, 0xff), (0xff, 0x7a, 0x90), (0x8d, 0xff, 0x8a), (0xc9, 0xa2, 0xff),
  (0x6f, 0xa8, 0xff), (0x4d, 0xff, 0xd2),
]

// The replay dims the combs and the splashes, and sunlight brightens some of them a little.
const dim_honey: Color = (186, 126, 31)
const dim_empty_cell: Color = (49, 30, 13)

fn is_like(a: Color, b: Color) -> Bool {
  (a.0 - b.0).abs() <= 12 and (a.1 - b.1).abs() <= 12 and (a.2 - b.2).abs() <= 12
}

// No part of the bee, or of the bar over her head, is further than this from her middle.
const bee_reach = 90.0

// One of the two pictures, stopped at a tick. Its points are in the drum's units.
data Picture { canvas: Canvas, played: read Run, tick: Int, viewpoint: Viewpoint }

// This drum reverses every five seconds, so its example has leaps and drops in both directions.
fn open_orange_example() -> BrowserTab {
  tab = open_menu()
  tab.click("Orange blossom")
  tab.click("Watch a bee do it")
  tab.click("Pause the replay")
  tab
}

// Stops the replay at a tick, with its pictures as large as they get.
fn pictures_at(tab: BrowserTab, played: Run, tick: Int) -> List<Picture> {
  tab.type("Moment", "{tick}")
  tab.resize(1800, 1100)
  wait(200ms)
  expect tab.value("Moment") == "{tick}"
  Viewpoint.all.map(viewpoint => {
    canvas = whole_drum(tab, ".from-{viewpoint.name} canvas", played.level)
    Picture { canvas, played, tick, viewpoint }
  })
}

fn Picture.color_at(self, point: Vector) -> Color { @canvas.color_at(point) }

// Where the picture should have something that was at a point in the room at some tick.
fn Picture.from_room(self, point: Vector, tick: Int) -> Vector {
  if @viewpoint == :room { point } else { point.turned(-@played.frames[tick].drum.angle) }
}

// Where it should have a point that's fixed to the drum.
fn Picture.from_drum(self, point: Vector) -> Vector {
  if @viewpoint == :drum { point } else { point.turned(@played.frames[@tick].drum.angle) }
}

fn Picture.bee_at(self, tick: Int) -> Vector {
  @from_room(@played.frames[tick].bee.flight.at.vector(), tick)
}

fn Picture.is_behind_bee(self, point: Vector) -> Bool {
  (point - @bee_at(@tick)).length() < bee_reach
}

// Whether she has passed within some distance of a point, in the air.
fn Picture.is_near_trail(self, point: Vector, distance: F64) -> Bool {
  @played.frames[..@tick + 1].any(frame => {
    frame.bee.motion != :walking and (point - @bee_at(frame.drum.tick)).length() < distance
  })
}

// Whether a point has nothing over it but what's thin, which is the ruler or a drop's tail.
fn Picture.is_uncovered(self, point: Vector) -> Bool {
  not @is_behind_bee(point) and not @is_near_trail(point, 45.0)
}

fn Picture.is_under_ruler(self, point: Vector) -> Bool {
  bee = @played.frames[@tick].bee
  across = (point - bee.flight.at.vector()).turned(-bee.flight.velocity().angle()).x
  @viewpoint == :room and not bee.is_standing() and across.abs() < 8.0
}

// Whether the drum's dark floor is all that's under a point.
fn Picture.is_over_floor(self, point: Vector) -> Bool {
  turn = if @viewpoint == :room { @played.frames[@tick].drum.angle } else { 0.0 }
  on_drum = point.turned(-turn)
  level = @played.level
  200.0 < on_drum.length() < level.wall - 25.0
    and level.is_open(on_drum.place())
    and level.pollen.all(grain => (grain.vector() - on_drum).length() > 35.0)
}

// A tick that's late in each long stretch of coasting, with the number of its leap.
fn coasting_moments(played: Run) -> List<(Int, Int)> {
  var moments = List<(Int, Int)>()
  for number, leap in leaps(played) {
    for span in stretches(played, leap, :coasting) {
      if span.to - span.from >= 24 {
        moments.push((span.from + 2 * (span.to - span.from) / 3, number))
      }
    }
  }

  expect Set.of(moments.map(((tick, _)) => played.frames[tick].drum.spin > 0)).size == 2
  moments
}

test "each picture has the bee where the recording does, at the head of her trail" {
  set_time_limit(3m)
  (tab, played) = (open_orange_example(), example(:orange))
  var behind = 0, ahead = 0
  for (tick, number) in coasting_moments(played) {
    leap = leaps(played)[number]
    for picture in pictures_at(tab, played, tick) {
      // This is the fur between two of her stripes. She's drawn at 2.2 times her size, feet
      // outward.
      at = picture.bee_at(tick)
      stripe_gap = Vector {
        x: if played.frames[tick].bee.faces_left { 10.0 } else { -10.0 },
        y: -24.0,
      }

      expect picture.color_at(at + stripe_gap.turned(at.angle())) == fur

      bumps = stretches(played, leap, :bumping).map(span => picture.bee_at(span.to))
      for other in leap.from..leap.to by 3 {
        point = picture.bee_at(other)
        if picture.is_behind_bee(point) or bumps.any(bump => (bump - point).length() < 45.0) {
          continue
        }

        // From above, the ruler lies along the middle of the trail, so this looks beside that.
        along = picture.bee_at(other + 1) - point
        beside = point + along.turned(tau / 4.0) * (5.5 / along.length())
        if other <= tick {
          expect picture.color_at(beside) == leap_colors[number % 6]
          behind += 1
        } else if picture.is_uncovered(point) {
          expect picture.color_at(beside) != leap_colors[number % 6]
          ahead += 1
        }
      }
    }
  }

  expect behind > 50 and ahead > 10
}

test "from above, the ruler crosses the drum along the line that she's coasting on" {
  set_time_limit(3m)
  (tab, played) = (open_orange_example(), example(:orange))
  for (tick, _) in coasting_moments(played) {
    for picture in pictures_at(tab, played, tick) {
      here = played.frames[tick].bee.flight.at.vector()
      step = here - played.frames[tick - 1].bee.flight.at.vector()
      line = List.filled_by(41, i => here + step * (F64(100 * (i - 20)) / step.length()))
      points = line.filter(point => picture.is_over_floor(point) and picture.is_uncovered(point))
      expect points.size >= 3

      // The floor's blue is under 70, and honey has little.
      expect points.all(point => (picture.color_at(point).2 > 90) == (picture.viewpoint == :room))
    }
  }
}

// Twelve points around the ring that would mark a bump in the latest leap, less any that she hides.
fn Picture.ring_at(self, bump: Int) -> List<Color> {
  radius = Vector { y: 1.5 * @played.level.wall / 54.0 }
  points = List.filled_by(12, i => @bee_at(bump) + radius.turned(tau * F64(i) / 12.0))
  points.filter(point => not @is_behind_bee(point)).map(point => @color_at(point))
}

test "both pictures put a white ring around a bump, once it has happened" {
  set_time_limit(3m)
  (tab, played) = (open_orange_example(), example(:orange))
  var before = [0, 0], after = [0, 0]
  for leap in leaps(played) {
    for bump in leap.from..leap.to {
      if played.frames[bump].bee.motion != :bumping { continue }
      for view_number, picture in pictures_at(tab, played, leap.from) {
        expect not picture.ring_at(bump).has(white)
        before[view_number] += picture.ring_at(bump).size
      }

      for view_number, picture in pictures_at(tab, played, leap.to) {
        expect picture.ring_at(bump).all(color => color == white)
        after[view_number] += picture.ring_at(bump).size
      }
    }
  }

  expect before.all(points => points >= 12) and after.all(points => points >= 12)
}

// With no flutter, she's pressed along the side of a comb from tick 164 to 171.
test "a scrape along a comb is a white line, with a ring at each end" {
  set_time_limit(3m)
  moves = [Move { tenths: 3 }]
    + [10, 14, 11].map(tenths => Move { heading: :right, holds_jump: true, tenths })
  tab = perform(:buckwheat, moves)
  tab.press("v")
  played = rehearse(Harvest.buckwheat.level(), moves)
  leap = leaps(played).first_where(it => it.to > 171) else panic("she's in the air by then")
  expect stretches(played, leap, :bumping).has(Span { from: 163, to: 171 })
  expect not played.has_fluttered()

  // By this tick she's clear of it, and hasn't jumped again.
  picture = pictures_at(tab, played, 200)[Int(Viewpoint.room)]
  for tick in 164..=171 { expect picture.color_at(picture.bee_at(tick)) == white }
  expect picture.ring_at(164) == List.filled(12, white)
  expect picture.ring_at(171) == List.filled(12, white)
}

// Draws random moves until they have her bump for several ticks in a row, which few do.
fn rough_moves(level: Level, seed: Int) -> List<Move> {
  var dice = random.new(seed)
  loop {
    moves = List.filled_by(4, _ => Move {
      heading: Heading.all[dice.below(3)],
      holds_jump: true,
      tenths: 1 + dice.below(14),
    })

    // It's much quicker to try them without the honey first.
    if has_scrape(rehearse(Level { ..level, cells: [] }, moves))
        and has_scrape(rehearse(level, moves)) {
      return moves
    }
  }
}

fn has_scrape(played: Run) -> Bool {
  leaps(played).any(leap => stretches(played, leap, :bumping).any(span => span.to - span.from >= 5))
}

// Only a trail is both this bright and this blue, whether it's white or a leap's color.
fn is_trail(color: Color) -> Bool {
  color.2 >= 0x80 and max(max(color.0, color.1), color.2) >= 240
}

test "however she plays, her trail has no hole in either picture, but for those between beads" {
  set_time_limit(3m)
  level = Harvest.buckwheat.level()
  moves = rough_moves(level, each(1, 2, 3)) + [Move { tenths: 5 }]
  (tab, played) = (perform(:buckwheat, moves), rehearse(level, moves))
  tab.press("v")
  var bumps_seen = 0
  for leap in leaps(played) {
    for picture in pictures_at(tab, played, leap.to) {
      for tick in leap.from + 1..leap.to {
        bee = played.frames[tick].bee
        point = (picture.bee_at(tick - 1) + picture.bee_at(tick)) / 2.0
        if picture.is_behind_bee(point) or (bee.is_fluttering and bee.motion == :flying) {
          continue
        }

        expect is_trail(picture.color_at(point))
        if bee.motion == :bumping { bumps_seen += 1 }
      }
    }
  }

  expect bumps_seen >= 3
}

test "a flutter is a row of white beads in both pictures, and no part of a solid line" {
  set_time_limit(3m)
  tab = open_game()
  wait(2s)
  tab.press("space")
  wait(100ms)
  tab.key_down("space")
  wait(300ms)
  tab.key_up("space")
  wait(600ms)
  tab.press("v")

  var played = Run(Harvest.clover.level())
  for tick in 1..=180 {
    played.advance(Controls { jumps: tick == 121, flutters: 127 <= tick <= 144 })
  }

  for picture in pictures_at(tab, played, 180) {
    for tick in [129, 132, 135] {
      expect picture.color_at(picture.bee_at(tick)) == white
      between = (picture.bee_at(tick + 1) + picture.bee_at(tick + 2)) / 2.0
      expect picture.color_at(between) != leap_colors[0]
    }
  }
}

test "a flutter's beads go on while she's pressed against a comb" {
  set_time_limit(3m)
  tab = perform(:lavender, flutter_into_comb)
  tab.press("v")
  played = rehearse(Harvest.lavender.level(), flutter_into_comb)
  expect played.frames[260..271].all(
    frame => frame.bee.is_fluttering and frame.bee.motion == :bumping
  )

  // This looks near a bead's edge, and from above, where the beads are well apart.
  picture = pictures_at(tab, played, played.ticks())[Int(Viewpoint.room)]
  for (tick, is_bead) in [(246, true), (264, true), (265, false)] {
    along = picture.bee_at(tick + 1) - picture.bee_at(tick)
    beside = picture.bee_at(tick) + along.turned(tau / 4.0) * (7.5 / along.length())
    expect is_like(picture.color_at(beside), white) == is_bead
  }
}

// The spec's rule for a cell, applied to the recorded spins.
fn emptied_at(played: Run, cell: Cell) -> Int? {
  played.frames.find_where(frame => frame.drum.spin.pow(2) * cell.radius >= cell.grip * 1_000_000)
}

// Where a cell's honey is in the room at a tick, if it has left and goes on as the cell was going.
fn loose_honey(played: Run, cell: Cell, tick: Int) -> Vector? {
  left = try emptied_at(played, cell)
  if tick < left { return none }
  drum = played.frames[left].drum
  along = F64(drum.spin * cell.radius) / 1000.0 * F64(tick - left) / 60.0
  Vector { x: along, y: F64(cell.radius) }.turned(cell.angle + drum.angle)
}

// The drops that are in the air, and their tails, which begin with the drop and go back 20 ticks.
fn Picture.tails(self) -> List<List<Vector>> {
  var tails = List<List<Vector>>()
  for cell in @played.level.cells {
    now = loose_honey(@played, cell, @tick) else continue
    if now.length() >= @played.level.wall { continue }
    tails.push(List
      .filled_by(23, ago => @tick - ago)
      .filter_map(tick => { @from_room(try loose_honey(@played, cell, tick), tick) }))
  }

  tails
}

// She's standing at each of these ticks, so there's no ruler. Three cells empty at tick 350, and
// six at 650.
test "both pictures show each cell and each grain as it was at that moment, on combs that turn" {
  set_time_limit(3m)
  (tab, played) = (open_orange_example(), example(:orange))
  for tick in [10, 200, 349, 480, 649, 700] {
    expect played.frames[tick].bee.is_standing()
    for picture in pictures_at(tab, played, tick) {
      tails = picture.tails().flat_map(tail => tail)
      var yet_to_empty = 0
      for i, cell in played.level.cells {
        // To save time, this reads just one in eight of those that empty at once or never do.
        emptied = emptied_at(played, cell) else played.frames.size
        if not (60 < emptied < played.frames.size) and i % 8 != 0 { continue }
        point = picture.from_drum(cell.place().vector())
        if not picture.is_uncovered(point) or tails.any(it => (it - point).length() < 45.0) {
          continue
        }

        expect is_like(
          picture.color_at(point),
          if emptied <= tick { dim_empty_cell } else { dim_honey },
        )
        if tick < emptied < played.frames.size { yet_to_empty += 1 }
      }

      expect yet_to_empty > 0
      for i, grain in played.level.pollen {
        point = picture.from_drum(grain.vector())
        if played.frames[tick].pollen.has(i) {
          expect picture.color_at(point) != pollen_color
        } else if picture.is_uncovered(point) {
          expect picture.color_at(point) == pollen_color
        }
      }
    }
  }
}

test "loose honey and its tails keep to the cell's tangent from above, and curve on the drum" {
  set_time_limit(3m)
  (tab, played) = (open_orange_example(), example(:orange))

  // What has been seen: in which picture, whether the spin was clockwise, and how far down a tail.
  var seen = Set<(Viewpoint, Bool, Int)>()
  for tick in [80, 100, 180, 390, 400, 470, 560, 570] {
    for picture in pictures_at(tab, played, tick) {
      for tail in picture.tails() {
        for ago in 0..tail.size by 10 {
          point = tail[ago]
          if not picture.is_over_floor(point)
              or not picture.is_uncovered(point)
              or picture.is_under_ruler(point) {
            continue
          }

          // The floor is bluer than it's red, and a tail is thin and faint.
          color = picture.color_at(point)
          expect if ago == 0 { color == honey_color } else { color.0 > color.2 + 15 }
          seen.add((picture.viewpoint, played.frames[tick].drum.spin < 0, ago))
        }
      }
    }
  }

  expect seen.size == 2 * 2 * 3
}

test "both pictures show a splash where a drop met the wall, and not before it did" {
  set_time_limit(3m)
  (tab, played) = (open_orange_example(), example(:orange))
  wall = played.level.wall
  var splashes = List<(Int, Vector)>()
  for cell in played.level.cells {
    tick = played.frames.find_where(frame => {
      loose_honey(played, cell, frame.drum.tick) is some(point) and point.length() >= wall
    }) else continue

    point = loose_honey(played, cell, tick) else panic("it has left by then")
    splashes.push(
      (tick, point.turned(-played.frames[tick].drum.angle) * ((wall - 8.0) / point.length()))
    )
  }

  var directions = Set<Bool>()
  for (tick, point) in splashes {
    is_alone = splashes.count(((_, other)) => (other - point).length() < 45.0) == 1
    if not is_alone or not directions.add(played.frames[tick].drum.spin > 0) { continue }
    for (moment, is_there) in [(tick - 10, false), (tick + 1, true)] {
      for picture in pictures_at(tab, played, moment) {
        expect is_like(picture.color_at(picture.from_drum(point)), dim_honey) == is_there
      }
    }
  }

  expect directions.size == 2
}
