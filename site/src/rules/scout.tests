// A search for a way through a drum, with which the tests check that every drum can be finished.
// After changing a drum, get a new example for it with
//   stet eval -v site/src/rules/harvests.tests 'find_route(Harvest.clover.level(), wants_pollen: true)'
import ./bee { Controls, Heading }
import ./frame { Frame }
import ./level { Level }
import ./route { Jump }

data Lead { frame: Frame, route: List<Jump>, bumps: Int = 0 }

// The search keeps this many of its best leads after each jump.
const breadth = 40

// Finds a route that starts after a wait. It never jumps while the drum is slow, since a player
// shouldn't need that trick.
pub fn find_route(level: Level, wait: Int = 0, wants_pollen: Bool = false) -> List<Jump>? {
  var start = Frame.first(level)
  for _ in 0..wait { start = start.next(level, Controls {}) }
  var leads: List<Lead> = [Lead { frame: start, route: [] }]
  var seen = Set<(Int, Int, Int, List<Int>)>()
  for _ in 0..30 {
    var found = leads.flat_map(lead => jumps_from(level, lead))
    found.sort_by(lead => cost(level, lead, wants_pollen).ordered_bits())
    leads.clear()
    for lead in found {
      if not lead.frame.bee.is_at_axle() {
        if leads.size < breadth and seen.add(summary(level, lead.frame)) { leads.push(lead) }
      } else if not wants_pollen or lead.frame.pollen.size == level.pollen.size {
        return lead.route
      }
    }
  }

  none
}

// Every jump that starts with up to two and a half seconds of running or waiting.
fn jumps_from(level: Level, lead: Lead) -> List<Lead> {
  var found = List<Lead>()
  for heading in Heading.all {
    var frame = copy lead.frame
    for ticks in 1..=150 {
      frame = frame.next(level, Controls { heading })
      if not frame.bee.is_standing() { break }
      if ticks < 12 or ticks % 6 != 0 or frame.drum.spin.abs() < level.crank.first_spin { continue }
      leap = frame.forecast(level, heading, 150)
      end = leap.last() else continue
      bumps = lead.bumps + leap.count(it => it.bee.motion == :bumping)
      if end.bee.is_standing() or end.bee.is_at_axle() {
        found.push(Lead { frame: end, route: lead.route + [Jump { heading, ticks }], bumps })
      }
    }
  }

  found
}

// How far she has to go, by way of the pollen that's left if she wants it. Time and bumps count
// against a lead too, since the routes are shown as examples.
fn cost(level: Level, lead: Lead, wants_pollen: Bool) -> F64 {
  frame = lead.frame
  var total = F64(frame.drum.tick) / 4.0 + 150.0 * F64(lead.bumps)
  var at = frame.bee.place.vector()
  for i, grain in level.pollen {
    if not wants_pollen or frame.pollen.has(i) { continue }
    total += 500.0 + (grain.vector() - at).length()
    at = grain.vector()
  }

  total + at.length()
}

// Two frames with the same summary are too alike to search on from both.
fn summary(level: Level, frame: Frame) -> (Int, Int, Int, List<Int>) {
  point = frame.bee.place.vector() / 50.0
  direction = level.crank.direction_at(frame.drum.tick)
  (point.x.to_int_clamped(), point.y.to_int_clamped(), direction, frame.pollen.sorted())
}
