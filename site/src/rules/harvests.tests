import ./crank { full_effort_tick }
import ./level { pollen_count }
import ./route
import ./scout { find_route }

test "every drum can be finished with all of its pollen, and without a flutter" {
  level = each(Harvest.all).level()
  jumps = find_route(level, wants_pollen: true) else panic("the scout found no route")
  run = route.follow(level, jumps)
  expect run.is_won() and not run.has_fluttered()
  expect run.now().pollen.size == pollen_count and level.pollen.size == pollen_count
}

test "every drum can still be finished once the beekeeper is cranking hardest" {
  expect find_route(each(Harvest.all).level(), wait: full_effort_tick) is not none
}

test "every drum has room for the bee at the start and at each grain, and for its combs" {
  level = each(Harvest.all).level()
  expect level.is_open(level.start()) and level.pollen.all(grain => level.is_open(grain))
  expect level.combs.all(comb => comb.bottom() < level.wall)
}

test "no drum can be won by jumping at once, before it has started to turn" {
  level = each(Harvest.all).level()
  expect not route.follow(level, [route.Jump { heading: :still, ticks: each(0..20) }]).is_won()
}

test "in every drum, some cells empty in the first stroke, some later, and some never" {
  level = each(Harvest.all).level()
  early = level.cells.count(cell => cell.gives_way(level.crank.first_spin))
  in_all = level.cells.count(cell => cell.gives_way(level.crank.top_spin))
  expect 20 < early < in_all - 20 and in_all < level.cells.size - 20
}
