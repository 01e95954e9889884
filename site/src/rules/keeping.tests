import ../helpers { hop }
import ./harvests { Harvest }

fn tape_of(still_ticks: Int) -> Text { tape.write(hop(still_ticks).controls) }

test "a win that's one tick quicker is kept, though the clock shows the same time" {
  expect replacement(tape_of(55), hop(54)) == tape_of(54)
  expect replacement(tape_of(54), hop(55)) is none
}

test "a tie keeps the earlier run" {
  expect replacement(tape_of(35), hop(36)) is none and replacement(tape_of(36), hop(35)) is none
}

test "any win replaces a tape that isn't a win, however short that is" {
  expect replacement(each("", "nonsense", "Ea"), hop(0)) == tape_of(0)
}

test "a run that isn't won is never kept" {
  expect replacement("", Run(Harvest.clover.level())) is none
}
