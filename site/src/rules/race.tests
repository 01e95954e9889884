import ../helpers { hop }
import ./examples { example }
import ./run { play_back }

fn against_best(mine: Int, best: Int) -> Text? {
  Rival { whose: :best, run: hop(best) }.verdict(hop(mine))
}

test against_best {
  54, 60 => "0.11 s ahead of your best"
  55, 54 => "0.01 s behind your best"
  36, 35 => "Level with your best"
  0, 54  => "2.18 s behind your best"
}

test "only a run that has reached the axle gets a verdict" {
  (rival, mine) = (Rival { whose: :example, run: example(:clover) }, hop(0))
  expect rival.verdict(mine) == "0.30 s behind the example"
  expect rival.verdict(play_back(mine.level, mine.controls[..517])) is none
}

test "the ghost is at her tick until it reaches the axle, and waits if she gets there first" {
  (rival, slow, quick) = (Rival { whose: :example, run: example(:clover) }, hop(0), hop(54))
  times = [-1.0, 300.5, 499.5, 500.0, 510.0]
  expect times.map(time => rival.ghost_at(Scene { run: slow, time })?.time)
    == [some(-1.0), some(300.5), some(499.5), none, none]
  expect times.map(time => rival.ghost_at(Scene { run: quick, time })?.time)
    == [some(-1.0), some(300.5), some(387.0), some(387.0), some(387.0)]
}
