import ./bee { Controls }
import ./crank { Crank }
import ./examples { example }
import ./level { Level }

test "an example earns both honors" {
  shown = example(:clover)
  expect score_of(shown)
    == Score { ticks: Size(shown.ticks()), has_all_pollen: true, has_no_flutter: true }
}

test "a run has no score until it's won, and one flutter loses that honor" {
  var played =
    Run(Level { wall: 400.0, crank: Crank { first_spin: 1, top_spin: 1, stroke_seconds: 9 } })
  played.advance(Controls { jumps: true })
  played.advance(Controls { flutters: true })
  expect score_of(played) is none
  for _ in 0..60 { played.advance(Controls {}) }
  expect score_of(played) == Score { ticks: 32, has_all_pollen: false, has_no_flutter: false }
}

test "a slow run can add an honor to a quick one's time" {
  var scores = Scores {}
  scores.record("clover", Score { ticks: 400, has_all_pollen: false, has_no_flutter: true })
  scores.record("clover", Score { ticks: 900, has_all_pollen: true, has_no_flutter: false })
  expect scores.best.get("clover")
    == Score { ticks: 400, has_all_pollen: true, has_no_flutter: true }
}
