import json
import ./bee { Controls }
import ./crank { Crank }
import ./examples { example }
import ./harvests { Harvest }
import ./level { Level }

test "an example earns both honors" {
  shown = example(:clover)
  expect score_of(shown)
    == Score { ticks: Size(shown.ticks()), has_all_pollen: true, has_no_flutter: true }
}

test "a run has no score until it's won, and one flutter loses that honor" {
  var played =
    Run(Level { wall: 400.0, crank: Crank { first_spin: 1, top_spin: 1, stroke_seconds: 9 } })
  played.advance(Controls { jumps: true })
  played.advance(Controls { flutters: true })
  expect score_of(played) is none
  for _ in 0..60 { played.advance(Controls {}) }
  expect score_of(played) == Score { ticks: 32, has_all_pollen: false, has_no_flutter: false }
}

test "a slow run can add an honor to a quick one's time" {
  var scores = Scores {}
  scores.record("clover", Score { ticks: 400, has_all_pollen: false, has_no_flutter: true })
  scores.record("clover", Score { ticks: 900, has_all_pollen: true, has_no_flutter: false })
  expect scores.best.get("clover")
    == Score { ticks: 400, has_all_pollen: true, has_no_flutter: true }
}

type Field = ticks | has_all_pollen | has_no_flutter
type Damage = replaced(json.Sample) | lost(Field) | garbled(Field, json.Sample) | negative
type Entry = good(Score) | damaged(Damage)

fn damaged_text(damage: Damage) -> Text {
  var tree = json.parse(`{"ticks":9,"has_all_pollen":true,"has_no_flutter":true}`).tree()
  match damage {
    :replaced(junk) => tree = junk.tree()
    :lost(field) => _ = tree.remove(field.name)
    :garbled(field, junk) => _ = tree.put(field.name, json.from_members([("was", junk.tree())]))
    :negative => _ = tree.put("ticks", json.from_int(-1))
  }

  tree.json()
}

test "whatever is wrong with some drums' scores, just the others are read, and they outlast a win" (
  entries: List<(Harvest, Entry)>,
  winner: Harvest,
  win: Score,
) {
  var saved = json.object(), good = Scores {}
  for (drum, entry) in entries {
    if saved.has_name(drum.name) { continue }
    match entry {
      :good(score) => {
        saved = saved.put(drum.name, score)
        good.best[drum.name] = score
      }
      :damaged(damage) => saved = saved.raw(drum.name, damaged_text(damage))
    }
  }

  var opened = Scores.from_saved(json.object().object("best", saved).finish()) else Scores {}
  expect opened == good
  opened.record(winner.name, win)
  good.record(winner.name, win)
  expect Scores.from_saved(json.encode(opened)) == good
}

test "a good score is read beside one that's repeated, out of range or nested very deep" {
  damaged = each(`1,"lavender":2`, `{"ticks":1e999}`, "[".repeat(5000) + "]".repeat(5000))
  orange = `"orange":{"ticks":900,"has_all_pollen":true,"has_no_flutter":false}`
  opened = Scores.from_saved(`{"best":{"lavender":` + damaged + "," + orange + "}}") else Scores {}
  expect json.encode(opened) == `{"best":{` + orange + "}}"
}

expect Scores.from_saved(each("", "[]", "null", `{"best":5}`, `{"best":{"orange":`)) is none
