// The best that a player has done in each drum. This is what's saved in the browser.
import json { Json }
import ./level { pollen_count }
import ./run { Run }

// A best time and the two honors may each come from a different run.
pub data Score { ticks: Size, has_all_pollen: Bool, has_no_flutter: Bool }
pub Score is Json

// Only a run that reached the axle has a score.
pub fn score_of(run: Run) -> Score? {
  claim (result is none) == not run.is_won()

  // The time is the first tick at which she was at the axle.
  claim if result is some(score) {
    every tick, frame in run.frames { frame.bee.is_at_axle() == (tick == score.ticks) }
  }

  claim if result is some(score) {
    score.has_no_flutter == every frame in run.frames { not frame.bee.is_fluttering }
  }

  claim if result is some(score) and run.level.pollen.size == pollen_count {
    score.has_all_pollen == every grain in 0..pollen_count { run.now().pollen.has(grain) }
  }

  if not run.is_won() { return none }
  Score {
    ticks: Size(run.ticks()),
    has_all_pollen: run.now().pollen.size == pollen_count,
    has_no_flutter: not run.has_fluttered(),
  }
}

// The keys are the names of the harvests.
pub data Scores { best: Map<Text, Score> = Map() }
pub Scores is Json

// A drum's score that can't be read counts as none, and harms no other.
pub fn Scores.from_saved(text: Str) -> Scores? {
  // Text with no damage opens just as it was written.
  claim if json.try_decode<Scores>(text) is some(whole) { result == whole }

  if json.try_decode<Scores>(text) is some(whole) { return whole }
  lenient = json.Options { allow_duplicates: true, keep_deeper_raw: true }
  saved = json.parse_with(text, lenient) catch _ { return none }
  var scores = Scores {}
  for drum in try saved.at("best").as_object() {
    if json.try_decode<Score>(drum.value.json()) is some(score) { scores.record(drum.name, score) }
  }

  scores
}

pub fn Scores.record(edit self, name: Str, score: Score) {
  // Nothing that has been earned is ever lost, in this drum or in another.
  claim every other, earned in old @best {
    @best.get(other) is some(kept) and is_as_good(kept, earned)
  }

  claim @best.get(name) is some(kept) and is_as_good(kept, score)

  // Nothing is given that wasn't earned.
  claim every other, kept in @best {
    if other == name {
      comes_from(kept, score, (old @best).get(name) else score)
    } else {
      (old @best).get(other) == kept
    }
  }

  before = @best.get(name) else score
  @best[name] = Score {
    ticks: min(before.ticks, score.ticks),
    has_all_pollen: before.has_all_pollen or score.has_all_pollen,
    has_no_flutter: before.has_no_flutter or score.has_no_flutter,
  }
}

// Whether that score has nothing new for its drum.
pub fn Scores.includes(self, name: Str, score: Score) -> Bool {
  claim result == (@best.get(name) is some(kept) and is_as_good(kept, score))

  var with_it = copy self
  with_it.record(name, score)
  with_it.best.get(name) == @best.get(name)
}

spec fn is_as_good(a: Score, b: Score) -> Bool {
  a.ticks <= b.ticks
    and (a.has_all_pollen or not b.has_all_pollen)
    and (a.has_no_flutter or not b.has_no_flutter)
}

spec fn comes_from(kept: Score, a: Score, b: Score) -> Bool {
  (kept.ticks == a.ticks or kept.ticks == b.ticks)
    and (not kept.has_all_pollen or a.has_all_pollen or b.has_all_pollen)
    and (not kept.has_no_flutter or a.has_no_flutter or b.has_no_flutter)
}
