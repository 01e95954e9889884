// A race is a run that's shown beside an earlier one. The two never meet, so nothing here can
// change either of them.
import ./flight { ticks_per_second }
import ./run { Run }
import ./scene { Scene }

pub table Whose | phrase: Str {
  best          | "your best"
  example       | "the example"
  friend        | "your friend"
}

pub data Rival { whose: Whose, run: Run }

// A gap is in hundredths of a second.
type Outcome = ahead(Int) | level | behind(Int)

fn outcome(mine: Run, theirs: Run) -> Outcome? {
  // Only a win has one, and only the very same tick is level.
  spec lead = theirs.ticks() - mine.ticks()
  claim match result {
    none => not mine.is_won()
    some(:ahead(gap)) => mine.is_won() and lead > 0 and is_rounded_down(gap, lead)
    some(:level) => mine.is_won() and lead == 0
    some(:behind(gap)) => mine.is_won() and lead < 0 and is_rounded_down(gap, -lead)
  }

  if not mine.is_won() { return none }
  if mine.ticks() == theirs.ticks() { return :level }
  gap = (mine.ticks() - theirs.ticks()).abs() * 100 / ticks_per_second
  if mine.ticks() < theirs.ticks() { :ahead(gap) } else { :behind(gap) }
}

// A gap is never overstated, and never shown as nothing.
spec fn is_rounded_down(hundredths: Int, ticks: Int) -> Bool {
  0 < hundredths * 60 <= ticks * 100 < (hundredths + 1) * 60
}

pub fn Rival.verdict(self, mine: Run) -> Text? {
  match try outcome(mine, @run) {
    :ahead(gap) => "{seconds(gap)} ahead of {@whose.phrase}"
    :level => "Level with {@whose.phrase}"
    :behind(gap) => "{seconds(gap)} behind {@whose.phrase}"
  }
}

fn seconds(hundredths: Int) -> Text { "{hundredths / 100}.{(hundredths % 100).zero_pad(2)} s" }

// The rival at the moment that `mine` shows, or none once she has reached the axle.
pub fn Rival.ghost_at(self, mine: Scene) -> Scene? {
  claim (result is none) == (mine.tick() >= @run.ticks())
  claim if result is some(ghost) { identical(ghost.run, @run) }

  // It's never at a moment that her own run hasn't reached, and is otherwise at hers exactly.
  spec last = F64(mine.run.ticks())
  claim if result is some(ghost) and mine.time > last { ghost.time == last }
  claim if result is some(ghost) and mine.time <= last { ghost.time == mine.time }

  if mine.tick() >= @run.ticks() { return none }

  // The game's time goes on for a moment after a run is over, but its drum stands still.
  end = F64(mine.run.ticks())
  Scene { run: @run, time: if mine.time > end { end } else { mine.time } }
}
