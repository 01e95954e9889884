// A race is a run that's shown beside an earlier one. The two never meet, so nothing here can
// change either of them.
import ./flight { ticks_per_second }
import ./run { Run }

pub table Whose | phrase: Str {
  best          | "your best"
  example       | "the example"
}

pub data Rival { whose: Whose, run: Run }

// A gap is in hundredths of a second.
type Outcome = ahead(Int) | level | behind(Int)

fn outcome(mine: Run, theirs: Run) -> Outcome? {
  // Only a win has one, and only the very same tick is level.
  spec lead = theirs.ticks() - mine.ticks()
  claim match result {
    none => not mine.is_won()
    some(:ahead(gap)) => mine.is_won() and lead > 0 and is_rounded_down(gap, lead)
    some(:level) => mine.is_won() and lead == 0
    some(:behind(gap)) => mine.is_won() and lead < 0 and is_rounded_down(gap, -lead)
  }

  if not mine.is_won() { return none }
  if mine.ticks() == theirs.ticks() { return :level }
  gap = (mine.ticks() - theirs.ticks()).abs() * 100 / ticks_per_second
  if mine.ticks() < theirs.ticks() { :ahead(gap) } else { :behind(gap) }
}

// A gap is never overstated, and never shown as nothing.
spec fn is_rounded_down(hundredths: Int, ticks: Int) -> Bool {
  0 < hundredths * 60 <= ticks * 100 < (hundredths + 1) * 60
}

pub fn Rival.verdict(self, mine: Run) -> Text? {
  match try outcome(mine, @run) {
    :ahead(gap) => "{seconds(gap)} ahead of {@whose.phrase}"
    :level => "Level with {@whose.phrase}"
    :behind(gap) => "{seconds(gap)} behind {@whose.phrase}"
  }
}

fn seconds(hundredths: Int) -> Text { "{hundredths / 100}.{(hundredths % 100).zero_pad(2)} s" }
