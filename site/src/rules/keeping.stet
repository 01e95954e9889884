// Which of a drum's runs the browser keeps.
import ./run { Run }
import ./tape { win_on }

// The tape to keep in place of `kept`, or none if that one stays.
pub fn replacement(kept: Str, played: Run) -> Text? {
  // Only a win is kept. It replaces a slower one, or whatever isn't a win at all, but not a tie.
  claim if win_on(played.level, kept) returns before {
    (result is not none)
      == (played.is_won() and (before is not some(best) or played.ticks() < best.ticks()))
  }

  // What's kept gives back the run that was played.
  claim if result is some(text) and win_on(played.level, text) returns back {
    identical(back, some(played))
  }

  if not played.is_won() { return none }
  if win_on(played.level, kept) is some(best) and best.ticks() <= played.ticks() { return none }
  proof tape.every_win_comes_back(played)
  tape.write(played.controls)
}
