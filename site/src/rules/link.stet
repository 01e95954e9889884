// What follows the # in a link: a drum's name, a dash and a tape.
import ./harvests { Harvest }
import ./run { Run }
import ./tape

pub fn write(harvest: Harvest, won: Run) -> Text { "{harvest.name}-{tape.write(won.controls)}" }

pub fn open(link: Str) -> (Harvest, Run)? {
  claim if result is some((harvest, won)) { won.is_won() and identical(won.level, harvest.level()) }

  (name, some(text)) = link.cut('-') else return none
  harvest = try Harvest.from_name(name)
  (harvest, try tape.win_on(harvest.level(), text))
}
