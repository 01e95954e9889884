// What follows the # in a link: a drum's name, a dash and a tape.
import ./harvests { Harvest }
import ./run { Run }
import ./tape

pub fn write(harvest: Harvest, won: Run) -> Text { "{harvest.name}-{tape.write(won.controls)}" }

pub fn open(link: Str) -> (Harvest, Run)? {
  claim if result is some((harvest, won)) { won.is_won() and identical(won.level, harvest.level()) }

  (name, some(text)) = link.cut('-') else return none
  harvest = try Harvest.from_name(name)
  (harvest, try tape.win_on(harvest.level(), text))
}

// Every win has a link, which gives back its drum and that very run.
pub proof fn every_win_can_be_shared(harvest: Harvest, won: Run) {
  require won.is_won(), identical(won.level, harvest.level())

  claim if open(write(harvest, won)) returns opened { identical(opened, some((harvest, won))) }

  tape.every_win_comes_back(won)
}
