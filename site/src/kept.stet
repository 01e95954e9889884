// The run that the browser keeps for each drum. Each has a key of its own, so that one that can't
// be read harms no other.
import storage
import ./drums
import ./rules/harvests { Harvest }
import ./rules/keeping
import ./rules/run { Run }
import ./rules/tape

const prefix = "run/"

var tapes = read_all()
live other_tabs = storage.watch(prefix, on.outside_change: @tapes = read_all())

fn read_one(harvest: Harvest) -> Text { Storage.get(:local, prefix + harvest.name) else "" }

fn read_all() -> List<Text> { Harvest.all.map(read_one) }

// The chosen drum's run. A long tape takes a moment to play, so that's done only when it changes.
live chosen_tape = @tapes[Int(drums.chosen)]
pub live best = tape.win_on(drums.chosen.level(), @chosen_tape)

// Returns false if the run should have been kept, and the browser refused it. It's compared with
// what's stored now, since another tab may have kept a quicker one.
pub fn keep_if_quickest(harvest: Harvest, played: Run) -> Bool {
  is_refused = keeping.replacement(read_one(harvest), played) is some(text)
    and not Storage.set(:local, prefix + harvest.name, text)
  @tapes = read_all()
  not is_refused
}
