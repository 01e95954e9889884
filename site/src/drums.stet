// Which drum is chosen. The game, the replays, the kept run and the rival are all of this one.
import ./rules/harvests { Harvest }

pub var chosen = Harvest.clover

pub fn choose(harvest: Harvest) { @chosen = harvest }
