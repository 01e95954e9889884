// The moments in a run that get a sound or a puff of sparks. They're read from the recording.
import ./bee { grooming_ticks }
import ./frame { Frame }

pub type Event = jumped | landed | bumped | gummed | gathered | reversed | escaped

pub fn between(before: Frame, after: Frame) -> List<Event> {
  var events = List<Event>()
  if after.bee.motion == :jumping { events.push(:jumped) }
  if after.bee.motion == :landing { events.push(:landed) }
  if after.bee.motion == :bumping and before.bee.motion != :bumping { events.push(:bumped) }

  // A drop brushes her for several ticks in a row, and only the first of them counts.
  if after.bee.gum == grooming_ticks and before.bee.gum < grooming_ticks { events.push(:gummed) }
  if after.pollen.size > before.pollen.size { events.push(:gathered) }
  if after.drum.spin == 0 and before.drum.spin != 0 { events.push(:reversed) }
  if after.bee.is_at_axle() { events.push(:escaped) }
  events
}
