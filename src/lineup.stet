// Keeps groups in the order that they'd leave a node: by size, and then as the report lists them.
import sorted { SortedMap }
import ./placement { GroupId }
import ./records { RecordId }

// A group's size, and the first of its records' ids. Groups share no id, so no two places tie.
type Place = (Size, RecordId)

pub type Lineup { places: Map<GroupId, Place>, order: SortedMap<Place, GroupId> }

pub fn Lineup.new() -> Lineup { Lineup { places: Map(), order: SortedMap.new() } }

// The record has joined the group. This doesn't read the others, however many there are.
pub fn Lineup.add(edit self, group: GroupId, id: RecordId) {
  var place: Place = (1, id)
  if @remove(group) is some((size, first)) { place = (size + 1, min(first, id)) }
  @places[group] = place
  _ = @order.put(place, group)
}

pub fn Lineup.remove(edit self, group: GroupId) -> ignorable Place? {
  place = try @places.swap_remove(group)
  _ = @order.remove(place)
  place
}

pub fn Lineup.smallest(self) -> GroupId? { @order.first()?.value }

pub fn Lineup.largest(self) -> GroupId? {
  size = (try @order.last()).key.0
  @order.iter().at_least((size, "")).first()?.value
}
