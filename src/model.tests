// What the spec says the groups are, worked out slowly and with none of the program's code.

// Takes each record's identifiers, and returns groups such as "a+b", in order.
pub fn expected_groups(catalog: [(Text, List<Text>)]) -> List<Text> {
  var groups = List<Text>()
  for start in catalog {
    groups.push_unique(reached_from(start, catalog).map(each => each.0).sorted().join("+"))
  }

  groups.sorted()
}

pub fn is_one_group(catalog: [(Text, List<Text>)]) -> Bool {
  catalog.first() is some(start) and reached_from(start, catalog).size == catalog.size
}

fn reached_from(
  start: (Text, List<Text>),
  catalog: [(Text, List<Text>)],
) -> List<(Text, List<Text>)> {
  var reached: List<(Text, List<Text>)> = [start]
  while catalog.first_where(each => not reached.has(each) and touches(each.1, reached))
      is some(next) {
    reached.push(next)
  }

  reached
}

fn touches(identifiers: [Text], reached: [(Text, List<Text>)]) -> Bool {
  reached.any(other => identifiers.any(identifier => other.1.has(identifier)))
}

// A node, and the ids in each of its groups.
pub data Place { capacity: Int, groups: List<List<Text>> = [] }

pub fn Place.count(self) -> Int { @groups.sum(group => group.size) }

// Moves the groups that the node at `from` should hand over, and returns how many there were.
pub fn hand_over(edit places: List<Place>, from: Int, is_drained: Bool) -> Int {
  as_reported = places[from].groups.map(group => group.sorted()).sorted()
  others = List.filled_by(places.size - 1, step => (from + 1 + step) % places.size)
  var moves = 0
  for group in as_reported.sorted_by(each => if is_drained { -each.size } else { each.size }) {
    if places[from].count() <= places[from].capacity { break }
    to = others.first_where(at => places[at].count() + group.size <= places[at].capacity)
      else continue
    places[from].groups.retain(each => each.sorted() != group)
    places[to].groups.push(group)
    moves += 1
  }

  moves
}

// Brings the group that has this record to the node at `to`, and returns whether it traveled.
pub fn move_by_hand(edit places: List<Place>, id: Text, to: Int) -> Bool {
  from = places.find_where(place => place.groups.any(group => group.has(id))) else panic("no {id}")
  group = places[from].groups.filter(each => each.has(id))[0]
  if from == to or places[to].count() + group.size > places[to].capacity { return false }
  places[from].groups.retain(each => each != group)
  places[to].groups.push(group)
  true
}
