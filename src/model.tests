// What the spec says the groups are, worked out slowly and with none of the program's code.

// Takes each record's identifiers, and returns groups such as "a+b", in order.
pub fn expected_groups(catalog: [(Text, List<Text>)]) -> List<Text> {
  var groups = List<Text>()
  for start in catalog {
    groups.push_unique(reached_from(start, catalog).map(each => each.0).sorted().join("+"))
  }

  groups.sorted()
}

pub fn is_one_group(catalog: [(Text, List<Text>)]) -> Bool {
  catalog.first() is some(start) and reached_from(start, catalog).size == catalog.size
}

fn reached_from(
  start: (Text, List<Text>),
  catalog: [(Text, List<Text>)],
) -> List<(Text, List<Text>)> {
  var reached: List<(Text, List<Text>)> = [start]
  while catalog.first_where(each => not reached.has(each) and touches(each.1, reached))
      is some(next) {
    reached.push(next)
  }

  reached
}

fn touches(identifiers: [Text], reached: [(Text, List<Text>)]) -> Bool {
  reached.any(other => identifiers.any(identifier => other.1.has(identifier)))
}
