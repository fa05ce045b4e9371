import ./model
import ./scenario

test "accepts only the right groups of the latest records, in any order" {
  actions = scenario.parse("node n 9\nadd a n x\nadd b n x\nadd c n y\ncorrect c z").actions
  a = Record { id: "a", identifiers: ["x"] }
  b = Record { id: "b", identifiers: ["x"] }
  c = Record { id: "c", identifiers: ["z"], version: 2 }
  expect is_correct([[c], [b, a]], actions)

  expect not is_correct([[a], [b], [c]], actions)
  expect not is_correct([[a, b, c]], actions)
  expect not is_correct([[a, b]], actions)
  expect not is_correct([[a, b], [c], [c]], actions)
  expect not is_correct([[a, b, b], [c]], actions)
  expect not is_correct([[a, b], [c], []], actions)
  expect not is_correct([[a, b], [c], [Record { id: "d", identifiers: [] }]], actions)
  expect not is_correct([[a, b], [Record { id: "c", identifiers: ["y"] }]], actions)
}

type Name = v | w | x | y | z
type Names = List<Name> where it.size <= 3

test "of all the ways to group four records, accepts just the model's" (held: [Names; 4]) {
  catalog = List.filled_by(4, at => Record {
    id: "r{at}",
    identifiers: held[at].map(name => "{name.name}"),
  })

  actions = catalog.map(record => Action.add(record, 0))
  expected = model.expected_groups(catalog.map(record => (record.id, record.identifiers)))

  // Each digit of `choice`, in base 4, is one record's group.
  for choice in 0..4.pow(4) {
    var groups = List.filled(4, List<Record>())
    for at, record in catalog { groups[choice / 4.pow(at) % 4].push(record) }
    groups.retain(group => not group.is_empty())
    listed = groups.map(group => group.map(record => record.id).join("+")).sorted()
    expect is_correct(groups, actions) == (listed == expected)
  }
}
