import ./scenario

test "accepts only the right groups of the latest records, in any order" {
  actions = scenario.parse("node n 9\nadd a n x\nadd b n x\nadd c n y\ncorrect c z").actions
  a = Record { id: "a", identifiers: ["x"] }
  b = Record { id: "b", identifiers: ["x"] }
  c = Record { id: "c", identifiers: ["z"], version: 2 }
  expect is_correct([[c], [b, a]], actions)

  expect not is_correct([[a], [b], [c]], actions)
  expect not is_correct([[a, b, c]], actions)
  expect not is_correct([[a, b]], actions)
  expect not is_correct([[a, b], [c], [c]], actions)
  expect not is_correct([[a, b], [Record { id: "c", identifiers: ["y"] }]], actions)
}
