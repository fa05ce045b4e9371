// Group 1 has a, b and c, though nothing connects a to the others. Group 2 has d.
fn sample() -> Shelf {
  var shelf = Shelf()
  first = shelf.new_group()
  second = shelf.new_group()
  shelf.add(first, Record { id: "a", identifiers: [] })
  shelf.add(first, Record { id: "b", identifiers: ["x"] })
  shelf.add(first, Record { id: "c", identifiers: ["x"] })
  shelf.add(second, Record { id: "d", identifiers: ["x"] })
  shelf
}

fn Shelf.listing(self) -> Text {
  @groups().sorted().map(group => "{group}: {@ids_in(group).sorted().join(" ")}").join(", ")
}

test "a merged group is no longer listed" {
  var shelf = sample()
  shelf.merge(2, into: 1)
  expect shelf.listing() == "1: a b c d"
}

test "a split leaves the largest part in the old group, and doesn't look at other groups" {
  var shelf = sample()
  expect shelf.split(1) == [3]
  expect shelf.listing() == "1: b c, 2: d, 3: a"
  expect shelf.split(1).is_empty()
}

test "removing a group hands over all of its records" {
  var shelf = sample()
  expect shelf.remove_group(1) == sample().records_in(1)
  expect shelf.listing() == "2: d" and shelf.record_count() == 1
  expect shelf.group_of("a") is none
}
