import random

// Group 1 has a, b and c, though nothing connects a to the others. Group 2 has d.
fn sample() -> Shelf {
  var shelf = Shelf()
  first = shelf.new_group()
  second = shelf.new_group()
  shelf.add(first, Record { id: "a", identifiers: [] })
  shelf.add(first, Record { id: "b", identifiers: ["x"] })
  shelf.add(first, Record { id: "c", identifiers: ["x"] })
  shelf.add(second, Record { id: "d", identifiers: ["x"] })
  shelf
}

fn Shelf.listing(self) -> Text {
  @groups().sorted().map(group => "{group}: {@ids_in(group).sorted().join(" ")}").join(", ")
}

test "a merged group is no longer listed" {
  var shelf = sample()
  shelf.merge(2, into: 1)
  expect shelf.listing() == "1: a b c d"
}

test "a split leaves the largest part in the old group, and doesn't look at other groups" {
  var shelf = sample()
  expect shelf.split(1) == [3]
  expect shelf.listing() == "1: b c, 2: d, 3: a"
  expect shelf.split(1).is_empty()
}

test "removing a group hands over all of its records" {
  var shelf = sample()
  expect shelf.remove_group(1) == sample().records_in(1)
  expect shelf.listing() == "2: d" and shelf.record_count() == 1
  expect shelf.group_of("a") is none
}

test "the lineup follows every change, whenever it's first asked for" (
  seed: u64,
  is_largest_first: Bool,
) {
  var rng = random.new(seed), shelf = Shelf()
  for step in 0..40 {
    record = Record { id: "{rng.below(9)}-{step}", identifiers: ["i{rng.below(3)}"] }
    match (rng.below(7), rng.choice(shelf.groups()), rng.choice(shelf.groups())) {
      (0, some(group), _) => _ = shelf.remove_group(group)
      (1, some(group), _) => _ = shelf.split(group)
      (2, some(group), some(into)) if group != into => shelf.merge(group, into)
      (3 | 4, some(group), _) => shelf.add(group, record)
      else => {
        group = shelf.new_group()
        shelf.add(group, record)
      }
    }

    if rng.chance(0.8) { continue }
    as_reported = shelf.groups().sorted_by(group => shelf.ids_in(group).sorted())
    sign = if is_largest_first { -1 } else { 1 }
    in_order = as_reported.sorted_by(group => sign * shelf.size_of(group))
    expect shelf.next_to_leave(is_largest_first) == in_order.first()

    var rest = copy shelf
    for group in in_order {
      expect rest.next_to_leave(is_largest_first) == group
      _ = rest.remove_group(group)
    }

    expect rest.next_to_leave(is_largest_first) is none
  }
}
