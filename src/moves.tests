import ./lab { node_holding, two_groups }

test "in every order: a move takes the record's whole group, if there's room for all of it" {
  (capacity, layout) = each((5, " | a+b c+d+e"), (4, "a+b | c+d+e"), (3, "a+b | c+d+e"))
  var lab = two_groups([2, capacity])
  lab.move(each("a", "b"), 1)
  expect lab.every_outcome() == [layout]
}

test "a move that was turned down isn't tried again when room appears" {
  var lab = two_groups([2, 3])
  lab.move("a", 1)
  lab.settle()
  lab.resize(1, 9)
  expect lab.every_outcome() == ["a+b | c+d+e"]
}

test "a move to where the record is does nothing, even if the group is locked for something else" {
  var node = node_holding(["a", "b"], 2)
  if each(false, true) {
    node.locked[node.shelf.groups()[0]] = each(Lock.gathering, :moving("b"))
  }

  expect node.receive(:about("a", :move(0, 0))) == Step { events: [:needless_move("a")] }
  expect node.postponed.is_empty()
}

test "in every order: two moves don't both get a node's last free place" {
  var lab = two_groups([2, 3, 4])
  lab.move("a", 2)
  lab.move("c", 2)
  expect lab.every_outcome() == [" | c+d+e | a+b", "a+b |  | c+d+e"]
}

test "in every order: a second move of a group follows the first, or takes its place" {
  (capacities, layout) = each(
    ([2, 5, 2], " | c+d+e | a+b"),
    ([2, 3, 2], " | c+d+e | a+b"),
    ([2, 5, 1], " | a+b c+d+e | "),
  )

  var lab = two_groups(capacities.map(capacity => Size(capacity)))
  lab.move("a", 1)
  lab.move("b", 2)
  expect lab.every_outcome() == [layout]
}

test "in every order: a record's latest move wins, unless it's turned down" {
  (targets, layout) = each(
    ("1 0", "a+b | c+d+e |  | "),
    ("1 2 0", "a+b | c+d+e |  | "),
    ("1 0 1", " | a+b c+d+e |  | "),
    ("1 0 2 1 2", " | c+d+e | a+b | "),
    ("1 2 3", " | c+d+e | a+b | "),
    ("3 0", "a+b | c+d+e |  | "),
  )

  var lab = two_groups([2, 5, 2, 1])
  for to in targets.words() { lab.move("a", to.to_int() else panic("not a node")) }
  expect lab.every_outcome() == [layout]
}

test "in every order: a move that's waiting for another record's can be taken back" {
  var lab = two_groups([2, 5, 2])
  lab.move("b", 1)
  lab.move("a", 2)
  lab.move("a", 0)
  expect lab.every_outcome() == [" | a+b c+d+e | ", "a+b | c+d+e | "]
}

test "a node drops a move that was overtaken before the record came to it" {
  var from = node_holding(["a", "b"], 2), to = Node(1, 2, 2)
  _ = from.receive(:about("b", :move(0, 7)))
  asking = from.receive(:about("a", :move(1, 0))).sends[0].message
  fetch = to.receive(asking).sends[0].message
  _ = to.receive(from.receive(fetch).sends[0].message)
  expect to.receive(:about("b", :move(0, 6))) == Step { events: [:dropped_move("b", 0)] }
  expect to.receive(:about("a", :move(0, 1))).sends[0].message is :take_in("a", _)
}

test "in every order: a move that overlaps a merger never overfills its node" {
  capacity = each(2, 4, 5)
  var lab = two_groups([2, 5, capacity])
  lab.correct("c x y")
  lab.move("a", 2)
  outcomes = lab.every_outcome()
  if capacity == 5 {
    expect outcomes == [" |  | a+b+c+d+e", " | a+b+c+d+e | "]
  } else {
    expect outcomes == [" | a+b+c+d+e | "]
  }
}

test "in every order: corrections and searches follow a record that's being moved" {
  var lab = two_groups([2, 5])
  lab.move("a", 1)
  lab.correct("b")
  lab.search("b")
  expect lab.every_outcome() == [" | a b c+d+e; found a+b", " | a b c+d+e; found b"]
}

test "in every order: a node that's drained or shrunk during a move doesn't keep the group" {
  var lab = two_groups([2, 3, 2])
  lab.move("a", 2)
  if each(false, true) { lab.drain(2) } else { lab.resize(2, 1) }
  expect lab.every_outcome() == ["a+b | c+d+e | "]
}

test "in every order: a group that's on offer can still be moved by hand" {
  var lab = two_groups([2, 5, 2])
  lab.drain(0)
  lab.move("a", 2)
  expect lab.every_outcome() == [" | c+d+e | a+b"]
}
