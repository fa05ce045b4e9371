import ./lab { Lab, node_holding, two_groups }

// --- Which groups leave, and where they go

fn layout_after_undoing_a_link(capacities: [Size]) -> Text {
  var lab = two_groups(capacities)
  for line in ["a x y", "a x"] {
    lab.correct(line)
    lab.settle()
  }

  lab.layout()
}

test "a group that splits off leaves a node that's over capacity, but not one that's just full" {
  expect layout_after_undoing_a_link([4, 4]) == "a+b | c+d+e"
  expect layout_after_undoing_a_link([4, 5]) == " | a+b c+d+e"
}

test "a group that splits off stays if no other node has room" {
  var lab = Lab([1, 0])
  lab.add(0, "a x, b x")
  lab.settle()
  lab.correct("b")
  lab.settle()
  expect lab.layout() == "a b | "
}

test "only as many groups leave as the node needs to hand over" {
  var lab = Lab([3, 3])
  for line in ["a x y z", "b x", "c y", "d z"] {
    lab.add(0, line)
    lab.settle()
  }

  lab.correct("a")
  lab.settle()
  expect lab.layout() == "b c d | a"
}

test "in every order: no more groups are handed over for withdrawals together than one by one" {
  var lab = Lab([3, 3])
  for line in ["a x", "b x", "c x", "d x"] {
    lab.add(0, line)
    lab.settle()
  }

  for line in ["b", "c"] { lab.correct(line) }
  expect lab.every_outcome() == ["a+d c | b"]
}

test "in every order: if no node has room for one group, a later one is handed over instead" {
  var lab = Lab([5, 1])
  for line in ["a x", "b x", "c x", "d x", "e x y", "f y"] {
    lab.add(0, line)
    lab.settle()
  }

  for line in ["e y", "d"] { lab.correct(line) }
  expect lab.every_outcome() == ["a+b+c e+f | d"]
}

// All seven records end up on node 0, and then a's correction splits them into three groups.
fn layout_after_handing_over(capacity: Size, last: Str) -> Text {
  var lab = Lab([capacity, capacity])
  for line in ["a x y z", "b x", "c x", "d y", "e y", "f z", last] {
    lab.add(0, line)
    lab.settle()
  }

  lab.correct("a x")
  lab.settle()
  lab.layout()
}

test "the smallest groups are handed over first, and each counts for all its records" {
  expect layout_after_handing_over(6, "g x") == "a+b+c+g d+e | f"
  expect layout_after_handing_over(5, "g z") == "a+b+c f+g | d+e"
}

test "in every order: an unrelated group leaves to make room for a merger" {
  var lab = Lab([2, 2, 1])
  lab.add(0, "h1 x, p")
  lab.add(1, "h2, q")
  lab.settle()
  lab.correct("h2 x")
  expect lab.every_outcome() == ["h1+h2 | p q | "]
}

test "groups go to the first node with room, counting on from their own and going round" {
  var lab = Lab([2, 6, 1, 0])
  lab.add(0, "s y, t y")
  lab.add(1, "a x, b x, c x, r, q, p")
  lab.settle()
  lab.correct("s x y")
  expect lab.every_outcome() == ["q | a+b+c+s+t r | p | "]
}

test "records that are on their way only make a node hand a group over once they've arrived" {
  var node = node_holding(["a", "b"], 2)
  into = node.shelf.new_group()
  node.reserve(into, 1)
  split = node.receive(:about("b", :correct(Record { id: "b", identifiers: [], version: 2 })))
  expect split.sends.count(sent => sent.message is :find_home(_, _)) == 0
  arrival = node.receive(:parcel(into, [Record { id: "c", identifiers: [] }], []))
  expect arrival.sends.count(sent => sent.message is :find_home(_, _)) == 1
}

// --- Room that appears later

// Node 0 is over capacity once r is added. A merger then frees a place on node 1, but not on 2.
fn before_room_appears() -> Lab {
  var lab = Lab([3, 1, 2])
  lab.add(0, "a x, b x, c x")
  lab.add(1, "m")
  lab.add(2, "n y, o y")
  lab.settle()
  lab.add(0, "r")
  lab
}

test "in every order: a node carries on unasked when room appears later" {
  var lab = before_room_appears()
  lab.settle()
  expect lab.layout() == "a+b+c r | m | n+o"
  lab.correct("m y")
  expect lab.every_outcome() == ["a+b+c | r | m+n+o"]
}

test "in every order: room isn't missed if it appears behind an offer that's going round" {
  var lab = before_room_appears()
  lab.deliver_oldest(4)
  lab.correct("m y")
  expect lab.every_outcome() == ["a+b+c | r | m+n+o"]
}

test "a node doesn't ask again for room that has been refused, unless it needs less" {
  var node = node_holding(["a", "b", "c"], 3)
  node.capacity = 1
  node.offer = :refused(each(1, 2))
  is_less = node.offer == :refused(2)
  step = node.receive(:about("c", :correct(Record { id: "c", identifiers: [], version: 2 })))
  expect step.sends.any(sent => sent.message is :find_home(_, _)) == is_less
}

// --- Resizing

// Node 0 has the groups a, b+c and d+e+f, and there are two empty nodes.
fn three_groups(capacities: [Size]) -> Lab {
  var lab = Lab(capacities)
  lab.add(0, "d y, e y, f y, b x, c x, a")
  lab.settle()
  lab
}

test "in every order: a node that shrinks hands over its smallest groups, until it fits" {
  (capacity, layout) = each(
    (6, "a b+c d+e+f |  | "),
    (5, "b+c d+e+f | a | "),
    (4, "d+e+f | a | b+c"),
    (0, "d+e+f | a | b+c"),
  )

  var lab = three_groups([6, 2, 4])
  lab.resize(0, capacity)
  expect lab.every_outcome() == [layout]
}

test "a group stays if its node fits by the time that it's invited, and the room is given back" {
  var lab = three_groups([6, 1, 0])
  lab.resize(0, 0)
  lab.resize(0, 6)
  lab.settle()
  lab.add(0, "g")
  lab.settle()
  expect lab.layout() == "a b+c d+e+f | g | "
}

test "in every order: room that was set aside in vain goes to another node that wanted it" {
  var lab = Lab([1, 1, 1])
  lab.add(0, "a")
  lab.add(1, "b")
  lab.settle()
  lab.resize(0, 0)
  lab.resize(1, 0)
  lab.resize(0, 1)
  expect lab.every_outcome() == ["a |  | b", "b |  | a"]
}

test "in every order: a node waits for its smallest group's merger, which may be all it needs" {
  var lab = Lab([3, 9, 9])
  lab.add(0, "a, b x, c x")
  lab.add(1, "d y, e y")
  lab.settle()
  lab.correct("a y")
  lab.deliver_oldest(2)
  lab.resize(0, 2)
  expect lab.every_outcome() == ["b+c | a+d+e | "]
}

// --- Draining

test "in every order: a drained node hands over all its groups, largest first" {
  var lab = three_groups([6, 4, 2])
  lab.drain(0)
  expect lab.every_outcome() == [" | a d+e+f | b+c"]
}

test "in every order: a group that had been refused leaves when its node is drained" {
  var lab = Lab([1, 1, 1])
  lab.add(0, "a x")
  lab.add(2, "b")
  lab.settle()
  lab.correct("b x")
  if each(false, true) { lab.settle() }
  lab.drain(0)
  expect lab.every_outcome() == [" | a+b | "]
}

test "in every order: two nodes that are drained at once both end up empty" {
  var lab = three_groups([6, each(0, 6), each(0, 6)])
  lab.drain(0)
  lab.drain(1)
  expect lab.every_outcome() == [" |  | a b+c d+e+f"]
}

test "a merger that fits nowhere goes to the node after the larger group's, if that's drained" {
  var lab = two_groups([2, 3, 0])
  lab.correct("c x y")
  while not lab.is_seeking_host() { lab.deliver_oldest(1) }
  lab.drain(1)
  expect lab.every_outcome().all(layout => layout == " |  | a+b+c+d+e")
}

test "in every order: corrections and searches follow records out of a drained node" {
  var lab = Lab([2, 1, 1])
  lab.add(0, "a x, b x")
  lab.settle()
  lab.drain(0)
  lab.correct("b")
  lab.search("b")
  expect lab.every_outcome() == [" | a | b; found b", " | b | a; found b"]
}
