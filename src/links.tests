import ./lab { Lab }

test "a node's own linked records count as one group straight away" {
  var lab = Lab([9, 9, 9])
  identifier = each("x", "y", "z", "w")  // so that the registrar varies
  for id in ["a", "b", "c"] { lab.add(1, "{id} {identifier}") }
  lab.add(0, "d {identifier}")
  lab.deliver_oldest(4)
  expect lab.layout() == "d | a+b+c | "
  expect lab.every_outcome() == [" | a+b+c+d | "]
}

test "so do a new record and one that came in a parcel" {
  var lab = Lab([9, 9, 9])
  identifier = each("y", "z", "w")  // so that the registrar varies
  lab.add(0, "a x, b x")
  lab.add(1, "c x {identifier}")
  lab.settle()
  lab.add(0, "d {identifier}")
  lab.deliver_oldest(1)
  expect lab.layout() == "a+b+c+d |  | "
}

test "in every order: holders find each other when the one between them withdraws" {
  var lab = Lab([9, 9, 9])
  for node, line in ["a x", "b x", "c x"] { lab.add(node, line) }
  lab.correct("b")
  expect lab.every_outcome().all(layout => layout.contains("a+c"))
}
