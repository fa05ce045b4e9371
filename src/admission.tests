import ./lab { Lab }

test "a full node passes a new record on, and keeps it if every node is full" {
  var lab = Lab([1, 1, 1])
  lab.add(1, "a, b, c, d")
  lab.settle()
  expect lab.layout() == "c | a d | b"
}

test "a correction follows a record that was passed on" {
  var lab = Lab([0, 0, 1])
  lab.add(0, "a x")
  lab.correct("a y")
  lab.settle()
  expect lab.layout() == " |  | a"
}
