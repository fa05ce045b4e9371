import ./lab { Lab }

test "a full node passes a new record on, and keeps it if every node is full" {
  var lab = Lab([1, 1, 1])
  lab.add(1, "a, b, c, d")
  lab.settle()
  expect lab.layout() == "c | a d | b"
}

test "a correction follows a record that was passed on" {
  var lab = Lab([0, 0, 1])
  lab.add(0, "a x")
  lab.correct("a y")
  lab.settle()
  expect lab.layout() == " |  | a"
}

// Node 0 has a group of two and node 1 has a group of three.
fn two_groups(capacities: [Size]) -> Lab {
  var lab = Lab(capacities)
  lab.add(0, "a x, b x")
  lab.add(1, "c y, d y, e y")
  lab.settle()
  lab
}

fn layout_after_linking(capacities: [Size]) -> Text {
  var lab = two_groups(capacities)
  lab.correct(each("a x y", "c x y"))
  lab.settle()
  lab.layout()
}

test "the smaller group moves, whichever side finds the link" {
  expect layout_after_linking([9, 5, 9]) == " | a+b+c+d+e | "
}

test "the larger group moves if its node lacks room" {
  expect layout_after_linking([5, 4, 9]) == "a+b+c+d+e |  | "
}

test "both groups move if only a third node has room" {
  expect layout_after_linking([4, 4, 5]) == " |  | a+b+c+d+e"
}

test "the smaller group moves anyway if no node has room" {
  expect layout_after_linking([4, 4, 4]) == " | a+b+c+d+e | "
}

test "groups on one node merge there, even if it's full" {
  var lab = Lab([2, 9])
  lab.add(0, "a x, b x")
  lab.settle()
  expect lab.layout() == "a+b | "
}

test "one new record can connect groups on three nodes" {
  var lab = two_groups([9, 9, 9])
  lab.add(2, "f z, g y x z")
  lab.settle()
  expect lab.layout().contains("a+b+c+d+e+f+g")
}

test "withdrawing a link splits the group, and the parts stay where they are" {
  var lab = two_groups([9, 9])
  lab.correct("a x y")
  lab.settle()
  lab.correct("a x")
  lab.settle()
  expect lab.layout() == " | a+b c+d+e"
}

test "a group stays whole while another chain connects it" {
  var lab = Lab([9])
  lab.add(0, "a x y, b y z, c z x")
  lab.settle()
  lab.correct("a y")
  lab.settle()
  expect lab.layout() == "a+b+c"
  lab.correct("b")
  lab.settle()
  expect lab.layout() == "a b c"
}

test "one correction can take a record from one group to another" {
  var lab = two_groups([9, 9])
  lab.correct("c x")
  lab.settle()
  expect lab.layout() == "a+b+c | d+e"
}
