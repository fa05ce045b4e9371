import ./lab { Lab, two_groups }

test "withdrawing a link splits the group, and the parts stay where they are" {
  var lab = two_groups([9, 9])
  lab.correct("a x y")
  lab.settle()
  lab.correct("a x")
  lab.settle()
  expect lab.layout() == " | a+b c+d+e"
}

test "a group stays whole while another chain connects it" {
  var lab = Lab([9])
  lab.add(0, "a x y, b y z, c z x")
  lab.settle()
  lab.correct("a y")
  lab.settle()
  expect lab.layout() == "a+b+c"
  lab.correct("b")
  lab.settle()
  expect lab.layout() == "a b c"
}

test "one correction can take a record from one group to another" {
  var lab = two_groups([9, 9])
  lab.correct("c x")
  lab.settle()
  expect lab.layout() == "a+b+c | d+e"
}

test "in every order: a link that's withdrawn during its merger leaves two groups" {
  var lab = two_groups([9, 9, 9])
  lab.correct("a x y")
  lab.correct("a x")
  expect lab.every_outcome() == [" | a+b c+d+e | ", "a+b | c+d+e | "]
}

test "in every order: a link that's withdrawn and restored leaves one group" {
  var lab = two_groups([9, 9, 9])
  for line in ["a x y", "a x", "a x y"] { lab.correct(line) }
  expect lab.every_outcome() == [" | a+b+c+d+e | "]
}
