import ./lab { Lab, node_holding, two_groups }

fn layout_after_linking(capacities: [Size]) -> Text {
  var lab = two_groups(capacities)
  lab.correct(each("a x y", "c x y"))
  lab.settle()
  lab.layout()
}

test "the smaller group moves, whichever side finds the link" {
  expect layout_after_linking([9, 5, 9]) == " | a+b+c+d+e | "
}

test "the larger group moves if its node lacks room" {
  expect layout_after_linking([5, 4, 9]) == "a+b+c+d+e |  | "
}

test "both groups move if only a third node has room" {
  expect layout_after_linking([4, 4, 5]) == " |  | a+b+c+d+e"
}

test "the smaller group moves anyway if no node has room" {
  expect layout_after_linking([4, 4, 4]) == " | a+b+c+d+e | "
}

test "groups on one node merge there, even if it's full" {
  var lab = Lab([2, 9])
  lab.add(0, "a x, b x")
  lab.settle()
  expect lab.layout() == "a+b | "
}

test "one new record can connect groups on three nodes" {
  var lab = two_groups([9, 9, 9])
  lab.add(2, "f z, g y x z")
  lab.settle()
  expect lab.layout().contains("a+b+c+d+e+f+g")
}

test "in every order: two groups that propose to each other at once merge just once" {
  var lab = two_groups([9, 9])
  lab.correct("a x y")
  lab.correct("c x y")
  expect lab.every_outcome() == [" | a+b+c+d+e"]
}

test "in every order: three groups that propose in a circle don't deadlock" {
  var lab = Lab(List.filled(3, each(1, 9)))
  for node, line in ["a x", "b y", "c z"] { lab.add(node, line) }
  lab.settle()
  for line in ["a x y", "b y z", "c z x"] { lab.correct(line) }
  expect lab.every_outcome() == [" | a+b+c | ", "a+b+c |  | "]
}

test "in every order: two mergers don't both get a node's last free place" {
  var lab = Lab([5, 9, 9])
  lab.add(0, "a x, b x, c y, d y")
  lab.settle()
  lab.add(1, "e x")
  lab.add(2, "f y")
  expect lab.every_outcome() == ["a+b+e |  | c+d+f", "c+d+f | a+b+e | "]
}

test "the reason for backing off is true whatever has locked the group" {
  var node = node_holding(["a", "b"], 9)
  theirs = Side { node: 1, group: 1, size: 1 }
  proposal = Proposal { side: theirs, record: "c", identifier: "x" }
  _ = node.receive(
    each(
      Message.about("a", :link("x", Sighting { record: "d", node: 1 })),
      :about("a", :propose(Proposal { ..proposal, record: "d" })),
      :about("a", :move(1, 0)),
      :about("b", :move(1, 0)),
    )
  )

  step = node.receive(:about("a", :propose(proposal)))
  expect step.events.map(event => event.describe([]))
    == ["tells c to back off, as a's group is busy"]
}
