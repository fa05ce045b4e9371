import random
import ./lab { Lab, node_holding, two_groups }

test "a full node passes a new record on, and keeps it if every node is full" {
  var lab = Lab([1, 1, 1])
  lab.add(1, "a, b, c, d")
  lab.settle()
  expect lab.layout() == "c | a d | b"
}

test "a correction follows a record that was passed on" {
  var lab = Lab([0, 0, 1])
  lab.add(0, "a x")
  lab.correct("a y")
  lab.settle()
  expect lab.layout() == " |  | a"
}

fn layout_after_linking(capacities: [Size]) -> Text {
  var lab = two_groups(capacities)
  lab.correct(each("a x y", "c x y"))
  lab.settle()
  lab.layout()
}

test "the smaller group moves, whichever side finds the link" {
  expect layout_after_linking([9, 5, 9]) == " | a+b+c+d+e | "
}

test "the larger group moves if its node lacks room" {
  expect layout_after_linking([5, 4, 9]) == "a+b+c+d+e |  | "
}

test "both groups move if only a third node has room" {
  expect layout_after_linking([4, 4, 5]) == " |  | a+b+c+d+e"
}

test "the smaller group moves anyway if no node has room" {
  expect layout_after_linking([4, 4, 4]) == " | a+b+c+d+e | "
}

test "groups on one node merge there, even if it's full" {
  var lab = Lab([2, 9])
  lab.add(0, "a x, b x")
  lab.settle()
  expect lab.layout() == "a+b | "
}

test "a node's own linked records count as one group straight away" {
  var lab = Lab([9, 9, 9])
  identifier = each("x", "y", "z", "w")  // so that the registrar varies
  for id in ["a", "b", "c"] { lab.add(1, "{id} {identifier}") }
  lab.add(0, "d {identifier}")
  lab.deliver_oldest(4)
  expect lab.layout() == "d | a+b+c | "
  expect lab.every_outcome() == [" | a+b+c+d | "]
}

test "so do a new record and one that came in a parcel" {
  var lab = Lab([9, 9, 9])
  identifier = each("y", "z", "w")  // so that the registrar varies
  lab.add(0, "a x, b x")
  lab.add(1, "c x {identifier}")
  lab.settle()
  lab.add(0, "d {identifier}")
  lab.deliver_oldest(1)
  expect lab.layout() == "a+b+c+d |  | "
}

test "one new record can connect groups on three nodes" {
  var lab = two_groups([9, 9, 9])
  lab.add(2, "f z, g y x z")
  lab.settle()
  expect lab.layout().contains("a+b+c+d+e+f+g")
}

test "withdrawing a link splits the group, and the parts stay where they are" {
  var lab = two_groups([9, 9])
  lab.correct("a x y")
  lab.settle()
  lab.correct("a x")
  lab.settle()
  expect lab.layout() == " | a+b c+d+e"
}

test "a group stays whole while another chain connects it" {
  var lab = Lab([9])
  lab.add(0, "a x y, b y z, c z x")
  lab.settle()
  lab.correct("a y")
  lab.settle()
  expect lab.layout() == "a+b+c"
  lab.correct("b")
  lab.settle()
  expect lab.layout() == "a b c"
}

test "one correction can take a record from one group to another" {
  var lab = two_groups([9, 9])
  lab.correct("c x")
  lab.settle()
  expect lab.layout() == "a+b+c | d+e"
}

test "postponed requests are taken up in the order that they came" {
  var node = node_holding(["a"], 9), sends = List<Envelope>()
  for record in ["p", "q", "r"] {
    sends.append(node.receive(:about("a", :link("x", Sighting { record, node: 1 }))).sends)
  }

  group = node.shelf.groups()[0]
  for _ in 0..3 { sends.append(node.receive(:release(group)).sends) }
  expect sends.map(sent => if sent.message is :about(id, :propose(_)) { id } else { "?" })
    == ["p", "q", "r"]
  expect node.is_idle()
}

test "a node isn't idle while it has a lock, a postponed request, an offer or a reservation" {
  var node = Node(0, 2, 9)
  expect node.is_idle()
  match each(0..4) {
    0 => node.locked[1] = :gathering
    1 => node.postponed[1] = Deque.of([("a", Request.search(2, 0))])
    2 => node.offer = each(Offer.pending, :outdated)
    else => {
      node.awaited[1] = 2
      node.reserved = 2
    }
  }

  expect not node.is_idle()
}

test "the reason for backing off is true whatever has locked the group" {
  var node = node_holding(["a", "b"], 9)
  theirs = Side { node: 1, group: 1, size: 1 }
  proposal = Proposal { side: theirs, record: "c", identifier: "x" }
  _ = node.receive(
    each(
      Message.about("a", :link("x", Sighting { record: "d", node: 1 })),
      :about("a", :propose(Proposal { ..proposal, record: "d" })),
      :about("a", :move(1, 0)),
      :about("b", :move(1, 0)),
    )
  )

  step = node.receive(:about("a", :propose(proposal)))
  expect step.events.map(event => event.describe([]))
    == ["tells c to back off, as a's group is busy"]
}

test "in every order: two groups that propose to each other at once merge just once" {
  var lab = two_groups([9, 9])
  lab.correct("a x y")
  lab.correct("c x y")
  expect lab.every_outcome() == [" | a+b+c+d+e"]
}

test "in every order: three groups that propose in a circle don't deadlock" {
  var lab = Lab(List.filled(3, each(1, 9)))
  for node, line in ["a x", "b y", "c z"] { lab.add(node, line) }
  lab.settle()
  for line in ["a x y", "b y z", "c z x"] { lab.correct(line) }
  expect lab.every_outcome() == [" | a+b+c | ", "a+b+c |  | "]
}

test "in every order: two mergers don't both get a node's last free place" {
  var lab = Lab([5, 9, 9])
  lab.add(0, "a x, b x, c y, d y")
  lab.settle()
  lab.add(1, "e x")
  lab.add(2, "f y")
  expect lab.every_outcome() == ["a+b+e |  | c+d+f", "c+d+f | a+b+e | "]
}

test "in every order: a link that's withdrawn during its merger leaves two groups" {
  var lab = two_groups([9, 9, 9])
  lab.correct("a x y")
  lab.correct("a x")
  expect lab.every_outcome() == [" | a+b c+d+e | ", "a+b | c+d+e | "]
}

test "in every order: a link that's withdrawn and restored leaves one group" {
  var lab = two_groups([9, 9, 9])
  for line in ["a x y", "a x", "a x y"] { lab.correct(line) }
  expect lab.every_outcome() == [" | a+b+c+d+e | "]
}

test "in every order: holders find each other when the one between them withdraws" {
  var lab = Lab([9, 9, 9])
  for node, line in ["a x", "b x", "c x"] { lab.add(node, line) }
  lab.correct("b")
  expect lab.every_outcome().all(layout => layout.contains("a+c"))
}

test "in every order: a search during a merger finds the old group or the new one, whole" {
  (capacities, layout) = each(
    ([9, 9, 9], " | a+b+c+d+e | "),
    ([5, 4, 9], "a+b+c+d+e |  | "),
    ([4, 4, 5], " |  | a+b+c+d+e"),
  )

  var lab = two_groups(capacities.map(capacity => Size(capacity)))
  lab.correct("c x y")
  lab.search("b")
  expect lab.every_outcome() == ["{layout}; found a+b", "{layout}; found a+b+c+d+e"]
}

// The lab checks the rules after each delivery, and compares the settled groups with the model's.
test "random catalogs keep the rules in random orders" (
  seed: u64,
  is_resized: Bool,
  is_drained: Bool,
  is_moved: Bool,
) {
  var rng = random.new(seed)
  node_count = rng.between(1, 5)
  identifier_count = rng.between(2, 14)
  var lab = Lab(List.filled_by(node_count, _ => rng.below(14))), added = 0
  var in_service = List.filled_by(node_count, id => NodeId(id))
  for _ in 0..40 {
    identifiers = List.filled_by(rng.below(4), _ => "i{rng.below(identifier_count)}").join(" ")
    if added == 0 or rng.chance(0.4) {
      lab.add(rng.below(node_count), "r{added} {identifiers}")
      added += 1
    } else {
      lab.correct("r{rng.below(added)} {identifiers}")
    }

    at = rng.below(in_service.size)
    if is_resized and rng.chance(0.2) { lab.resize(in_service[at], rng.below(14)) }
    if is_drained and in_service.size > 1 and rng.chance(0.08) { lab.drain(in_service.remove(at)) }
    if is_moved and rng.chance(0.4) { lab.move("r{rng.below(added)}", rng.below(node_count)) }
    if rng.chance(0.2) { lab.search("r{rng.below(added)}") }
    lab.deliver_at_random(rng.below(12), edit rng)
    if rng.chance(0.05) { lab.settle() }
  }

  lab.deliver_at_random(100_000, edit rng)
  lab.settle()
}

// Random catalogs seldom split a group on a node that's over capacity, so this one starts there.
test "an overfull node keeps the rules when many links are withdrawn at once" (seed: u64) {
  var rng = random.new(seed)
  count = rng.between(4, 12)
  var lab = Lab(List.filled_by(rng.between(2, 4), _ => rng.between(1, count - 1)))
  works = List.filled_by(count, _ => "w{rng.below(count)}")
  for record, work in works {
    lab.add(0, "r{record} x {work}")
    lab.settle()
  }

  for _ in 0..count {
    record = rng.below(count)
    lab.correct("r{record} {rng.choice([works[record], "", "x", "y"]) else ""}")
    lab.deliver_at_random(rng.below(4), edit rng)
  }

  lab.deliver_at_random(100_000, edit rng)
  lab.settle()
}
