// Tests of a node as a whole. Each rule's own tests are beside its file.
import random
import ./lab { Lab }

test "a node isn't idle while it has a lock, a postponed request, an offer or a reservation" {
  var node = Node(0, 2, 9)
  expect node.is_idle()
  match each(0..4) {
    0 => node.locked[1] = :gathering
    1 => node.postponed[1] = Deque.of([("a", Request.search(2, 0))])
    2 => node.offer = each(Offer.pending, :outdated)
    else => {
      node.awaited[1] = 2
      node.reserved = 2
    }
  }

  expect not node.is_idle()
}

// The lab checks the rules after each delivery, and compares the settled groups with the model's.
test "random catalogs keep the rules in random orders" (
  seed: u64,
  is_resized: Bool,
  is_drained: Bool,
  is_moved: Bool,
) {
  var rng = random.new(seed)
  node_count = rng.between(1, 5)
  identifier_count = rng.between(2, 14)
  var lab = Lab(List.filled_by(node_count, _ => rng.below(14))), added = 0
  var in_service = List.filled_by(node_count, id => NodeId(id))
  for _ in 0..40 {
    identifiers = List.filled_by(rng.below(4), _ => "i{rng.below(identifier_count)}").join(" ")
    if added == 0 or rng.chance(0.4) {
      lab.add(rng.below(node_count), "r{added} {identifiers}")
      added += 1
    } else {
      lab.correct("r{rng.below(added)} {identifiers}")
    }

    at = rng.below(in_service.size)
    if is_resized and rng.chance(0.2) { lab.resize(in_service[at], rng.below(14)) }
    if is_drained and in_service.size > 1 and rng.chance(0.08) { lab.drain(in_service.remove(at)) }
    if is_moved and rng.chance(0.4) { lab.move("r{rng.below(added)}", rng.below(node_count)) }
    if rng.chance(0.2) { lab.search("r{rng.below(added)}") }
    lab.deliver_at_random(rng.below(12), edit rng)
    if rng.chance(0.05) { lab.settle() }
  }

  lab.deliver_at_random(100_000, edit rng)
  lab.settle()
}

// Random catalogs seldom split a group on a node that's over capacity, so this one starts there.
test "an overfull node keeps the rules when many links are withdrawn at once" (seed: u64) {
  var rng = random.new(seed)
  count = rng.between(4, 12)
  var lab = Lab(List.filled_by(rng.between(2, 4), _ => rng.between(1, count - 1)))
  works = List.filled_by(count, _ => "w{rng.below(count)}")
  for record, work in works {
    lab.add(0, "r{record} x {work}")
    lab.settle()
  }

  for _ in 0..count {
    record = rng.below(count)
    lab.correct("r{record} {rng.choice([works[record], "", "x", "y"]) else ""}")
    lab.deliver_at_random(rng.below(4), edit rng)
  }

  lab.deliver_at_random(100_000, edit rng)
  lab.settle()
}
