import random

test "messages arrive once and in order, despite loss, repeats, reordering and crashes" (
  seed: u64,
) {
  var rng = random.new(seed), ends = [Transport(0), Transport(1)]
  var wire = List<Packet>(), received = List<Message>()
  sent = List.filled_by(rng.below(3 * window), n => Message.release(n))
  for message in sent { ends[0].send(1, message, edit wire) }
  expect wire.size == min(sent.size, window)

  while ends[0].has_unconfirmed() or not wire.is_empty() {
    if wire.is_empty() { ends[0].resend(1, edit wire) }
    packet = wire.swap_remove(rng.below(wire.size))
    if rng.chance(0.2) { continue }
    if rng.chance(0.2) { wire.push(packet) }
    received.append(ends[packet.to].receive(packet, edit wire))
    if rng.chance(0.05) { ends[packet.to].lose_memory() }
  }

  expect received == sent
}

test "a confirmation lets the next messages leave, without waiting for a resend" {
  var sender = Transport(0), wire = List<Packet>()
  for n in 0..window + 3 { sender.send(1, :release(n), edit wire) }
  wire.clear()
  _ = sender.receive(Packet { from: 1, to: 0, body: :confirmation(2) }, edit wire)
  expect wire.map(packet => packet.body)
    == [:numbered(window, :release(window)), :numbered(window + 1, :release(window + 1))]
}
