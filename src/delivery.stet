// What it means for one transport to hand over just what another was given.
part of transport

// All the messages that it has been given for this peer, in order.
pub spec fn Transport.sent_to(self, peer: NodeId) -> [Message] {
  if @peers.get(peer) is some(ends) { ends.outbox.history } else { [] }
}

// How many of those it no longer keeps.
pub spec fn Transport.confirmed_by(self, peer: NodeId) -> Int {
  if @peers.get(peer) is some(ends) { ends.outbox.confirmed } else { 0 }
}

// All the messages from this peer that it has handed over, in order.
pub spec fn Transport.received_from(self, peer: NodeId) -> [Message] {
  if @peers.get(peer) is some(ends) { ends.inbox.history } else { [] }
}

pub spec fn Transport.known(self, peer: NodeId, number: Int) -> Message? {
  if @peers.get(peer) is some(ends) { ends.inbox.known(number) } else { none }
}

// The packet tells the truth about what its sender has sent or received. That stays so however
// long the network keeps it, and however often it's repeated.
pub spec fn Packet.is_from(self, sender: Transport) -> Bool {
  @from == sender.address and match @body {
    :numbered(number, message) => sender.sent_to(@to).get(number) == message
    :confirmation(count) => count <= sender.received_from(@to).size
  }
}

pub spec fn Transport.has_only_transmitted(self, before: [Packet], wire: [Packet]) -> Bool {
  every packet in wire { before.has(packet) or packet.is_from(self) }
}

pub spec fn Transport.has_sent_nothing_since(self, before: Transport) -> Bool {
  every peer: NodeId { @sent_to(peer) == before.sent_to(peer) }
}

pub spec fn Transport.has_received_nothing_since(self, before: Transport) -> Bool {
  every peer: NodeId {
    @received_from(peer) == before.received_from(peer)
      and @confirmed_by(peer) == before.confirmed_by(peer)
      and every number: Size {
        @known(peer, number) is none or @known(peer, number) == before.known(peer, number)
      }
  }
}

// The receiver has nothing that wasn't sent, and the sender still keeps all that hasn't been
// handed over.
pub spec fn is_in_step(sender: Transport, receiver: Transport) -> Bool {
  sender.confirmed_by(receiver.address) <= receiver.received_from(sender.address).size
    and every number: Size {
      if receiver.known(sender.address, number) is some(message) {
        sender.sent_to(receiver.address).get(number) == message
      }
    }
}

// So each message is handed over at most once, unchanged and in order, and none is skipped.
pub proof fn hands_over_what_was_sent(sender: Transport, receiver: Transport) {
  require is_in_step(sender, receiver)

  spec sent = sender.sent_to(receiver.address)
  spec received = receiver.received_from(sender.address)
  claim received.size <= sent.size and received == sent[..received.size]
  claim sender.has_unconfirmed() or received == sent

  prove every number in 0..received.size {
    receiver.known(sender.address, number) == received[number]
  }
}

// The messages for `receiver` that it hasn't handed over yet.
pub spec fn Transport.pending_for(self, receiver: Transport) -> [Message] {
  sent = @sent_to(receiver.address)
  sent[min(receiver.received_from(@address).size, sent.size)..]
}
