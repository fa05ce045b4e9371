// Gives a machine the delivery that the nodes' rules count on: once, and in each sender's order.
import ./channel { Inbox, Outbox }
import ./messages { Message }
import ./placement { NodeId }

part delivery

// How many unconfirmed messages may be on their way to one peer.
const window = 16

pub data Packet { from: NodeId, to: NodeId, body: Body }

pub type Body = numbered(Size, Message) | confirmation(count: Size)

data Peer { outbox: Outbox<Message>, inbox: Inbox<Message> }

// Its methods put the packets to transmit on `wire`.
pub type Transport {
  pub readonly address: NodeId,
  peers: Map<NodeId, Peer> = Map(),
  unconfirmed: Set<NodeId> = Set(),  // the peers whose outboxes aren't empty
}
  // A peer is only left out of the resends once it has confirmed everything.
  claim every peer: NodeId {
    @unconfirmed.has(peer) == (@confirmed_by(peer) < @sent_to(peer).size)
  }

pub fn Transport.new(address: NodeId) -> Transport {
  claim result.address == address
  claim every peer: NodeId {
    result.sent_to(peer).size == 0
      and result.received_from(peer).size == 0
      and result.confirmed_by(peer) == 0
  }

  claim every peer: NodeId {
    every number: Size { result.known(peer, number) is none }
  }

  Transport { address }
}

pub fn Transport.send(edit self, to: NodeId, take message: Message, edit wire: List<Packet>) {
  claim every peer: NodeId {
    @sent_to(peer) == (old self).sent_to(peer) + if peer == to { [message] } else { [] }
  }

  claim @has_received_nothing_since(old self) and @has_only_transmitted(old wire, wire)

  @meet(to)
  edit outbox = @peers[to].outbox
  start = window_end(outbox)
  outbox.add(message)
  @unconfirmed.add(to)
  @transmit(to, start, edit wire)
}

// Returns the messages that are now due. The caller has to save their effects before it transmits.
pub fn Transport.receive(edit self, packet: Packet, edit wire: List<Packet>) -> List<Message> {
  claim @has_sent_nothing_since(old self)
  claim if packet.to == @address { @has_only_transmitted(old wire, wire) }

  // It hands over the next messages in the sender's order, and makes none up.
  claim every peer: NodeId {
    @received_from(peer)
      == (old self).received_from(peer) + if peer == packet.from { result } else { [] }
  }

  claim every peer: NodeId {
    every number: Size {
      if @known(peer, number) is some(message) {
        (old self).known(peer, number) == message
          or (peer == packet.from and packet.body == :numbered(number, message))
      }
    }
  }

  // It doesn't hold back the message that's due, and discards only what the peer confirms.
  claim if packet.body is :numbered(number, message)
      and number == (old self).received_from(packet.from).size {
    result.first() == message
  }

  claim every peer: NodeId {
    @confirmed_by(peer)
      == if peer == packet.from and packet.body is :confirmation(count) {
        max((old self).confirmed_by(peer), count)
      } else {
        (old self).confirmed_by(peer)
      }
  }

  @meet(packet.from)
  var due = List<Message>()
  match packet.body {
    :numbered(number, message) => {
      edit inbox = @peers[packet.from].inbox
      inbox.accept(number, message)
      due = inbox.take_due()

      // A repeat is confirmed too, since the first confirmation may have been lost.
      if number < inbox.delivered {
        wire.push(Packet { from: packet.to, to: packet.from, body: :confirmation(inbox.delivered) })
      }
    }
    :confirmation(count) => {
      edit outbox = @peers[packet.from].outbox
      start = window_end(outbox)
      outbox.confirm(count)
      if outbox.confirmed == outbox.end() { @unconfirmed.swap_remove(packet.from) }
      @transmit(packet.from, start, edit wire)
    }
  }

  due
}

pub fn Transport.has_unconfirmed(self) -> Bool { not @unconfirmed.is_empty() }

pub fn Transport.has_unconfirmed_for(self, peer: NodeId) -> Bool { @unconfirmed.has(peer) }

pub fn Transport.resend(self, to: NodeId, edit wire: List<Packet>) {
  claim @has_only_transmitted(old wire, wire)

  @transmit(to, @peers[to].outbox.confirmed, edit wire)
}

pub fn Transport.lose_memory(edit self) {
  claim @has_sent_nothing_since(old self) and @has_received_nothing_since(old self)

  for _, edit peer in @peers { peer.inbox.lose_memory() }
}

// The saved messages that `receiver` hasn't acted on yet. Only an observer of both ends can tell.
pub fn Transport.undelivered(self, receiver: Transport) -> List<Message> {
  claim if is_in_step(self, receiver) { result == @pending_for(receiver) }

  peer = @peers.get(receiver.address) else return []
  delivered = receiver.peers.get(@address)?.inbox.delivered else 0
  List.filled_by(peer.outbox.end() - delivered, at => peer.outbox.message(delivered + at))
}

fn Transport.meet(edit self, peer: NodeId) {
  claim @has_sent_nothing_since(old self)
    and @has_received_nothing_since(old self)
    and @peers.has(peer)

  if not @peers.has(peer) { @peers[peer] = Peer { outbox: Outbox(), inbox: Inbox() } }
}

// Transmits the messages from number `start` to the end of the window.
fn Transport.transmit(self, to: NodeId, start: Size, edit wire: List<Packet>) {
  claim @has_only_transmitted(old wire, wire)

  outbox = @peers[to].outbox
  for number in start..window_end(outbox) {
    wire.push(Packet { from: @address, to, body: :numbered(number, outbox.message(number)) })
  }
}

fn window_end(outbox: Outbox<Message>) -> Size { min(outbox.end(), outbox.confirmed + window) }
