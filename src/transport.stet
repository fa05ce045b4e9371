// Gives a machine the delivery that the nodes' rules count on: once, and in each sender's order.
import ./channel { Inbox, Outbox }
import ./messages { Message }
import ./placement { NodeId }

// How many unconfirmed messages may be on their way to one peer.
const window = 16

pub data Packet { from: NodeId, to: NodeId, body: Body }

pub type Body = numbered(Size, Message) | confirmation(count: Size)

data Peer { outbox: Outbox<Message>, inbox: Inbox<Message> }

// Its methods put the packets to transmit on `wire`.
pub type Transport {
  address: NodeId,
  peers: Map<NodeId, Peer> = Map(),
  unconfirmed: Set<NodeId> = Set(),  // the peers whose outboxes aren't empty
}

pub fn Transport.new(address: NodeId) -> Transport { Transport { address } }

pub fn Transport.send(edit self, to: NodeId, take message: Message, edit wire: List<Packet>) {
  @meet(to)
  edit outbox = @peers[to].outbox
  start = window_end(outbox)
  outbox.add(message)
  @unconfirmed.add(to)
  @transmit(to, start, edit wire)
}

// Returns the messages that are now due. The caller has to save their effects before it transmits.
pub fn Transport.receive(edit self, packet: Packet, edit wire: List<Packet>) -> List<Message> {
  @meet(packet.from)
  var due = List<Message>()
  match packet.body {
    :numbered(number, message) => {
      edit inbox = @peers[packet.from].inbox
      inbox.accept(number, message)
      while inbox.next() is some(next) { due.push(next) }

      // A repeat is confirmed too, since the first confirmation may have been lost.
      if number < inbox.delivered {
        wire.push(Packet { from: packet.to, to: packet.from, body: :confirmation(inbox.delivered) })
      }
    }
    :confirmation(count) => {
      edit outbox = @peers[packet.from].outbox
      start = window_end(outbox)
      outbox.confirm(count)
      if outbox.confirmed == outbox.end() { @unconfirmed.swap_remove(packet.from) }
      @transmit(packet.from, start, edit wire)
    }
  }

  due
}

pub fn Transport.has_unconfirmed(self) -> Bool { not @unconfirmed.is_empty() }

pub fn Transport.resend(self, edit wire: List<Packet>) {
  for to in @unconfirmed { @transmit(to, @peers[to].outbox.confirmed, edit wire) }
}

pub fn Transport.lose_memory(edit self) {
  for _, edit peer in @peers { peer.inbox.lose_memory() }
}

// The saved messages that `receiver` hasn't acted on yet. Only an observer of both ends can tell.
pub fn Transport.undelivered(self, receiver: Transport) -> List<Message> {
  peer = @peers.get(receiver.address) else return []
  delivered = receiver.peers.get(@address)?.inbox.delivered else 0
  List.filled_by(peer.outbox.end() - delivered, at => peer.outbox.message(delivered + at))
}

fn Transport.meet(edit self, peer: NodeId) {
  if not @peers.has(peer) { @peers[peer] = Peer { outbox: Outbox(), inbox: Inbox() } }
}

// Transmits the messages from number `start` to the end of the window.
fn Transport.transmit(self, to: NodeId, start: Size, edit wire: List<Packet>) {
  outbox = @peers[to].outbox
  for number in start..window_end(outbox) {
    wire.push(Packet { from: @address, to, body: :numbered(number, outbox.message(number)) })
  }
}

fn window_end(outbox: Outbox<Message>) -> Size { min(outbox.end(), outbox.confirmed + window) }
