// Simulates the nodes, the catalogers' desk and the network between them. A seed fixes the run.
import random
import ./events { Event }
import ./messages { Envelope, Found, Message }
import ./node { Node, Step, conserves }
import ./placement { NodeId, Round }
import ./records { Record, RecordId, copies_of }
import ./scenario { Action, NodeSpec }
import ./transport { Packet, Transport, hands_over_what_was_sent, is_in_step }

part census, proofs/census

const longest_outage = 3  // of a random crash, in round trips

pub type Percent = Int where 0 <= it <= 100

// Nothing could settle if every packet were lost.
pub type LossPercent = Int where 0 <= it <= 99

pub type Delay = u32 where it >= 1

pub data Faults {
  loss: LossPercent = 0,
  repeats: Percent = 0,
  max_delay: Delay = 1,
  crashes: Percent = 0,  // the chance each time that a node has acted on a packet
}

pub data Totals {
  trips: Map<RecordId, Int> = Map(),  // for each record that has moved between nodes
  parcels: Int = 0,
  packets: Int = 0,
  lost: Int = 0,
  repeated: Int = 0,
  reordered: Int = 0,
  crashes: Int = 0,
}

type Happening = arrival(Packet) | resend_timer(from: NodeId, to: NodeId)

data Scheduled { time: Int, serial: Int, happening: Happening }

fn is_sooner(a: Scheduled, b: Scheduled) -> Bool { (a.time, a.serial) < (b.time, b.serial) }

data Machine { transport: Transport, down_until: Int = 0 }

pub type Cluster {
  pub readonly nodes: List<Node>,
  machines: List<Machine>,  // one for each node, and then the desk
  faults: Faults,
  rng: random.Rng,
  pub readonly now: Int = 0,
  agenda: Heap<Scheduled> = Heap(),
  scheduled_count: Int = 0,
  timers: Set<(NodeId, NodeId)> = Set(),  // the channels that have a resend on the agenda
  newest_arrived: Map<(NodeId, NodeId), Int> = Map(),  // by serial, to notice reordering
  pub readonly totals: Totals = Totals {},
  pub readonly answers: List<Found> = [],         // in the searches' order, once `run` returns
  pub readonly news: List<(NodeId, Event)> = [],  // what has happened since `watch` was last called
}
  claim @machines.size == @nodes.size + 1
  claim every address, machine in @machines { machine.transport.address == address }

  // Whatever the network does, each machine is handed just what was sent to it, once and in order.
  claim every sender in @machines {
    every receiver in @machines { is_in_step(sender.transport, receiver.transport) }
  }
  claim every next in @agenda.items() { is_possible(next.happening, @machines) }

// The network may lose, repeat or delay a packet, but doesn't make one up.
spec fn is_possible(happening: Happening, machines: [Machine]) -> Bool {
  if happening is :arrival(packet) { was_sent(packet, machines) } else { true }
}

spec fn Cluster.has_sent(self, wire: [Packet]) -> Bool {
  every packet in wire { was_sent(packet, @machines) }
}

spec fn was_sent(packet: Packet, machines: [Machine]) -> Bool {
  packet.from < machines.size and packet.is_from(machines[packet.from].transport)
}

pub fn Cluster.new(specs: [NodeSpec], faults: Faults, seed: Int) -> Cluster {
  claim every id: RecordId { result.copies(id) == 0 }

  Cluster {
    nodes: List.filled_by(specs.size, id => Node(id, specs.size, specs[id].capacity)),
    machines: List.filled_by(specs.size + 1, id => Machine { transport: Transport(id) }),
    faults,
    rng: random.new(seed),
  }
}

// Plays the actions and lets the work settle. It calls `watch` after each thing that happens.
pub fn Cluster.run<E>(edit self, actions: [Action], watch: fn(Cluster) fails E) {
  // No record is lost or repeated. Each step below claims so too, so it holds at every moment.
  claim if succeeds {
    every id: RecordId {
      @copies(id) == (old self).copies(id) + times_added(actions, id)
    }
  }

  for at, action in actions {
    invariant every id: RecordId {
      @copies(id) == (old self).copies(id) + times_added(actions[..at], id)
    }

    match action {
      :add(record, via) => @submit(via, :admit(record, Round.starting_at(via, @nodes.size)))
      :correct(record, via) => @submit(via, :about(record.id, :correct(record)))
      :search(id, via) => @submit(via, :about(id, :search(@desk(), at)))
      :move(id, via, to, number) => @submit(via, :about(id, :move(to, number)))
      :resize(node, capacity) => @submit(node, :resize(capacity))
      :drain(node) => @submit(node, :drain)
      :crash(node, ticks) => {
        @crash(node, ticks)
        @show(watch)
      }
      :wait(ticks) => @advance(until: @now + ticks, watch)
      :settle => @advance(until: none, watch)
    }
  }

  @advance(until: none, watch)
  @answers.sort_by_int(found => found.position)
}

pub fn Cluster.groups(self) -> List<List<Record>> {
  @nodes.flat_map(node => node.shelf.groups().map(group => node.shelf.records_in(group)))
}

// True if no node is in the middle of anything, and every message has been confirmed.
pub fn Cluster.is_idle(self) -> Bool {
  claim if result {
    every id: RecordId { @copies(id) == @shelved(id) }
  }

  proof if @machines.all(machine => not machine.transport.has_unconfirmed()) {
    nothing_is_in_transit(@machines)
  }

  @nodes.all(node => node.is_idle())
    and @machines.all(machine => not machine.transport.has_unconfirmed())
}

fn Cluster.desk(self) -> NodeId { @nodes.size }

fn Cluster.submit(edit self, to: NodeId, take message: Message) {
  claim @has_gained(old self, [message])

  var wire = List<Packet>()
  @post(@desk(), to, message, edit wire)
  @transmit(wire)
}

fn Cluster.post(
  edit self,
  from: NodeId,
  to: NodeId,
  take message: Message,
  edit wire: List<Packet>,
) {
  require to < @machines.size
  proved require @has_sent(wire)

  claim @has_gained(old self, [message]) and @has_sent(wire)

  spec posted = message
  @machines[from].transport.send(to, message, edit wire)
  proof {
    hands_over_what_was_sent((old @machines)[from].transport, (old @machines)[to].transport)
    prove pending(@machines, from, to) == pending(old @machines, from, to) + [posted]
    one_channel_changes(old @machines, @machines, from, to)
  }

  if @timers.add((from, to)) { @set_timer(from, to) }
}

// Returns the messages that the packet makes due. The caller has to deliver them.
fn Cluster.collect(edit self, packet: Packet, edit wire: List<Packet>) -> List<Message> {
  proved require was_sent(packet, @machines) and @has_sent(wire)

  claim (old self).has_gained(self, result) and @has_sent(wire)

  due = @machines[packet.to].transport.receive(packet, edit wire)
  proof {
    spec (from, to) = (packet.from, packet.to)
    prove is_in_step(@machines[from].transport, @machines[to].transport)
    hands_over_what_was_sent(@machines[from].transport, @machines[to].transport)
    prove pending(old @machines, from, to) == due + pending(@machines, from, to)
    one_channel_changes(old @machines, @machines, from, to)
  }

  due
}

fn Cluster.advance<E>(edit self, until: Int?, watch: fn(Cluster) fails E) {
  claim @has_same_copies(old self)

  while @pop_due(until) is some(next) {
    // The count is right at every moment that `watch` sees, and not just at the end.
    invariant @has_same_copies(old self)

    @now = next.time
    match next.happening {
      :arrival(packet) => @arrive(packet, next.serial)
      :resend_timer(from, to) => @resend(from, to)
    }

    @show(watch)
  }

  if until is some(time) { @now = time }
}

fn Cluster.show<E>(edit self, watch: fn(Cluster) fails E) {
  watch(self)
  @news.clear()
}

fn Cluster.pop_due(edit self, until: Int?) -> Scheduled? {
  claim if result is some(next) { is_possible(next.happening, @machines) }

  if until is some(time) and (try @agenda.peek()).time > time { return none }
  @agenda.pop(is_sooner)
}

fn Cluster.arrive(edit self, packet: Packet, serial: Int) {
  proved require was_sent(packet, @machines)

  claim @has_same_copies(old self)

  if @is_down(packet.to) { return }

  edit newest = @newest_arrived.get_or_insert((packet.from, packet.to), serial)
  if serial < newest { @totals.reordered += 1 } else { newest = serial }

  var wire = List<Packet>()
  due = @collect(packet, edit wire)
  spec messages = due
  has_acted = not due.is_empty()
  for at, message in take due {
    invariant (old self).has_gained(self, messages[at..]) and @has_sent(wire)

    @deliver(packet.to, message, edit wire)
  }

  // A crash before a step is saved is like a lost packet. So crash at the awkward moment, when the
  // step has been saved and only some of its packets have left.
  if packet.to != @desk() and has_acted and @happens(@faults.crashes) {
    @rng.shuffle(edit wire)
    wire.truncate(@rng.between(0, wire.size))
    outage = @rng.between(1, longest_outage * @longest_round_trip())
    @crash(packet.to, outage)
  }

  @transmit(wire)
}

fn Cluster.crash(edit self, node: NodeId, ticks: Int) {
  claim @has_same_copies(old self)
  claim every packet: Packet {
    was_sent(packet, @machines) == was_sent(packet, old @machines)
  }

  @totals.crashes += 1
  @news.push((node, :crashed(ticks)))
  edit machine = @machines[node]
  machine.transport.lose_memory()
  machine.down_until = max(machine.down_until, @now + ticks)
  proof no_channel_changes(old @machines, @machines)
}

fn Cluster.is_down(self, address: NodeId) -> Bool { @now < @machines[address].down_until }

fn Cluster.deliver(edit self, to: NodeId, take message: Message, edit wire: List<Packet>) {
  proved require @has_sent(wire)

  claim @has_gained(old self, [message]) and @has_sent(wire)

  if message is :found(answer) {
    @answers.push(answer)
    return
  }

  if message is :parcel(_, records, _) {
    @totals.parcels += 1
    for record in records { @totals.trips.increment(record.id) }
  }

  spec delivered = message
  step = @nodes[to].receive(message)
  for event in step.events { @news.push((to, event)) }
  spec stepped = self
  proof step_is_counted(old @nodes, @nodes, to, delivered, step)
  spec sends = step.sends
  for at, sent in take step.sends {
    invariant @has_gained(stepped, sends[..at].map(each => each.message)) and @has_sent(wire)

    @post(to, sent.to, sent.message, edit wire)
  }
}

fn Cluster.set_timer(edit self, from: NodeId, to: NodeId) {
  @schedule(@now + @longest_round_trip() + 1, :resend_timer(from, to))
}

fn Cluster.resend(edit self, from: NodeId, to: NodeId) {
  claim @has_same_copies(old self)

  if not @machines[from].transport.has_unconfirmed_for(to) {
    @timers.swap_remove((from, to))
    return
  }

  // Nothing can get through while either end is down, so the simulation skips those tries.
  restart = max(@machines[from].down_until, @machines[to].down_until)
  if @now < restart {
    @schedule(restart, :resend_timer(from, to))
    return
  }

  var wire = List<Packet>()
  @machines[from].transport.resend(to, edit wire)
  @transmit(wire)
  @set_timer(from, to)
}

// Exposes packets to the network's faults.
fn Cluster.transmit(edit self, take wire: List<Packet>) {
  proved require @has_sent(wire)

  claim @has_same_copies(old self)

  for packet in take wire {
    @totals.packets += 1
    if @happens(@faults.loss) {
      @totals.lost += 1
      continue
    }

    if @happens(@faults.repeats) {
      @totals.repeated += 1
      @carry(packet)
    }

    @carry(packet)
  }
}

fn Cluster.carry(edit self, take packet: Packet) {
  proved require was_sent(packet, @machines)

  delay = @rng.between(1, @faults.max_delay)
  @schedule(@now + delay, :arrival(packet))
}

fn Cluster.schedule(edit self, time: Int, take happening: Happening) {
  proved require is_possible(happening, @machines)

  @scheduled_count += 1
  @agenda.push(Scheduled { time, serial: @scheduled_count, happening }, is_sooner)
}

fn Cluster.longest_round_trip(self) -> Int { 2 * Int(@faults.max_delay) }

fn Cluster.happens(edit self, chance: Percent) -> Bool { @rng.below(100) < chance }
