// An index node's state, and the dispatch of each message to its rule. The rules are in the parts.
//
// A node takes one message at a time, and answers with the messages to send. It counts on those
// from each sender arriving once and in order, but on no order between senders.
import ./events { Event }
import ./messages { Destination, Envelope, Found, LatestMove, Message, Proposal, Request, Sighting }
import ./placement { GroupId, Merger, NodeId, Round, Side }
import ./records { Identifier, Record, RecordId, copies_of, successors_of }
import ./registry { Holders, Introduction, Notice, registrar_of }
import ./shelf { Shelf }

part admission, conservation, corrections, links, locks, mergers, moves, room, searches, shipping

pub type Node {
  id: NodeId,
  node_count: Size,
  pub readonly capacity: Size,
  pub readonly is_drained: Bool = false,
  pub readonly shelf: Shelf,

  // Where each record went when it last left. What's forwarded arrives after the record does.
  forwarding: Map<RecordId, NodeId> = Map(),

  // As a registrar: who holds each identifier, and a node where each of those records has been.
  holders: Map<Identifier, Holders> = Map(),
  sightings: Map<RecordId, NodeId> = Map(),

  // The record that most recently brought each identifier here, though it may have left since.
  last_holders: Map<Identifier, RecordId> = Map(),

  // The groups that are in a merger or a move, and the requests that wait for each of them.
  locked: Map<GroupId, Lock> = Map(),
  postponed: Map<GroupId, Deque<(RecordId, Request)>> = Map(),

  // The highest number of a move that each record is known to have taken up, if that's above 0.
  latest_moves: Map<RecordId, Size> = Map(),

  // How many records are on their way to each group here, and in all.
  awaited: Map<GroupId, Size> = Map(),
  reserved: Size = 0,

  // What has become of its latest try at handing a group over.
  offer: Offer = :idle,

  // The nodes whose groups it has refused, and how much room each of them needs.
  wanted: Map<NodeId, Size> = Map(),
}
  claim @reserved == @awaited.values().sum()
  claim not @is_drained or @capacity == 0

  // A proposal only ever waits for a group that's later than its own in the fixed order.
  claim every group: GroupId {
    if @postponed.get(group) is some(queue) {
      every entry in queue.items() { may_wait(entry.1, @id, group) }
    }
  }

  // No request is left waiting for a group that has been unlocked.
  claim every method {
    every group: GroupId {
      if @has_stranded(group) { (old self).has_stranded(group) }
    }
  }

  // Once a move has been overtaken, it stays so.
  claim every method {
    every id: RecordId { @latest_move(id) >= (old self).latest_move(id) }
  }

// What a node does in answer to one message.
pub data Step { sends: List<Envelope> = [], events: List<Event> = [] }

// A step in progress. A node handles its messages to itself within the step.
data Work { step: Step = Step {}, local: Deque<Message> = Deque() }

fn Work.note(edit self, take event: Event) { @step.events.push(event) }

pub fn Node.new(id: NodeId, node_count: Size, capacity: Size) -> Node {
  claim result.is_idle() and result.shelf.record_count() == 0

  Node { id, node_count, capacity, shelf: Shelf() }
}

pub fn Node.receive(edit self, take message: Message) -> Step {
  claim conserves(old @shelf, message.cargo(), @shelf, result.cargo())

  // Whatever made room appear, no node that it would suit is left waiting to hear of it.
  claim if (old self).wants_no_free_room() { @wants_no_free_room() }

  var work = Work {}
  spec came = message.cargo()
  work.local.push_back(message)
  while work.local.pop_front() is some(next) {
    invariant conserves(old @shelf, came, @shelf, work.cargo())

    // Room is announced after each message that frees some, and not just at the end of the step.
    invariant if (old self).wants_no_free_room() { @wants_no_free_room() }

    room = @room()
    @handle(next, edit work)

    // Stating this here keeps the proof quick, since the rest of the step moves no record.
    prove conserves(old @shelf, came, @shelf, work.cargo())
    if @room() > room { @announce_room(edit work) }

    // The node's own mergers come first, since they change which group is next to leave.
    if work.local.is_empty() { @make_room(edit work) }
  }

  work.step
}

fn Node.handle(edit self, message: Message, edit work: Work) {
  claim conserves(old @shelf, message.cargo() + (old work).cargo(), @shelf, work.cargo())

  // Apart from a resize, a node only goes over its capacity, or further over it, for records that
  // every node has refused.
  claim @capacity == match message {
    :resize(capacity) => capacity
    :drain => 0
    else => old @capacity
  }

  claim @load() <= max((old self).load(), @capacity) or message.is_last_resort()

  // Draining is for good, and a drained node takes on no records, even as a last resort.
  claim @is_drained == (old @is_drained or message is :drain)
  claim if @is_drained { @load() <= (old self).load() }

  // It only keeps a node waiting for room that it lacks, and forgets none.
  claim every node, _ in old @wanted { @wanted.has(node) }
  claim every node, size in @wanted {
    (old @wanted).get(node) == size or @is_drained or @load() + size > @capacity
  }

  match message {
    :admit(record, round) => @admit(record, round, edit work)
    :about(id, request) => @route(id, request, edit work)
    :notify(notice, home) => @register(notice, home, edit work)
    :find_host(merger, round) => @consider_hosting(merger, round, edit work)
    :find_home(side, round) => if side.node == @id {
      @take_back_offer(side, round, edit work)
    } else {
      @consider_adopting(side, round, edit work)
    }
    :invite(side, destination) => @answer_invitation(side, destination, edit work)
    :decline(into, size) => @stop_awaiting(into, size, edit work)
    :has_room => @forget_refusals()
    :take_in(id, side) => @consider_move(id, side, edit work)
    :fetch(group, destination) => @ship(group, destination, edit work)
    :parcel(into, records, moves) => @unpack(into, records, moves, edit work)
    :release(group) => @unlock(group, edit work)
    :resize(capacity) => @resize(capacity, edit work)
    :drain => @drain(edit work)
    :found(_) => panic("only the desk searches")
  }
}

// Answers a request about a record, or sends it on, or keeps it until the group is unlocked.
fn Node.route(edit self, id: RecordId, request: Request, edit work: Work) {
  claim @keeps_its_records(work, old self, old work)

  // A correction is never dropped. It follows its record, or waits for its group, or takes effect.
  claim if request is :correct(record) {
    match (old @shelf).group_of(id) {
      none => @has_forwarded(work, old work, id, request)
      some(group) if (old @locked).has(group) => @has_postponed(old self, group, id, request)
      some(group) => @has_applied(old self, record) and @has_regrouped(old self, record, group)
    }
  }

  // Nor is a move, unless a later one has overtaken it or its record is already where it's wanted.
  claim if request is :move(to, number) {
    @has_answered_move(work, old self, old work, id, to, number)
  }

  // No request is answered inside another, so the stack doesn't grow with the number that wait.
  claim Node.route never called

  match request {
    :move(to, number) => @answer_move(id, to, number, edit work)
    :search(reply_to, position) => {
      group = @shelf.group_of(id) else return @forward(id, request, edit work)
      @answer_search(id, group, reply_to, position, edit work)
    }
    :propose(proposal) => {
      group = @shelf.group_of(id) else return @forward(id, request, edit work)
      @answer_proposal(id, group, proposal, edit work)
    }
    :correct(record) => {
      group = @shelf.group_of(id) else return @forward(id, request, edit work)
      if @locked.has(group) { return @postpone(group, id, request) }
      @correct(record, group, edit work)
    }
    :link(identifier, other) => {
      group = @shelf.group_of(id) else return @forward(id, request, edit work)
      if @locked.has(group) { return @postpone(group, id, request) }
      @follow_link(id, group, identifier, other, edit work)
    }
  }
}

// Sends a request after a record that has left this node.
fn Node.forward(self, id: RecordId, request: Request, edit work: Work) {
  @send(@forwarding[id], :about(id, request), edit work)
}

spec fn Node.has_forwarded(
  self,
  work: Work,
  work_before: Work,
  id: RecordId,
  request: Request,
) -> Bool {
  @forwarding.get(id) is some(to)
    and work.has_sent(work_before, @id, [Envelope { to, message: :about(id, request) }])
}

fn Node.send(self, to: NodeId, take message: Message, edit work: Work) {
  claim work.has_sent(old work, @id, [Envelope { to, message }])
  claim if message.cargo().size == 0 { work.cargo() == (old work).cargo() }
  claim conserves(@shelf, message.cargo() + (old work).cargo(), @shelf, work.cargo())

  if to == @id {
    work.local.push_back(message)
  } else {
    work.step.sends.push(Envelope { to, message })
  }
}

// Since `before`, the node at `from` has sent just these messages.
spec fn Work.has_sent(self, before: Work, from: NodeId, mail: [Envelope]) -> Bool {
  @step.sends == before.step.sends + mail.filter(sent => sent.to != from)
    and @local.items()
      == before.local.items() + mail.filter(sent => sent.to == from).map(sent => sent.message)
}

// The records that the node holds, and those that it has sent for.
spec fn Node.load(self) -> Int { @shelf.record_count() + @awaited.values().sum() }

spec fn Node.must_accept(self, incoming: Int, round: Round) -> Bool {
  not @is_drained and (@load() + incoming <= @capacity or round.refusals == round.node_count)
}

// This is negative if the node is over capacity.
fn Node.room(self) -> Int {
  claim result == @capacity - @load()

  @capacity - @shelf.record_count() - @reserved
}

fn Node.side(self, group: GroupId) -> Side {
  Side { node: @id, group, size: @shelf.size_of(group) }
}

// True if the node isn't in the middle of anything.
pub fn Node.is_idle(self) -> Bool {
  @locked.is_empty()
    and @postponed.is_empty()
    and @awaited.is_empty()
    and @reserved == 0
    and not @offer.is_under_way()
}
