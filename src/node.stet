// The rules that each index node follows.
//
// A node takes one message at a time, and answers with the messages to send. It counts on those
// from each sender arriving once and in order, but on no order between senders.
import ./messages { Envelope, Message, Request }
import ./placement { NodeId, Round }
import ./records { Record, RecordId }
import ./shelf { Shelf }

pub type Node {
  id: NodeId,
  pub readonly capacity: Size,
  pub readonly shelf: Shelf,

  // Where each record went when it last left. What's forwarded arrives after the record does.
  forwarding: Map<RecordId, NodeId> = Map(),
}

// What a node does in answer to one message.
pub data Step { sends: List<Envelope> = [] }

// A step in progress. A node handles its messages to itself within the step.
data Work { step: Step = Step {}, local: Deque<Message> = Deque() }

pub fn Node.new(id: NodeId, capacity: Size) -> Node { Node { id, capacity, shelf: Shelf() } }

pub fn Node.receive(edit self, take message: Message) -> Step {
  var work = Work {}
  work.local.push_back(message)
  while work.local.pop_front() is some(next) { @handle(next, edit work) }
  work.step
}

fn Node.handle(edit self, message: Message, edit work: Work) {
  match message {
    :admit(record, round) => @admit(record, round, edit work)
    :about(id, request) => @route(id, request, edit work)
  }
}

fn Node.send(self, to: NodeId, take message: Message, edit work: Work) {
  if to == @id {
    work.local.push_back(message)
  } else {
    work.step.sends.push(Envelope { to, message })
  }
}

// This is negative if the node is over capacity.
fn Node.room(self) -> Int { @capacity - @shelf.record_count() }

fn Node.admit(edit self, record: Record, round: Round, edit work: Work) {
  if round.answer(@room(), incoming: 1) is :pass_on(next) {
    @forwarding[record.id] = next.host()
    @send(next.host(), :admit(record, next), edit work)
    return
  }

  group = @shelf.new_group()
  @shelf.add(group, record)
}

fn Node.route(edit self, id: RecordId, request: Request, edit work: Work) {
  if @shelf.group_of(id) is none {
    @send(@forwarding[id], :about(id, request), edit work)
    return
  }

  match request {
    :correct(record) => @correct(record)
  }
}

fn Node.correct(edit self, record: Record) {
  // A correction that had to chase the record may have been overtaken by a later one.
  _ = @shelf.revise(record)
}
