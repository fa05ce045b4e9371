// How a node that's over capacity hands groups to others, one at a time. A drained node has a
// capacity of 0, so it hands over all of them.
//
// 1. It offers the group that's next to leave, and the nodes are asked in turn for room.
// 2. The first with room sets it aside, and invites the group.
// 3. The group is shipped if it's still the next to leave. Otherwise its node declines.
//
// If they all refuse, the offer comes back to its own node, which decides what happens next.
// A node that refuses says so when it has room after all, and the offer is then made afresh.
// The group isn't locked meanwhile, so an offer never holds up a merger or a correction.
part of node

type Offer =
  | idle
  | pending              // It's going from node to node, or an invitation is on its way back.
  | outdated             // The same, but since it set out, room has appeared or a drain has begun.
  | refused(size: Size)  // No node has room for that many records.

fn Offer.is_under_way(self) -> Bool { self is :pending | :outdated }

fn Node.resize(edit self, capacity: Size, edit work: Work) {
  if @is_drained { panic("a scenario can't resize a drained node") }
  @capacity = capacity
  work.note(:resized(capacity))
}

fn Node.drain(edit self, edit work: Work) {
  @capacity = 0
  @is_drained = true
  work.note(:drained)

  // Groups that have been refused now have a last resort.
  @forget_refusals()
}

// If the next group is in a merger or a move, none leaves yet. That may grow it, or take it away.
fn Node.next_to_leave(edit self) -> Side? {
  claim identical(self, Node { ..old self, shelf: @shelf })
  claim identical(@shelf, (old @shelf).with_lineup_of(@shelf))

  if @shelf.record_count() <= @capacity { return none }
  group = try @shelf.next_to_leave(is_largest_first: @is_drained)
  if @locked.has(group) { none } else { @side(group) }
}

fn Node.make_room(edit self, edit work: Work) {
  claim @keeps_its_records(work, old self, old work)
  claim identical(self, Node { ..old self, shelf: @shelf, offer: @offer, wanted: @wanted })

  // It sends nothing, or else it offers a group that it lacks room for, and is the first to refuse.
  claim (@wanted == old @wanted and work.has_sent(old work, @id, [])) or any side: Side {
    side.node == @id
      and @load() + side.size > @capacity
      and @has_refused(work, old self, old work, side, Round.starting_at(@id, @node_count))
  }

  if @offer.is_under_way() { return }
  side = @next_to_leave() else return
  if @offer is :refused(size) and side.size >= size { return }

  // A round ends where it began, so beginning here brings the offer back if no other node has room.
  // This node is over capacity, so it takes the first turn by refusing its own group.
  @offer = :pending
  @refuse_offer(side, Round.starting_at(@id, @node_count), edit work)
}

// Another node's offer has reached this one.
fn Node.consider_adopting(edit self, side: Side, round: Round, edit work: Work) {
  proved require side.node != @id

  claim @keeps_its_records(work, old self, old work)
  claim if (old self).must_accept(side.size, round) {
    spec here = Destination { node: @id, group: (old @shelf).next_group() }
    @load() == (old self).load() + side.size
      and work.has_sent(old work, @id, [Envelope { to: side.node, message: :invite(side, here) }])
  } else {
    @has_refused(work, old self, old work, side, round)
      and identical(self, Node { ..old self, wanted: @wanted })
  }

  match round.answer(@room(), side.size, @is_drained) {
    :pass_on(_) => @refuse_offer(side, round, edit work)
    :accept => {
      into = @shelf.new_group()
      @reserve(into, side.size)
      @send(side.node, :invite(side, Destination { node: @id, group: into }), edit work)
    }
  }
}

// This node's own offer has come back, since every node has refused it.
fn Node.take_back_offer(edit self, side: Side, round: Round, edit work: Work) {
  require round.is_refused_by_all()

  claim @keeps_its_records(work, old self, old work)
  claim if old @offer == :outdated {
    identical(self, Node { ..old self, offer: :idle })
  } else if @is_drained {
    @has_refused(work, old self, old work, side, round)
      and identical(self, Node { ..old self, wanted: @wanted })
  } else {
    identical(self, Node { ..old self, offer: :refused(side.size) })
  }

  if @offer is :outdated {
    // It's too soon to give up or to use the last resort, so `make_room` will ask everyone again.
    @offer = :idle
  } else if @is_drained {
    // The group can't stay, so the next node in service has to take it.
    @refuse_offer(side, round, edit work)
  } else {
    @offer = :refused(side.size)
  }
}

// Passes the offer on, and remembers to tell its node if room appears.
fn Node.refuse_offer(edit self, side: Side, round: Round, edit work: Work) {
  work.note(:lacked_room(side.size))
  @wanted[side.node] = side.size
  next = round.after_refusal()
  @send(next.host(), :find_home(side, next), edit work)
}

// The group's node is listed as waiting, as are those that were before, and the next node is asked.
spec fn Node.has_refused(
  self,
  work: Work,
  before: Node,
  work_before: Work,
  side: Side,
  round: Round,
) -> Bool {
  next = round.passed_on()
  @wanted.get(side.node) == side.size
    and (every node: NodeId {
      node == side.node or @wanted.get(node) == before.wanted.get(node)
    })
    and work.has_sent(work_before, @id, [
      Envelope { to: next.host(), message: :find_home(side, next) },
    ])
}

fn Node.answer_invitation(edit self, side: Side, to: Destination, edit work: Work) {
  claim conserves(old @shelf, (old work).cargo(), @shelf, work.cargo())

  // A group leaves whole or not at all, and never from a merger or from a node that fits.
  spec may_leave = (old @shelf).record_count() > old @capacity and not (old @locked).has(side.group)
  claim @shelf.has_same_records(old @shelf) or (may_leave and @has_given_up(old self, side.group))

  @offer = :idle
  if @next_to_leave() == side {
    @ship(side.group, to, edit work)
  } else {
    @send(to.node, :decline(to.group, side.size), edit work)
  }
}

// Tells the nodes whose groups it refused, if it has room for them now.
fn Node.announce_room(edit self, edit work: Work) {
  claim @keeps_its_records(work, old self, old work)

  // A node is only forgotten once it has been told, and none that would fit is left waiting.
  claim @wants_no_free_room()
  claim every node, size in old @wanted { @wanted.get(node) == size or work.has_told(@id, node) }

  room = @room()
  for node, size in @wanted {
    invariant every other, needed in @wanted {
      _rest.has(other) or needed > room or work.has_told(@id, other)
    }

    if size <= room { @send(node, :has_room, edit work) }
  }

  @wanted.retain((_, size) => size > room)
}

spec fn Node.wants_no_free_room(self) -> Bool {
  every _, size in @wanted { @is_drained or @load() + size > @capacity }
}

spec fn Work.has_told(self, from: NodeId, to: NodeId) -> Bool {
  if to == from {
    @local.items().has(:has_room)
  } else {
    @step.sends.has(Envelope { to, message: :has_room })
  }
}

fn Node.forget_refusals(edit self) {
  @offer = if @offer.is_under_way() { :outdated } else { :idle }
}
