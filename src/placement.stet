// Decides where records go: which side of a merger stays, and which nodes are asked for room.

// Nodes are numbered from 0.
pub type NodeId = Size

// Each node numbers its own groups, and never uses the same number for two of them.
pub type GroupId = Int

// A group that needs a place: either side of a merger, one that's on offer or one that's being
// moved by hand.
pub data Side { node: NodeId, group: GroupId, size: Size }

// A locked group may only wait for one that's later in a fixed order, so waits can't form a cycle.
pub fn Side.may_wait_for(self, other: Side) -> Bool { (@node, @group) < (other.node, other.group) }

pub proof fn waits_form_no_cycle(a: Side, b: Side, c: Side) {
  claim not a.may_wait_for(Side { ..a, size: b.size })
  claim if a.may_wait_for(b) and b.may_wait_for(c) { a.may_wait_for(c) }

  // Two groups never both have to back off.
  claim (a.node, a.group) == (b.node, b.group) or a.may_wait_for(b) or b.may_wait_for(a)
}

pub type Merger { pub readonly larger: Side, pub readonly smaller: Side }
  claim @larger.size >= @smaller.size

// Of two groups of one size, the one on the lower-numbered node counts as the larger.
pub fn Merger.of(a: Side, b: Side) -> Merger {
  claim (result.larger, result.smaller) == (a, b) or (result.larger, result.smaller) == (b, a)
  claim if a.size == b.size { result.larger.node <= result.smaller.node }

  if a.size > b.size or (a.size == b.size and a.node <= b.node) {
    Merger { larger: a, smaller: b }
  } else {
    Merger { larger: b, smaller: a }
  }
}

// The groups that have to travel if this node is the host.
pub fn Merger.movers(self, host: NodeId) -> List<Side> {
  claim if host == @larger.node and host != @smaller.node { result == [@smaller] }
  claim if host == @smaller.node and host != @larger.node { result == [@larger] }
  claim if host != @larger.node and host != @smaller.node { result == [@larger, @smaller] }

  [@larger, @smaller].filter(side => side.node != host)
}

// The group that stays put if this node is the host.
pub fn Merger.group_on(self, host: NodeId) -> GroupId? {
  [@larger, @smaller].first_where(side => side.node == host)?.group
}

// Orders the possible hosts by how few records would have to travel.
pub fn Merger.round(self, node_count: Size) -> Round {
  require @larger.node < node_count, @smaller.node < node_count, @larger.node != @smaller.node

  claim result.refusals == 0 and result.node_count == node_count
  claim result.host_after(0) == @larger.node and result.host_after(1) == @smaller.node
  claim result.last_resort == @larger.node

  first = @larger.node
  Round { first, second: @smaller.node, node_count, refusals: 0, last_resort: first }
}

// A request for room that passes from node to node. If they all refuse, it returns to the first,
// and from there goes on to the next node for as long as it meets drained ones.
pub type Round {
  first: NodeId,
  second: NodeId,
  pub readonly node_count: Size,
  pub readonly refusals: Size,
  pub readonly last_resort: NodeId,
}
  claim @first < @node_count and @second < @node_count and @refusals <= @node_count
  claim @first != @second or @node_count == 1
  claim @last_resort < @node_count and (@last_resort == @first or @refusals == @node_count)

pub fn Round.starting_at(first: NodeId, node_count: Size) -> Round {
  require first < node_count

  claim result.refusals == 0 and result.node_count == node_count and result.host() == first
  claim result.last_resort == first

  // The nodes are asked in declared order, going round.
  claim every turn in 0..node_count {
    result.host_after(turn) == first + turn - if first + turn < node_count { 0 } else { node_count }
  }

  Round { first, second: (first + 1) % node_count, node_count, refusals: 0, last_resort: first }
}

// The node whose turn it is.
pub fn Round.host(self) -> NodeId {
  if @is_refused_by_all() { @last_resort } else { @host_after(@refusals) }
}

// The round once that node has refused too.
pub spec fn Round.passed_on(self) -> Round {
  if @refusals < @node_count { return Round { ..self, refusals: @refusals + 1 } }
  Round { ..self, last_resort: if @last_resort + 1 < @node_count { @last_resort + 1 } else { 0 } }
}

pub fn Round.is_refused_by_all(self) -> Bool { @refusals == @node_count }

fn Round.host_after(self, refusals: Size) -> NodeId {
  if refusals == 0 or refusals >= @node_count { return @first }

  // Go around the ring from the second node, and skip the first.
  steps = if refusals <= @steps_to(@first) { refusals - 1 } else { refusals }
  if @second + steps < @node_count { @second + steps } else { @second + steps - @node_count }
}

fn Round.steps_to(self, node: NodeId) -> Int {
  if node >= @second { node - @second } else { node + @node_count - @second }
}

pub type Answer = accept | pass_on(Round)

// What the host says when it's asked to take in `incoming` records. Its `room` is negative if it's
// already over capacity.
pub fn Round.answer(self, room: Int, incoming: Size, is_drained: Bool) -> Answer {
  claim (result is :accept) == (not is_drained and (incoming <= room or @refusals == @node_count))
  claim if result is :pass_on(next) { next == @passed_on() }

  if not is_drained and (incoming <= room or @is_refused_by_all()) { return :accept }
  :pass_on(@after_refusal())
}

pub fn Round.after_refusal(self) -> Round {
  claim result == @passed_on()

  if @is_refused_by_all() {
    return Round { ..self, last_resort: (@last_resort + 1) % @node_count }
  }

  Round { ..self, refusals: @refusals + 1 }
}

// No node is overfilled until every node has had its turn, and then it's the last resort.
pub proof fn overfilling_is_a_last_resort(round: Round, room: Int, incoming: Size, other: NodeId) {
  require round.answer(room, incoming, is_drained: false) is :accept,
    incoming > room,
    other < round.node_count

  claim any turn in 0..round.refusals { round.host_after(turn) == other }
  claim round.host() == round.last_resort

  spec steps = round.steps_to(other)
  spec turn = if other == round.first {
    0
  } else if steps < round.steps_to(round.first) {
    steps + 1
  } else {
    steps
  }

  prove 0 <= turn < round.refusals and round.host_after(turn) == other
}
