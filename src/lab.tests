// A few nodes whose messages are delivered by hand, in whatever order a test chooses.
import random
import ./messages { Found, Message, Request }
import ./model
import ./node { Node }
import ./placement { GroupId, NodeId, Round, Side }
import ./records { Record, RecordId }

data Letter { from: NodeId, to: NodeId, message: Message }

pub type Lab {
  nodes: List<Node>,
  mail: List<Letter> = [],
  catalog: Map<RecordId, Record> = Map(),  // the latest version of each record
  added_at: Map<RecordId, NodeId> = Map(),
  move_counts: Map<RecordId, Size> = Map(),
  answers: List<Text> = [],
  // groups that their first choice of node had no room for
  refused: Set<(NodeId, GroupId)> = Set(),
  overfilled: Set<NodeId> = Set(),  // nodes that a resize or a last resort left with too much
}

pub fn Lab.new(capacities: [Size]) -> Lab {
  Lab { nodes: List.filled_by(capacities.size, id => Node(id, capacities.size, capacities[id])) }
}

// Node 0 has a group of two and node 1 has a group of three.
pub fn two_groups(capacities: [Size]) -> Lab {
  var lab = Lab(capacities)
  lab.add(0, "a x, b x")
  lab.add(1, "c y, d y, e y")
  lab.settle()
  lab
}

// Node 0 of two, with these records, which all have the identifier x.
pub fn node_holding(ids: [RecordId], capacity: Size) -> Node {
  var node = Node(0, 2, capacity)
  for id in ids {
    _ = node.receive(:admit(Record { id, identifiers: ["x"] }, Round.starting_at(0, 2)))
  }

  node
}

// `line` is the record's id and then its identifiers.
fn parse(line: Str) -> Record {
  words = line.words().map(word => "{word}")
  Record { id: words[0], identifiers: words[1..] }
}

// Adds records, which are separated by commas.
pub fn Lab.add(edit self, to: NodeId, lines: Str) {
  for line in lines.split(',') {
    record = parse(line)
    @catalog[record.id] = record
    @added_at[record.id] = to
    @send_from_desk(to, :admit(record, Round.starting_at(to, @nodes.size)))
  }
}

pub fn Lab.correct(edit self, line: Str) {
  var record = parse(line)
  record.version = @catalog[record.id].version + 1
  @catalog[record.id] = record
  @ask_about(record.id, :correct(record))
}

pub fn Lab.search(edit self, id: RecordId) { @ask_about(id, :search(@desk(), 0)) }

pub fn Lab.move(edit self, id: RecordId, to: NodeId) {
  number = @move_counts.get(id) else 0
  @move_counts[id] = number + 1
  @ask_about(id, :move(to, number))
}

pub fn Lab.resize(edit self, to: NodeId, capacity: Size) { @send_from_desk(to, :resize(capacity)) }

pub fn Lab.drain(edit self, to: NodeId) { @send_from_desk(to, :drain) }

fn Lab.desk(self) -> NodeId { @nodes.size }

fn Lab.ask_about(edit self, id: RecordId, take request: Request) {
  @send_from_desk(@added_at[id], :about(id, request))
}

fn Lab.send_from_desk(edit self, to: NodeId, take message: Message) {
  @mail.push(Letter { from: @desk(), to, message })
}

// Hands a letter to its node, and checks the rules.
fn Lab.deliver(edit self, at: Int) {
  letter = @mail.remove(at)
  before = @standing(letter.to)
  step = @nodes[letter.to].receive(letter.message)
  replies = step.sends.map(sent => Letter { from: letter.to, to: sent.to, message: sent.message })
  for reply in replies {
    if reply.message is :found(found) { @take_answer(found, reply.from) } else { @mail.push(reply) }
  }

  @expect_each_record_once()
  @expect_right_replies(letter, before, replies)
  @expect_within_capacity(letter)
  expect_connected_groups(@nodes[letter.to])
}

fn Lab.take_answer(edit self, found: Found, from: NodeId) {
  answer = found.editions.join("+")
  expect found.home == from and found.editions.has(found.record)
  expect groups_on(@nodes[from]).has(answer)
  @answers.push(answer)
}

// The letters that could arrive next, which are the oldest between each pair of nodes.
fn Lab.deliverable(self) -> List<Int> {
  var pairs = Set<(NodeId, NodeId)>(), found = List<Int>()
  for at, letter in @mail {
    if pairs.add((letter.from, letter.to)) { found.push(at) }
  }

  found
}

pub fn Lab.is_seeking_host(self) -> Bool { @mail.any(letter => letter.message is :find_host(_, _)) }

pub fn Lab.deliver_oldest(edit self, count: Int) {
  for _ in 0..count { @deliver(0) }
}

pub fn Lab.deliver_at_random(edit self, count: Int, edit rng: random.Rng) {
  for _ in 0..count { @deliver(rng.choice(@deliverable()) else return) }
}

// Settles in every possible order, and returns the layouts and answers that can result.
pub fn Lab.every_outcome(self) -> List<Text> {
  // Nodes are deterministic, so the order of the senders that each has heard from fixes the state.
  var seen = Set<List<List<NodeId>>>(), layouts = Set<Text>()
  var stack: List<(Lab, List<List<NodeId>>)> = [(self, List.filled(@nodes.size, List<NodeId>()))]
  while stack.pop() is some((lab, heard)) {
    if lab.mail.is_empty() {
      lab.expect_settled()
      layouts.add(lab.layout() + lab.answers.map(answer => "; found {answer}").join(""))
    }

    for at in lab.deliverable() {
      var next_heard = copy heard
      next_heard[lab.mail[at].to].push(lab.mail[at].from)
      if not seen.add(next_heard) { continue }
      var next = copy lab
      next.deliver(at)
      stack.push((next, next_heard))
    }
  }

  layouts.keys().sorted()
}

pub fn Lab.settle(edit self) {
  while not @mail.is_empty() { @deliver(0) }
  @expect_settled()
}

// Each node's groups, as in "a+b c | d".
pub fn Lab.layout(self) -> Text { @nodes.map(node => groups_on(node).join(" ")).join(" | ") }

fn groups_on(node: Node) -> List<Text> {
  node.shelf.groups().map(group => node.shelf.ids_in(group).sorted().join("+")).sorted()
}

// The ids in each group, in the order that they'd leave. It's empty unless the node is overfull.
fn leaving_order(node: Node) -> List<List<RecordId>> {
  if node.shelf.record_count() <= node.capacity { return [] }
  as_reported = node.shelf.groups().map(group => node.shelf.ids_in(group).sorted()).sorted()
  as_reported.sorted_by(ids => if node.is_drained { -ids.size } else { ids.size })
}

fn Lab.shelved(self) -> List<Record> {
  @nodes.flat_map(node => node.shelf.groups().flat_map(group => node.shelf.records_in(group)))
}

fn Lab.expect_each_record_once(self) {
  found = @shelved().map(record => record.id) + @mail.flat_map(letter => letter.message.cargo_ids())
  expect found.sorted() == @catalog.keys().sorted()
}

// Even before work settles, no group lists records together that their identifiers don't connect.
fn expect_connected_groups(node: Node) {
  for group in node.shelf.groups() {
    members = node.shelf.records_in(group).map(record => (record.id, record.identifiers))
    expect model.is_one_group(members)
  }
}

// The records that a node holds or has sent for, counted from the mail and not from its own books.
fn Lab.commitments(self, node: NodeId) -> Int {
  @nodes[node].shelf.record_count() + @mail.sum(letter => match letter.message {
    :fetch(group, _) if letter.from == node => @nodes[letter.to].shelf.size_of(group)
    :invite(side, _) if letter.from == node => side.size
    :decline(_, size) if letter.to == node => size
    :parcel(_, records, _) if letter.to == node => records.size
    else => 0
  })
}

// What a node's replies are judged by, as it was before the letter came.
data Standing { next_to_leave: List<RecordId>?, room: Int }

fn Lab.standing(self, node: NodeId) -> Standing {
  Standing {
    next_to_leave: leaving_order(@nodes[node]).first(),
    room: @nodes[node].capacity - @commitments(node),
  }
}

fn Lab.expect_right_replies(edit self, letter: Letter, before: Standing, replies: [Letter]) {
  match letter.message {
    :take_in(id, side) => @expect_move_judged(id, side, letter.from, before, replies)
    :invite(side, _) => {
      expect_invitation_answered(side, before, replies[0].message)
      for reply in replies { @expect_fair(reply) }
    }
    else => for reply in replies { @expect_fair(reply) }
  }
}

// A move is accepted just if the record's whole group fits, and nothing else comes of asking.
fn Lab.expect_move_judged(
  self,
  id: RecordId,
  side: Side,
  asker: NodeId,
  before: Standing,
  replies: [Letter],
) {
  ids = @nodes[asker].shelf.ids_in(side.group)
  expect ids.has(id) and ids.size == side.size
  expect replies.size == 1 and replies[0].to == asker
  if ids.size <= before.room {
    expect replies[0].message is :fetch(group, _) and group == side.group
  } else {
    expect replies[0].message == :release(side.group)
  }
}

// An invitation is answered with the whole group that's next to leave, or with no group.
fn expect_invitation_answered(side: Side, before: Standing, answer: Message) {
  if answer is :decline(_, _) { return }
  expect answer.cargo_ids().sorted() == before.next_to_leave
  expect before.next_to_leave?.size == side.size
}

fn is_offer_from(node: NodeId, message: Message) -> Bool {
  message is :find_home(side, _) | :invite(side, _) and side.node == node
}

// Judges a node's decision about a merger or an offer by the groups' true sizes at this moment.
fn Lab.expect_fair(edit self, sent: Letter) {
  match sent.message {
    :find_host(merger, round) if round.refusals > 0 => {
      sides = [merger.larger, merger.smaller]
      sizes = sides.map(side => @nodes[side.node].shelf.size_of(side.group))
      expect sizes == [merger.larger.size, merger.smaller.size] and sizes[0] >= sizes[1]
      needed = sides.filter(side => side.node != sent.from).sum(side => side.size)
      expect @commitments(sent.from) + needed > @nodes[sent.from].capacity
      if sent.from == merger.larger.node {
        for side in sides { @refused.add((side.node, side.group)) }
      }
    }
    :find_home(side, round) => {
      // An offer goes around in order, and only passes a node that lacks room.
      expect sent.to == (sent.from + 1) % @nodes.size
      expect @commitments(sent.from) + side.size > @nodes[sent.from].capacity
      if round.refusals == 1 {
        node = @nodes[side.node]
        expect leaving_order(node).first() == node.shelf.ids_in(side.group).sorted()

        // It has no other offer under way.
        expect @mail.count(letter => is_offer_from(side.node, letter.message)) == 1
      }
    }
    :fetch(group, destination) => {
      if not @refused.swap_remove((sent.to, group)) {
        expect @nodes[sent.to].shelf.size_of(group)
          <= @nodes[sent.from].shelf.size_of(destination.group)
      }

      @refused.swap_remove((sent.from, destination.group))
    }
    else => {}
  }
}

fn Lab.expect_within_capacity(edit self, received: Letter) {
  match received.message {
    :resize(_) | :drain => @overfilled.add(received.to)
    :admit(_, round) | :find_host(_, round) if round.refusals == @nodes.size =>
      @overfilled.add(received.to)
    :find_home(side, round) if round.refusals == @nodes.size and @nodes[side.node].is_drained =>
      @overfilled.add(received.to)
    else => {}
  }

  // A lone node refuses by a message to itself, which never reaches the mail.
  if @nodes.size == 1 { return }
  if @commitments(received.to) <= @nodes[received.to].capacity {
    @overfilled.swap_remove(received.to)
  } else {
    expect @overfilled.has(received.to)
  }
}

fn Lab.expect_settled(self) {
  expect @nodes.all(node => node.is_idle())
  for record in @shelved() { expect record == @catalog[record.id] }
  expected = model.expected_groups(@catalog.values().map(record => (record.id, record.identifiers)))
  expect @nodes.flat_map(groups_on).sorted() == expected

  for node in @nodes {
    expect not node.is_drained or groups_on(node).is_empty()
    for ids in leaving_order(node) {
      expect @nodes.all(other => other.shelf.record_count() + ids.size > other.capacity)
    }
  }
}
