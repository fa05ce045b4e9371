// How an operator moves a record by hand. A group lives on one node, so all of it goes.
//
// 1. The move follows its record, whose node locks the group. Its size can't change from here on.
// 2. The chosen node is asked for room, once. It fetches the group, or else releases it.
//
// The chosen node answers without waiting for any lock, so a move can't be part of a deadlock.
//
// Moves can pass each other as they follow a record, so each has a number. The record keeps the
// highest that it has taken up, and a move with a lower one is dropped.
part of node

fn Node.latest_move(self, id: RecordId) -> Size { @latest_moves.get(id) else 0 }

fn Node.learn_of_move(edit self, id: RecordId, number: Size) {
  if number > @latest_move(id) { @latest_moves[id] = number }
}

fn Node.latest_moves_of(self, records: [Record]) -> List<LatestMove> {
  records.filter_map(record => LatestMove {
    record: record.id,
    number: try @latest_moves.get(record.id),
  })
}

// What a node does with a move that hasn't been overtaken, if it holds the record.
spec fn Node.has_answered_move(
  self,
  work: Work,
  before: Node,
  work_before: Work,
  id: RecordId,
  group: GroupId,
  to: NodeId,
  number: Size,
) -> Bool {
  if to == @id and before.locked.get(group) != :moving(id) {
    @latest_move(id) == number
      and identical(self, Node { ..before, latest_moves: @latest_moves })
      and work.has_sent(work_before, @id, [])
  } else if before.locked.has(group) {
    @has_postponed(before, group, id, :move(to, number)) and work.has_sent(work_before, @id, [])
  } else {
    @latest_move(id) == number and @has_begun_move(work, work_before, id, group, to)
  }
}

// The move names the node that the record is on. It overtakes the record's moves that are waiting,
// and only waits for one that has begun. Otherwise a long queue would follow it on every trip.
fn Node.stay(edit self, id: RecordId, group: GroupId, number: Size, edit work: Work) {
  @learn_of_move(id, number)
  if @locked.get(group) == :moving(id) {
    @postpone(group, id, :move(@id, number))
  } else {
    work.note(:needless_move(id))
  }
}

fn Node.begin_move(
  edit self,
  id: RecordId,
  group: GroupId,
  to: NodeId,
  number: Size,
  edit work: Work,
) {
  // Whoever calls this, an earlier move never begins after a later one, or during another.
  proved require number >= @latest_move(id) and not @locked.has(group)

  claim @moves_nothing(work, old self, old work)
  claim @latest_move(id) == number and @has_begun_move(work, old work, id, group, to)

  @learn_of_move(id, number)
  @locked[group] = :moving(id)
  @send(to, :take_in(id, @side(group)), edit work)
}

// The group is locked, and the chosen node has been asked for room for all of its records.
spec fn Node.has_begun_move(
  self,
  work: Work,
  work_before: Work,
  id: RecordId,
  group: GroupId,
  to: NodeId,
) -> Bool {
  side = Side { node: @id, group, size: @shelf.size_of(group) }
  @locked.get(group) == :moving(id)
    and work.has_sent(work_before, @id, [Envelope { to, message: :take_in(id, side) }])
}

fn Node.consider_move(edit self, id: RecordId, side: Side, edit work: Work) {
  claim @moves_nothing(work, old self, old work)

  // It sends for the group if that fits. Otherwise it releases it, and keeps no note to try again.
  claim if (old self).load() + side.size <= @capacity {
    @has_fetched(work, old self, old work, [side], (old @shelf).next_group())
  } else {
    identical(self, old self)
      and work.has_sent(old work, @id, [Envelope { to: side.node, message: :release(side.group) }])
  }

  if side.size > @room() {
    work.note(:refused_move(id, side.size))
    @send(side.node, :release(side.group), edit work)
    return
  }

  work.note(:accepted_move(id, side.size))
  into = @shelf.new_group()
  @fetch([side], into, edit work)
}
