// How an operator moves a record by hand. A group lives on one node, so all of it goes.
//
// 1. The move follows its record, and waits there until it can begin (`answer_move`).
// 2. The record's node locks the group, whose size can't change from here on (`begin_move`).
// 3. The chosen node is asked for room, once. It fetches the group, or else releases it
//    (`consider_move`).
// 4. Shipping the group or releasing it ends the lock, and any move that waited is at step 1 again.
//
// The chosen node answers without waiting for any lock, so a move can't be part of a deadlock.
//
// Moves can pass each other as they follow a record, so each has a number. The record keeps the
// highest that it has taken up, and a move with a lower one is dropped.
part of node

fn Node.answer_move(edit self, id: RecordId, to: NodeId, number: Size, edit work: Work) {
  claim @keeps_its_records(work, old self, old work)
  claim @has_answered_move(work, old self, old work, id, to, number)

  // A node remembers the number after the record has left, so an overtaken move goes no further.
  if number < @latest_move(id) {
    work.note(:dropped_move(id, to))
    return
  }

  group = @shelf.group_of(id) else return @forward(id, :move(to, number), edit work)

  // A move to the node that the record is on overtakes the record's waiting moves at once, and only
  // waits for one that has begun. Otherwise a long queue would follow the record on every trip.
  is_already_there = to == @id
  if is_already_there { @learn_of_move(id, number) }
  must_wait = if is_already_there { @locked.get(group) == :moving(id) } else { @locked.has(group) }

  if must_wait {
    @postpone(group, id, :move(to, number))
  } else if is_already_there {
    work.note(:needless_move(id))
  } else {
    @begin_move(id, group, to, number, edit work)
  }
}

spec fn Node.has_answered_move(
  self,
  work: Work,
  before: Node,
  work_before: Work,
  id: RecordId,
  to: NodeId,
  number: Size,
) -> Bool {
  if number < before.latest_move(id) {
    return identical(self, before) and work.has_sent(work_before, @id, [])
  }

  group =
    before.shelf.group_of(id) else return @has_forwarded(work, work_before, id, :move(to, number))
  if to == @id and before.locked.get(group) != :moving(id) {
    @latest_move(id) == number
      and identical(self, Node { ..before, latest_moves: @latest_moves })
      and work.has_sent(work_before, @id, [])
  } else if before.locked.has(group) {
    @has_postponed(before, group, id, :move(to, number)) and work.has_sent(work_before, @id, [])
  } else {
    @latest_move(id) == number and @has_begun_move(work, work_before, id, group, to)
  }
}

fn Node.begin_move(
  edit self,
  id: RecordId,
  group: GroupId,
  to: NodeId,
  number: Size,
  edit work: Work,
) {
  // Whoever calls this, an earlier move never begins after a later one, or during another.
  proved require number >= @latest_move(id) and not @locked.has(group)

  claim @keeps_its_records(work, old self, old work)
  claim @latest_move(id) == number and @has_begun_move(work, old work, id, group, to)

  @learn_of_move(id, number)
  @locked[group] = :moving(id)
  @send(to, :take_in(id, @side(group)), edit work)
}

// The group is locked, and the chosen node has been asked for room for all of its records.
spec fn Node.has_begun_move(
  self,
  work: Work,
  work_before: Work,
  id: RecordId,
  group: GroupId,
  to: NodeId,
) -> Bool {
  side = Side { node: @id, group, size: @shelf.size_of(group) }
  @locked.get(group) == :moving(id)
    and work.has_sent(work_before, @id, [Envelope { to, message: :take_in(id, side) }])
}

fn Node.consider_move(edit self, id: RecordId, side: Side, edit work: Work) {
  claim @keeps_its_records(work, old self, old work)

  // It sends for the group if that fits. Otherwise it releases it, and keeps no note to try again.
  claim if (old self).load() + side.size <= @capacity {
    @has_fetched(work, old self, old work, [side], (old @shelf).next_group())
  } else {
    identical(self, old self)
      and work.has_sent(old work, @id, [Envelope { to: side.node, message: :release(side.group) }])
  }

  if side.size > @room() {
    work.note(:refused_move(id, side.size))
    @send(side.node, :release(side.group), edit work)
    return
  }

  work.note(:accepted_move(id, side.size))
  into = @shelf.new_group()
  @fetch([side], into, edit work)
}

// Moves with a lower number than this have been overtaken. A record's first move is number 0 and
// overtakes none, so it counts the same as no move at all. That way a record that's only moved once
// takes up no space in `latest_moves` or in a parcel's list of them.
fn Node.latest_move(self, id: RecordId) -> Size { @latest_moves.get(id) else 0 }

fn Node.learn_of_move(edit self, id: RecordId, number: Size) {
  if number > @latest_move(id) { @latest_moves[id] = number }
}

// `ship` puts these in the parcel, whatever the records leave for, and `unpack` learns of them.
fn Node.latest_moves_of(self, records: [Record]) -> List<LatestMove> {
  records.filter_map(record => LatestMove {
    record: record.id,
    number: try @latest_moves.get(record.id),
  })
}
