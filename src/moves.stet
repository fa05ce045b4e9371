// How an operator moves a record by hand. A group lives on one node, so all of it goes.
//
// 1. The move follows its record, whose node locks the group. Its size can't change from here on.
// 2. The chosen node is asked for room, once. It fetches the group, or else releases it.
//
// The chosen node answers without waiting for any lock, so a move can't be part of a deadlock.
part of node

fn Node.begin_move(edit self, id: RecordId, group: GroupId, to: NodeId, edit work: Work) {
  claim @moves_nothing(work, old self, old work)
  claim @has_begun_move(work, old work, id, group, to)

  @locked.add(group)
  @send(to, :take_in(id, @side(group)), edit work)
}

// The group is locked, and the chosen node has been asked for room for all of its records.
spec fn Node.has_begun_move(
  self,
  work: Work,
  work_before: Work,
  id: RecordId,
  group: GroupId,
  to: NodeId,
) -> Bool {
  side = Side { node: @id, group, size: @shelf.size_of(group) }
  @locked.has(group)
    and work.has_sent(work_before, @id, [Envelope { to, message: :take_in(id, side) }])
}

fn Node.consider_move(edit self, id: RecordId, side: Side, edit work: Work) {
  claim @moves_nothing(work, old self, old work)

  // It sends for the group if that fits. Otherwise it releases it, and keeps no note to try again.
  claim if (old self).load() + side.size <= @capacity {
    @has_fetched(work, old self, old work, [side], (old @shelf).next_group())
  } else {
    identical(self, old self)
      and work.has_sent(old work, @id, [Envelope { to: side.node, message: :release(side.group) }])
  }

  if side.size > @room() {
    work.note(:refused_move(id, side.size))
    @send(side.node, :release(side.group), edit work)
    return
  }

  work.note(:accepted_move(id, side.size))
  into = @shelf.new_group()
  @fetch([side], into, edit work)
}
