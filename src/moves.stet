// How an operator moves a record by hand. A group lives on one node, so all of it goes.
//
// 1. The move follows its record, whose node locks the group. Its size can't change from here on.
// 2. The chosen node is asked for room, once. It fetches the group, or else releases it.
//
// The chosen node answers without waiting for any lock, so a move can't be part of a deadlock.
part of node

fn Node.begin_move(edit self, id: RecordId, group: GroupId, to: NodeId, edit work: Work) {
  @locked.add(group)
  @send(to, :take_in(id, @side(group)), edit work)
}

fn Node.consider_move(edit self, id: RecordId, side: Side, edit work: Work) {
  if side.size > @room() {
    work.note(:refused_move(id, side.size))
    @send(side.node, :release(side.group), edit work)
    return
  }

  work.note(:accepted_move(id, side.size))
  into = @shelf.new_group()
  @fetch([side], into, edit work)
}
