// A group takes part in one merger or move at a time, and is locked meanwhile. Requests that would
// change it wait in its queue, and are routed afresh when it's unlocked.
part of node

// A group that's handed over to make room isn't locked, and nor is the one that it's invited into.
type Lock =
  | moving(RecordId)  // A move of this record has begun.
  | gathering         // The group is in a merger, or awaits what a merger or a move has fetched.

fn Node.postpone(edit self, group: GroupId, id: RecordId, take request: Request) {
  proved require @locked.has(group) and may_wait(request, @id, group)

  @postponed.get_or_insert(group, Deque()).push_back((id, request))
}

// Takes up the postponed requests in order, until one of them locks the group again.
fn Node.unlock(edit self, group: GroupId, edit work: Work) {
  claim @keeps_its_records(work, old self, old work)
  claim not @has_stranded(group)

  @locked.swap_remove(group)
  while not @locked.has(group) and @postponed.has(group) {
    invariant every other: GroupId {
      if other != group and @has_stranded(other) { (old self).has_stranded(other) }
    }

    match @postponed[group].pop_front() {
      some((id, request)) => @route(id, request, edit work)
      none => @postponed.swap_remove(group)
    }
  }
}

// Only a proposal keeps another group locked while it waits.
spec fn may_wait(request: Request, node: NodeId, group: GroupId) -> Bool {
  if request is :propose(proposal) {
    (proposal.side.node, proposal.side.group) < (node, group)
  } else {
    true
  }
}

spec fn Node.waiting_for(self, group: GroupId) -> [(RecordId, Request)] {
  if @postponed.get(group) is some(queue) { queue.items() } else { [] }
}

spec fn Node.has_postponed(
  self,
  before: Node,
  group: GroupId,
  id: RecordId,
  request: Request,
) -> Bool {
  @waiting_for(group) == before.waiting_for(group) + [(id, request)]
}

spec fn Node.has_stranded(self, group: GroupId) -> Bool {
  @postponed.has(group) and not @locked.has(group)
}
