// How two groups become one:
//
// 1. A registrar reports a link to one of its records, whose node locks that group and proposes.
// 2. The other record's node locks its group too. Neither size can change from here on.
// 3. Nodes are asked in turn to host the merger. The first with room sets it aside.
// 4. The host fetches the group or groups that are elsewhere, and unlocks when all have arrived.
//    That step is in shipping.stet.
part of node

fn Node.follow_link(
  edit self,
  id: RecordId,
  group: GroupId,
  identifier: Identifier,
  other: Sighting,
  edit work: Work,
) {
  // A group is locked before it proposes, and says how many records it has.
  claim if (old self).is_moot(id, identifier, other.record) {
    identical(self, old self) and identical(work, old work)
  } else {
    spec side = Side { node: @id, group, size: @shelf.size_of(group) }
    spec request = Request.propose(Proposal { side, record: id, identifier })
    @locked.has(group) and work.has_sent(old work, @id, [
      Envelope { to: other.node, message: :about(other.record, request) },
    ])
  }

  if @is_moot(id, identifier, other.record) { return }

  @locked[group] = :gathering
  proposal = Proposal { side: @side(group), record: id, identifier }
  @send(other.node, :about(other.record, :propose(proposal)), edit work)
}

// A link is moot if our record has lost the identifier since, or is already with the other.
fn Node.is_moot(self, ours: RecordId, identifier: Identifier, other: RecordId) -> Bool {
  record = @shelf.record(ours) else panic("a request is only answered where its record is")
  not record.identifiers.has(identifier) or @shelf.group_of(ours) == @shelf.group_of(other)
}

fn Node.answer_proposal(
  edit self,
  id: RecordId,
  group: GroupId,
  proposal: Proposal,
  edit work: Work,
) {
  claim @keeps_its_records(work, old self, old work)

  // A merger is planned with the number of records that our group has now.
  spec listed = Side { node: old @id, group, size: (old @shelf).size_of(group) }
  spec is_live = not (old self).is_moot(id, proposal.identifier, proposal.record)
  claim if is_live and not (old @locked).has(group) and proposal.side.node != @id {
    @locked.has(group) and @has_sought_host(work, old work, Merger.of(listed, proposal.side))
  }

  // Otherwise the proposer is released, unless its proposal is kept for later.
  spec release = Envelope { to: proposal.side.node, message: :release(proposal.side.group) }
  claim if not is_live or (old @locked).has(group) {
    work.has_sent(old work, @id, [release])
      or @has_postponed(old self, group, id, :propose(proposal))
  }

  ours = @side(group)
  theirs = proposal.side
  if @is_moot(id, proposal.identifier, proposal.record) {
    @send(theirs.node, :release(theirs.group), edit work)
  } else if not @locked.has(group) {
    @begin_merger(Merger.of(ours, theirs), group, edit work)
  } else if theirs.may_wait_for(ours) {
    @postpone(group, id, :propose(proposal))
  } else {
    // They back off. We'll propose to them instead, since we're allowed to wait.
    @send(theirs.node, :release(theirs.group), edit work)
    work.note(:backed_off(id, proposal.record))
    proposer = Sighting { record: proposal.record, node: theirs.node }
    @postpone(group, id, :link(proposal.identifier, proposer))
  }
}

fn Node.begin_merger(edit self, merger: Merger, ours: GroupId, edit work: Work) {
  claim @keeps_its_records(work, old self, old work)
  claim if merger.larger.node != merger.smaller.node {
    @locked.has(ours) and @has_sought_host(work, old work, merger)
  } else {
    every id: RecordId {
      spec was = (old @shelf).group_of(id)
      @shelf.group_of(id) == if was == merger.smaller.group { merger.larger.group } else { was }
    }
  }

  @locked[ours] = :gathering
  if merger.larger.node == merger.smaller.node {
    @shelf.merge(merger.smaller.group, into: merger.larger.group)
    work.note(:merged_here(merger.smaller.size, merger.larger.size))

    // Unlocking them here would begin the next waiting merger inside this one, and so on.
    @send(@id, :release(merger.larger.group), edit work)
    @send(@id, :release(merger.smaller.group), edit work)
  } else {
    round = merger.round(@node_count)
    @send(round.host(), :find_host(merger, round), edit work)
  }
}

// The larger group's node is the first to be asked for room.
spec fn Node.has_sought_host(self, work: Work, work_before: Work, merger: Merger) -> Bool {
  (first, second) = (merger.larger.node, merger.smaller.node)
  if first == second or max(first, second) >= @node_count { return false }

  request = Message.find_host(merger, merger.round(@node_count))
  work.has_sent(work_before, @id, [Envelope { to: first, message: request }])
}

fn Node.consider_hosting(edit self, merger: Merger, round: Round, edit work: Work) {
  claim @keeps_its_records(work, old self, old work)

  // A node that has room sends for just the groups that are elsewhere. Otherwise it asks the next.
  spec elsewhere = [merger.larger, merger.smaller].filter(side => side.node != old @id)
  spec needed = elsewhere.sum(side => side.size)
  claim if (old self).must_accept(needed, round) {
    spec host_group = if merger.larger.node == @id {
      merger.larger.group
    } else if merger.smaller.node == @id {
      merger.smaller.group
    } else {
      (old @shelf).next_group()
    }

    @has_fetched(work, old self, old work, elsewhere, host_group)
  } else {
    spec next = round.passed_on()
    identical(self, old self) and work.has_sent(old work, @id, [
      Envelope { to: next.host(), message: :find_host(merger, next) },
    ])
  }

  movers = merger.movers(@id)
  incoming = movers.sum(side => side.size)
  match round.answer(@room(), incoming, @is_drained) {
    :pass_on(next) => {
      work.note(:lacked_room(incoming))
      @send(next.host(), :find_host(merger, next), edit work)
    }
    :accept => {
      into = merger.group_on(@id) else @shelf.new_group()
      @fetch(movers, into, edit work)
    }
  }
}
