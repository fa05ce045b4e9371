// How a group travels between nodes, whether for a merger, for a move or to make room:
//
// 1. The node that will host it sets room aside, and sends for it.
// 2. The group's node ships it in one parcel, and notes where each record went.
// 3. The host unpacks the parcel, and stops setting that room aside.
part of node

// Sets room aside for these groups, and sends for them.
fn Node.fetch(edit self, movers: [Side], into: GroupId, edit work: Work) {
  claim @keeps_its_records(work, old self, old work)
  claim @has_fetched(work, old self, old work, movers, into)

  @locked[into] = :gathering
  for at, side in movers {
    invariant @keeps_its_records(work, old self, old work)
    invariant @has_fetched(work, old self, old work, movers[..at], into)

    @reserve(into, side.size)
    @send(side.node, :fetch(side.group, Destination { node: @id, group: into }), edit work)
  }
}

fn Node.reserve(edit self, into: GroupId, count: Size) {
  @awaited.get_or_insert(into, 0) += count
  @reserved += count
}

spec fn Node.has_fetched(
  self,
  work: Work,
  before: Node,
  work_before: Work,
  sides: [Side],
  into: GroupId,
) -> Bool {
  here = Destination { node: @id, group: into }
  fetches = sides.map(side => Envelope { to: side.node, message: :fetch(side.group, here) })
  @load() == before.load() + sides.sum(side => side.size)
    and @locked.has(into)
    and work.has_sent(work_before, @id, fetches)
}

// The records leave the shelf and enter the parcel in one step, so they're never in both.
fn Node.ship(edit self, group: GroupId, to: Destination, edit work: Work) {
  claim conserves(old @shelf, (old work).cargo(), @shelf, work.cargo())
  claim @load() == (old self).load() - (old @shelf).size_of(group)
  claim @has_given_up(old self, group)

  records = @shelf.remove_group(group)
  for record in records { @forwarding[record.id] = to.node }
  work.note(:shipped(records.map(record => record.id), to.node))
  moves = @latest_moves_of(records)
  @send(to.node, :parcel(to.group, records, moves), edit work)

  // This has to come last, so that the postponed requests travel behind the parcel.
  @unlock(group, edit work)
}

spec fn Node.has_given_up(self, before: Node, group: GroupId) -> Bool {
  every id: RecordId {
    @shelf.copies_of(id)
      == if before.shelf.group_of(id) == group { 0 } else { before.shelf.copies_of(id) }
  }
}

fn Node.unpack(edit self, into: GroupId, records: [Record], moves: [LatestMove], edit work: Work) {
  claim conserves(old @shelf, records + (old work).cargo(), @shelf, work.cargo())
  claim @load() == (old self).load()
  claim every latest in moves { @latest_move(latest.record) >= latest.number }

  for at, record in records {
    invariant conserves(old @shelf, records[..at], @shelf, [])
    invariant @shelf.record_count() == (old @shelf).record_count() + at

    @shelf.add(into, record)
    for identifier in record.identifiers { @last_holders[identifier] = record.id }
  }

  for latest in moves { @learn_of_move(latest.record, latest.number) }
  work.note(:unpacked(records.size, @shelf.size_of(into)))
  @stop_awaiting(into, records.size, edit work)
}

// That many of the records that room was set aside for have arrived, or won't be coming.
fn Node.stop_awaiting(edit self, into: GroupId, count: Size, edit work: Work) {
  claim @keeps_its_records(work, old self, old work)
  claim @load() == (old self).load() - count

  @reserved -= count
  @awaited[into] -= count
  if @awaited[into] == 0 {
    @awaited.swap_remove(into)
    @unlock(into, edit work)
  }
}
