// The records that one node holds, and the groups that it lists them in.
import ./lineup { Lineup }
import ./placement { GroupId }
import ./records {
  Record, RecordId, are_connected, are_linked, connected_sets, copies_of, successors_of, divides,
  is_closed, is_connected,
}

data Entry { record: Record, group: GroupId }

pub type Shelf {
  entries: Map<RecordId, Entry>,
  members: Map<GroupId, Set<RecordId>>,
  groups_made: Int,
  lineup: Lineup? = none,  // Most nodes never hand a group over, and don't pay for this.
}
  // Each record is listed in exactly one group, and nothing else is listed.
  claim every id: RecordId {
    every group: GroupId {
      (@members.get(group) is some(ids) and ids.has(id)) == (@entries.get(id)?.group == group)
    }
  }
  claim every id: RecordId {
    if @entries.get(id) is some(entry) { entry.record.id == id }
  }
  // So a new group's number isn't in use.
  claim every id: RecordId {
    if @entries.get(id) is some(entry) { entry.group <= @groups_made }
  }

pub fn Shelf.new() -> Shelf { Shelf { entries: Map(), members: Map(), groups_made: 0 } }

pub fn Shelf.record_count(self) -> Size { @entries.size }

pub fn Shelf.record(self, id: RecordId) -> read Record? { (try @entries.get(id)).record }

pub fn Shelf.group_of(self, id: RecordId) -> GroupId? { @entries.get(id)?.group }

pub fn Shelf.groups(self) -> List<GroupId> { @members.keys() }

pub fn Shelf.size_of(self, group: GroupId) -> Size { @members[group].size }

pub fn Shelf.ids_in(self, group: GroupId) -> List<RecordId> {
  claim every id: RecordId { result.has(id) == (@group_of(id) == group) }
  claim result.size == @size_of(group)

  @members[group].keys()
}

pub spec fn Shelf.listed_in(self, group: GroupId) -> [Record] {
  claim every record in result {
    @record(record.id) == record and @group_of(record.id) == group
  }

  claim every id: RecordId {
    if @group_of(id) == group { @record(id) is some(record) and result.has(record) }
  }

  ids = @members.get(group) else return []
  ids.keys().map(id => @entries[id].record)
}

pub fn Shelf.records_in(self, group: GroupId) -> List<Record> {
  claim result == @listed_in(group)

  @ids_in(group).map(id => @entries[id].record)
}

// The first call puts the groups in order, and they're kept in order from then on.
pub fn Shelf.next_to_leave(edit self, is_largest_first: Bool) -> GroupId? {
  claim identical(self, (old self).with_lineup_of(self))

  if @lineup is none {
    var lineup = Lineup()
    for id, entry in @entries { lineup.add(entry.group, id) }
    @lineup = lineup
  }

  if is_largest_first { (try @lineup).largest() } else { (try @lineup).smallest() }
}

pub spec fn Shelf.with_lineup_of(self, other: Shelf) -> Shelf {
  Shelf { ..self, lineup: other.lineup }
}

pub spec fn Shelf.next_group(self) -> GroupId { @groups_made + 1 }

// The group is listed once it has a record.
pub fn Shelf.new_group(edit self) -> GroupId {
  claim every id: RecordId { @group_of(id) != result }
  claim identical(self, Shelf { ..old self, groups_made: result })
    and result == (old self).next_group()

  @groups_made += 1
  @groups_made
}

pub fn Shelf.add(edit self, group: GroupId, take record: Record) {
  require @record(record.id) is none, group <= @groups_made

  claim @record_count() == (old self).record_count() + 1
  claim @entries.get(old record.id) == Entry { record: old record, group }
  claim every id: RecordId {
    id == old record.id or @entries.get(id) == (old @entries).get(id)
  }

  @members.get_or_insert(group, Set()).add(record.id)
  if edit @lineup is some(lineup) { lineup.add(group, record.id) }
  @entries.put(record.id, Entry { record, group })
}

// This takes the whole group out of the lineup. If some of it stays, the caller puts that back.
fn Shelf.remove(edit self, id: RecordId) -> Record {
  require @record(id) is not none

  claim @record_count() == (old self).record_count() - 1
  claim (old self).record(id) == result and @entries.get(id) is none
  claim every other: RecordId {
    other == id or @entries.get(other) == (old @entries).get(other)
  }

  entry = @entries.swap_remove(id) else panic("the record is on the shelf")
  @members[entry.group].swap_remove(id)
  if @members[entry.group].is_empty() { @members.swap_remove(entry.group) }
  if edit @lineup is some(lineup) { lineup.remove(entry.group) }
  entry.record
}

// Replaces a record with a later version, and returns the one that it replaced.
pub fn Shelf.revise(edit self, record: Record) -> Record? {
  require @record(record.id) is not none

  claim if (old self).record(record.id) is some(held) {
    if record.version > held.version {
      @record(record.id) == record and result == held
    } else {
      identical(self, old self) and result is none
    }
  }

  claim every other: RecordId {
    other == record.id or @record(other) == (old self).record(other)
  }

  if record.version <= @entries[record.id].record.version { return none }
  replace(edit @entries[record.id].record, record)
}

pub fn Shelf.remove_group(edit self, group: GroupId) -> List<Record> {
  // Each of the group's records is handed over and is no longer here, and no other is touched.
  claim result.map(record => record.id) == (old self).ids_in(group)
  claim every record in result { (old self).record(record.id) == record }
  claim every id: RecordId {
    @entries.get(id) == if (old self).group_of(id) == group { none } else { (old @entries).get(id) }
  }

  claim (old self).is_divided_into(self, result) and result.size == (old self).size_of(group)

  ids = @ids_in(group)
  var removed = List<Record>()
  for at, id in ids {
    invariant (old self).is_divided_into(self, removed)
    invariant removed.map(record => record.id) == ids[..at]
    invariant every record in removed { (old self).record(record.id) == record }
    invariant every other: RecordId {
      @entries.get(other) == if ids[..at].has(other) { none } else { (old @entries).get(other) }
    }

    removed.push(@remove(id))
  }

  removed
}

// Moves all of one group's records into another.
pub fn Shelf.merge(edit self, group: GroupId, into: GroupId) {
  claim @has_same_records(old self)
  claim every id: RecordId {
    @group_of(id) == if (old self).group_of(id) == group { into } else { (old self).group_of(id) }
  }

  @regroup(@ids_in(group), into)
}

// Keeps the largest connected part of a group, and returns the new groups that the others form.
pub fn Shelf.split(edit self, group: GroupId) -> List<GroupId> {
  spec held = (old self).listed_in(group)
  claim @has_same_records(old self)

  claim @groups_by_links(held)

  // The other groups neither gain nor lose a record.
  claim @regroups_only(old self, group, result)

  var parts = connected_sets(@records_in(group)), new_groups = List<GroupId>()
  spec unsorted = parts
  parts.sort_by(part => -part.size)
  proof permutation_has_same_items(parts, unsorted)
  prove divides(held, parts) and has_distinct_ids(held)
  prove every part in parts { is_closed(held, part) and is_connected(held, part) }
  for at, part in parts[1..] {
    invariant @has_same_records(old self) and @regroups_only(old self, group, new_groups)
    invariant old @groups_made <= @groups_made
    invariant @keeps_linked_together(held)
    invariant every a in held {
      every b in held {
        if @group_of(a.id) == @group_of(b.id) and @group_of(a.id) != group {
          are_connected(held, a, b)
        }
      }
    }

    invariant every done in 1..at + 1 {
      every record in parts[done] { @group_of(record.id) != group }
    }

    new_group = @new_group()
    new_groups.push(new_group)
    ids = part.map(record => record.id)
    proof ids_choose_part(held, part, ids)
    prove every id in ids { (old self).group_of(id) == group }
    @regroup(ids, new_group)
  }

  prove every record in held {
    if @group_of(record.id) == group { parts[0].has(record) }
  }

  prove is_connected(held, parts[0])

  if edit @lineup is some(lineup) and not new_groups.is_empty() {
    for id in @members[group] { lineup.add(group, id) }
  }

  new_groups
}

spec fn has_distinct_ids(records: [Record]) -> Bool {
  every a in records {
    every b in records {
      if a.id == b.id { a == b }
    }
  }
}

proof fn ids_choose_part(held: [Record], part: [Record], ids: [RecordId]) {
  require has_distinct_ids(held), every record in part { held.has(record) }
  require is_closed(held, part), ids == part.map(record => record.id)

  claim every record in held { ids.has(record.id) == part.has(record) }
  claim every a in held {
    every b in held {
      if are_linked(a, b) { ids.has(a.id) == ids.has(b.id) }
    }
  }
}

// Two of the records are together if they're linked, and only if a chain of links connects them.
pub spec fn Shelf.groups_by_links(self, records: [Record]) -> Bool {
  @keeps_linked_together(records) and every a in records {
    every b in records {
      if @group_of(a.id) == @group_of(b.id) { are_connected(records, a, b) }
    }
  }
}

spec fn Shelf.keeps_linked_together(self, records: [Record]) -> Bool {
  every a in records {
    every b in records {
      if are_linked(a, b) { @group_of(a.id) == @group_of(b.id) }
    }
  }
}

// No record has changed groups, except from `group` to one of `new_groups`, which were all empty.
spec fn Shelf.regroups_only(self, before: Shelf, group: GroupId, new_groups: [GroupId]) -> Bool {
  (every new_group in new_groups { new_group > before.groups_made }) and every id: RecordId {
    @group_of(id) == before.group_of(id)
      or (before.group_of(id) == group and @group_of(id) is some(now) and new_groups.has(now))
  }
}

fn Shelf.regroup(edit self, ids: [RecordId], group: GroupId) {
  claim @has_same_records(old self) and @groups_made == old @groups_made
  claim every id: RecordId {
    @group_of(id) == if ids.has(id) { group } else { (old self).group_of(id) }
  }

  for at, id in ids {
    invariant @has_same_records(old self) and @groups_made == old @groups_made
    invariant every other: RecordId {
      @group_of(other) == if ids[..at].has(other) { group } else { (old self).group_of(other) }
    }

    record = @remove(id)
    @add(group, record)
  }
}

pub spec fn Shelf.has_same_records(self, other: Shelf) -> Bool {
  @record_count() == other.record_count() and every id: RecordId { @record(id) == other.record(id) }
}

// It has the same records as `before`, or later versions of them.
pub spec fn Shelf.is_revision_of(self, before: Shelf) -> Bool {
  @record_count() == before.record_count() and every id: RecordId {
    match before.record(id) {
      some(was) => @record(id) is some(now) and now.is_or_replaces(was)
      none => @record(id) is none
    }
  }
}

pub spec fn Shelf.copies_of(self, id: RecordId) -> Int { Int(@record(id) is not none) }

pub spec fn Shelf.successors_of(self, record: Record) -> Int {
  Int(@record(record.id) is some(held) and held.is_or_replaces(record))
}

spec fn Shelf.is_divided_into(self, rest: Shelf, removed: [Record]) -> Bool {
  @record_count() == rest.record_count() + removed.size
    and (every id: RecordId {
      @copies_of(id) == rest.copies_of(id) + copies_of(removed, id)
    })
    and every record: Record {
      @successors_of(record) == rest.successors_of(record) + successors_of(removed, record)
    }
}
