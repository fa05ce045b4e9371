// The records that one node holds, and the groups that it lists them in.
import ./records { Record, RecordId, connected_sets }

// A node never uses the same number for two groups.
pub type GroupId = Int

data Entry { record: Record, group: GroupId }

pub type Shelf {
  entries: Map<RecordId, Entry>,
  members: Map<GroupId, Set<RecordId>>,
  groups_made: Int,
}
  // Each record is listed in exactly one group, and nothing else is listed.
  claim every id: RecordId {
    every group: GroupId {
      (@members.get(group) is some(ids) and ids.has(id)) == (@entries.get(id)?.group == group)
    }
  }
  claim every id: RecordId {
    if @entries.get(id) is some(entry) { entry.record.id == id }
  }

pub fn Shelf.new() -> Shelf { Shelf { entries: Map(), members: Map(), groups_made: 0 } }

pub fn Shelf.record_count(self) -> Size { @entries.size }

pub fn Shelf.record(self, id: RecordId) -> read Record? { (try @entries.get(id)).record }

pub fn Shelf.group_of(self, id: RecordId) -> GroupId? { @entries.get(id)?.group }

pub fn Shelf.groups(self) -> List<GroupId> { @members.keys() }

pub fn Shelf.size_of(self, group: GroupId) -> Size { @members[group].size }

pub fn Shelf.ids_in(self, group: GroupId) -> List<RecordId> {
  claim every id: RecordId { result.has(id) == (@group_of(id) == group) }

  @members[group].keys()
}

pub fn Shelf.records_in(self, group: GroupId) -> List<Record> {
  @ids_in(group).map(id => @entries[id].record)
}

// The group is listed once it has a record.
pub fn Shelf.new_group(edit self) -> GroupId {
  @groups_made += 1
  @groups_made
}

pub fn Shelf.add(edit self, group: GroupId, take record: Record) {
  require @record(record.id) is none

  claim @entries.get(old record.id) == Entry { record: old record, group }
  claim every id: RecordId {
    id == old record.id or @entries.get(id) == (old @entries).get(id)
  }

  @members.get_or_insert(group, Set()).add(record.id)
  @entries.put(record.id, Entry { record, group })
}

pub fn Shelf.remove(edit self, id: RecordId) -> Record {
  require @record(id) is not none

  claim (old self).record(id) == result and @entries.get(id) is none
  claim every other: RecordId {
    other == id or @entries.get(other) == (old @entries).get(other)
  }

  entry = @entries.swap_remove(id) else panic("the record is on the shelf")
  @members[entry.group].swap_remove(id)
  if @members[entry.group].is_empty() { @members.swap_remove(entry.group) }
  entry.record
}

// Replaces a record with a later version, and returns the one that it replaced.
pub fn Shelf.revise(edit self, record: Record) -> Record? {
  require @record(record.id) is not none

  claim if (old self).record(record.id) is some(held) {
    if record.version > held.version {
      @record(record.id) == record and result == held
    } else {
      identical(self, old self) and result is none
    }
  }

  claim every other: RecordId {
    other == record.id or @record(other) == (old self).record(other)
  }

  if record.version <= @entries[record.id].record.version { return none }
  replace(edit @entries[record.id].record, record)
}

pub fn Shelf.remove_group(edit self, group: GroupId) -> List<Record> {
  // Each of the group's records is handed over and is no longer here, and no other is touched.
  claim result.map(record => record.id) == (old self).ids_in(group)
  claim every record in result { (old self).record(record.id) == record }
  claim every id: RecordId {
    @entries.get(id) == if (old self).group_of(id) == group { none } else { (old @entries).get(id) }
  }

  ids = @ids_in(group)
  var removed = List<Record>()
  for at, id in ids {
    invariant removed.map(record => record.id) == ids[..at]
    invariant every record in removed { (old self).record(record.id) == record }
    invariant every other: RecordId {
      @entries.get(other) == if ids[..at].has(other) { none } else { (old @entries).get(other) }
    }

    removed.push(@remove(id))
  }

  removed
}

// Moves all of one group's records into another.
pub fn Shelf.merge(edit self, group: GroupId, into: GroupId) {
  claim @has_same_records(old self)

  for id in @ids_in(group) { @regroup(id, into) }
}

// Keeps the largest connected part of a group, and returns the new groups that the others form.
pub fn Shelf.split(edit self, group: GroupId) -> List<GroupId> {
  claim @has_same_records(old self)

  var parts = connected_sets(@records_in(group)), new_groups = List<GroupId>()
  parts.sort_by(part => -part.size)
  for part in parts[1..] {
    invariant @has_same_records(old self)

    new_group = @new_group()
    new_groups.push(new_group)
    for record in part {
      invariant @has_same_records(old self)

      @regroup(record.id, new_group)
    }
  }

  new_groups
}

fn Shelf.regroup(edit self, id: RecordId, group: GroupId) {
  claim @has_same_records(old self)

  record = @remove(id)
  @add(group, record)
}

spec fn Shelf.has_same_records(self, other: Shelf) -> Bool {
  every id: RecordId { @record(id) == other.record(id) }
}
