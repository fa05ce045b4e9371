// Discovers links. Each identifier has one node as its registrar, which knows the records that hold
// it, but not where they are.
//
// The registrar keeps the holders in a row, and introduces each to its neighbors. That's enough to
// gather them all, and takes at most two introductions for a change, however long the row is.
import fnv
import ./placement { NodeId }
import ./records { Identifier, RecordId }

pub fn registrar_of(identifier: Identifier, node_count: Size) -> NodeId {
  require node_count > 0

  Int(fnv.hash_32(identifier.bytes)) % node_count
}

// Says that a version of a record has gained or lost an identifier.
pub data Notice { identifier: Identifier, record: RecordId, version: Int, is_held: Bool }

pub type Introduction = (RecordId, RecordId)

// What a registrar knows about one identifier.
pub type Holders {
  row: Set<RecordId>,
  versions: Map<RecordId, Int>,  // This outlives a withdrawal, so a late notice can't undo one.
}

pub fn Holders.new() -> Holders { Holders { row: Set(), versions: Map() } }

pub fn Holders.update(edit self, notice: Notice) -> List<Introduction> {
  spec is_news = not ((old @versions).get(notice.record) is some(known) and known >= notice.version)
  claim if not is_news {
    identical(self, old self)
  } else {
    @row.has(notice.record) == notice.is_held and @versions.get(notice.record) == notice.version
  }

  claim every other: RecordId {
    other == notice.record or @row.has(other) == (old @row).has(other)
  }

  // Neighbors are introduced, unless they were neighbors already and neither has changed.
  claim not is_news or every at in 1..@row.size {
    result.has(pair_at(@row, at))
      or (at < (old @row).size
        and pair_at(@row, at) == pair_at(old @row, at)
        and @row.key_at(at - 1) != notice.record
        and @row.key_at(at) != notice.record)
  }

  if @is_outdated(notice) { return [] }
  @versions[notice.record] = notice.version

  // A holder that's in the row already has lost the identifier and regained it, and this notice has
  // overtaken the withdrawal. It may have been split off since, so it joins afresh.
  var introductions = List<Introduction>()
  if @row.position(notice.record) is some(gap) {
    @row.swap_remove(notice.record)
    if 0 < gap < @row.size { introductions.push(pair_at(@row, gap)) }
    if gap + 1 < @row.size { introductions.push(pair_at(@row, gap + 1)) }
  }

  if notice.is_held {
    @row.add(notice.record)
    if @row.size > 1 { introductions.push(pair_at(@row, @row.size - 1)) }
  }

  introductions
}

fn Holders.is_outdated(self, notice: Notice) -> Bool {
  @versions.get(notice.record) is some(known) and notice.version <= known
}

fn pair_at(row: Set<RecordId>, at: Int) -> Introduction { (row.key_at(at - 1), row.key_at(at)) }
