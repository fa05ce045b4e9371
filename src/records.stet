// Catalog records, and which of them are editions of the same work.
import graph

pub type RecordId = Text

// An ISBN, an OCLC number or the like. Records that share one are linked.
pub type Identifier = Text

pub data Record {
  id: RecordId,
  identifiers: List<Identifier>,
  version: Int = 1,  // Each correction has a higher one, so a late arrival can be recognized.
}

pub fn Record.identifiers_not_in(self, other: Record) -> List<Identifier> {
  claim every identifier: Identifier {
    result.has(identifier) == (carries(self, identifier) and not carries(other, identifier))
  }

  Set.of(@identifiers).difference(Set.of(other.identifiers)).into_list()
}

// A record may only ever be replaced by a later version of itself.
pub spec fn Record.is_or_replaces(self, other: Record) -> Bool {
  self == other or (@id == other.id and @version > other.version)
}

pub spec fn copies_of(records: [Record], id: RecordId) -> Int {
  records.count(each => each.id == id)
}

pub spec fn successors_of(records: [Record], record: Record) -> Int {
  records.count(each => each.is_or_replaces(record))
}

pub spec fn are_linked(a: Record, b: Record) -> Bool {
  any identifier: Identifier { carries(a, identifier) and carries(b, identifier) }
}

// A chain of links connects two records exactly when there's no way to choose some of the records
// that parts those two without breaking a link.
pub spec fn are_connected(records: [Record], a: Record, b: Record) -> Bool {
  every chosen: List<RecordId> {
    if breaks_no_link(records, chosen) { chosen.has(a.id) == chosen.has(b.id) }
  }
}

spec fn breaks_no_link(records: [Record], chosen: [RecordId]) -> Bool {
  every a in records {
    every b in records {
      if are_linked(a, b) { chosen.has(a.id) == chosen.has(b.id) }
    }
  }
}

// Divides records into the sets that their identifiers connect.
pub fn connected_sets(records: [Record]) -> List<List<Record>> {
  // No record is dropped or repeated.
  claim every record: Record {
    copies_in(result, record) == records.count(each => each == record)
  }

  claim divides(records, result)

  // Linked records are in the same set, and each set is held together by links.
  claim every set in result { is_closed(records, set) and is_connected(records, set) }

  labels = label_connected(records)
  var sets = Map<Size, List<Record>>()
  for at, record in records {
    invariant every other: Record {
      copies_in(sets.values(), other) == records[..at].count(each => each == other)
    }

    invariant every done in 0..at {
      sets.get(labels[done]) is some(set) and set.has(records[done])
    }

    invariant every label, set in sets {
      set.size > 0 and every member in set {
        any done in 0..at { records[done] == member and labels[done] == label }
      }
    }

    sets.get_or_insert(labels[at], []).push(record)
  }

  prove every set in sets.values() { is_closed(records, set) }
  prove every chosen: List<RecordId> {
    if breaks_no_link(records, chosen) {
      every a in 0..records.size {
        every b in 0..records.size {
          if labels[a] == labels[b] { chosen.has(records[a].id) == chosen.has(records[b].id) }
        }
      }
    }
  } by {
    spec sides = records.map(record => Size(Int(chosen.has(record.id))))
    prove respects_links(records, sides)
  }

  sets.values()
}

pub spec fn divides(records: [Record], sets: [List<Record>]) -> Bool {
  (every record in records {
    any set in sets { set.has(record) }
  })
    and every set in sets {
      set.size > 0 and every member in set { records.has(member) }
    }
}

// The set has each of the records that's linked to one of its own.
pub spec fn is_closed(records: [Record], set: [Record]) -> Bool {
  every member in set {
    every other in records {
      if are_linked(member, other) { set.has(other) }
    }
  }
}

pub spec fn is_connected(records: [Record], set: [Record]) -> Bool {
  every a in set {
    every b in set { are_connected(records, a, b) }
  }
}

spec fn copies_in(sets: [List<Record>], record: Record) -> Int {
  sets.sum(set => set.count(each => each == record))
}

// Records that share an identifier have the same label.
spec fn respects_links(records: [Record], labels: [Size]) -> Bool {
  labels.size == records.size and every a in 0..records.size {
    every b in 0..records.size {
      every identifier: Identifier {
        if carries(records[a], identifier) and carries(records[b], identifier) {
          labels[a] == labels[b]
        }
      }
    }
  }
}

spec fn carries(record: Record, identifier: Identifier) -> Bool {
  record.identifiers.has(identifier)
}

// No set could be divided without breaking a link.
spec fn joins_only_linked(records: [Record], sets: graph.UnionFind) -> Bool {
  (every at in 0..records.size { 0 <= sets.smallest_in_set(at) <= at })
    and every labels: List<Size> {
      if respects_links(records, labels) {
        every at in 0..records.size { labels[sets.smallest_in_set(at)] == labels[at] }
      }
    }
}

spec fn are_holders(records: [Record], holders: Map<Identifier, Size>) -> Bool {
  every identifier: Identifier {
    if holders.get(identifier) is some(at) {
      at < records.size and carries(records[at], identifier)
    }
  }
}

// The record at `at` is in one set with the first holder of each of these identifiers.
spec fn is_joined(
  at: Int,
  identifiers: [Identifier],
  first_holders: Map<Identifier, Size>,
  sets: graph.UnionFind,
) -> Bool {
  every identifier in identifiers {
    first_holders.get(identifier) is some(first)
      and sets.smallest_in_set(first) == sets.smallest_in_set(at)
  }
}

// Gives two records the same label exactly when a chain of identifiers connects them.
fn label_connected(records: [Record]) -> List<Size> {
  claim respects_links(records, result)

  // Records only share a label if they can't be parted without breaking a link.
  claim every other: List<Size> {
    if respects_links(records, other) {
      every a in 0..records.size {
        every b in 0..records.size {
          if result[a] == result[b] { other[a] == other[b] }
        }
      }
    }
  }

  var sets = graph.UnionFind.new(), first_holders = Map<Identifier, Size>()
  for at, record in records {
    invariant are_holders(records, first_holders) and joins_only_linked(records, sets)

    // Two records that share an identifier meet through its first holder.
    invariant every done in 0..at {
      is_joined(done, records[done].identifiers, first_holders, sets)
    }

    for index, identifier in record.identifiers {
      invariant are_holders(records, first_holders) and joins_only_linked(records, sets)
      invariant every done in 0..at {
        is_joined(done, records[done].identifiers, first_holders, sets)
      }

      invariant is_joined(at, record.identifiers[..index], first_holders, sets)

      first = first_holders.get_or_insert(identifier, at)
      prove carries(records[at], identifier) and carries(records[first], identifier)
      _ = sets.union(first, at)
    }
  }

  sets.labels(records.size)
}
