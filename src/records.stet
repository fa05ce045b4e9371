// Catalog records, and which of them are editions of the same work.
import graph

pub type RecordId = Text

// An ISBN, an OCLC number or the like. Records that share one are linked.
pub type Identifier = Text

pub data Record {
  id: RecordId,
  identifiers: List<Identifier>,
  version: Int = 1,  // Each correction has a higher one, so a late arrival can be recognized.
}

pub fn Record.identifiers_not_in(self, other: Record) -> List<Identifier> {
  Set.of(@identifiers).difference(Set.of(other.identifiers)).into_list()
}

// Divides records into the sets that their identifiers connect.
pub fn connected_sets(records: [Record]) -> List<List<Record>> {
  // No record is dropped or repeated.
  claim every record: Record {
    copies_in(result, record) == records.count(each => each == record)
  }

  labels = label_connected(records)
  var sets = Map<Size, List<Record>>()
  for at, record in records {
    invariant every other: Record {
      copies_in(sets.values(), other) == records[..at].count(each => each == other)
    }

    sets.get_or_insert(labels[at], []).push(record)
  }

  sets.values()
}

spec fn copies_in(sets: [List<Record>], record: Record) -> Int {
  sets.sum(set => set.count(each => each == record))
}

// Records that share an identifier have the same label.
spec fn respects_links(records: [Record], labels: [Size]) -> Bool {
  labels.size == records.size and every a in 0..records.size {
    every b in 0..records.size {
      every identifier: Identifier {
        if carries(records[a], identifier) and carries(records[b], identifier) {
          labels[a] == labels[b]
        }
      }
    }
  }
}

spec fn carries(record: Record, identifier: Identifier) -> Bool {
  record.identifiers.has(identifier)
}

// No set could be divided without breaking a link.
spec fn joins_only_linked(records: [Record], sets: graph.UnionFind) -> Bool {
  (every at in 0..records.size { 0 <= sets.smallest_in_set(at) <= at })
    and every labels: List<Size> {
      if respects_links(records, labels) {
        every at in 0..records.size { labels[sets.smallest_in_set(at)] == labels[at] }
      }
    }
}

spec fn are_holders(records: [Record], holders: Map<Identifier, Size>) -> Bool {
  every identifier: Identifier {
    if holders.get(identifier) is some(at) {
      at < records.size and carries(records[at], identifier)
    }
  }
}

// The record at `at` is in one set with the first holder of each of these identifiers.
spec fn is_joined(
  at: Int,
  identifiers: [Identifier],
  first_holders: Map<Identifier, Size>,
  sets: graph.UnionFind,
) -> Bool {
  every identifier in identifiers {
    first_holders.get(identifier) is some(first)
      and sets.smallest_in_set(first) == sets.smallest_in_set(at)
  }
}

// Gives two records the same label exactly when a chain of identifiers connects them.
fn label_connected(records: [Record]) -> List<Size> {
  claim respects_links(records, result)

  // Records only share a label if they can't be parted without breaking a link.
  claim every other: List<Size> {
    if respects_links(records, other) {
      every a in 0..records.size {
        every b in 0..records.size {
          if result[a] == result[b] { other[a] == other[b] }
        }
      }
    }
  }

  var sets = graph.UnionFind.new(), first_holders = Map<Identifier, Size>()
  for at, record in records {
    invariant are_holders(records, first_holders) and joins_only_linked(records, sets)

    // Two records that share an identifier meet through its first holder.
    invariant every done in 0..at {
      is_joined(done, records[done].identifiers, first_holders, sets)
    }

    for index, identifier in record.identifiers {
      invariant are_holders(records, first_holders) and joins_only_linked(records, sets)
      invariant every done in 0..at {
        is_joined(done, records[done].identifiers, first_holders, sets)
      }

      invariant is_joined(at, record.identifiers[..index], first_holders, sets)

      first = first_holders.get_or_insert(identifier, at)
      prove carries(records[at], identifier) and carries(records[first], identifier)
      _ = sets.union(first, at)
    }
  }

  sets.labels(records.size)
}
