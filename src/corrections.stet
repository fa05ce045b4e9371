// How a correction takes effect, and splits a group if it withdraws a link.
part of node

fn Node.correct(edit self, record: Record, group: GroupId, edit work: Work) {
  claim @keeps_its_records(work, old self, old work)
  claim @has_applied(old self, record)
  claim @has_regrouped(old self, record, group)

  // A correction that had to chase the record may have been overtaken by a later one.
  previous = @shelf.revise(record) else return
  work.note(:corrected(record.id))

  withdrawn = previous.identifiers_not_in(record)
  @announce(record, withdrawn, is_held: false, edit work)
  @seek_links(record, record.identifiers_not_in(previous), edit work)

  if not withdrawn.is_empty() {
    prove @shelf.listed_in(group) == revised((old @shelf).listed_in(group), record)
    @split(group, edit work)
  }
}

// The node now holds whichever version is later: the correction, or the one that it had.
spec fn Node.has_applied(self, before: Node, correction: Record) -> Bool {
  before.shelf.record(correction.id) is some(held)
    and @shelf.record(correction.id)
      == if correction.version > held.version { correction } else { held }
}

// If the correction withdrew an identifier, the group has fallen into the sets that the rest still
// connect.
spec fn Node.has_regrouped(self, before: Node, correction: Record, group: GroupId) -> Bool {
  if before.shelf.record(correction.id) is some(held) and withdraws_from(correction, held) {
    @shelf.groups_by_links(revised(before.shelf.listed_in(group), correction))
  } else {
    true
  }
}

spec fn revised(records: [Record], correction: Record) -> [Record] {
  records.map(each => if each.id == correction.id { correction } else { each })
}

spec fn withdraws_from(correction: Record, held: Record) -> Bool {
  correction.version > held.version
    and any identifier in held.identifiers { not correction.identifiers.has(identifier) }
}

// The whole group is here, so it can be split without asking any other node.
fn Node.split(edit self, group: GroupId, edit work: Work) {
  claim @keeps_its_records(work, old self, old work)
  claim @shelf.has_same_records(old @shelf)
  claim @shelf.groups_by_links((old @shelf).listed_in(group))

  new_groups = @shelf.split(group)
  if new_groups.is_empty() { return }

  parts = [group] + new_groups
  work.note(:split(parts.map(part => @shelf.size_of(part))))
}
