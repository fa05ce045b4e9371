// What it means for a node to neither lose a record nor make a second copy of one.
part of node

// Compares a shelf and the records that came to it with a later shelf and the records that went.
pub spec fn conserves(before: Shelf, came: [Record], after: Shelf, went: [Record]) -> Bool {
  // There are as many copies of each record as there were,
  (every id: RecordId {
    after.copies_of(id) + copies_of(went, id) == before.copies_of(id) + copies_of(came, id)
  })
    // and none has changed, except into a later version.
    and every record: Record {
      after.successors_of(record) + successors_of(went, record)
        >= before.successors_of(record) + successors_of(came, record)
    }
}

pub spec fn Step.cargo(self) -> [Record] { @sends.flat_map(sent => sent.message.cargo()) }

spec fn Work.cargo(self) -> [Record] {
  @step.cargo() + @local.items().flat_map(message => message.cargo())
}

// No record has come or gone, though some may have been corrected or regrouped.
spec fn Node.keeps_its_records(self, work: Work, before: Node, work_before: Work) -> Bool {
  @shelf.is_revision_of(before.shelf) and work.cargo() == work_before.cargo()
}
