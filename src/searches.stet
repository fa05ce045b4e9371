// How a node answers a search for a record that it holds.
part of node

// A search needn't wait for a lock, because a group leaves and arrives whole.
fn Node.answer_search(
  self,
  id: RecordId,
  group: GroupId,
  reply_to: NodeId,
  position: Int,
  edit work: Work,
) {
  found = Found { position, record: id, home: @id, editions: @shelf.ids_in(group).sorted() }
  @send(reply_to, :found(found), edit work)
}
