// How a new record finds a node with room. It starts there as a group of its own.
part of node

fn Node.admit(edit self, record: Record, round: Round, edit work: Work) {
  claim conserves(old @shelf, [record] + (old work).cargo(), @shelf, work.cargo())
  claim if (old self).must_accept(1, round) {
    @shelf.record(record.id) == record and @load() == (old self).load() + 1
  } else {
    spec next = round.passed_on()
    @load() == (old self).load() and work.has_sent(old work, @id, [
      Envelope { to: next.host(), message: :admit(record, next) },
    ])
  }

  if round.answer(@room(), incoming: 1, is_drained: @is_drained) is :pass_on(next) {
    work.note(:lacked_room(1))
    @forwarding[record.id] = next.host()
    @send(next.host(), :admit(record, next), edit work)
    return
  }

  group = @shelf.new_group()
  @shelf.add(group, record)
  work.note(:admitted(record.id))
  @seek_links(record, record.identifiers, edit work)
}
