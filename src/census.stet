// Counts the copies of a record in the whole cluster, for the claims that none is lost or repeated.
part of cluster

// The copies that are on a shelf, or in a saved message that hasn't been handed over yet.
pub spec fn Cluster.copies(self, id: RecordId) -> Int { @shelved(id) + in_transit(@machines, id) }

pub spec fn Cluster.shelved(self, id: RecordId) -> Int {
  @nodes.sum(node => node.shelf.copies_of(id))
}

spec fn in_transit(machines: [Machine], id: RecordId) -> Int {
  opaque
  addresses = range_list(0, machines.size)
  addresses.sum(from => addresses.sum(to => copies_carried(pending(machines, from, to), id)))
}

spec fn pending(machines: [Machine], from: Int, to: Int) -> [Message] {
  sender = machines.get(from) else return []
  receiver = machines.get(to) else return []
  sender.transport.pending_for(receiver.transport)
}

spec fn copies_carried(messages: [Message], id: RecordId) -> Int {
  messages.sum(message => copies_of(message.cargo(), id))
}

pub spec fn times_added(actions: [Action], id: RecordId) -> Int {
  actions.count(action => action is :add(record, _) and record.id == id)
}

// Since `before`, the count has grown by just the records that these messages carry.
spec fn Cluster.has_gained(self, before: Cluster, messages: [Message]) -> Bool {
  every id: RecordId {
    @copies(id) == before.copies(id) + copies_carried(messages, id)
  }
}

spec fn Cluster.has_same_copies(self, before: Cluster) -> Bool {
  every id: RecordId { @copies(id) == before.copies(id) }
}
