// How the count of the records in transit follows a change to the machines.
part of cluster

// If only the channel from `from` to `to` has changed, the count has changed by as much as it has.
proof fn one_channel_changes(before: [Machine], after: [Machine], from: Int, to: Int) {
  require before.size == after.size, 0 <= from < before.size, 0 <= to < before.size
  require every a in 0..before.size {
    every b in 0..before.size {
      (a == from and b == to) or pending(after, a, b) == pending(before, a, b)
    }
  }

  claim every id: RecordId {
    in_transit(after, id) - copies_carried(pending(after, from, to), id)
      == in_transit(before, id) - copies_carried(pending(before, from, to), id)
  } by {
    spec all = range_list(0, before.size)
    sum_differs_at(
      all,
      to,
      b => copies_carried(pending(after, from, b), id),
      b => copies_carried(pending(before, from, b), id),
    )
    sum_differs_at(
      all,
      from,
      a => all.sum(b => copies_carried(pending(after, a, b), id)),
      a => all.sum(b => copies_carried(pending(before, a, b), id)),
    )
  }
}

proof fn no_channel_changes(before: [Machine], after: [Machine]) {
  require before.size == after.size
  require every a in 0..before.size {
    every b in 0..before.size { pending(after, a, b) == pending(before, a, b) }
  }

  claim every id: RecordId { in_transit(after, id) == in_transit(before, id) }

  if before.size > 0 { one_channel_changes(before, after, 0, 0) }
}

// What a node's step takes off its shelf, or out of the message, is in the messages that it sends.
proof fn step_is_counted(before: [Node], after: [Node], at: Int, message: Message, step: Step) {
  require 0 <= at < before.size, after.size == before.size
  require every other in 0..before.size { other == at or identical(after[other], before[other]) }
  require conserves(before[at].shelf, message.cargo(), after[at].shelf, step.cargo())

  claim every id: RecordId {
    after.sum(node => node.shelf.copies_of(id))
        + copies_carried(step.sends.map(sent => sent.message), id)
      == before.sum(node => node.shelf.copies_of(id)) + copies_carried([message], id)
  } by {
    cargo_is_carried(step.sends, id)
  }
}

proof fn cargo_is_carried(sends: [Envelope], id: RecordId) {
  claim copies_carried(sends.map(sent => sent.message), id)
    == copies_of(sends.flat_map(sent => sent.message.cargo()), id)
}

proof fn nothing_is_in_transit(machines: [Machine]) {
  require every sender in machines {
    not sender.transport.has_unconfirmed()
      and every receiver in machines { is_in_step(sender.transport, receiver.transport) }
  }

  claim every id: RecordId { in_transit(machines, id) == 0 }

  prove every from in 0..machines.size {
    every to in 0..machines.size { pending(machines, from, to).size == 0 }
  }
}
