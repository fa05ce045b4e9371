// The two ends of a stream of numbered messages, over a network that loses, repeats and reorders.

// The sender's end, which is all on disk. A message stays here until the receiver confirms it.
pub type Outbox<T: Copy + Owned> {
  pub readonly confirmed: Size,
  pending: Deque<T>,
  pub readonly history: ProofOnly<List<T>> = proof_only([]),  // every message that was ever added
}
  claim @history.size == @confirmed + @pending.size
  claim identical(@history[@confirmed..], @pending.items())

pub fn Outbox.new<T: Copy + Owned>() -> Outbox<T> { Outbox { confirmed: 0, pending: Deque() } }

// The number that the next message will get.
pub fn Outbox.end(self) -> Int { @confirmed + @pending.size }

pub fn Outbox.message(self, number: Int) -> read T {
  require @confirmed <= number < @end()

  claim identical(result, @history[number])

  @pending[number - @confirmed]
}

pub fn Outbox.add(edit self, take message: T) {
  claim identical(@history, old @history + [message])
  claim @confirmed == old @confirmed and @end() == (old self).end() + 1
  claim identical(@message((old self).end()), old message)
  claim every number in @confirmed..(old self).end() {
    identical(@message(number), (old self).message(number))
  }

  @history = proof_only(@history + [message])
  @pending.push_back(message)
}

// Discards the first `count` messages, and no others. Confirmations may come in any order.
pub fn Outbox.confirm(edit self, count: Size) {
  require count <= @end()

  claim identical(@history, old @history)
  claim @confirmed == max(old @confirmed, count) and @end() == (old self).end()
  claim every number in @confirmed..@end() {
    identical(@message(number), (old self).message(number))
  }

  while @confirmed < count {
    @pending.pop_front()
    @confirmed += 1
  }
}

// The receiver's end. The count is on disk, but messages that came early are only in memory.
pub type Inbox<T: Copy + Owned> {
  pub readonly delivered: Size,
  arrived: Map<Size, T>,
  // every message that it has handed over
  pub readonly history: ProofOnly<List<T>> = proof_only([]),
}
  claim @history.size == @delivered

// The message with this number, if it has been handed over or is waiting for its turn.
pub spec fn Inbox.known(self, number: Int) -> T? {
  if 0 <= number < @history.size { @history[number] } else { @arrived.get(number) }
}

pub fn Inbox.new<T: Copy + Owned>() -> Inbox<T> { Inbox { delivered: 0, arrived: Map() } }

pub fn Inbox.accept(edit self, number: Size, take message: T) {
  claim @delivered == old @delivered
  claim if number >= @delivered {
    @arrived.get(number) is some(kept) and identical(kept, old message)
  }

  claim every other: Size {
    other == number or identical(@arrived.get(other), (old @arrived).get(other))
  }

  if number >= @delivered { @arrived[number] = message }
}

// Hands over the messages that have no gap before them.
pub fn Inbox.take_due(edit self) -> List<T> {
  claim identical(@history, old @history + result) and @known(@delivered) is none
  claim every number: Size { identical(@known(number), (old self).known(number)) }

  var due = List<T>()
  while @next() is some(message) { due.push(message) }
  due
}

// Hands over each message once, and never ahead of an earlier one.
fn Inbox.next(edit self) -> T? {
  claim identical(result, (old @arrived).get(old @delivered))
  claim identical(
    @history,
    if result is some(message) { old @history + [message] } else { old @history },
  )
  claim every number: Size { identical(@known(number), (old self).known(number)) }
  claim @delivered == old @delivered + Int(result is not none)
  claim every later: Size {
    later < @delivered or identical(@arrived.get(later), (old @arrived).get(later))
  }

  message = try @arrived.swap_remove(@delivered)
  @delivered += 1
  @history = proof_only(@history + [message])
  message
}

pub fn Inbox.lose_memory(edit self) {
  claim @delivered == old @delivered and @arrived.is_empty()

  @arrived.clear()
}
