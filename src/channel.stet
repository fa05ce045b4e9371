// The two ends of a stream of numbered messages, over a network that loses, repeats and reorders.

// The sender's end, which is all on disk. A message stays here until the receiver confirms it.
pub type Outbox<T: Copy + Owned> { pub readonly confirmed: Size, pending: Deque<T> }

pub fn Outbox.new<T: Copy + Owned>() -> Outbox<T> { Outbox { confirmed: 0, pending: Deque() } }

// The number that the next message will get.
pub fn Outbox.end(self) -> Int { @confirmed + @pending.size }

pub fn Outbox.message(self, number: Int) -> read T {
  require @confirmed <= number < @end()

  @pending[number - @confirmed]
}

pub fn Outbox.add(edit self, take message: T) {
  claim @confirmed == old @confirmed and @end() == (old self).end() + 1
  claim identical(@message((old self).end()), old message)
  claim every number in @confirmed..(old self).end() {
    identical(@message(number), (old self).message(number))
  }

  @pending.push_back(message)
}

// Discards the first `count` messages, and no others. Confirmations may come in any order.
pub fn Outbox.confirm(edit self, count: Size) {
  require count <= @end()

  claim @confirmed == max(old @confirmed, count) and @end() == (old self).end()
  claim every number in @confirmed..@end() {
    identical(@message(number), (old self).message(number))
  }

  while @confirmed < count {
    @pending.pop_front()
    @confirmed += 1
  }
}

// The receiver's end. The count is on disk, but messages that came early are only in memory.
pub type Inbox<T: Copy + Owned> { pub readonly delivered: Size, arrived: Map<Size, T> }

pub fn Inbox.new<T: Copy + Owned>() -> Inbox<T> { Inbox { delivered: 0, arrived: Map() } }

pub fn Inbox.accept(edit self, number: Size, take message: T) {
  claim @delivered == old @delivered
  claim if number >= @delivered {
    @arrived.get(number) is some(kept) and identical(kept, old message)
  }

  claim every other: Size {
    other == number or identical(@arrived.get(other), (old @arrived).get(other))
  }

  if number >= @delivered { @arrived[number] = message }
}

// Hands over each message once, and never ahead of an earlier one.
pub fn Inbox.next(edit self) -> T? {
  claim identical(result, (old @arrived).get(old @delivered))
  claim @delivered == old @delivered + Int(result is not none)
  claim every later: Size {
    later < @delivered or identical(@arrived.get(later), (old @arrived).get(later))
  }

  message = try @arrived.swap_remove(@delivered)
  @delivered += 1
  message
}

pub fn Inbox.lose_memory(edit self) {
  claim @delivered == old @delivered and @arrived.is_empty()

  @arrived.clear()
}
