// The events that are still to come. Each stage waits for at most one thing at a time, and at most
// one branch is on its way to fetch, so each has a slot of its own and the queue can't overflow.

// Nanoseconds since the machine started.
pub type Time = Int where 0 <= it < vacant

// Events that are due at the same time come in this order.
pub type Source = branch | write | execute | decode | fetch

const source_count = 5

// An empty slot is later than any time, so finding the earliest needs no test for one.
const vacant = 1 << 62

type Slot = Int where 0 <= it <= vacant

pub type EventQueue {
  pub readonly now: Time = 0,
  slots: [Slot; source_count] = [vacant; source_count],
}
  claim every slot in @slots { slot >= @now }

pub fn EventQueue.new() -> EventQueue { EventQueue {} }

pub fn EventQueue.due(self, source: Source) -> Time? { Time.of(@slots[Int(source)]) }

pub fn EventQueue.schedule(edit self, source: Source, delay: Size) {
  proved require @due(source) is none
  claim @now == old @now and @due(source) == some(@now + delay)
  claim every other: Source { other == source or @due(other) == (old self).due(other) }
  claim never allocates

  @slots[Int(source)] = Time(@now + delay)
}

// Removes the earliest event, and moves the time on to it.
pub fn EventQueue.advance(edit self) -> Source? {
  claim (result is none) == every source: Source { (old self).due(source) is none }
  claim if result is some(source) {
    (old self).due(source) == some(@now) and @due(source) is none
  }

  claim every other: Source {
    result == some(other) or @due(other) == (old self).due(other)
  }

  claim @now >= old @now
  claim never panics
  claim never allocates

  var earliest = vacant
  for slot in @slots { earliest = min(earliest, slot) }
  @now = try Time.of(earliest)

  // Searching again is faster than keeping the position, since these branches are well predicted.
  for source in Source.all {
    if @slots[Int(source)] == earliest {
      @slots[Int(source)] = vacant
      return source
    }
  }

  panic("some slot has the earliest time")
}
