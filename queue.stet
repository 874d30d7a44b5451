// A machine's queue. Urgent and ordinary items wait in separate lanes, which share its room, so an
// urgent one gets ahead without moving any other.

import ./ring { Ring }

internal type Queue<T: Plain> {
  internal readonly urgent: Ring<T>,
  internal readonly ordinary: Ring<T>,
}

// Either lane may have to hold all of the items, but only a queue that `takes_urgent` pays for two.
internal fn Queue.new(capacity: Size, takes_urgent: Bool, blank: T) -> Queue<T> {
  require capacity > 0

  Queue {
    urgent: Ring(if takes_urgent { capacity } else { 1 }, blank),
    ordinary: Ring(capacity, blank),
  }
}

internal fn Queue.capacity(self) -> Size { @ordinary.capacity() }

internal fn Queue.is_full(self) -> Bool { @urgent.size + @ordinary.size >= @capacity() }

internal fn Queue.is_empty(self) -> Bool { @urgent.size == 0 and @ordinary.size == 0 }

internal fn Queue.push(edit self, item: T, is_urgent: Bool) {
  require not @is_full()

  if is_urgent { @urgent.push(item) } else { @ordinary.push(item) }
}

// Returns the item that `pop` would take.
internal fn Queue.front(self) -> T {
  require not @is_empty()

  if @urgent.size > 0 { @urgent.get(0) } else { @ordinary.get(0) }
}

internal fn Queue.pop(edit self) -> T {
  require not @is_empty()

  if @urgent.size > 0 { @urgent.remove(0) } else { @ordinary.remove(0) }
}

// The urgent items or the ordinary ones, oldest first.
internal spec fn Queue.lane(self, is_urgent: Bool) -> [T] {
  if is_urgent { @urgent.contents() } else { @ordinary.contents() }
}

internal spec fn Queue.has_gained(self, item: T, is_urgent: Bool, before: Queue<T>) -> Bool {
  identical(@lane(is_urgent), before.lane(is_urgent) + [item])
    and identical(@lane(not is_urgent), before.lane(not is_urgent))
}

// The items, in the order that they'll be taken.
internal spec fn Queue.contents(self) -> [T] { @urgent.contents() + @ordinary.contents() }
