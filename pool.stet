// A fixed number of slots for events. Each slot counts the machines that still hold its event, and
// becomes free when the last of them lets go.

// The first `free_count` items of `free` are a stack, so the slot that's reused is a warm one.
internal type Pool<T: Plain> {
  events: List<T?>,
  holders: List<Size>,
  free: List<Size>,
  internal readonly free_count: Size,
} where holders.size == events.size and free.size == events.size and free_count <= free.size
  claim @free_count == @holders.count(count => count == 0)
  claim every i in 0..@free_count { @free[i] < @holders.size and @holders[@free[i]] == 0 }
  claim every i in 0..@free_count {
    every j in 0..i { @free[i] != @free[j] }
  }
  claim every slot, count in @holders { count == 0 or @events[slot] is not none }

internal fn Pool.new(size: Size) -> Pool<T> {
  claim result.size() == size and result.free_count == size

  Pool {
    events: List<T?>.filled(size, none),
    holders: List<Size>.filled(size, 0),
    free: List<Size>.filled_by(size, slot => slot),
    free_count: size,
  }
}

internal fn Pool.size(self) -> Size { @events.size }

// Writes an event to a free slot, for `holders` machines to read. It returns none if there's none.
internal fn Pool.store(edit self, event: T, holders: Size) -> Size? {
  require holders > 0
  claim (result is none) == (old @holders).all(count => count > 0)
  claim @size() == (old self).size()
  claim if result is none { identical(self, old self) }
  claim if result is some(slot) {
    slot < @size() and @holders[slot] == holders and identical(@events[slot], some(event))
  }

  // An event that somebody holds is never written over, and nor is its count.
  claim every slot, count in old @holders {
    if count > 0 or result != slot { @is_unchanged(slot, old self) and result != slot }
  }

  if @free_count == 0 { return none }
  slot = @free[@free_count - 1]
  @free_count -= 1
  @holders[slot] = holders
  @events[slot] = event
  slot
}

// Lends `reader` the event itself, and not a copy.
internal fn Pool.read<T: Plain, R: Plain>(self, slot: Size, reader: fn(T) -> R) -> R {
  require slot < @size() and @holders[slot] > 0

  some(event) = @events[slot] else panic("a slot that's held has an event")
  reader(event)
}

// Lets go of an event for one of its holders.
internal fn Pool.release(edit self, slot: Size) {
  require slot < @size() and @holders[slot] > 0
  claim @size() == (old self).size() and identical(@events, old @events)
  claim @holders[slot] == old @holders[slot] - 1
  claim @free_count == old @free_count + if @holders[slot] == 0 { 1 } else { 0 }
  claim every other in 0..@size() { other == slot or @is_unchanged(other, old self) }

  @holders[slot] -= 1
  if @holders[slot] == 0 {
    @free[@free_count] = slot
    @free_count += 1
  }
}

internal spec fn Pool.holder_count(self, slot: Int) -> Int { @holders.get(slot) else 0 }

internal spec fn Pool.held_count(self) -> Int { @holders.count(count => count > 0) }

// A free slot has no event, whatever was last written to it.
internal spec fn Pool.event_in(self, slot: Int) -> T? {
  if @holder_count(slot) > 0 { @events[slot] } else { none }
}

spec fn Pool.is_unchanged(self, slot: Int, before: Pool<T>) -> Bool {
  @holders[slot] == before.holders[slot] and identical(@events[slot], before.events[slot])
}
