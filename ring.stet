// A first-in, first-out queue that never grows. It holds each machine's queued and deferred events.

must not panic

internal type Ring<T: Plain> { items: List<T>, head: Size = 0, internal readonly size: Size = 0 }
  where head < items.size and size <= items.size

// `blank` fills the places that aren't in use.
internal fn Ring.new(capacity: Size, blank: T) -> Ring<T> {
  require capacity > 0
  claim result.size == 0 and result.capacity() == capacity

  Ring { items: List.filled(capacity, blank) }
}

internal fn Ring.capacity(self) -> Size { @items.size }

internal fn Ring.is_full(self) -> Bool { @size == @items.size }

// Returns the item that has `at` older ones before it.
internal fn Ring.get(self, at: Size) -> T {
  require at < @size

  @items[@place(at)]
}

// The items, oldest first.
internal spec fn Ring.contents(self) -> [T] {
  opaque

  claim result.size == @size
  claim every k in 0..@size { identical(result[k], @get(k)) }

  (@items[@head..] + @items[..@head])[..@size]
}

internal fn Ring.push(edit self, item: T) {
  require not @is_full()
  claim @size == old @size + 1 and @capacity() == (old self).capacity()
  claim identical(@get(@size - 1), item)
  claim every k in 0..old @size { identical(@get(k), (old self).get(k)) }
  claim identical(@contents(), (old self).contents() + [item])

  @items[@place(@size)] = item
  @size += 1
}

// Takes an item out and keeps the rest in order. It moves the older ones, so it's quick near the
// front.
internal fn Ring.remove(edit self, at: Size) -> T {
  require at < @size
  claim identical(result, (old self).get(at))
  claim @size == old @size - 1 and @capacity() == (old self).capacity()
  claim every k in 0..@size {
    identical(@get(k), (old self).get(if k < at { k } else { k + 1 }))
  }

  claim identical(@contents(), (old self).contents().without(at))

  item = @get(at)
  for hole in reverse 0..at {
    invariant every k in 0..@size {
      identical(@get(k), (old self).get(if hole < k <= at { k - 1 } else { k }))
    }

    @items[@place(hole + 1)] = @get(hole)
  }

  @head = if @head + 1 < @items.size { @head + 1 } else { 0 }
  @size -= 1
  item
}

fn Ring.place(self, at: Size) -> Size {
  require at < @items.size

  if @head + at < @items.size { @head + at } else { @head + at - @items.size }
}
