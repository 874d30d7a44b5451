// The events that one machine has taken from its queue and not yet given back: the one that it's
// handling, and those that it has deferred.

import ./hub { Lease, Place }
import ./ring { Ring }
import ./vocabulary { Message }

// There's room to defer every event of every pool, so deferring can't fail.
internal type Held<E: Message> {
  current: Lease<E>?,
  deferred: List<List<Lease<E>?>>,  // By pool and slot.
  order: Ring<Place>,
  count_by_signal: List<Size>,
}

internal fn Held.new(pool_sizes: [Size], signal_count: Size) -> Held<E> {
  var deferred = List<List<Lease<E>?>>()
  for size in pool_sizes {
    var slots = List<Lease<E>?>()
    for _ in 0..size { slots.push(none) }
    deferred.push(slots)
  }

  Held {
    current: none,
    deferred,
    order: Ring(max(pool_sizes.sum(), 1), Place {}),
    count_by_signal: List<Size>.filled(signal_count, 0),
  }
}

internal fn Held.begin(edit self, take lease: Lease<E>) { put(edit @current, lease) }

// Gives up the current event, if there is one.
internal fn Held.end(edit self) -> Lease<E>? { replace(edit @current, none) }

// Sets the current event aside, behind those that were deferred before it.
internal fn Held.defer(edit self) {
  lease = @end() else panic("only the current event is deferred")
  place = lease.place
  @order.push(place)
  @count_by_signal[lease.signal.number()] += 1
  put(edit @deferred[place.pool][place.slot], lease)
}

internal fn Held.deferred_count(self) -> Size { @order.size }

// Returns the deferred event that has `at` older ones before it.
internal fn Held.peek(self, at: Size) -> (Place, E.Signal) {
  place = @order.get(at)
  some(lease) = @deferred[place.pool][place.slot] else panic("a deferred event has a lease")
  (place, lease.signal)
}

// Makes that event the current one.
internal fn Held.recall(edit self, at: Size) {
  place = @order.remove(at)
  lease =
    replace(edit @deferred[place.pool][place.slot], none) else panic("a deferred event has a lease")

  @count_by_signal[lease.signal.number()] -= 1
  @begin(lease)
}

// Says whether `test` holds for the number of any deferred event's signal.
internal fn Held.any_signal(self, test: fn(Size) -> Bool) -> Bool {
  for signal, count in @count_by_signal {
    if count > 0 and test(signal) { return true }
  }

  false
}

internal fn Held.finish(take self, give_back: fn(take Lease<E>)) {
  Held { current, deferred, .. } = take self
  if take current is some(lease) { give_back(lease) }
  for slots in take deferred {
    for slot in take slots {
      if take slot is some(lease) { give_back(lease) }
    }
  }
}

fn put<E: Message>(edit place: Lease<E>?, take lease: Lease<E>) {
  if replace(edit place, lease) is not none { panic("a machine has one lease in each place") }
}
