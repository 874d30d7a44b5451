// The events that one machine has taken from its queue and not yet given back: the one that it's
// handling, and those that it has deferred.

import ./facts { holds }
import ./hub { Lease, Place }
import ./ring { Ring }
import ./tally { Tally }
import ./vocabulary { Message }

// There's room to defer every event of every pool, so deferring can't fail.
internal type Held<E: Message> {
  current: Lease<E>?,
  deferred: List<List<Lease<E>?>>,  // By pool and slot.
  order: Ring<Place>,
  internal readonly tally: Tally,
  // The number of each signal in `order`.
  internal readonly signals: ProofOnly<List<Size>> = proof_only([]),
}
  // `order` lists each deferred event once, and has room for one from every slot.
  claim @order.size == @deferred.sum(slots => slots.count(slot => slot is not none))
  claim @order.capacity() >= @deferred.sum(slots => slots.size)
  claim every i in 0..@order.size {
    every j in 0..i { @order.contents()[i] != @order.contents()[j] }
  }
  claim @signals.size == @order.size and every at, place in @order.contents() {
    place.pool < @deferred.size
      and place.slot < @deferred[place.pool].size
      and @deferred[place.pool][place.slot] is some(lease)
      and lease.place == place
      and lease.signal.number() == @signals[at]
  }
  claim every signal: Size { @tally.count(signal) == @signals.count_of(signal) }

// It can defer as many as `deferrable_count` signals, whose numbers are below `signal_count`.
internal fn Held.new(pool_sizes: [Size], deferrable_count: Size, signal_count: Size) -> Held<E> {
  claim result.deferred.map(slots => slots.size) == pool_sizes and result.places().is_empty()

  var deferred = List<List<Lease<E>?>>()
  for done, size in pool_sizes {
    invariant deferred.map(slots => slots.size) == pool_sizes[..done]
    invariant deferred.sum(slots => slots.size) == pool_sizes[..done].sum()
    invariant deferred.sum(slots => slots.count(slot => slot is not none)) == 0

    var slots = List<Lease<E>?>()
    for _ in 0..size { slots.push(none) }
    deferred.push(slots)
  }

  Held {
    current: none,
    deferred,
    order: Ring(max(pool_sizes.sum(), 1), Place {}),
    tally: Tally(deferrable_count, signal_count),
  }
}

internal fn Held.begin(edit self, take lease: Lease<E>) { put(edit @current, lease) }

// Gives up the current event, if there is one.
internal fn Held.end(edit self) -> Lease<E>? { replace(edit @current, none) }

// Sets the current event aside, behind those that were deferred before it.
internal fn Held.defer(edit self) {
  claim old @current is some(lease) and @places() == (old self).places() + [lease.place]

  lease = @end() else panic("only the current event is deferred")
  (place, signal) = (lease.place, lease.signal.number())
  put(edit @deferred[place.pool][place.slot], lease)

  // However many events are deferred already, there's room for this one.
  holds(proof_only(not @order.is_full()))
  @order.push(place)
  @tally.add(signal)
  @signals = proof_only(@signals + [signal])
}

internal fn Held.deferred_count(self) -> Size { @order.size }

// Returns the deferred event that has `at` older ones before it.
internal fn Held.peek(self, at: Size) -> (Place, E.Signal) {
  claim @places().get(at) == result.0 and @signals[at] == result.1.number()

  place = @order.get(at)
  some(lease) = @deferred[place.pool][place.slot] else panic("a deferred event has a lease")
  (place, lease.signal)
}

// Makes that event the current one.
internal fn Held.recall(edit self, at: Size) {
  claim @current is some(lease) and (old self).places().get(at) == lease.place
  claim @places() == (old self).places().without(at)

  place = @order.remove(at)
  lease =
    replace(edit @deferred[place.pool][place.slot], none) else panic("a deferred event has a lease")

  @tally.remove(lease.signal.number())
  @signals = proof_only(@signals.without(at))
  @begin(lease)
}

internal fn Held.finish(take self, give_back: fn(take Lease<E>)) {
  Held { current, deferred, .. } = take self
  if take current is some(lease) { give_back(lease) }
  for slots in take deferred {
    for slot in take slots {
      if take slot is some(lease) { give_back(lease) }
    }
  }
}

// Where the deferred events are kept, oldest first.
internal spec fn Held.places(self) -> [Place] { @order.contents() }

fn put<E: Message>(edit place: Lease<E>?, take lease: Lease<E>) {
  if replace(edit place, lease) is not none { panic("a machine has one lease in each place") }
}
