// The events that one machine has taken from its queue and not yet given back: the one that it's
// handling, and those that it has deferred.

import ./backlog { Backlog, Entry }
import ./facts { holds }
import ./hub { Arrival, Lease, Place }
import ./vocabulary { Message }

// There's room to defer every event of every pool, so deferring can't fail.
internal type Held<E: Message> {
  current: Lease<E>?,
  deferred: List<List<Lease<E>?>>,  // By pool and slot.
  urgent: Backlog,
  ordinary: Backlog,
  takes_urgent: ProofOnly<Bool>,
}
  // The backlogs list each deferred event once, and each that's in use has room for one from every
  // slot.
  claim @urgent.ring.size + @ordinary.ring.size
    == @deferred.sum(slots => slots.count(slot => slot is not none))
  claim @ordinary.ring.capacity() >= @deferred.sum(slots => slots.size)
  claim if @takes_urgent {
    @urgent.ring.capacity() >= @deferred.sum(slots => slots.size)
  }
  claim has_no_repeats(@urgent.entries()) and has_no_repeats(@ordinary.entries())
  claim every entry in @urgent.entries() {
    every other in @ordinary.entries() { entry.place != other.place }
  }
  claim every entry in @urgent.entries() { has_lease(@deferred, entry) }
  claim every entry in @ordinary.entries() { has_lease(@deferred, entry) }

// How many events a recall has passed in each backlog.
internal data Passed { urgent: Size = 0, ordinary: Size = 0 }

internal fn Passed.set(edit self, is_urgent: Bool, count: Size) {
  if is_urgent { @urgent = count } else { @ordinary = count }
}

// The deferred event that's next to be offered again, and its position in its backlog.
internal data Candidate<E: Message> { place: Place, signal: E.Signal, is_urgent: Bool, at: Size }

// It can defer as many as `deferrable_count` signals, whose numbers are below `signal_count`.
internal fn Held.new(
  pool_sizes: [Size],
  takes_urgent: Bool,
  deferrable_count: Size,
  signal_count: Size,
) -> Held<E> {
  claim result.deferred.map(slots => slots.size) == pool_sizes and result.count() == 0
  claim result.takes_urgent == takes_urgent

  var deferred = List<List<Lease<E>?>>()
  for done, size in pool_sizes {
    invariant deferred.map(slots => slots.size) == pool_sizes[..done]
    invariant deferred.sum(slots => slots.size) == pool_sizes[..done].sum()
    invariant deferred.sum(slots => slots.count(slot => slot is not none)) == 0

    var slots = List<Lease<E>?>()
    for _ in 0..size { slots.push(none) }
    deferred.push(slots)
  }

  room = pool_sizes.sum()
  Held {
    current: none,
    deferred,
    urgent: if takes_urgent {
      Backlog(room, deferrable_count, signal_count)
    } else {
      Backlog.unused()
    },
    ordinary: Backlog(room, deferrable_count, signal_count),
    takes_urgent: proof_only(takes_urgent),
  }
}

// Makes one for a machine that never defers, which takes no memory for the pools' slots.
internal fn Held.never_deferring() -> Held<E> {
  Held {
    current: none,
    deferred: [],
    urgent: Backlog.unused(),
    ordinary: Backlog.unused(),
    takes_urgent: proof_only(false),
  }
}

fn Held.backlog(self, is_urgent: Bool) -> edit Backlog {
  if is_urgent { @urgent } else { @ordinary }
}

internal fn Held.begin(edit self, take lease: Lease<E>) { put(edit @current, lease) }

// Gives up the current event, if there is one.
internal fn Held.end(edit self) -> Lease<E>? { replace(edit @current, none) }

// Sets the current event aside.
internal fn Held.defer(edit self, arrival: Arrival) {
  claim old @current is some(lease)
    and @entries(arrival.is_urgent).last() is some(last)
    and last.place == lease.place
    and last.serial == arrival.serial
    and @entries(arrival.is_urgent) == (old self).entries(arrival.is_urgent) + [last]

  claim @entries(not arrival.is_urgent) == (old self).entries(not arrival.is_urgent)

  lease = @end() else panic("only the current event is deferred")
  (place, signal) = (lease.place, lease.signal.number())
  put(edit @deferred[place.pool][place.slot], lease)

  // However many events are deferred already, there's room for this one.
  holds(proof_only(not @ordinary.ring.is_full() and not (@takes_urgent and @urgent.ring.is_full())))

  // This names each backlog, since Held's claims are slow to prove if `backlog` picks one.
  if arrival.is_urgent {
    @urgent.push(place, arrival.serial, signal)
  } else {
    @ordinary.push(place, arrival.serial, signal)
  }
}

// Returns the event that was queued first, of those that haven't been passed.
internal fn Held.peek(self, passed: Passed) -> Candidate<E>? {
  claim if result is some(next) { @has(next) and next.at == passed.count(next.is_urgent) }
  claim every is_urgent: Bool {
    every at, entry in @entries(is_urgent) {
      at < passed.count(is_urgent) or (result is some(next) and @serial_of(next) <= entry.serial)
    }
  }

  var (first, is_urgent, at) = (@ordinary.get(passed.ordinary), false, passed.ordinary)
  if @urgent.get(passed.urgent) is some(entry)
      and not (first is some(other) and other.serial < entry.serial) {
    (first, is_urgent, at) = (entry, true, passed.urgent)
  }

  place = (try first).place
  Candidate { place, signal: signal_at(@deferred, place), is_urgent, at }
}

// Returns how many of a backlog's oldest events have signals whose numbers meet `test`.
internal fn Held.skip(edit self, is_urgent: Bool, test: pure fn(Size) -> Bool) -> Size {
  claim every kind: Bool { @entries(kind) == (old self).entries(kind) }
  claim every at, entry in @entries(is_urgent) { at >= result or test(entry.signal) }

  @backlog(is_urgent).skip(place => signal_at(@deferred, place).number(), test)
}

// Makes a deferred event the current one.
internal fn Held.recall(edit self, next: Candidate<E>) {
  proved require @has(next)
  claim @current is some(lease) and lease.place == next.place
  claim @entries(next.is_urgent) == (old self).entries(next.is_urgent).without(next.at)
  claim @entries(not next.is_urgent) == (old self).entries(not next.is_urgent)

  @backlog(next.is_urgent).remove(next.at, next.signal.number())
  Place { pool, slot } = next.place
  lease = replace(edit @deferred[pool][slot], none) else panic("a deferred event has a lease")
  @begin(lease)
}

internal fn Held.finish(take self, give_back: fn(take Lease<E>)) {
  Held { current, deferred, .. } = take self
  if take current is some(lease) { give_back(lease) }
  for slots in take deferred {
    for slot in take slots {
      if take slot is some(lease) { give_back(lease) }
    }
  }
}

fn signal_at<E: Message>(deferred: [List<Lease<E>?>], place: Place) -> E.Signal {
  some(lease) = deferred[place.pool][place.slot] else panic("a deferred event has a lease")
  lease.signal
}

// The urgent events or the ordinary ones, oldest first.
internal spec fn Held.entries(self, is_urgent: Bool) -> [Entry] {
  if is_urgent { @urgent.entries() } else { @ordinary.entries() }
}

internal spec fn Held.count(self) -> Int { @entries(true).size + @entries(false).size }

internal spec fn Passed.count(self, is_urgent: Bool) -> Int {
  if is_urgent { @urgent } else { @ordinary }
}

internal spec fn Held.has(self, next: Candidate<E>) -> Bool {
  @entries(next.is_urgent).get(next.at) is some(entry)
    and entry.place == next.place
    and entry.signal == next.signal.number()
}

internal spec fn Held.serial_of(self, next: Candidate<E>) -> Int {
  @entries(next.is_urgent).get(next.at)?.serial else 0
}

spec fn has_no_repeats(entries: [Entry]) -> Bool {
  every i in 0..entries.size {
    every j in 0..i { entries[i].place != entries[j].place }
  }
}

spec fn has_lease<E: Message>(deferred: [List<Lease<E>?>], entry: Entry) -> Bool {
  entry.place.pool < deferred.size
    and entry.place.slot < deferred[entry.place.pool].size
    and deferred[entry.place.pool][entry.place.slot] is some(lease)
    and lease.place == entry.place
    and lease.signal.number() == entry.signal
}

fn put<E: Message>(edit place: Lease<E>?, take lease: Lease<E>) {
  if replace(edit place, lease) is not none { panic("a machine has one lease in each place") }
}
