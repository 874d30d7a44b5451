// A machine's deferred events of one kind, urgent or ordinary. The machine takes each kind in the
// order that it was queued, so a backlog is in that order too.

import ./hub { Place }
import ./ring { Ring }
import ./tally { Tally }

// The event's lease has its signal, so only the proofs need its number here.
internal data Entry {
  place: Place = Place {},
  serial: Int = 0,
  signal: ProofOnly<Size> = proof_only(0),
}

// The last call of `skip` got past the oldest `skipped` events.
internal type Backlog {
  internal readonly ring: Ring<Entry>,
  skipped: Size = 0,
  signals: Tally,
  skipped_signals: Tally,
}
  claim @skipped <= @ring.size
  claim every i in 0..@ring.size {
    every j in 0..i { @ring.contents()[j].serial < @ring.contents()[i].serial }
  }
  claim every signal: Size {
    @signals.count(signal) == @ring.contents().count(entry => entry.signal == signal)
  }
  claim every entry in @ring.contents() { @signals.count(entry.signal) > 0 }
  claim every at, entry in @ring.contents() {
    at >= @skipped or @skipped_signals.count(entry.signal) > 0
  }

// It can hold as many as `deferrable_count` signals, whose numbers are below `signal_count`.
internal fn Backlog.new(room: Size, deferrable_count: Size, signal_count: Size) -> Backlog {
  claim result.ring.size == 0 and result.ring.capacity() >= room

  Backlog {
    ring: Ring(max(room, 1), Entry {}),
    signals: Tally(deferrable_count, signal_count),
    skipped_signals: Tally(deferrable_count, signal_count),
  }
}

// Makes one for a kind of event that the machine never defers.
internal fn Backlog.unused() -> Backlog { Backlog(room: 0, deferrable_count: 0, signal_count: 0) }

internal fn Backlog.push(edit self, place: Place, serial: Int, signal: Size) {
  claim @entries() == (old self).entries() + [Entry { place, serial, signal: proof_only(signal) }]
  claim @ring.capacity() == (old @ring).capacity()

  if @ring.size > 0 and @ring.get(@ring.size - 1).serial >= serial {
    panic("a machine takes each kind of event in its order")
  }

  @ring.push(Entry { place, serial, signal: proof_only(signal) })
  @signals.add(signal)
}

internal fn Backlog.get(self, at: Size) -> Entry? {
  claim identical(result, @entries().get(at))

  if at < @ring.size { @ring.get(at) } else { none }
}

internal fn Backlog.remove(edit self, at: Size, signal: Size) {
  proved require @entries().get(at) is some(entry) and entry.signal == signal
  claim @entries() == (old self).entries().without(at)
  claim @ring.capacity() == (old @ring).capacity()

  @skipped = min(@skipped, at)
  @signals.remove(signal)
  _ = @ring.remove(at)
}

// Returns how many of the oldest events have signals that meet `test`. It needn't look at those
// that it got past last time, if their signals still do.
internal fn Backlog.skip(
  edit self,
  signal_at: pure fn(Place) -> Size,
  test: pure fn(Size) -> Bool,
) -> Size {
  proved require every entry in @entries() { signal_at(entry.place) == entry.signal }
  claim identical(@ring, old @ring)
  claim every at, entry in @entries() { at >= result or test(entry.signal) }

  if @signals.all(test) { return @ring.size }
  if not @skipped_signals.all(test) {
    @skipped = 0
    @skipped_signals.clear()
  }

  while @get(@skipped) is some(entry) {
    invariant every at, older in @entries() { at >= @skipped or test(older.signal) }

    signal = signal_at(entry.place)
    if not test(signal) { break }
    @skipped_signals.add(signal)
    @skipped += 1
  }

  @skipped
}

// The events, oldest first.
internal spec fn Backlog.entries(self) -> [Entry] { @ring.contents() }
