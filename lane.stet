// A machine's deferred events of one kind, urgent or ordinary, and how far a recall has looked
// through them. The machine takes each kind in the order that it was queued, so a lane is in that
// order too.

import ./hub { Place }
import ./ring { Ring }
import ./tally { Tally }

// The event's lease has its signal, so only the proofs need its number here.
internal data Entry {
  place: Place = Place {},
  serial: Int = 0,
  signal: ProofOnly<Size> = proof_only(0),
}

// The oldest `passed` events were still deferred when they were last offered.
internal type Lane {
  internal readonly ring: Ring<Entry>,
  internal readonly passed: Size = 0,
  signals: Tally,
  passed_signals: Tally,
}
  claim @passed <= @ring.size
  claim every i in 0..@ring.size {
    every j in 0..i { @ring.contents()[j].serial < @ring.contents()[i].serial }
  }
  claim every signal: Size {
    @signals.count(signal) == @ring.contents().count(entry => entry.signal == signal)
  }
  claim every at, entry in @ring.contents() {
    at >= @passed or @passed_signals.count(entry.signal) > 0
  }

// It can hold as many as `deferrable_count` signals, whose numbers are below `signal_count`.
internal fn Lane.new(room: Size, deferrable_count: Size, signal_count: Size) -> Lane {
  claim result.ring.size == 0 and result.ring.capacity() >= room

  Lane {
    ring: Ring(max(room, 1), Entry {}),
    signals: Tally(deferrable_count, signal_count),
    passed_signals: Tally(deferrable_count, signal_count),
  }
}

internal fn Lane.push(edit self, place: Place, serial: Int, signal: Size) {
  claim @entries() == (old self).entries() + [Entry { place, serial, signal: proof_only(signal) }]
  claim @ring.capacity() == (old @ring).capacity()

  if @ring.size > 0 and @ring.get(@ring.size - 1).serial >= serial {
    panic("a machine takes each kind of event in its order")
  }

  @ring.push(Entry { place, serial, signal: proof_only(signal) })
  @signals.add(signal)
}

// Returns the oldest event that hasn't been passed.
internal fn Lane.next(self) -> Entry? {
  claim identical(result, @entries().get(@passed))

  if @passed < @ring.size { @ring.get(@passed) } else { none }
}

internal fn Lane.pass_next(edit self, signal: Size) {
  proved require @is_next(signal)
  claim @passed == old @passed + 1 and identical(@ring, old @ring)

  @passed_signals.add(signal)
  @passed += 1
}

internal fn Lane.remove_next(edit self, signal: Size) {
  proved require @is_next(signal)
  claim @entries() == (old self).entries().without(@passed) and @passed == old @passed
  claim @ring.capacity() == (old @ring).capacity()

  @signals.remove(signal)
  _ = @ring.remove(@passed)
}

// Says whether `test` holds for the number of every event's signal.
internal fn Lane.all_signals(self, test: fn(Size) -> Bool) -> Bool { @signals.all(test) }

// Goes back to the oldest event, unless `test` holds for the signals of all that have been passed.
internal fn Lane.rewind_unless(edit self, test: fn(Size) -> Bool) {
  if @passed_signals.all(test) { return }
  @passed = 0
  @passed_signals.clear()
}

// The events, oldest first.
internal spec fn Lane.entries(self) -> [Entry] { @ring.contents() }

internal spec fn Lane.is_next(self, signal: Int) -> Bool {
  @entries().get(@passed) is some(entry) and entry.signal == signal
}
