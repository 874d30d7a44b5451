// Counts events by the numbers of their signals. The signals that have any are kept side by side,
// so no call takes longer for a large number.

data Entry { signal: Size = 0, count: Size = 0 }

// The first `size` entries are in use. A signal that has none may still have an old position.
internal type Tally { entries: List<Entry>, position_by_signal: List<Size>, size: Size = 0 }
  where size <= entries.size
  claim every at in 0..@size {
    @entries[at].count > 0 and @position_by_signal.get(@entries[at].signal) == at
  }

// It can count `room` signals at once, whose numbers are below `signal_count`.
internal fn Tally.new(room: Size, signal_count: Size) -> Tally {
  claim every signal: Size { result.count(signal) == 0 }

  Tally {
    entries: List.filled(room, Entry {}),
    position_by_signal: List<Size>.filled(signal_count, 0),
  }
}

internal fn Tally.add(edit self, signal: Size) {
  claim every other: Size {
    @count(other) == (old self).count(other) + Int(other == signal)
  }

  at = @position_by_signal[signal]
  if at < @size and @entries[at].signal == signal {
    @entries[at].count += 1
  } else {
    @entries[@size] = Entry { signal, count: 1 }
    @position_by_signal[signal] = @size
    @size += 1
  }
}

internal fn Tally.remove(edit self, signal: Size) {
  proved require @count(signal) > 0
  claim every other: Size {
    @count(other) == (old self).count(other) - Int(other == signal)
  }

  at = @position_by_signal[signal]
  if @entries[at].count > 1 {
    @entries[at].count -= 1
  } else {
    @size -= 1
    @entries[at] = @entries[@size]
    @position_by_signal[@entries[at].signal] = at
  }
}

internal fn Tally.clear(edit self) { @size = 0 }

// Says whether `test` holds for every signal that has an event.
internal fn Tally.all(self, test: pure fn(Size) -> Bool) -> Bool {
  claim every signal: Size {
    if result and @count(signal) > 0 { test(signal) }
  }

  for at in 0..@size {
    if not test(@entries[at].signal) { return false }
  }

  true
}

internal spec fn Tally.count(self, signal: Int) -> Int {
  at = @position_by_signal.get(signal) else return 0
  if at < @size and @entries[at].signal == signal { @entries[at].count } else { 0 }
}
