// Puts a chart's rows in the order that an event tries them: the innermost state's first, and each
// state's as the table lists them. It's all worked out at startup, so that an event needs no
// search.

import ./nesting as nestings { Nesting }

// Where a row applies: its state, and the number of its signal. A timer's row has no signal.
internal data Cue { state: Size, signal: Size? }

// The rule that the lists below are proved to follow.
internal spec data Order { nesting: Nesting, cues: List<Cue> }

// The row is for this signal, and belongs to this state or to one around it.
internal spec fn Order.applies(self, row: Int, state: Int, signal: Int) -> Bool {
  0 <= state < @nesting.paths.size
    and @is_for(row, signal)
    and 0 <= @level(row) < @nesting.paths[state].size
    and @nesting.paths[state][@level(row)] == @cues[row].state
}

spec fn Order.is_before(self, row: Int, other: Int) -> Bool {
  @level(row) > @level(other) or (@level(row) == @level(other) and row < other)
}

// Choosing no row comes last of all.
internal spec fn Order.is_ahead_of(self, row: Int, choice: Size?) -> Bool {
  if choice is some(other) { @is_before(row, other) } else { true }
}

// Each row that applies and comes before `choice` had its guard asked, and the answer was no.
internal spec fn Order.all_ahead_said_no(
  self,
  choice: Size?,
  state: Int,
  signal: Int,
  answers: SpecMap<Size, Bool>,
) -> Bool {
  every row in 0..@cues.size {
    not (@applies(row, state, signal) and @is_ahead_of(row, choice)) or answers.get(row) == false
  }
}

// `choice` is the first row that applies, of those after `tried`. It's none if no such row does.
internal spec fn Order.is_next(self, choice: Size?, tried: Size?, state: Int, signal: Int) -> Bool {
  (if choice is some(row) { @is_left(row, tried, state, signal) } else { true })
    and every other in 0..@cues.size {
      not (@is_left(other, tried, state, signal) and @is_ahead_of(other, choice))
    }
}

spec fn Order.is_left(self, row: Int, tried: Size?, state: Int, signal: Int) -> Bool {
  @applies(row, state, signal) and if tried is some(last) { @is_before(last, row) } else { true }
}

spec fn Order.is_for(self, row: Int, signal: Int) -> Bool {
  0 <= row < @cues.size and @cues[row].signal is some(number) and number == signal
}

// How many states are around the row's own.
spec fn Order.level(self, row: Int) -> Int {
  if 0 <= row < @cues.size and @cues[row].state < @nesting.paths.size {
    @nesting.paths[@cues[row].state].size - 1
  } else {
    -1
  }
}

internal type Choices {
  internal readonly signal_count: Size,
  firsts: List<List<Size?>>,  // By state and signal, the first row to try, which may be inherited.
  fallbacks: List<Size?>,     // By row, the one to try if its guard says no.
  internal readonly order: ProofOnly<Order>,
}
  claim @firsts.size == @order.nesting.paths.size and @fallbacks.size == @order.cues.size
  claim every cue in @order.cues {
    if cue.signal is some(signal) { signal < @signal_count }
  }
  claim every by_signal in @firsts { by_signal.size == @signal_count }
  claim every state, by_signal in @firsts {
    every signal, first in by_signal { @order.is_next(first, none, state, signal) }
  }
  claim every row, fallback in @fallbacks {
    cue = @order.cues[row]
    if cue.signal is some(signal) { @order.is_next(fallback, row, cue.state, signal) }
  }

internal fn Choices.new(nesting: Nesting, cues: [Cue]) -> Choices {
  claim identical(result.order.nesting, nesting) and result.order.cues == cues

  var signal_count: Size = 0
  for cue in cues {
    if cue.signal is some(signal) { signal_count = max(signal_count, signal + 1) }
  }

  own = OwnRows.new(nesting, cues, signal_count)
  Choices {
    signal_count,
    firsts: List.filled_by(nesting.paths.size, state => {
      List<Size?>.filled_by(signal_count, signal => own.first_choice(state, signal))
    }),
    fallbacks: List<Size?>.filled_by(cues.size, row => own.fallback(row)),
    order: proof_only(own.order()),
  }
}

internal fn Choices.first(self, state: Size, signal: Size) -> Size? {
  claim @order.is_next(result, none, state, signal)

  try @firsts[state].get(signal)
}

// A row has one fallback, whichever state inherited it.
internal fn Choices.fallback(self, row: Size) -> Size? {
  claim every state: Size {
    every signal: Size {
      if @order.applies(row, state, signal) { @order.is_next(result, row, state, signal) }
    }
  }

  @fallbacks[row]
}

// Chains each state's own rows for a signal, in the table's order.
type OwnRows { nesting: read Nesting, cues: [Cue], firsts: List<List<Size?>>, nexts: List<Size?> }
  claim @firsts.size == @nesting.paths.size and @nexts.size == @cues.size
  claim every cue in @cues { cue.state < @firsts.size }
  claim every state, by_signal in @firsts {
    every signal, first in by_signal { is_first_from(first, 0, @cues, state, signal) }
  }
  claim every row, cue in @cues {
    if cue.signal is some(signal) {
      is_first_from(@nexts[row], row + 1, @cues, cue.state, signal)
    }
  }

fn OwnRows.new(nesting: Nesting, cues: [Cue], signal_count: Size) -> OwnRows {
  require every cue in cues { cue.state < nesting.paths.size }
  claim identical(result.nesting, nesting) and result.cues == cues
  claim every by_signal in result.firsts { by_signal.size == signal_count }

  var firsts = List.filled(nesting.paths.size, List<Size?>.filled(signal_count, none))
  var nexts = List<Size?>.filled(cues.size, none)
  for row, cue in reverse cues {
    invariant every state, by_signal in firsts {
      every signal, first in by_signal { is_first_from(first, row, cues, state, signal) }
    }

    invariant every later in row..cues.size {
      if cues[later].signal is some(signal) {
        is_first_from(nexts[later], later + 1, cues, cues[later].state, signal)
      }
    }

    if cue.signal is some(signal) { nexts[row] = replace(edit firsts[cue.state][signal], row) }
  }

  OwnRows { nesting, cues, firsts, nexts }
}

fn OwnRows.first_choice(self, state: Size, signal: Size) -> Size? {
  claim @order().is_next(result, none, state, signal)

  @innermost(state, signal, @nesting.paths[state].size)
}

fn OwnRows.fallback(self, row: Size) -> Size? {
  require row < @cues.size
  claim if @cues[row].signal is some(signal) {
    @order().is_next(result, row, @cues[row].state, signal)
  }

  cue = @cues[row]
  @nexts[row] else @innermost(cue.state, try cue.signal, @nesting.paths[cue.state].size - 1)
}

// Returns the first row of the innermost state that has one, among the outermost `levels` states.
fn OwnRows.innermost(self, state: Size, signal: Size, levels: Size) -> Size? {
  spec order = @order()

  claim if result is some(row) {
    order.applies(row, state, signal) and order.level(row) < levels
  }

  claim every other in 0..@cues.size {
    if order.applies(other, state, signal) and order.level(other) < levels {
      result is some(row) and not order.is_before(other, row)
    }
  }

  for level in reverse 0..levels {
    invariant every other in 0..@cues.size {
      not (order.applies(other, state, signal) and level <= order.level(other) < levels)
    }

    if @firsts[@nesting.paths[state][level]][signal] is some(row) { return row }
  }

  none
}

spec fn OwnRows.order(self) -> Order { Order { nesting: @nesting, cues: @cues } }

// `choice` is the first of the state's own rows for the signal, from the row `from` on.
spec fn is_first_from(choice: Size?, from: Int, cues: [Cue], state: Int, signal: Int) -> Bool {
  end: Int = choice else cues.size
  (choice is none or (0 <= from <= end < cues.size and cues[end].is_for(state, signal)))
    and every row, cue in cues { not (from <= row < end and cue.is_for(state, signal)) }
}

spec fn Cue.is_for(self, state: Int, signal: Int) -> Bool {
  @state == state and @signal is some(number) and number == signal
}
