import ./samples { Recorder, Signal, State }

type S = StateRow<Recorder>
type R = Row<Recorder>

// s0 holds s1, which holds s2. The inner ones come first, since the order shouldn't matter.
const nested = [S { state: :s2, parent: :s1 }, S { state: :s1, parent: :s0 }, S { state: :s0 }]

// Returns the position of the row that s2 chooses.
fn chosen(rows: [R], signal: Signal) -> Size? {
  Chart<Recorder>.new(:s2, nested, rows).select(0, signal, guard => guard is :yes)
}

test "the innermost state with a row for the signal wins" {
  rows = [R.on(:s0, :a), R.on(:s0, :b), R.on(:s1, :a)]
  expect chosen(rows, :a) == 2 and chosen(rows, :b) == 1 and chosen(rows, :c) is none
}

test "a guard that says no passes the event to the next row, and then outward" {
  expect chosen([R.on(:s2, :a, :no), R.on(:s0, :a), R.on(:s2, :a, :yes)], :a) == 2
  expect chosen([R.on(:s2, :a, :no), R.on(:s0, :a), R.on(:s1, :a, :no)], :a) == 1
  expect chosen([R.on(:s2, :a, :no), R.on(:s0, :a, :no)], :a) is none
  expect chosen([], :a) is none
}

fn problem(states: [S], rows: [R] = []) -> Text {
  _ = Chart<Recorder>.new(:s0, states, rows) catch e { return "{e}" }
  "none"
}

test "a mistake in the table of states is named" {
  expect problem([]) == "the state s0 isn't in the table of states"
  expect problem([S { state: :s0 }, S { state: :s0 }]) == "the state s0 is listed twice"
  expect problem([S { state: :s0, parent: :s4 }]) == "the state s4 isn't in the table of states"
  expect problem([S { state: :s0, parent: :s1 }, S { state: :s1, parent: :s0 }])
    == "the parents of s0 go round in a circle"

  for initial in [State.s0, :s1] {
    expect problem([S { state: :s0, initial }, S { state: :s1 }])
      == "the initial state of s0 isn't inside it"
  }
}

test "a mistake in the table of transitions is named" {
  expect problem(nested, [R.on(:s3, :a)]) == "the state s3 isn't in the table of states"
  expect problem(nested, [R.on(:s0, :a, to: :s5)]) == "the state s5 isn't in the table of states"
  expect problem(nested, [R.on(:s1, :b), R.on(:s1, :b, :yes)])
    == "a row for b in s1 follows one with no guard"
  expect problem(nested, [R.after(:s1, -1ms)]) == "a timer of s1 has a negative delay"
}

test "a way back needs a target" {
  via = each(WayBack.all)
  expect problem(nested, [each(R.on(:s1, :a, via: via), R.after(:s1, 1s, via: via))])
    == "a row of s1 has a way back but no target"
}

test "any tables make a chart or an error" (states: List<S>) { expect problem(states).size > 0 }
