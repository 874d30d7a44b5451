import ./chart { Row, StateRow }
import ./samples { Recorder, State }

type S = StateRow<Recorder>
type R = Row<Recorder>

const dawn = MonotonicTime.distant_past()

const family = [
  S { state: :s0, initial: :s1 },
  S { state: :s1, parent: :s0, initial: :s2 },
  S { state: :s2, parent: :s1 },
  S { state: :s3, parent: :s0 },
  S { state: :s4 },
]

// Returns what one transition does to a machine that's in s2.
fn steps(from: State, to: State?) -> Text {
  chart = Chart<Recorder>.new(:s0, family, [R.on(from, :a, action: :mark(0), to: to)])
  var machine = Machine(chart), seen = List<Text>()
  machine.start(() => dawn, _ => {})
  machine.follow(
    0,
    () => dawn,
    step => seen.push(match step {
      :exit(state) => "-{state}"
      :act(_) => "act"
      :enter(state) => "+{state}"
    }),
  )

  seen.join(" ")
}

test steps {
  :s2, none => "act"
  :s0, none => "act"
  :s2, :s2  => "-s2 act +s2"
  :s2, :s3  => "-s2 -s1 act +s3"
  :s1, :s4  => "-s2 -s1 -s0 act +s4"
  :s1, :s2  => "-s2 -s1 act +s1 +s2"
  :s2, :s1  => "-s2 -s1 act +s1 +s2"
  :s0, :s3  => "-s2 -s1 -s0 act +s0 +s3"
}

test "a state's timer ends when it's left, and starts afresh when it's entered" {
  rows = [R.on(:s2, :a, to: :s3), R.on(:s3, :a, to: :s2), R.after(:s2, 5s), R.after(:s0, 60s)]
  chart = Chart<Recorder>.new(:s0, family, rows)
  var machine = Machine(chart)
  machine.start(() => dawn, _ => {})
  expect machine.next_alarm()?.due == dawn + 5s

  machine.follow(0, () => dawn + 1s, _ => {})
  expect machine.next_alarm()?.due == dawn + 60s

  machine.follow(1, () => dawn + 2s, _ => {})
  expect machine.next_alarm()?.due == dawn + 7s
  expect machine.spend_alarm(_ => true)?.transition == 2
  expect machine.spend_alarm(_ => true)?.transition == 3
  expect machine.next_alarm() is none
}

test "equal timers that start together go innermost first, though the clock ticks between entries" {
  chart = Chart<Recorder>.new(:s0, family, [R.after(:s0, 5s), R.after(:s2, 5s)])
  var machine = Machine(chart), time = dawn
  machine.start(() => replace(edit time, time + 1us), _ => {})
  expect machine.spend_alarm(_ => true)?.transition == 1
}
