import ./chart { Row, StateRow }
import ./samples { Action, Recorder, State }

type S = StateRow<Recorder>
type R = Row<Recorder>

const dawn = MonotonicTime.distant_past()

const family = [
  S { state: :s0, initial: :s1 },
  S { state: :s1, parent: :s0, initial: :s2 },
  S { state: :s2, parent: :s1 },
  S { state: :s3, parent: :s0 },
  S { state: :s4 },
]

// Returns what one transition does to a machine that's in s2.
fn steps(from: State, to: State?) -> Text {
  chart = Chart<Recorder>.new(:s0, family, [R.on(from, :a, action: :mark(0), to: to)])
  var machine = Machine(chart), seen = List<Text>()
  machine.start(() => dawn, _ => {})
  machine.follow(
    0,
    () => dawn,
    step => seen.push(match step {
      :exit(state) => "-{state}"
      :act(_) => "act"
      :enter(state) => "+{state}"
    }),
  )

  seen.join(" ")
}

test steps {
  :s2, none => "act"
  :s0, none => "act"
  :s2, :s2  => "-s2 act +s2"
  :s2, :s3  => "-s2 -s1 act +s3"
  :s1, :s4  => "-s2 -s1 -s0 act +s4"
  :s1, :s2  => "-s2 -s1 act +s1 +s2"
  :s2, :s1  => "-s2 -s1 act +s1 +s2"
  :s0, :s3  => "-s2 -s1 -s0 act +s0 +s3"
}

test "a state's timer ends when it's left, and starts afresh when it's entered" {
  rows = [R.on(:s2, :a, to: :s3), R.on(:s3, :a, to: :s2), R.after(:s2, 5s), R.after(:s0, 60s)]
  chart = Chart<Recorder>.new(:s0, family, rows)
  var machine = Machine(chart)
  machine.start(() => dawn, _ => {})
  expect machine.next_alarm()?.due == dawn + 5s

  machine.follow(0, () => dawn + 1s, _ => {})
  expect machine.next_alarm()?.due == dawn + 60s

  machine.follow(1, () => dawn + 2s, _ => {})
  expect machine.next_alarm()?.due == dawn + 7s
  expect machine.spend_alarm(_ => true)?.transition == 2
  expect machine.spend_alarm(_ => true)?.transition == 3
  expect machine.next_alarm() is none
}

test "equal timers that start together go innermost first, though the clock ticks between entries" {
  chart = Chart<Recorder>.new(:s0, family, [R.after(:s0, 5s), R.after(:s2, 5s)])
  var machine = Machine(chart), time = dawn
  machine.start(() => replace(edit time, time + 1us), _ => {})
  expect machine.spend_alarm(_ => true)?.transition == 1
}

type Stopwatch { time: MonotonicTime = dawn }

fn Stopwatch.pass(edit self, length: Duration) -> MonotonicTime {
  @time += length
  @time
}

shared port Time = Stopwatch { pass }

data Layer { has_entry_action: Bool, seconds: Seconds? }
type Seconds = Int where 0 <= it <= 2

test "only delays and entry actions decide when the timers of nested states go" (
  layers: [Layer; 6],
) {
  var states = List<S>(), rows = List<R>(), expected = List<(Duration, Int)>(), acted = 0s
  for at, layer in layers {
    state = State.all[at]
    entry: Action? = if layer.has_entry_action { :take_time(1ms) } else { none }
    states.push(S { state, parent: State.all.get(at - 1), entry })
    if layer.has_entry_action { acted += 1ms }
    delay = 1s * (layer.seconds else continue)
    rows.push(R.after(state, delay))
    expected.push((if delay == 0s { 0s } else { acted + delay }, at))
  }

  // Each reading of the clock takes a microsecond, and so does entering a state.
  chart = Chart<Recorder>.new(:s5, states, rows)
  var machine = Machine(chart), entry_ends = List<MonotonicTime>()
  with Time = Stopwatch {} {
    machine.start(
      () => Time.pass(1us),
      step => {
        if step is :act(:take_time(length)) {
          entry_ends[entry_ends.size - 1] = Time.pass(length)
        } else {
          entry_ends.push(Time.pass(1us))
        }
      },
    )
  }

  for (wait, at) in expected.sorted_by(((wait, at)) => (wait, -at)) {
    alarm = machine.next_alarm() else panic("a timer is missing")
    timer = machine.spend_alarm(_ => true) else panic("it has no guard")
    expect alarm.level == at and alarm.due < dawn + wait + 1ms
    expect if timer.delay == 0s {
      alarm.due == dawn
    } else {
      entry_ends[at] + timer.delay <= alarm.due
    }
  }

  expect machine.next_alarm() is none
}
