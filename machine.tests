import ./chart { Row, StateRow }
import ./samples { Action, Recorder, State }

type S = StateRow<Recorder>
type R = Row<Recorder>

const dawn = MonotonicTime.distant_past()

const family = [
  S { state: :s0, initial: :s1 },
  S { state: :s1, parent: :s0, initial: :s2 },
  S { state: :s2, parent: :s1 },
  S { state: :s3, parent: :s0 },
  S { state: :s4 },
]

// Returns what one transition does to a machine that's in s2.
fn steps(from: State, to: State?) -> Text {
  chart = Chart<Recorder>.new(:s0, family, [R.on(from, :a, action: :mark(0), to: to)])
  var machine = Machine(chart), seen = List<Text>()
  machine.start(() => dawn, _ => {})
  machine.follow(
    0,
    () => dawn,
    step => seen.push(match step {
      :exit(state) => "-{state}"
      :act(_) => "act"
      :resume(state) => "resume {state}"
      :enter(state) => "+{state}"
    }),
  )

  seen.join(" ")
}

test steps {
  :s2, none => "act"
  :s0, none => "act"
  :s2, :s2  => "-s2 act +s2"
  :s2, :s3  => "-s2 -s1 act +s3"
  :s1, :s4  => "-s2 -s1 -s0 act +s4"
  :s1, :s2  => "-s2 -s1 act +s1 +s2"
  :s2, :s1  => "-s2 -s1 act +s1 +s2"
  :s0, :s3  => "-s2 -s1 -s0 act +s0 +s3"
}

test "a state's timer ends when it's left, and starts afresh when it's entered" {
  rows = [R.on(:s2, :a, to: :s3), R.on(:s3, :a, to: :s2), R.after(:s2, 5s), R.after(:s0, 60s)]
  chart = Chart<Recorder>.new(:s0, family, rows)
  var machine = Machine(chart)
  machine.start(() => dawn, _ => {})
  expect machine.next_alarm()?.alarm == :counting(dawn + 5s)

  machine.follow(0, () => dawn + 1s, _ => {})
  expect machine.next_alarm()?.alarm == :counting(dawn + 60s)

  machine.follow(1, () => dawn + 2s, _ => {})
  expect machine.next_alarm()?.alarm == :counting(dawn + 7s)
  expect machine.spend_alarm(_ => true)?.transition == 2
  expect machine.spend_alarm(_ => true)?.transition == 3
  expect machine.next_alarm() is none
}

test "equal timers that start together go innermost first, though the clock ticks between entries" {
  chart = Chart<Recorder>.new(:s0, family, [R.after(:s0, 5s), R.after(:s2, 5s)])
  var machine = Machine(chart), time = dawn
  machine.start(() => replace(edit time, time + 1us), _ => {})
  expect machine.spend_alarm(_ => true)?.transition == 1
}

test "machines that share a chart each have their own memory" {
  rows = [
    R.on(:s2, :a, to: :s3),
    R.on(:s0, :b, to: :s4),
    R.on(:s4, :c, to: :s0, via: :deep_history),
  ]
  chart = Chart<Recorder>.new(:s0, family, rows)
  var machines = [Machine(chart), Machine(chart)]
  for edit machine in machines {
    machine.start(() => dawn, _ => {})
  }

  machines[0].follow(0, () => dawn, _ => {})
  for row in 1..=2 {
    for edit machine in machines {
      machine.follow(row, () => dawn, _ => {})
    }
  }

  expect machines[0].state() == :s3 and machines[1].state() == :s2
}

type Stopwatch { time: MonotonicTime = dawn }

fn Stopwatch.pass(edit self, length: Duration) -> MonotonicTime {
  @time += length
  @time
}

shared port Time = Stopwatch { pass }

data Layer { entry_length: Seconds?, delays: List<Seconds> }
type Seconds = Int where 0 <= it <= 3

// Each state is inside the one before it. Row 0 leaves `reentered`, and comes back in to the last.
fn chart_of_layers(layers: [Layer; 6], reentered: State) -> Chart<Recorder> {
  var states = List<S>(), rows: List<R> = [R.on(reentered, :a, action: :take_time(1s), to: :s5)]
  for at, layer in layers {
    state = State.all[at]
    entry = layer.entry_length.map(seconds => Action.take_time(1s * seconds))
    states.push(S { state, parent: State.all.get(at - 1), entry })
    for seconds in layer.delays { rows.push(R.after(state, 1s * seconds)) }
  }

  Chart<Recorder>.new(:s5, states, rows)
}

// Each reading of the clock takes a microsecond, and so does entering or leaving a state.
fn tick() -> MonotonicTime { Time.pass(1us) }

fn take_step(step: Step<Recorder>) -> MonotonicTime {
  if step is :act(:take_time(length)) { Time.pass(length) } else { tick() }
}

test "a transition's timers all count from its end, however long its actions take" (
  layers: [Layer; 6],
  reentered: State?,
) {
  chart = chart_of_layers(layers, reentered else :s0)
  var machine = Machine(chart), ends = [dawn; 6]  // Of the transition that entered each state.
  with Time = Stopwatch {} {
    var last_step_end = dawn
    machine.start(() => tick(), step => last_step_end = take_step(step))
    ends = [last_step_end; 6]
    if reentered is some(state) {
      machine.follow(0, () => tick(), step => last_step_end = take_step(step))
      for edit end in ends[Int(state)..] { end = last_step_end }
    }
  }

  var expected = List<(NextAlarm, Size)>()
  for level, layer in layers {
    for seconds in layer.delays {
      alarm: Alarm = if seconds == 0 {
        :zero_delay
      } else {
        :counting(ends[level] + 1us + 1s * seconds)
      }

      expected.push((NextAlarm { alarm, level }, expected.size + 1))
    }
  }

  expected.sort_by(
    ((next, row)) => (if next.alarm is :counting(due) { due } else { dawn }, -next.level, row)
  )
  for (next, row) in expected {
    expect machine.next_alarm() == next
    expect machine.spend_alarm(_ => true)?.transition == row
  }

  expect machine.next_alarm() is none
}

// A plain account of a timer that hasn't been tried.
data Pending { row: Size, level: Size, delay: Duration, left: Duration, has_expired: Bool = false }

type Happening = pass(Seconds) | try_a_timer | resume(State, Seconds) | reenter(State)

// The states are nested as in `chart_of_layers`. Rows 0 to 5 each leave a state and resume it, and
// rows 6 to 11 come back to it by deep history.
fn chart_of_delays(delays: [List<Seconds>; 6]) -> (Chart<Recorder>, List<Pending>) {
  states = State.all.map(state => S { state, parent: State.all.get(Int(state) - 1) })
  var timers = List<Pending>()
  var rows = State.all.map(state => R.on(state, :a, to: state, via: :resume))
    + State.all.map(state => R.on(state, :b, to: state, via: :deep_history))

  for level, state in State.all {
    for seconds in delays[level] {
      timers.push(Pending { row: rows.size, level, delay: 1s * seconds, left: 1s * seconds })
      rows.push(R.after(state, 1s * seconds))
    }
  }

  (Chart<Recorder>.new(:s5, states, rows), timers)
}

// Those that have expired stay in the order that they had.
fn in_firing_order(line: [Pending]) -> List<Pending> {
  instant = line.filter(timer => timer.delay == 0s)
  longer = line.filter(timer => timer.delay > 0s)
  instant.sorted_by(timer => (-timer.level, timer.row))
    + longer.filter(timer => timer.has_expired)
    + longer
      .filter(timer => not timer.has_expired)
      .sorted_by(timer => (timer.left, -timer.level, timer.row))
}

fn compare_with_line(delays: [List<Seconds>; 6], happenings: [Happening]) {
  (chart, fresh) = chart_of_delays(delays)
  var machine = Machine(chart), time = dawn + 1h, line = in_firing_order(fresh)
  machine.start(() => time, _ => {})
  for happening in happenings + [:pass(3)] + List<Happening>.filled(fresh.size, :try_a_timer) {
    match happening {
      :pass(seconds) => {
        time += 1s * seconds
        for edit timer in line { timer.left -= 1s * seconds }
      }
      :try_a_timer => if line.first() is some(timer) and timer.left <= 0s {
        expect machine.spend_alarm(_ => true)?.transition == line.remove(0).row
      }
      :resume(state, seconds) => {
        // The transition takes this long, between its two readings of the clock.
        end = time + 1s * seconds
        machine.follow(Int(state), () => replace(edit time, end), _ => {})
        for edit timer in line {
          if timer.level < Int(state) {
            timer.left -= 1s * seconds
          } else {
            timer.has_expired = timer.left <= 0s
          }
        }
      }
      :reenter(state) => {
        machine.follow(6 + Int(state), () => time, _ => {})
        line.retain(timer => timer.level < Int(state))
        line += fresh.filter(timer => timer.level >= Int(state))
      }
    }

    line = in_firing_order(line)
    next = machine.next_alarm()
    expect next?.level == line.first()?.level
    if line.first() is some(timer) {
      expect if timer.delay == 0s {
        next?.alarm == :zero_delay
      } else if timer.has_expired {
        next?.alarm is some(:expired(_))
      } else {
        next?.alarm == :counting(time + timer.left)
      }
    }
  }

  expect line.is_empty()
}

test "however it's interrupted, a timer is tried once, in its turn, after its whole delay" (
  delays: [List<Seconds>; 6],
  happenings: List<Happening>,
) {
  compare_with_line(delays, happenings)
}

test "a timer with no time left passes a kept one that's overdue, and stays ahead if both are resumed" {
  compare_with_line([[1], [2], [], [], [], []], [:pass(3), :resume(:s1, 0), :resume(:s0, 0)])
}

test "a timer of forever isn't due when it's resumed after counting for longer than that" {
  rows = [R.on(:s2, :a, to: :s2, via: :resume), R.after(:s2, forever)]
  chart = Chart<Recorder>.new(:s0, family, rows)
  var machine = Machine(chart)
  machine.start(() => dawn, _ => {})
  machine.follow(0, () => dawn + forever * 2, _ => {})
  expect machine.next_alarm()?.alarm == :endless
}
