// Charts that have to go the same way on the simulated clock and in real time, and one that
// doesn't.

import sim
import tasks
import ./harness { Bus, R, Run, S, Story, finished, hub_of, record, run_machines, tell_ann }
import ./samples { Recorder, Signal, State }
import ./statecharts { Chart, Pace, Report }

const outer = State.s0
const idle = State.s1
const busy = State.s2
const passing = State.s3
const ready = State.s4
const other = State.s5
const begin = Signal.a
const go = Signal.b

// A test's clock stands still while a machine works, so this one takes a moment over each step.
fn run_slowly<F: Copy>(chart: Chart<Recorder>, feed: concurrent fn() fails F) -> Run<Recorder> {
  run_machines(feed, name => record(Bus, name, chart, Recorder {}, _ => _ = tasks.sleep(10us)))
}

fn story_of(chart: Chart<Recorder>, pace: Pace) -> Story<Recorder> {
  sim.set_max_delay(0ms)
  with Bus = hub_of([:ann], pace, queue_size: 4, pool_size: 4) {
    run = run_slowly(chart, () => {})
    expect run.report == finished
    run.of(:ann)
  }
}

test "an event that's sent on the way into a state waits for that state's 0s timer" {
  states = [
    S { state: idle, entry: :pass_on(:to(:ann), begin), exit: :pass_on(:to(:ann), go) },
    S { state: passing },
    S { state: ready },
  ]

  rows = [R.on(idle, begin, to: passing), R.after(passing, 0s, to: ready), R.on(ready, go)]
  expect story_of(Chart<Recorder>.new(idle, states, rows), each(:simulated, :real_time)).deeds()
    == ["handles {begin} in {idle}", "times out after 0s in {passing}", "handles {go} in {ready}"]
}

test "a 0s timer goes before an overdue one, which an event that came in time still cancels" {
  states = [
    S { state: outer },
    S {
      state: idle,
      parent: outer,
      entry: :pass_on(:to(:ann), begin),
      exit: :send_and_take_time(:to(:ann), go, 300ms),
    },
    S { state: passing, parent: outer },
    S { state: ready, parent: outer },
    S { state: other },
  ]

  rows = [
    R.after(outer, 200ms),
    R.on(idle, begin, to: passing),
    R.after(passing, 0s, to: ready),
    R.on(ready, go, to: other),
  ]

  expect story_of(Chart<Recorder>.new(idle, states, rows), each(:simulated, :real_time)).deeds()
    == ["handles {begin} in {idle}", "times out after 0s in {passing}", "handles {go} in {ready}"]
}

test "a deferred event is offered again before a 0s timer" {
  states = [
    S { state: busy, entry: :pass_on(:to(:ann), go) },
    S { state: passing },
    S { state: ready },
    S { state: other },
  ]

  rows = [
    R.defer(busy, go),
    R.after(busy, 1s, to: passing),
    R.after(passing, 0s, to: ready),
    R.on(passing, go, to: other),
  ]

  story = story_of(Chart<Recorder>.new(busy, states, rows), each(:simulated, :real_time))
  expect story.deeds() == [
    "defers {go} in {busy}",
    "times out after 1s in {busy}",
    "recalls {go}",
    "handles {go} in {passing}",
  ]
  expect story.state == other
}

test "a state that polls with a 0s timer takes no queued event, but can be stopped" {
  sim.set_max_delay(0ms)
  chart = Chart<Recorder>.new(busy, [S { state: busy }], [R.after(busy, 0s, to: busy)])
  with Bus = hub_of([:ann], queue_size: 4, pool_size: 4) {
    run = run_slowly(chart, () => {
      for kind in Signal.all { tell_ann(kind) }
      _ = tasks.sleep(50ms)
      statecharts.stop(Bus)
    })

    expect run.report == Report { was_stopped: true, discarded: 3, dropped: 0 }
    expect Set.of(run.of(:ann).deeds()).keys() == ["times out after 0s in {busy}"]
  }
}

test "the timers of nested states count from the end of the inner one's entry action" {
  (inner, a, b) = (State.s1, State.s2, State.s3)
  (outer_delay, end) = each((20ms, b), (10ms, a))
  (pace, action_ends_at) = each((Pace.simulated, 0ms), (Pace.real_time, 50ms))
  states = [
    S { state: outer },
    S { state: inner, parent: outer, entry: :take_time(50ms) },
    S { state: a },
    S { state: b },
  ]

  rows = [R.after(outer, outer_delay, to: a), R.after(inner, 20ms, to: b)]
  story = story_of(Chart<Recorder>.new(inner, states, rows), pace)
  expect story.state == end
  expect story.timeouts() is [(time, _)] and time >= action_ends_at + outer_delay
}

test "a timer that's resumed can go in another order in real time, even far from a tie" {
  sim.set_max_delay(0ms)
  (inner, sibling, done) = (State.s1, State.s2, State.s3)
  states = [
    S { state: outer },
    S { state: inner, parent: outer },
    S { state: sibling, parent: outer },
    S { state: done },
  ]

  rows = [
    R.after(outer, 100ms, to: done),
    R.after(inner, 500ms),
    R.on(inner, :a, action: :take_time(600ms)),
    R.on(inner, :b, to: sibling),
    R.on(sibling, :c, to: inner, via: :resume),
  ]

  pace = each(Pace.all)
  with Bus = hub_of([:ann], pace) {
    for kind in Signal.all { tell_ann(kind) }
    run = run_slowly(Chart<Recorder>.new(inner, states, rows), () => {})

    var deeds: List<Text> = [
      "handles a in {inner}",
      "handles b in {inner}",
      "handles c in {sibling}",
    ]
    if pace is :real_time { deeds.push("times out after 0.5s in {inner}") }
    deeds.push("times out after 0.1s in {outer}")
    expect run.report == finished and run.of(:ann).deeds() == deeds
  }
}
