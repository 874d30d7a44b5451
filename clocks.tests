// Charts that have to go the same way on the simulated clock and in real time.

import sim
import tasks
import ./samples { Event, Recorder, Signal, State }
import ./statecharts { Chart, EventPool, Hub, Member, Pace, Report }

type S = statecharts.StateRow<Recorder>
type R = statecharts.Row<Recorder>

const outer = State.s0
const idle = State.s1
const busy = State.s2
const passing = State.s3
const ready = State.s4
const other = State.s5
const begin = Signal.a
const go = Signal.b

// What a machine did with its events and timers, and where it ended.
data Story { deeds: List<Deed> = [], last_deed_at: Duration = 0s, state: State? = none }

type Deed =
  | handled(Signal, State)
  | deferred(Signal)
  | recalled(Signal)
  | ignored(Signal)
  | timed_out(State)

fn Story.add(edit self, deed: Deed, time: Duration) {
  @deeds.push(deed)
  @last_deed_at = time
}

fn Story.end_in(edit self, state: State?) { @state = state }
fn Story.all(self) -> Story { self }

locked port Told = Story { add, end_in, all }
locked port Bus = Hub<Event>

fn lone_hub(pace: Pace) -> Hub<Event> {
  pools = [EventPool<Event> { size: 4, signals: Signal.all.list() }]
  statecharts.new_hub<Event>([Member { name: :ann, queue_size: 4 }], pools, pace)
}

fn run_chart<F: Copy>(chart: Chart<Recorder>, feed: concurrent fn() fails F) -> Report {
  statecharts.run(Bus, feed, name => {
    var recorder = Recorder {}
    state = statecharts.serve(Bus, name, chart, edit recorder, note => {
      time = statecharts.elapsed(Bus)
      _ = tasks.sleep(10us)  // A test's clock would otherwise stand still while a machine works.
      match note {
        :handled(signal, from) | :inherited(signal, from) => Told.add(:handled(signal, from), time)
        :deferred(signal, _) => Told.add(:deferred(signal), time)
        :recalled(signal) => Told.add(:recalled(signal), time)
        :ignored(signal) => Told.add(:ignored(signal), time)
        :timed_out(from, _) => Told.add(:timed_out(from), time)
        :entered(_) | :exited(_) | :resumed(_) | :sending(_, _) | :refused(_) => {}
      }
    })

    Told.end_in(state)
  })
}

fn story_of(chart: Chart<Recorder>, pace: Pace) -> Story {
  sim.set_max_delay(0ms)
  with Bus = lone_hub(pace), Told = Story {} {
    expect run_chart(chart, () => {}) == Report { was_stopped: false, discarded: 0 }
    Told.all()
  }
}

test "an event that's sent on the way into a state waits for that state's 0s timer" {
  states = [
    S { state: idle, entry: :pass_on(:to(:ann), begin), exit: :pass_on(:to(:ann), go) },
    S { state: passing },
    S { state: ready },
  ]

  rows = [R.on(idle, begin, to: passing), R.after(passing, 0s, to: ready), R.on(ready, go)]
  expect story_of(Chart<Recorder>.new(idle, states, rows), each(:simulated, :real_time)).deeds
    == [:handled(begin, idle), :timed_out(passing), :handled(go, ready)]
}

test "a 0s timer goes before an overdue one, which an event that came in time still cancels" {
  states = [
    S { state: outer },
    S {
      state: idle,
      parent: outer,
      entry: :pass_on(:to(:ann), begin),
      exit: :send_and_take_time(:to(:ann), go, 300ms),
    },
    S { state: passing, parent: outer },
    S { state: ready, parent: outer },
    S { state: other },
  ]

  rows = [
    R.after(outer, 200ms),
    R.on(idle, begin, to: passing),
    R.after(passing, 0s, to: ready),
    R.on(ready, go, to: other),
  ]

  expect story_of(Chart<Recorder>.new(idle, states, rows), each(:simulated, :real_time)).deeds
    == [:handled(begin, idle), :timed_out(passing), :handled(go, ready)]
}

test "a deferred event is offered again before a 0s timer" {
  states = [
    S { state: busy, entry: :pass_on(:to(:ann), go) },
    S { state: passing },
    S { state: ready },
    S { state: other },
  ]

  rows = [
    R.defer(busy, go),
    R.after(busy, 1s, to: passing),
    R.after(passing, 0s, to: ready),
    R.on(passing, go, to: other),
  ]

  story = story_of(Chart<Recorder>.new(busy, states, rows), each(:simulated, :real_time))
  expect story.deeds == [:deferred(go), :timed_out(busy), :recalled(go), :handled(go, passing)]
  expect story.state == other
}

test "a state that polls with a 0s timer takes no queued event, but can be stopped" {
  sim.set_max_delay(0ms)
  chart = Chart<Recorder>.new(busy, [S { state: busy }], [R.after(busy, 0s, to: busy)])
  with Bus = lone_hub(:real_time), Told = Story {} {
    report = run_chart(chart, () => {
      for kind in Signal.all { statecharts.send(Bus, :to(:ann), Event { kind }) }
      _ = tasks.sleep(50ms)
      statecharts.stop(Bus)
    })

    expect report == Report { was_stopped: true, discarded: 3, dropped: 0 }
    expect Bus.events_in_use() == 0
    expect Set.of(Told.all().deeds).keys() == [:timed_out(busy)]
  }
}

test "the timers of nested states count from the end of the inner one's entry action" {
  (inner, a, b) = (State.s1, State.s2, State.s3)
  (outer_delay, end) = each((20ms, b), (10ms, a))
  (pace, action_ends_at) = each((Pace.simulated, 0ms), (Pace.real_time, 50ms))
  states = [
    S { state: outer },
    S { state: inner, parent: outer, entry: :take_time(50ms) },
    S { state: a },
    S { state: b },
  ]

  rows = [R.after(outer, outer_delay, to: a), R.after(inner, 20ms, to: b)]
  story = story_of(Chart<Recorder>.new(inner, states, rows), pace)
  expect story.state == end and story.last_deed_at >= action_ends_at + outer_delay
}
