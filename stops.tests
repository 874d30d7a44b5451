// Runs that are stopped before they have finished.

import sim
import tasks
import ./harness {
  Bus, R, Run, S, hub_of, nested_chart, record, run_chart, run_charts, run_machines, tell_ann, trio,
}
import ./samples { Event, GaveUp, Name, Recorder, Signal, State }
import ./statecharts { Address, Behavior, Chart, Pace, Refusal, Report, Row, StateRow }

test "a stop lets a transition finish, and discards what's queued" {
  sim.set_max_delay(0ms)
  states = [S { state: :s0, exit: :take_time(5s) }, S { state: :s1, entry: :mark(1) }]
  rows = [R.on(:s0, :a, action: :pass_on(:to(:bo), :a), to: :s1)]
  with Bus = trio() {
    run = run_charts(Chart<Recorder>.new(:s0, states, rows), nested_chart([]), () => {
      for id in 0..3 { tell_ann(:a, id) }
      _ = tasks.sleep(1s)
      statecharts.stop(Bus)
      expect tell_ann(:a) fails :stopped
      _ = tasks.sleep(forever)
    })

    expect run.report == Report { was_stopped: true, discarded: 2, dropped: 1 }
    expect run.of(:ann).behavior.marks == [(1, 0)]
  }
}

test "a deadline around the run stops machines that would go on forever" {
  ticking = nested_chart([R.after(:s1, 1s, action: :pass_on(:subscribers, :b), to: :s1)])
  with Bus = trio() {
    run = simulate(only: [], () => tasks.limit_waits(3s, () => {
      run_chart(ticking, () => {})
    }))

    expect run.report.was_stopped
  }
}

test "a run whose feed is canceled doesn't count as finished" {
  with Bus = trio() {
    run = simulate(only: [], () => tasks.limit_waits(3s, () => {
      run_chart(nested_chart([]), () => _ = tasks.sleep(forever))
    }))

    expect run.report.was_stopped
  }
}

test "a thread that doesn't serve its machine stops the run" {
  with Bus = trio() {
    report = simulate(
      only: [],
      () => statecharts.run(
        Bus,
        () => {},
        name => {
          var recorder = Recorder {}
          if name is not :bo {
            expect statecharts.serve(Bus, name, nested_chart([]), edit recorder, _ => {}) is none
          }
        },
      ),
    )

    expect report.was_stopped
  }
}

type Action = stop_and_send | finish | wait(Duration)

data Quitter {
  sends: List<(Address<Event>, Signal)> = [],
  has_finished: Bool = false,
  waits: List<tasks.WaitEnd> = [],
}

Quitter is Behavior {
  Event = Event
  State = State

  fn allows(self, _guard: (), _event: statecharts.Read<Event>) -> Bool { true }

  fn perform(
    edit self,
    action: Action,
    _event: statecharts.Read<Event>,
    send: statecharts.Send<Event>,
  ) fails Refusal {
    match action {
      :stop_and_send => {
        statecharts.stop(Bus)
        for (to, kind) in @sends { send(to, Event { kind }) }
      }
      :finish => @has_finished = true
      :wait(time) => @waits.push(tasks.sleep(time))
    }
  }
}

// ann stops the run partway through a transition, and then makes these sends.
fn quit_and_send(sends: List<(Address<Event>, Signal)>) -> Report {
  statecharts.run(
    Bus,
    () => {},
    name => {
      var rows = List<Row<Quitter>>()
      if name is :ann {
        rows.push(Row<Quitter>.after(:s0, 1s, action: :stop_and_send, to: :s1))
      }

      chart = Chart<Quitter>.new(
        :s0,
        [StateRow { state: :s0 }, StateRow { state: :s1, entry: :finish }],
        rows,
      )

      var quitter = Quitter { sends }, refusals = List<Refusal>()
      _ = statecharts.serve(Bus, name, chart, edit quitter, note => {
        if note is :refused(refusal) { refusals.push(refusal) }
      })

      if name is :ann {
        expect quitter.has_finished and refusals == sends.map(_ => Refusal.stopped)
      }
    },
  )
}

test "the report counts what an action sends during a stop, but not a send from outside" {
  with Bus = hub_of(Name.all, each(:simulated, :real_time), subscribes: [[:b], [:b], [:b]]) {
    report = simulate(only: [], () => quit_and_send([(:to(:bo), :a), (:subscribers, :b)]))
    expect report == Report { was_stopped: true, discarded: 0, dropped: 2 }
    expect Bus.events_in_use() == 0

    expect statecharts.send(Bus, :to(:bo), Event { kind: :a }) fails :stopped
    expect quit_and_send([]) == report
  }
}

test "a send that a stop drops is counted even if it could have reached nobody" {
  with Bus = hub_of([:ann, :bo], pooled: [:a, :b]) {
    expect quit_and_send([(:to(:cy), :a), (:subscribers, :a), (:to(:bo), :c)])
      == Report { was_stopped: true, discarded: 0, dropped: 3 }
  }
}

// ann defers `count` events for a second, and then handles each with `action`.
fn recall_backlog(count: Size, action: Action, pace: Pace) -> Run<Quitter> {
  chart = Chart<Quitter>.new(
    :s0,
    [StateRow { state: :s0 }, StateRow { state: :s1 }],
    [
      Row<Quitter>.defer(:s0, :a),
      Row<Quitter>.after(:s0, 1s, to: :s1),
      Row<Quitter>.on(:s1, :a, action: action),
    ],
  )

  with Bus = hub_of([:ann], pace, queue_size: count, pool_size: count) {
    for id in 0..count { tell_ann(:a, id) }
    run_machines(() => {}, name => record(Bus, name, chart, Quitter {}, _ => {}))
  }
}

test "a stop ends a recall, and the events that are left are discarded" {
  run = recall_backlog(5, :stop_and_send, :simulated)
  expect run.of(:ann).deeds().count(deed => deed == "recalls a") == 1
  expect run.report == Report { was_stopped: true, discarded: 4 }
}

test "a deadline ends a recall, and only cuts one wait short" {
  sim.set_max_delay(0ms)
  run = tasks.limit_waits(1s + 90ms, () => recall_backlog(100, :wait(20ms), :real_time))
  expect run.of(:ann).behavior.waits == [:woke, :woke, :woke, :woke, :timed_out]
  expect run.report == Report { was_stopped: true, discarded: 95 }
}

type Ending = stop | cancel | deadline | feed_fails | action_fails
type Seconds = Int where 0 <= it <= 8
type Backlog = List<Signal> where it.size <= 12

// ann takes a second over each timer and event but b, which she ignores. She starts by deferring a
// and b. bo's timer fails if it fires.
fn work_until(ending: Ending, time: Duration, name: Name) {
  rows: List<R> = if name is :ann {
    [
      R.defer(:s0, :a),
      R.defer(:s0, :b),
      R.on(:s0, :c, action: :take_time(1s), to: :s1),
      R.after(:s0, 1s, action: :take_time(1s), to: :s1),
      R.on(:s1, :a, action: :take_time(1s)),
      R.on(:s1, :c, action: :take_time(1s), to: :s0),
      R.after(:s1, 1s, action: :take_time(1s), to: :s0),
    ]
  } else {
    [R.after(:s0, if ending is :action_fails { time } else { 1h }, action: :give_up)]
  }

  chart = Chart<Recorder>.new(:s0, [StateRow { state: :s0 }, StateRow { state: :s1 }], rows)
  var recorder = Recorder {}
  _ = statecharts.serve(Bus, name, chart, edit recorder, note => {
    if name is :ann and note is not :entered(_) | :exited(_) {
      expect statecharts.elapsed(Bus) < time
    }
  })
}

fn run_until(ending: Ending, time: Duration) -> Report {
  statecharts.run(
    Bus,
    () => {
      _ = tasks.sleep(time)
      if ending is :stop { statecharts.stop(Bus) }
      if ending is :feed_fails { fail GaveUp {} }
    },
    name => work_until(ending, time, name),
  )
}

test "however a run is stopped, no machine then takes an event or a timer" (
  ending: Ending,
  seconds: Seconds,
  backlog: Backlog,
  urgent: List<Signal>,
) {
  sim.set_max_delay(0ms)
  time = 1s * seconds + 500ms
  with Bus = hub_of([:ann, :bo], queue_size: 12, pool_size: 12, urgent: [urgent, urgent]) {
    for kind in backlog { tell_ann(kind) }
    match ending {
      :stop => { expect run_until(ending, time).was_stopped }
      :cancel => {
        expect tasks.cancel_when(
          () => run_until(ending, time),
          () => _ = tasks.sleep(time),
        ).was_stopped
      }
      :deadline => {
        expect tasks.limit_waits(time, () => run_until(ending, time)).was_stopped
      }
      :feed_fails | :action_fails => { expect run_until(ending, time) fails GaveUp {} }
    }

    expect Bus.events_in_use() == 0
  }
}
