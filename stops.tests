// Runs that are stopped while a machine is at work.

import sim
import tasks
import ./samples { Event, Name, Signal, State }
import ./statecharts { Address, Behavior, Chart, EventPool, Hub, Member, Refusal, Report, StateRow }

locked port Bus = Hub<Event>

type Action = stop_and_send | finish | wait(Duration)

data Quitter {
  sends: List<(Address<Event>, Signal)> = [],
  has_finished: Bool = false,
  waits: List<tasks.WaitEnd> = [],
}

Quitter is Behavior {
  Event = Event
  State = State

  fn allows(self, _guard: (), _event: statecharts.Read<Event>) -> Bool { true }

  fn perform(
    edit self,
    action: Action,
    _event: statecharts.Read<Event>,
    send: statecharts.Send<Event>,
  ) fails Refusal {
    match action {
      :stop_and_send => {
        statecharts.stop(Bus)
        for (to, kind) in @sends { send(to, Event { kind }) }
      }
      :finish => @has_finished = true
      :wait(time) => @waits.push(tasks.sleep(time))
    }
  }
}

// They all subscribe to b, and c has no pool.
fn hub_of(names: [Name], pace: statecharts.Pace) -> Hub<Event> {
  members = names.map(name => Member<Event> { name, queue_size: 2, subscribes: [:b] })
  statecharts.new_hub(members, [EventPool { size: 2, signals: [:a, :b] }], pace)
}

// ann stops the run partway through a transition, and then makes these sends.
fn quit_and_send(sends: List<(Address<Event>, Signal)>) -> Report {
  statecharts.run(
    Bus,
    () => {},
    name => {
      var rows = List<statecharts.Row<Quitter>>()
      if name is :ann {
        rows.push(statecharts.Row<Quitter>.after(:s0, 1s, action: :stop_and_send, to: :s1))
      }

      chart = Chart<Quitter>.new(
        :s0,
        [StateRow { state: :s0 }, StateRow { state: :s1, entry: :finish }],
        rows,
      )

      var quitter = Quitter { sends }, refusals = List<Refusal>()
      _ = statecharts.serve(Bus, name, chart, edit quitter, note => {
        if note is :refused(refusal) { refusals.push(refusal) }
      })

      if name is :ann {
        expect quitter.has_finished and refusals == sends.map(_ => Refusal.stopped)
      }
    },
  )
}

test "the report counts what an action sends during a stop, but not a send from outside" {
  with Bus = hub_of(Name.all, each(:simulated, :real_time)) {
    report = simulate(only: [], () => quit_and_send([(:to(:bo), :a), (:subscribers, :b)]))
    expect report == Report { was_stopped: true, discarded: 0, dropped: 2 }
    expect Bus.events_in_use() == 0

    expect statecharts.send(Bus, :to(:bo), Event { kind: :a }) fails :stopped
    expect quit_and_send([]) == report
  }
}

test "a send that a stop drops is counted even if it could have reached nobody" {
  with Bus = hub_of([:ann, :bo], :real_time) {
    expect quit_and_send([(:to(:cy), :a), (:subscribers, :a), (:to(:bo), :c)])
      == Report { was_stopped: true, discarded: 0, dropped: 3 }
  }
}

data Recalls { count: Int = 0, waits: List<tasks.WaitEnd> = [] }

fn Recalls.save(edit self, take recalls: Recalls) { self = recalls }
fn Recalls.all(self) -> Recalls { self }

locked port Seen = Recalls { save, all }

type R = statecharts.Row<Quitter>

// ann defers `count` events for a second, and then handles each with `action`.
fn recall_backlog(count: Size, action: Action, pace: statecharts.Pace) -> (Report, Recalls) {
  chart = Chart<Quitter>.new(
    :s0,
    [StateRow { state: :s0 }, StateRow { state: :s1 }],
    [R.defer(:s0, :a), R.after(:s0, 1s, to: :s1), R.on(:s1, :a, action: action)],
  )

  members = [Member<Event> { name: :ann, queue_size: count }]
  pools = [EventPool<Event> { size: count, signals: [:a] }]
  with Bus = statecharts.new_hub(members, pools, pace), Seen = Recalls {} {
    for id in 0..count { statecharts.send(Bus, :to(:ann), Event { kind: :a, id }) }
    report = statecharts.run(
      Bus,
      () => {},
      name => {
        var quitter = Quitter {}, recalled = 0
        _ = statecharts.serve(Bus, name, chart, edit quitter, note => {
          if note is :recalled(_) { recalled += 1 }
        })

        Seen.save(Recalls { count: recalled, waits: quitter.waits })
      },
    )

    expect Bus.events_in_use() == 0
    (report, Seen.all())
  }
}

test "a stop ends a recall, and the events that are left are discarded" {
  (report, recalls) = recall_backlog(5, :stop_and_send, :simulated)
  expect recalls.count == 1 and report == Report { was_stopped: true, discarded: 4 }
}

test "a deadline ends a recall, and only cuts one wait short" {
  sim.set_max_delay(0ms)
  (report, recalls) =
    tasks.limit_waits(1s + 90ms, () => recall_backlog(100, :wait(20ms), :real_time))

  expect recalls.waits == [:woke, :woke, :woke, :woke, :timed_out]
  expect report == Report { was_stopped: true, discarded: 95 }
}
