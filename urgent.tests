// Machines that take some signals ahead of their other work.

import sim
import tasks
import ./harness { Bus, R, S, finished, flat_chart, hub_of, run_chart, run_charts, tell_ann }
import ./samples { Event, Name, Recorder, Signal, State }
import ./statecharts { Chart, EventPool, Member }

const work = Signal.a
const halt = Signal.b
const both: List<Signal> = [work, halt]

const handles_both = Chart<Recorder>.new(
  :s0,
  [S { state: :s0 }],
  [R.on(:s0, work, action: :mark(0)), R.on(:s0, halt, action: :mark(0))],
)

test "urgent events go first, and each kind keeps its order" {
  is_listed = each(true, false)
  with Bus = hub_of([:ann], :simulated, urgent: [if is_listed { [halt] } else { [] }]) {
    run = run_chart(handles_both, () => {
      for at, kind in [work, work, halt, work, halt] { tell_ann(kind, at + 1) }
    })

    expect run.report == finished
    expect run.of(:ann).behavior.ids() == if is_listed { [3, 5, 1, 2, 4] } else { [1, 2, 3, 4, 5] }
  }
}

test "a broadcast is only urgent for the subscribers that list it" {
  with Bus = hub_of([:ann, :bo], :simulated, subscribes: [both, both], urgent: [[halt], []]) {
    run = run_chart(handles_both, () => {
      statecharts.send(Bus, :subscribers, Event { kind: work, id: 1 })
      statecharts.send(Bus, :subscribers, Event { kind: halt, id: 2 })
    })

    expect run.report == finished
    expect run.of(:ann).behavior.ids() == [2, 1] and run.of(:bo).behavior.ids() == [1, 2]
  }
}

test "urgent and ordinary events share a queue's room" {
  (first, last) = each((work, halt), (halt, work), (halt, halt))
  with Bus = hub_of([:ann], :simulated, queue_size: 2, urgent: [[halt]]) {
    run = run_chart(handles_both, () => {
      tell_ann(first, 1)
      tell_ann(first, 2)
      expect tell_ann(last, 3) fails :queue_full
    })

    expect run.report == finished
    expect run.of(:ann).behavior.ids() == [1, 2]
  }
}

test "an urgent event is deferred, recalled, inherited and ignored like any other" {
  states = [S { state: :s0 }, S { state: :s1, parent: :s0 }, S { state: :s2, parent: :s0 }]
  rows = [R.defer(:s1, work), R.defer(:s1, halt), R.after(:s1, 1s, to: :s2), R.on(:s0, work)]
  (urgent, first, second) = each((work, "a", "b"), (halt, "b", "a"))
  with Bus = hub_of([:ann], :simulated, urgent: [[urgent]]) {
    run = run_chart(Chart<Recorder>.new(:s1, states, rows), () => {
      tell_ann(work)
      tell_ann(halt)
    })

    expect run.report == finished
    expect run.of(:ann).words()[2..].join(", ")
      == "defers {first} in s1, defers {second} in s1, times out after 1s in s1, exits s1, "
        + "enters s2, recalls a, handles a, inherited from s0, recalls b, ignores b"
  }
}

test "deferred events come back as they were sent, urgent or not, but pass one that stays deferred" {
  is_work_held = each(false, true)
  rows = [
    R.defer(:s0, work),
    R.defer(:s0, halt),
    R.after(:s0, 1s, to: :s1),
    if is_work_held { R.defer(:s1, work) } else { R.on(:s1, work, action: :mark(0)) },
    R.on(:s1, halt, action: :mark(0)),
    R.after(:s1, 1s, to: :s2),
    R.on(:s2, work, action: :mark(0)),
  ]

  with Bus = hub_of([:ann], :simulated, urgent: [[halt]]) {
    run = run_chart(flat_chart(rows), () => {
      for at, kind in [work, halt, work, halt] { tell_ann(kind, at + 1) }
    })

    expect run.report == finished
    expect run.of(:ann).deeds()[..4].join(", ")
      == "defers b in s0, defers b in s0, defers a in s0, defers a in s0"
    expect run.of(:ann).behavior.ids() == if is_work_held { [2, 4, 1, 3] } else { [1, 2, 3, 4] }
    expect run.of(:ann).deeds().count(deed => deed == "handles a in s2")
      == if is_work_held { 2 } else { 0 }
  }
}

test "an urgent event waits for the transition that has begun, and cancels an overdue timer" {
  sim.set_max_delay(0ms)
  (running, halted, late) = (State.s0, State.s1, State.s2)
  chart = Chart<Recorder>.new(
    running,
    [S { state: running }, S { state: halted }, S { state: late }],
    [
      R.on(running, work, action: :take_time(600ms)),
      R.on(running, halt, to: halted),
      R.after(running, 300ms, to: late),
    ],
  )

  with Bus = hub_of([:ann], :real_time, urgent: [[halt]]) {
    run = run_chart(chart, () => {
      tell_ann(work, 1)
      _ = tasks.sleep(100ms)
      tell_ann(work, 2)
      _ = tasks.sleep(350ms)
      tell_ann(halt)
    })

    expect run.report == finished
    expect run.of(:ann).words().join(", ")
      == "enters s0, handles a in s0, handles b in s0, exits s0, enters s1, ignores a"

    expect statecharts.elapsed(Bus) >= 600ms
  }
}

test "an urgent event passes a timer that's resumed with no time left, and an ordinary one doesn't" {
  sim.set_max_delay(0ms)
  (running, paused) = (State.s0, State.s1)
  chart = Chart<Recorder>.new(
    running,
    [S { state: running }, S { state: paused, exit: :pass_on(:to(:ann), work) }],
    [
      R.after(running, 1s, to: paused),
      R.after(running, 1s),
      R.after(paused, 2s, action: :pass_on(:to(:ann), halt), to: running, via: :resume),
    ],
  )

  with Bus = hub_of([:ann], each(:simulated, :real_time), urgent: [[halt]]) {
    run = run_chart(chart, () => {})
    expect run.report == finished
    expect run.of(:ann).deeds()[2..] == ["ignores b", "times out after 1s in s0", "ignores a"]
  }
}

test "an urgent event waits for deferred events and 0s timers" {
  sim.set_max_delay(0ms)
  (busy, passing, ready) = (State.s0, State.s1, State.s2)
  chart = Chart<Recorder>.new(
    busy,
    [S { state: busy, entry: :pass_on(:to(:ann), work) }, S { state: passing }, S { state: ready }],
    [
      R.defer(busy, work),
      R.after(busy, 1s, action: :pass_on(:to(:ann), halt), to: passing),
      R.on(passing, work),
      R.after(passing, 0s, to: ready),
      R.on(ready, halt),
    ],
  )

  with Bus = hub_of([:ann], each(:simulated, :real_time), urgent: [[halt]]) {
    run = run_chart(chart, () => {})
    expect run.report == finished
    expect run.of(:ann).deeds()[2..]
      == ["recalls a", "handles a in s1", "times out after 0s in s1", "handles b in s2"]
  }
}

test "a flood of urgent events at one machine doesn't shut another out of a simulation" {
  // ann keeps sending herself halts, ahead of older work, until bo gets to ask her to stop.
  enough = Signal.c
  states = [S { state: :s0 }, S { state: :s1 }]
  flood = Chart<Recorder>.new(:s0, states, [
    R.on(:s0, halt, action: :pass_on(:to(:ann), halt)),
    R.on(:s0, enough, to: :s1),
  ])

  helper = Chart<Recorder>.new(:s0, states, [R.on(:s0, work, action: :pass_on(:to(:ann), enough))])
  with Bus = hub_of([:ann, :bo], :simulated, urgent: [[halt, enough], []]) {
    run = run_charts(flood, helper, () => {
      tell_ann(work)
      tell_ann(halt)
      statecharts.send(Bus, :to(:bo), Event { kind: work })
    })

    expect run.report == finished
    expect run.of(:ann).deeds()
      == ["handles b in s0", "handles b in s0", "handles c in s0", "ignores b", "ignores a"]
  }
}

test "however the senders' threads run, urgent events come first and as they were sent" {
  // bo and cy broadcast while ann is busy. bo lists nothing, so he sees the order of the sends.
  rows = [R.on(:s0, work, action: :mark(0)), R.on(:s0, halt, action: :mark(0))]
  busy = Chart<Recorder>.new(:s0, [S { state: :s0, entry: :take_time(1h) }], rows)
  relay = R.on(:s0, :c, action: :pass_on(:subscribers, halt))
  sender = Chart<Recorder>.new(:s0, [S { state: :s0 }], rows + [relay])
  with Bus = hub_of(Name.all, subscribes: [both, both, both], urgent: [[halt], [], [halt]]) {
    run = simulate(only: [], () => run_charts(busy, sender, () => {
      for id in 1..=4 {
        statecharts.send(Bus, :subscribers, Event { kind: work, id: -id })
        statecharts.send(Bus, :to(Name.all[1 + id % 2]), Event { kind: :c, id })
      }
    }))

    expect run.report == finished
    halts = run.of(:bo).behavior.ids().filter(id => id > 0)
    expect halts.sorted() == [1, 2, 3, 4]
      and run.of(:ann).behavior.ids() == halts + [-1, -2, -3, -4]
  }
}

test "a state that's only passed through ignores a recalled halt, unless it defers it too" {
  (busy, passing, ready) = (State.s0, State.s1, State.s2)
  var rows: List<R> = [
    R.defer(busy, halt),
    R.after(busy, 1s, to: passing),
    R.after(passing, 0s, to: ready),
    R.on(ready, halt),
  ]

  is_deferred_again = each(false, true)
  if is_deferred_again { rows.push(R.defer(passing, halt)) }
  with Bus = hub_of([:ann], :simulated, urgent: [[halt]]) {
    run = run_chart(flat_chart(rows), () => tell_ann(halt))
    expect run.report == finished
    expect run.of(:ann).deeds()[2..]
      == if is_deferred_again {
        ["times out after 0s in s1", "recalls b", "handles b in s2"]
      } else {
        ["recalls b", "ignores b", "times out after 0s in s1"]
      }
  }
}

test "in a simulated tie, a timer's halt only cancels another's timer if its sender is listed first" {
  (running, halted, late) = (State.s0, State.s1, State.s2)
  sender = flat_chart([R.after(:s0, 1s, action: :pass_on(:to(:ann), halt))])
  receiver = flat_chart([R.on(running, halt, to: halted), R.after(running, 1s, to: late)])
  is_sender_first = each(true, false)
  hub = if is_sender_first {
    hub_of([:bo, :ann], :simulated, urgent: [[], [halt]])
  } else {
    hub_of([:ann, :bo], :simulated, urgent: [[halt], []])
  }

  with Bus = take hub {
    run = run_charts(receiver, sender, () => {})
    expect run.report == finished
    expect run.of(:ann).deeds().join(", ")
      == if is_sender_first { "handles b in s0" } else { "times out after 1s in s0, ignores b" }
    expect run.of(:ann).state == if is_sender_first { halted } else { late }
  }
}

test "listing a signal as urgent doesn't subscribe to it" {
  with Bus = hub_of([:ann], :simulated, urgent: [[halt]]) {
    run = run_chart(handles_both, () => {
      statecharts.send(Bus, :subscribers, Event { kind: halt, id: 1 })
      tell_ann(halt, 2)
    })

    expect run.report == finished and run.of(:ann).behavior.ids() == [2]
  }
}

test "listing a signal as urgent doesn't give it a pool" {
  with Bus = hub_of([:ann], :simulated, pooled: [work], urgent: [[halt]]) {
    run = run_chart(handles_both, () => {
      expect statecharts.send(Bus, :subscribers, Event { kind: halt }) fails :no_pool
      expect tell_ann(halt) fails :no_pool
    })

    expect run.report == finished and run.of(:ann).deeds().is_empty()
  }
}

test "one subscriber's full queue refuses a broadcast halt for all of them" {
  members: List<Member<Event>> = [
    Member { name: :ann, queue_size: 1, subscribes: [halt], urgent: [halt] },
    Member { name: :bo, queue_size: 1, subscribes: [halt] },
  ]

  pools = both.map(signal => EventPool<Event> { size: 1, signals: [signal] })
  with Bus = statecharts.new_hub(members, pools, :simulated) {
    run = run_chart(handles_both, () => {
      statecharts.send(Bus, :to(:bo), Event { kind: work, id: 1 })
      expect statecharts.send(Bus, :subscribers, Event { kind: halt, id: 2 }) fails :queue_full
      tell_ann(halt, 3)
    })

    expect run.report == finished
    expect run.of(:ann).behavior.ids() == [3] and run.of(:bo).behavior.ids() == [1]
  }
}
