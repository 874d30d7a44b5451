// Machines that take some signals ahead of their other work.

import sim
import tasks
import ./samples { Event, Name, Recorder, Signal, State }
import ./statecharts { Chart, EventPool, Hub, Member, Pace, Report }

type S = statecharts.StateRow<Recorder>
type R = statecharts.Row<Recorder>

const work = Signal.a
const halt = Signal.b

// What a machine did: the lines of its trace, and the ids of the events that its actions marked.
data Story { lines: List<Text> = [], ids: List<Int> = [] }

type Stories { by_machine: List<Story> = List.filled(3, Story {}) }

fn Stories.save(edit self, name: Name, take story: Story) { @by_machine[Int(name)] = story }
fn Stories.of(self, name: Name) -> Story { @by_machine[Int(name)] }

locked port Told = Stories { save, of }
locked port Bus = Hub<Event>

// There's a machine for each list of urgent signals, and it subscribes to everything.
fn hub_of(urgent: [List<Signal>], pace: Pace = :simulated, queue_size: Size = 8) -> Hub<Event> {
  signals = Signal.all.list()
  members = List.filled_by(urgent.size, at => Member<Event> {
    name: Name.all[at],
    queue_size,
    subscribes: signals,
    urgent: urgent[at],
  })

  statecharts.new_hub(members, [EventPool { size: 16, signals }], pace)
}

fn run_chart<F: Copy>(chart: Chart<Recorder>, feed: concurrent fn() fails F) {
  run_charts(chart, chart, feed)
}

fn run_charts<F: Copy>(
  ann: Chart<Recorder>,
  others: Chart<Recorder>,
  feed: concurrent fn() fails F,
) {
  report = statecharts.run(Bus, feed, name => {
    chart = if name is :ann { ann } else { others }
    var recorder = Recorder {}, lines = List<Text>()
    _ = statecharts.serve_traced(Bus, name, chart, edit recorder, line => {
      lines.push(line.cut_text("{name} ").1?.trim() else panic("a line has its machine's name"))
    })

    Told.save(name, Story { lines, ids: recorder.marks.filter_map(mark => mark.1) })
  })

  expect report == Report { was_stopped: false, discarded: 0 } and Bus.events_in_use() == 0
}

fn tell_ann(kind: Signal, id: Int = 0) { statecharts.send(Bus, :to(:ann), Event { kind, id }) }

const handles_both = Chart<Recorder>.new(
  :s0,
  [S { state: :s0 }],
  [R.on(:s0, work, action: :mark(0)), R.on(:s0, halt, action: :mark(0))],
)

test "urgent events go first, and each kind keeps its order" {
  is_listed = each(true, false)
  with Bus = hub_of([if is_listed { [halt] } else { [] }]), Told = Stories {} {
    run_chart(handles_both, () => {
      for at, kind in [work, work, halt, work, halt] { tell_ann(kind, at + 1) }
    })

    expect Told.of(:ann).ids == if is_listed { [3, 5, 1, 2, 4] } else { [1, 2, 3, 4, 5] }
  }
}

test "a broadcast is only urgent for the subscribers that list it" {
  with Bus = hub_of([[halt], []]), Told = Stories {} {
    run_chart(handles_both, () => {
      statecharts.send(Bus, :subscribers, Event { kind: work, id: 1 })
      statecharts.send(Bus, :subscribers, Event { kind: halt, id: 2 })
    })

    expect Told.of(:ann).ids == [2, 1] and Told.of(:bo).ids == [1, 2]
  }
}

test "urgent and ordinary events share a queue's room" {
  (first, last) = each((work, halt), (halt, work), (halt, halt))
  with Bus = hub_of([[halt]], queue_size: 2), Told = Stories {} {
    run_chart(handles_both, () => {
      tell_ann(first, 1)
      tell_ann(first, 2)
      expect tell_ann(last, 3) fails :queue_full
    })

    expect Told.of(:ann).ids == [1, 2]
  }
}

test "an urgent event is deferred, recalled, inherited and ignored like any other" {
  states = [S { state: :s0 }, S { state: :s1, parent: :s0 }, S { state: :s2, parent: :s0 }]
  rows = [R.defer(:s1, work), R.defer(:s1, halt), R.after(:s1, 1s, to: :s2), R.on(:s0, work)]
  (urgent, first, second) = each((work, "a", "b"), (halt, "b", "a"))
  with Bus = hub_of([[urgent]]), Told = Stories {} {
    run_chart(Chart<Recorder>.new(:s1, states, rows), () => {
      tell_ann(work)
      tell_ann(halt)
    })

    expect Told.of(:ann).lines[2..].join(", ")
      == "defers {first} in s1, defers {second} in s1, times out after 1s in s1, exits s1, "
        + "enters s2, recalls a, handles a, inherited from s0, recalls b, ignores b"
  }
}

// Returns what ann's trace says that she did with her events and timers.
fn deeds_of_ann() -> List<Text> {
  Told.of(:ann).lines.filter(line => {
    ["handles", "ignores", "defers", "recalls", "times out"].any(verb => line.starts_with(verb))
  })
}

test "deferred events come back as they were sent, urgent or not, but pass one that stays deferred" {
  is_work_held = each(false, true)
  rows = [
    R.defer(:s0, work),
    R.defer(:s0, halt),
    R.after(:s0, 1s, to: :s1),
    if is_work_held { R.defer(:s1, work) } else { R.on(:s1, work, action: :mark(0)) },
    R.on(:s1, halt, action: :mark(0)),
    R.after(:s1, 1s, to: :s2),
    R.on(:s2, work, action: :mark(0)),
  ]

  with Bus = hub_of([[halt]]), Told = Stories {} {
    run_chart(Chart<Recorder>.new(:s0, State.all.map(state => S { state }), rows), () => {
      for at, kind in [work, halt, work, halt] { tell_ann(kind, at + 1) }
    })

    expect deeds_of_ann()[..4].join(", ")
      == "defers b in s0, defers b in s0, defers a in s0, defers a in s0"
    expect Told.of(:ann).ids == if is_work_held { [2, 4, 1, 3] } else { [1, 2, 3, 4] }
    expect deeds_of_ann().count(deed => deed == "handles a in s2")
      == if is_work_held { 2 } else { 0 }
  }
}

test "an urgent event waits for the transition that has begun, and cancels an overdue timer" {
  sim.set_max_delay(0ms)
  (running, halted, late) = (State.s0, State.s1, State.s2)
  chart = Chart<Recorder>.new(
    running,
    [S { state: running }, S { state: halted }, S { state: late }],
    [
      R.on(running, work, action: :take_time(600ms)),
      R.on(running, halt, to: halted),
      R.after(running, 300ms, to: late),
    ],
  )

  with Bus = hub_of([[halt]], :real_time), Told = Stories {} {
    run_chart(chart, () => {
      tell_ann(work, 1)
      _ = tasks.sleep(100ms)
      tell_ann(work, 2)
      _ = tasks.sleep(350ms)
      tell_ann(halt)
    })

    expect Told.of(:ann).lines.join(", ")
      == "enters s0, handles a in s0, handles b in s0, exits s0, enters s1, ignores a"

    expect statecharts.elapsed(Bus) >= 600ms
  }
}

test "an urgent event passes a timer that's resumed with no time left, and an ordinary one doesn't" {
  sim.set_max_delay(0ms)
  (running, paused) = (State.s0, State.s1)
  chart = Chart<Recorder>.new(
    running,
    [S { state: running }, S { state: paused, exit: :pass_on(:to(:ann), work) }],
    [
      R.after(running, 1s, to: paused),
      R.after(running, 1s),
      R.after(paused, 2s, action: :pass_on(:to(:ann), halt), to: running, via: :resume),
    ],
  )

  with Bus = hub_of([[halt]], each(:simulated, :real_time)), Told = Stories {} {
    run_chart(chart, () => {})
    expect deeds_of_ann()[2..] == ["ignores b", "times out after 1s in s0", "ignores a"]
  }
}

test "an urgent event waits for deferred events and 0s timers" {
  sim.set_max_delay(0ms)
  (busy, passing, ready) = (State.s0, State.s1, State.s2)
  chart = Chart<Recorder>.new(
    busy,
    [S { state: busy, entry: :pass_on(:to(:ann), work) }, S { state: passing }, S { state: ready }],
    [
      R.defer(busy, work),
      R.after(busy, 1s, action: :pass_on(:to(:ann), halt), to: passing),
      R.on(passing, work),
      R.after(passing, 0s, to: ready),
      R.on(ready, halt),
    ],
  )

  with Bus = hub_of([[halt]], each(:simulated, :real_time)), Told = Stories {} {
    run_chart(chart, () => {})
    expect deeds_of_ann()[2..]
      == ["recalls a", "handles a in s1", "times out after 0s in s1", "handles b in s2"]
  }
}

test "a flood of urgent events at one machine doesn't shut another out of a simulation" {
  // ann keeps sending herself halts, ahead of older work, until bo gets to ask her to stop.
  enough = Signal.c
  states = [S { state: :s0 }, S { state: :s1 }]
  flood = Chart<Recorder>.new(:s0, states, [
    R.on(:s0, halt, action: :pass_on(:to(:ann), halt)),
    R.on(:s0, enough, to: :s1),
  ])

  helper = Chart<Recorder>.new(:s0, states, [R.on(:s0, work, action: :pass_on(:to(:ann), enough))])
  with Bus = hub_of([[halt, enough], []]), Told = Stories {} {
    run_charts(flood, helper, () => {
      tell_ann(work)
      tell_ann(halt)
      statecharts.send(Bus, :to(:bo), Event { kind: work })
    })

    expect deeds_of_ann()
      == ["handles b in s0", "handles b in s0", "handles c in s0", "ignores b", "ignores a"]
  }
}

test "however the senders' threads run, urgent events come first and as they were sent" {
  // bo and cy broadcast while ann is busy. bo lists nothing, so he sees the order of the sends.
  rows = [R.on(:s0, work, action: :mark(0)), R.on(:s0, halt, action: :mark(0))]
  busy = Chart<Recorder>.new(:s0, [S { state: :s0, entry: :take_time(1h) }], rows)
  relay = R.on(:s0, :c, action: :pass_on(:subscribers, halt))
  sender = Chart<Recorder>.new(:s0, [S { state: :s0 }], rows + [relay])
  with Bus = hub_of([[halt], [], [halt]], :real_time, queue_size: 16), Told = Stories {} {
    simulate(only: [], () => run_charts(busy, sender, () => {
      for id in 1..=4 {
        statecharts.send(Bus, :subscribers, Event { kind: work, id: -id })
        statecharts.send(Bus, :to(Name.all[1 + id % 2]), Event { kind: :c, id })
      }
    }))

    halts = Told.of(:bo).ids.filter(id => id > 0)
    expect halts.sorted() == [1, 2, 3, 4] and Told.of(:ann).ids == halts + [-1, -2, -3, -4]
  }
}
