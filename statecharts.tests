// Whole runs that send, defer and trace events.

import sim
import ./harness { Bus, R, S, finished, nested_chart, run_chart, run_charts, tell_ann, trio }
import ./model { Model, Plan, Rule }
import ./samples { Action, Event, GaveUp, Name, Recorder, Signal }

test "events pass from the feed through one machine to its subscribers" {
  with Bus = trio() {
    ann = nested_chart([R.on(:s0, :a, action: :pass_on(:subscribers, :b))])
    others = nested_chart([R.on(:s0, :b, action: :mark(1))])
    ran = simulate(only: [], () => run_charts(ann, others, () => {
      for id in 0..3 { tell_ann(:a, id) }
      tell_ann(:c)
    }))

    expect ran.report == finished
    expect ran.of(each(:bo, :cy)).behavior.marks == [(1, 0), (1, 1), (1, 2)]
  }
}

test "subscribers see the broadcasts of several senders in one order" {
  with Bus = trio() {
    ann = nested_chart([R.on(:s0, :a, action: :pass_on(:subscribers, :b))])
    others = nested_chart([
      R.on(:s0, :b, action: :mark(1)),
      R.on(:s0, :a, action: :pass_on(:subscribers, :b)),
    ])

    ran = simulate(only: [], () => run_charts(ann, others, () => {
      for id in 0..6 { send(Bus, :to(Name.all[id % 3]), Event { kind: :a, id }) }
      send(Bus, :subscribers, Event { kind: :b, id: 6 })
    }))

    expect ran.report == finished
    expect ran.of(:bo).behavior.marks == ran.of(:cy).behavior.marks
    expect ran.of(:bo).behavior.ids().sorted() == [0, 1, 2, 3, 4, 5, 6]
  }
}

test "an event that a machine sends itself waits until the transition has finished" {
  states = [S { state: :s0, exit: :pass_on(:to(:ann), :b) }, S { state: :s1, entry: :mark(2) }]
  rows = [R.on(:s0, :a, action: :mark(1), to: :s1), R.on(:s1, :b, action: :mark(3))]
  with Bus = trio() {
    ann = Chart<Recorder>.new(:s0, states, rows)
    ran = simulate(only: [], () => run_charts(ann, nested_chart([]), () => tell_ann(:a, 7)))
    expect ran.report == finished
    expect ran.of(:ann).behavior.marks == [(1, 7), (2, 7), (3, 7)]
  }
}

test "a second run returns the first one's report, and starts nothing" {
  tables = nested_chart([R.defer(:s0, :a)])
  with Bus = trio() {
    first = run_chart(tables, () => tell_ann(:a)).report
    expect first == Report { was_stopped: false, discarded: 1 }
    expect run(Bus, () => fail GaveUp {}, _ => fail GaveUp {}) == first
  }
}

// Sends ann an event of each kind, numbered from 0, and returns the numbers in the order that her
// actions saw them.
fn handled_ids(rows: [R], kinds: [Signal], discarded: Int = 0) -> List<Int> {
  with Bus = trio() {
    ran = run_charts(nested_chart(rows), nested_chart([]), () => {
      for id, kind in kinds { tell_ann(kind, id) }
    })

    expect ran.report == Report { was_stopped: false, discarded }
    ran.of(:ann).behavior.ids()
  }
}

const seen = Action.mark(0)

test "deferred events return in their order, ahead of newer ones" {
  rows = [R.defer(:s1, :a), R.defer(:s1, :b), R.on(:s1, :c, to: :s2)].list()
    + [R.on(:s2, :a, action: seen), R.on(:s2, :b, action: seen)]

  expect handled_ids(rows, [:b, :a, :b, :c, :a]) == [0, 1, 2, 4]
}

test "an event that's deferred again keeps its place" {
  rows = [R.defer(:s1, :a), R.on(:s1, :c, to: :s2), R.on(:s2, :a, action: seen, to: :s1)]
  expect handled_ids(rows, [:a, :a, :c, :a, :a, :c, :c], discarded: 1) == [0, 1, 3]
}

test "a deferred event doesn't hold up a later one that the machine is ready for" {
  rows = [R.defer(:s1, :a, :has_even_id), R.on(:s1, :c, to: :s2), R.on(:s0, :a, action: seen)]

  expect handled_ids(rows, [:a, :a, :a, :a, :c]) == [1, 3, 0, 2]
}

test "an inner transition overrides an outer deferral" {
  expect handled_ids([R.defer(:s0, :a), R.on(:s1, :a, action: seen)], [:a]) == [0]
}

test "a transition that stays in its state can release a guarded deferral" {
  rows = [
    R.defer(:s1, :a, :has_acted_evenly),
    R.on(:s1, :a, action: seen),
    R.on(:s1, :b, action: seen),
  ]

  expect handled_ids(rows, [:a, :a, :b, :b]) == [2, 0, 3, 1]
}

test "a machine can defer every event of a pool, whatever the size of its queue" {
  rows = [R.defer(:s1, :a), R.after(:s1, 1m, to: :s2), R.on(:s2, :a, action: seen)]
  with Bus = trio(queue_size: 1, pool_size: 5) {
    ran = run_charts(nested_chart(rows), nested_chart([]), () => {
      for id in 0..5 {
        tell_ann(:a, id)
        _ = tasks.sleep(1s)
      }

      expect tell_ann(:a) fails :pool_empty
    })

    expect ran.report == finished and ran.of(:ann).behavior.ids() == [0, 1, 2, 3, 4]
  }
}

test "a machine can defer every event of all the pools at once" {
  rows = Signal.all.flat_map(kind => [R.defer(:s1, kind), R.on(:s2, kind, action: seen)].list())
    + [R.after(:s1, 1m, to: :s2)]

  pools = Signal.all.map(kind => EventPool<Event> { size: Int(kind) + 1, signals: [kind] })
  with Bus = new_hub<Event>([Member { name: :ann, queue_size: 1 }], pools) {
    is_stopped = each(false, true)
    ran = run_charts(nested_chart(rows), nested_chart([]), () => {
      for id, kind in [Signal.c, :b, :a, :c, :b, :c] {
        tell_ann(kind, id)
        _ = tasks.sleep(1s)
      }

      for kind in Signal.all { expect tell_ann(kind) fails :pool_empty }
      expect Bus.events_in_use() == 6
      if is_stopped { stop(Bus) }
    })

    if is_stopped {
      expect ran.report == Report { was_stopped: true, discarded: 6 }
        and ran.of(:ann).behavior.marks.is_empty()
    } else {
      expect ran.report == finished and ran.of(:ann).behavior.ids() == [0, 1, 2, 3, 4, 5]
    }
  }
}

// The model's work takes no time, but the simulator counts a millisecond for a long backlog, which
// would rightly delay the next timer. This clock only shows whole seconds.
data WholeSeconds { origin: MonotonicTime }

WholeSeconds is Clock {
  forward now, monotonic_micros

  fn monotonic(self) -> MonotonicTime { @origin + (Clock.monotonic() - @origin).round_down(1s) }
}

// Each move is an event's signal, or none to let a second pass.
fn compare_with_model(plan: Plan, drawn: [Signal?]) {
  sim.set_max_delay(0ms)
  moves = drawn + [:a, :b, none, :c, :a, none, :b, :c, none]
  var model = Model.start(plan)
  for id, move in moves {
    if move is some(kind) { model.offer(Event { kind, id }, id) } else { model.count_down() }
    while model.fire_a_timer() {}  // An event may have resumed one that has no time left.
  }

  with Clock = WholeSeconds { origin: Clock.monotonic() },
      Bus = trio(queue_size: moves.size, pool_size: moves.size) {
    ran = run_charts(plan.chart(), nested_chart([]), () => {
      for id, move in moves {
        if move is some(kind) { tell_ann(kind, id) } else { _ = tasks.sleep(1s) }
      }

      _ = tasks.sleep(500ms)
      expect Bus.events_in_use() == model.deferred.size
      stop(Bus)
    })

    expect ran.of(:ann).behavior.marks == model.marks and ran.of(:ann).state == model.active.last()
    expect ran.report.discarded == model.deferred.size
  }
}

test "a machine on its thread agrees with the model" (plan: Plan, drawn: List<Signal?>) {
  // This models one machine alone, which comes to rest. runs.tests has those that send or poll.
  var silent = copy plan
  for edit rule in silent.rules {
    rule.sends = none
    if rule.cause == :after(0) { rule.cause = :after(1) }
  }

  compare_with_model(silent, drawn)
}

test "a machine agrees with the model after a long backlog" {
  rules = [
    Rule { from: :s0, cause: :after(1), guard: :yes, to: none },
    Rule { from: :s2, cause: :on(:a), guard: :has_acted_evenly, to: :s3 },
    Rule { from: :s3, cause: :on(:a), guard: :has_even_id, to: :s2 },
    Rule { from: :s2, cause: :after(1), guard: :no, to: none },
    Rule { from: :s3, cause: :after(1), guard: :yes, to: none },
  ]

  plan = Plan { start: :s3, parents: [0, 1, 1, 1, 0, 0], initials: [:s0; 6], rules: rules.list() }
  compare_with_model(plan, List<Signal?>.filled(2, none) + List<Signal?>.filled(124, :a))
}

test "a machine agrees with the model when an event resumes a timer that has no time left" {
  rules = [
    Rule { from: :s5, cause: :after(1), guard: :yes, to: :s4 },
    Rule { from: :s5, cause: :after(1), guard: :yes, to: :s4 },
    Rule { from: :s4, cause: :on(:a), guard: :has_acted_evenly, to: :s5, via: :resume },
    Rule { from: :s3, cause: :defer(:c), guard: :yes, to: none },
  ]

  plan = Plan { start: :s5, parents: [0, 0, 0, 0, 7, 73], initials: [:s0; 6], rules: rules.list() }
  compare_with_model(plan, [])
}

type Diary { lines: List<Text> = [] }

fn Diary.write(edit self, take line: Text) { @lines.push(line) }
fn Diary.text(self) -> Text { @lines.join(", ") }

locked port Seen = Diary { write, text }

test "a simulation takes no real time, and has one order however the threads run" {
  ann = nested_chart([
    R.on(:s0, :a, action: :pass_on(:to(:cy), :a)),
    R.after(:s0, 1h, action: :pass_on(:subscribers, :b)),
  ])

  others = nested_chart([R.on(:s0, :a), R.on(:s0, :b, to: :s2), R.after(:s1, 1h), R.after(:s2, 2h)])
  with Bus = trio(:simulated), Seen = Diary {} {
    began = Clock.monotonic()
    report = simulate(
      only: [],
      () => run(
        Bus,
        () => {
          send(Bus, :to(:bo), Event { kind: :a })
          tell_ann(:a)
        },
        name => {
          var recorder = Recorder {}
          _ = serve(Bus, name, if name is :ann { ann } else { others }, edit recorder, note => {
            hour = elapsed(Bus) / 1h
            if note is :inherited(signal, _) { Seen.write("{hour} {name} {signal}") }
            if note is :timed_out(_, _) { Seen.write("{hour} {name} timer") }
          })
        },
      ),
    )

    expect report == finished and elapsed(Bus) == 3h and Clock.monotonic() - began < 1m
    expect Seen.text()
      == "0 bo a, 0 ann a, 0 cy a, 1 ann timer, 1 bo timer, 1 cy timer, "
        + "1 bo b, 1 cy b, 3 bo timer, 3 cy timer"
  }
}

test "a trace has a line for each thing that a machine does" {
  ann = nested_chart([
    R.defer(:s1, :a),
    R.defer(:s1, :b),
    R.after(:s1, 12.05s, action: :pass_on(:subscribers, :c), to: :s2),
    R.on(:s0, :b, action: :pass_on(:to(:bo), :c)),
    R.on(:s1, :c),
  ])

  with Bus = trio(:simulated, pool_size: 3), Seen = Diary {} {
    _ = run(
      Bus,
      () => {
        for kind in [Signal.a, :b, :c] { tell_ann(kind) }
      },
      name => {
        var recorder = Recorder {}
        _ = serve_traced(
          Bus,
          name,
          if name is :ann { ann } else { nested_chart([]) },
          edit recorder,
          line => Seen.write(line),
        )
      },
    )

    expect Seen.text()
      == [
        "   0.000  ann  enters s0",
        "   0.000  ann  enters s1",
        "   0.000  bo   enters s0",
        "   0.000  bo   enters s1",
        "   0.000  cy   enters s0",
        "   0.000  cy   enters s1",
        "   0.000  ann  defers a in s1",
        "   0.000  ann  defers b in s1",
        "   0.000  ann  handles c in s1",
        "  12.050  ann  times out after 12.05s in s1",
        "  12.050  ann  exits s1",
        "  12.050  ann  broadcasts c(-1)",
        "  12.050  ann  enters s2",
        "  12.050  ann  recalls a",
        "  12.050  ann  ignores a",
        "  12.050  ann  recalls b",
        "  12.050  ann  handles b, inherited from s0",
        "  12.050  ann  sends c(0) to bo",
        "  12.050  bo   ignores c",
      ].join(", ")
  }
}
