import sim
import ./model { Model, Plan, Rule }
import ./samples { Action, Event, GaveUp, Name, Recorder, Signal, State }

type S = StateRow<Recorder>
type R = Row<Recorder>
type Marks = List<(Int, Int?)>

locked port Bus = Hub<Event>

// Keeps each machine's marks and state when its thread ends.
type Outcomes { marks: [Marks; 3] = [[], [], []], states: [State?; 3] = [none, none, none] }

fn Outcomes.save(edit self, name: Name, take marks: Marks, state: State?) {
  @marks[Int(name)] = marks
  @states[Int(name)] = state
}

fn Outcomes.state_of(self, name: Name) -> State? { @states[Int(name)] }
fn Outcomes.of(self, name: Name) -> Marks { @marks[Int(name)] }

locked port Done = Outcomes { save, of, state_of }

// ann, bo and cy, of whom the last two subscribe to b.
fn sample_hub(queue_size: Size = 16, pool_size: Size = 16, pace: Pace = :real_time) -> Hub<Event> {
  new_hub<Event>(
    Name.all.map(name => Member<Event> {
      name,
      queue_size,
      subscribes: if name is :ann { [] } else { [:b] },
    }),
    [EventPool { size: pool_size, signals: Signal.all.list() }],
    pace,
  )
}

// s1 and s2 are inside s0, and a machine starts in s1.
fn chart_of(rows: [R]) -> Chart<Recorder> {
  states = [S { state: :s0 }, S { state: :s1, parent: :s0 }, S { state: :s2, parent: :s0 }]
  Chart<Recorder>.new(:s1, states, rows)
}

fn run_charts<F: Copy>(
  ann: Chart<Recorder>,
  others: Chart<Recorder>,
  feed: concurrent fn() fails F,
) -> Report {
  run(Bus, feed, name => {
    var recorder = Recorder {}
    state = serve(Bus, name, if name is :ann { ann } else { others }, edit recorder, _ => {})
    Done.save(name, recorder.marks, state)
  })
}

fn tell_ann(kind: Signal, id: Int = 0) { send(Bus, :to(:ann), Event { kind, id }) }

const finished = Report { was_stopped: false, discarded: 0 }

test "events pass from the feed through one machine to its subscribers" {
  with Bus = sample_hub(), Done = Outcomes {} {
    ann = chart_of([R.on(:s0, :a, action: :pass_on(:subscribers, :b))])
    others = chart_of([R.on(:s0, :b, action: :mark(1))])
    report = simulate(only: [], () => run_charts(ann, others, () => {
      for id in 0..3 { tell_ann(:a, id) }
      tell_ann(:c)
    }))

    expect report == finished and Bus.events_in_use() == 0
    expect Done.of(each(:bo, :cy)) == [(1, 0), (1, 1), (1, 2)]
  }
}

test "subscribers see the broadcasts of several senders in one order" {
  with Bus = sample_hub(), Done = Outcomes {} {
    ann = chart_of([R.on(:s0, :a, action: :pass_on(:subscribers, :b))])
    others =
      chart_of([R.on(:s0, :b, action: :mark(1)), R.on(:s0, :a, action: :pass_on(:subscribers, :b))])

    report = simulate(only: [], () => run_charts(ann, others, () => {
      for id in 0..6 { send(Bus, :to(Name.all[id % 3]), Event { kind: :a, id }) }
      send(Bus, :subscribers, Event { kind: :b, id: 6 })
    }))

    expect report == finished and Bus.events_in_use() == 0
    expect Done.of(:bo) == Done.of(:cy)
    expect Done.of(:bo).filter_map(mark => mark.1).sorted() == [0, 1, 2, 3, 4, 5, 6]
  }
}

test "an event that a machine sends itself waits until the transition has finished" {
  states = [S { state: :s0, exit: :pass_on(:to(:ann), :b) }, S { state: :s1, entry: :mark(2) }]
  rows = [R.on(:s0, :a, action: :mark(1), to: :s1), R.on(:s1, :b, action: :mark(3))]
  with Bus = sample_hub(), Done = Outcomes {} {
    ann = Chart<Recorder>.new(:s0, states, rows)
    expect simulate(only: [], () => run_charts(ann, chart_of([]), () => tell_ann(:a, 7)))
      == finished
    expect Done.of(:ann) == [(1, 7), (2, 7), (3, 7)]
  }
}

test "a timer doesn't fire once its state is left, even if it came due while the machine was busy" {
  sim.set_max_delay(0ms)
  ann = chart_of([
    R.on(:s1, :a, action: :take_time(10s)),
    R.on(:s1, :b, action: :mark(1), to: :s2),
    R.after(:s1, 5s, action: :mark(2)),
    R.after(:s0, 6s, action: :mark(3)),
  ])

  with Bus = sample_hub(), Done = Outcomes {} {
    is_in_time = each(true, false)
    report = run_charts(ann, chart_of([]), () => {
      tell_ann(:a)
      _ = tasks.sleep(if is_in_time { 4s } else { 5.5s })
      tell_ann(:b)
    })

    expect report == finished
    expect Done.of(:ann).map(mark => mark.0) == if is_in_time { [1, 3].list() } else { [2, 1, 3] }
  }
}

test "a send cancels a timer until a microsecond before it's due" {
  sim.set_max_delay(0ms)
  margin = each(1us, 0s)
  ann = chart_of([
    R.on(:s1, :a, action: :take_time(10s)),
    R.on(:s1, :b, to: :s2),
    R.after(:s1, 5s + margin, action: :mark(1)),
  ])

  with Bus = sample_hub(), Done = Outcomes {} {
    report = run_charts(ann, chart_of([]), () => {
      tell_ann(:a)
      _ = tasks.sleep(5s)
      tell_ann(:b)
    })

    expect report == finished and Done.of(:ann).is_empty() == (margin > 0s)
  }
}

test "a timer counts from the end of its state's entry action" {
  sim.set_max_delay(0ms)
  states = [S { state: :s0, entry: :take_time(10s) }]
  ann = Chart<Recorder>.new(:s0, states, [R.after(:s0, 5s, action: :mark(1))])
  with Bus = sample_hub(), Done = Outcomes {} {
    began = Clock.monotonic()
    expect run_charts(ann, chart_of([]), () => {}) == finished
    expect 15s <= Clock.monotonic() - began < 15.1s and Done.of(:ann) == [(1, none)]
  }
}

// This clock loses half of its time, so every sleep ends before the timer that it was for.
data HalfSpeed { origin: MonotonicTime }

HalfSpeed is Clock {
  forward now, monotonic_micros

  fn monotonic(self) -> MonotonicTime { @origin + (Clock.monotonic() - @origin) / 2 }
}

test "a machine that wakes too soon waits for the rest of its timer" {
  delay = each(1us, 999us, 1ms, 1001us, 1s)
  tables = chart_of([R.after(:s1, delay)])
  with Clock = HalfSpeed { origin: Clock.monotonic() }, Bus = sample_hub() {
    report = simulate(
      only: [],
      () => run(
        Bus,
        () => {},
        name => {
          var recorder = Recorder {}, entered = 0s, waits = List<Duration>()
          _ = serve(Bus, name, tables, edit recorder, note => {
            if note is :entered(:s1) { entered = elapsed(Bus) }
            if note is :timed_out(_, _) { waits.push(elapsed(Bus) - entered) }
          })

          expect waits is [waited] and waited >= delay
        },
      ),
    )

    expect report == finished
  }
}

test "a failure ends the run, wakes the feed and returns every event" {
  ann = chart_of([R.on(:s0, :a, action: :take_time(1s)), R.on(:s0, :c, action: :give_up)])
  others = chart_of([R.after(:s1, 1s, to: :s1)])
  with Bus = sample_hub(), Done = Outcomes {} {
    expect simulate(only: [], () => run_charts(ann, others, () => {
      for kind in [Signal.a, :c, :a, :a] { tell_ann(kind) }
      _ = tasks.sleep(forever)
    })) fails GaveUp {}

    expect Bus.events_in_use() == 0
  }
}

test "a failure in the feed ends the run, and returns queued and deferred events" {
  tables = chart_of([R.defer(:s0, :b), R.after(:s1, 1s, to: :s1)])
  with Bus = sample_hub(), Done = Outcomes {} {
    expect simulate(only: [], () => run_charts(tables, tables, () => {
      send(Bus, :subscribers, Event { kind: :b })
      _ = tasks.sleep(2s)
      send(Bus, :subscribers, Event { kind: :b })
      fail GaveUp {}
    })) fails GaveUp {}

    expect Bus.events_in_use() == 0
  }
}

test "a feed that retries a full queue is told that the machine has failed" {
  tables = chart_of([R.on(:s0, :a, action: :give_up)])
  pools = [EventPool<Event> { size: 4, signals: [:a] }]
  with Bus = new_hub<Event>([Member { name: :ann, queue_size: 1 }], pools), Done = Outcomes {} {
    expect run_charts(tables, tables, () => {
      for _ in 0..100 {
        tell_ann(:a) catch :queue_full { _ = tasks.sleep(1s) }
      }

      panic("the feed would go on forever")
    }) fails GaveUp {}
  }
}

test "a second run returns the first one's report, and starts nothing" {
  tables = chart_of([R.defer(:s0, :a)])
  with Bus = sample_hub(), Done = Outcomes {} {
    first = run_charts(tables, tables, () => tell_ann(:a))
    expect first == Report { was_stopped: false, discarded: 1 }
    expect run(Bus, () => fail GaveUp {}, _ => fail GaveUp {}) == first
  }
}

test "an action that's refused fails the run with the reason" {
  ann = chart_of([R.on(:s0, :a, action: :pass_on(:to(:bo), :a))])
  with Bus = sample_hub(pool_size: 1), Done = Outcomes {} {
    expect run_charts(ann, chart_of([]), () => tell_ann(:a)) fails :pool_empty
    expect Bus.events_in_use() == 0
  }
}

test "a stop lets a transition finish, and discards what's queued" {
  sim.set_max_delay(0ms)
  states = [S { state: :s0, exit: :take_time(5s) }, S { state: :s1, entry: :mark(1) }]
  rows = [R.on(:s0, :a, action: :pass_on(:to(:bo), :a), to: :s1)]
  with Bus = sample_hub(), Done = Outcomes {} {
    report = run_charts(Chart<Recorder>.new(:s0, states, rows), chart_of([]), () => {
      for id in 0..3 { tell_ann(:a, id) }
      _ = tasks.sleep(1s)
      stop(Bus)
      expect tell_ann(:a) fails :stopped
      _ = tasks.sleep(forever)
    })

    expect report == Report { was_stopped: true, discarded: 2, dropped: 1 }
    expect Done.of(:ann) == [(1, 0)] and Bus.events_in_use() == 0
  }
}

test "a deadline around the run stops machines that would go on forever" {
  ticking = chart_of([R.after(:s1, 1s, action: :pass_on(:subscribers, :b), to: :s1)])
  with Bus = sample_hub(), Done = Outcomes {} {
    report = simulate(only: [], () => tasks.limit_waits(3s, () => {
      run_charts(ticking, ticking, () => {})
    }))

    expect report.was_stopped and Bus.events_in_use() == 0
  }
}

test "a run whose feed is canceled doesn't count as finished" {
  with Bus = sample_hub(), Done = Outcomes {} {
    report = simulate(only: [], () => tasks.limit_waits(3s, () => {
      run_charts(chart_of([]), chart_of([]), () => _ = tasks.sleep(forever))
    }))

    expect report.was_stopped
  }
}

test "a thread that doesn't serve its machine stops the run" {
  with Bus = sample_hub() {
    report = simulate(
      only: [],
      () => run(
        Bus,
        () => {},
        name => {
          var recorder = Recorder {}
          if name is not :bo {
            expect serve(Bus, name, chart_of([]), edit recorder, _ => {}) is none
          }
        },
      ),
    )

    expect report.was_stopped
  }
}

// Sends ann an event of each kind, numbered from 0, and returns the numbers in the order that her
// actions saw them.
fn handled_ids(rows: [R], kinds: [Signal], discarded: Int = 0) -> List<Int> {
  with Bus = sample_hub(), Done = Outcomes {} {
    report = run_charts(chart_of(rows), chart_of([]), () => {
      for id, kind in kinds { tell_ann(kind, id) }
    })

    expect report == Report { was_stopped: false, discarded } and Bus.events_in_use() == 0
    Done.of(:ann).filter_map(mark => mark.1)
  }
}

const seen = Action.mark(0)

test "deferred events return in their order, ahead of newer ones" {
  rows = [R.defer(:s1, :a), R.defer(:s1, :b), R.on(:s1, :c, to: :s2)].list()
    + [R.on(:s2, :a, action: seen), R.on(:s2, :b, action: seen)]

  expect handled_ids(rows, [:b, :a, :b, :c, :a]) == [0, 1, 2, 4]
}

test "an event that's deferred again keeps its place" {
  rows = [R.defer(:s1, :a), R.on(:s1, :c, to: :s2), R.on(:s2, :a, action: seen, to: :s1)]
  expect handled_ids(rows, [:a, :a, :c, :a, :a, :c, :c], discarded: 1) == [0, 1, 3]
}

test "a deferred event doesn't hold up a later one that the machine is ready for" {
  rows = [R.defer(:s1, :a, :has_even_id), R.on(:s1, :c, to: :s2), R.on(:s0, :a, action: seen)]

  expect handled_ids(rows, [:a, :a, :a, :a, :c]) == [1, 3, 0, 2]
}

test "an inner transition overrides an outer deferral" {
  expect handled_ids([R.defer(:s0, :a), R.on(:s1, :a, action: seen)], [:a]) == [0]
}

test "a transition that stays in its state can release a guarded deferral" {
  rows = [
    R.defer(:s1, :a, :has_acted_evenly),
    R.on(:s1, :a, action: seen),
    R.on(:s1, :b, action: seen),
  ]

  expect handled_ids(rows, [:a, :a, :b, :b]) == [2, 0, 3, 1]
}

test "a machine can defer every event of a pool, whatever the size of its queue" {
  rows = [R.defer(:s1, :a), R.after(:s1, 1m, to: :s2), R.on(:s2, :a, action: seen)]
  with Bus = sample_hub(queue_size: 1, pool_size: 5), Done = Outcomes {} {
    report = run_charts(chart_of(rows), chart_of([]), () => {
      for id in 0..5 {
        tell_ann(:a, id)
        _ = tasks.sleep(1s)
      }

      expect tell_ann(:a) fails :pool_empty
    })

    expect report == finished and Done.of(:ann).filter_map(mark => mark.1) == [0, 1, 2, 3, 4]
  }
}

test "a machine can defer every event of all the pools at once" {
  rows = Signal.all.flat_map(kind => [R.defer(:s1, kind), R.on(:s2, kind, action: seen)].list())
    + [R.after(:s1, 1m, to: :s2)]

  pools = Signal.all.map(kind => EventPool<Event> { size: Int(kind) + 1, signals: [kind] })
  with Bus = new_hub<Event>([Member { name: :ann, queue_size: 1 }], pools), Done = Outcomes {} {
    is_stopped = each(false, true)
    report = run_charts(chart_of(rows), chart_of([]), () => {
      for id, kind in [Signal.c, :b, :a, :c, :b, :c] {
        tell_ann(kind, id)
        _ = tasks.sleep(1s)
      }

      for kind in Signal.all { expect tell_ann(kind) fails :pool_empty }
      expect Bus.events_in_use() == 6
      if is_stopped { stop(Bus) }
    })

    expect Bus.events_in_use() == 0
    if is_stopped {
      expect report == Report { was_stopped: true, discarded: 6 } and Done.of(:ann).is_empty()
    } else {
      expect report == finished and Done.of(:ann).filter_map(mark => mark.1) == [0, 1, 2, 3, 4, 5]
    }
  }
}

test "a failure returns the deferred events too" {
  rows = [R.defer(:s1, :a), R.on(:s1, :c, to: :s2), R.on(:s2, :a, action: :give_up)]
  with Bus = sample_hub(), Done = Outcomes {} {
    expect simulate(only: [], () => run_charts(chart_of(rows), chart_of([]), () => {
      for kind in [Signal.a, :a, :a, :c] { tell_ann(kind) }
    })) fails GaveUp {}

    expect Bus.events_in_use() == 0
  }
}

// The model's work takes no time, but the simulator counts a millisecond for a long backlog, which
// would rightly delay the next timer. This clock only shows whole seconds.
data WholeSeconds { origin: MonotonicTime }

WholeSeconds is Clock {
  forward now, monotonic_micros

  fn monotonic(self) -> MonotonicTime { @origin + (Clock.monotonic() - @origin).round_down(1s) }
}

// Each move is an event's signal, or none to let a second pass.
fn compare_with_model(plan: Plan, drawn: [Signal?]) {
  sim.set_max_delay(0ms)
  moves = drawn + [:a, :b, none, :c, :a, none, :b, :c, none]
  var model = Model.start(plan)
  for id, move in moves {
    if move is some(kind) { model.offer(Event { kind, id }, id) } else { model.count_down() }
    while model.fire_a_timer() {}  // An event may have resumed one that has no time left.
  }

  with Clock = WholeSeconds { origin: Clock.monotonic() },
      Bus = sample_hub(queue_size: moves.size, pool_size: moves.size),
      Done = Outcomes {} {
    report = run_charts(plan.chart(), chart_of([]), () => {
      for id, move in moves {
        if move is some(kind) { tell_ann(kind, id) } else { _ = tasks.sleep(1s) }
      }

      _ = tasks.sleep(500ms)
      expect Bus.events_in_use() == model.deferred.size
      stop(Bus)
    })

    expect Done.of(:ann) == model.marks and Done.state_of(:ann) == model.active.last()
    expect report.discarded == model.deferred.size and Bus.events_in_use() == 0
  }
}

test "a machine on its thread agrees with the model" (plan: Plan, drawn: List<Signal?>) {
  // This models one machine alone, which comes to rest. runs.tests has those that send or poll.
  var silent = copy plan
  for edit rule in silent.rules {
    rule.sends = none
    if rule.cause == :after(0) { rule.cause = :after(1) }
  }

  compare_with_model(silent, drawn)
}

test "a machine agrees with the model after a long backlog" {
  rules = [
    Rule { from: :s0, cause: :after(1), guard: :yes, to: none },
    Rule { from: :s2, cause: :on(:a), guard: :has_acted_evenly, to: :s3 },
    Rule { from: :s3, cause: :on(:a), guard: :has_even_id, to: :s2 },
    Rule { from: :s2, cause: :after(1), guard: :no, to: none },
    Rule { from: :s3, cause: :after(1), guard: :yes, to: none },
  ]

  plan = Plan { start: :s3, parents: [0, 1, 1, 1, 0, 0], initials: [:s0; 6], rules: rules.list() }
  compare_with_model(plan, List<Signal?>.filled(2, none) + List<Signal?>.filled(124, :a))
}

test "a machine agrees with the model when an event resumes a timer that has no time left" {
  rules = [
    Rule { from: :s5, cause: :after(1), guard: :yes, to: :s4 },
    Rule { from: :s5, cause: :after(1), guard: :yes, to: :s4 },
    Rule { from: :s4, cause: :on(:a), guard: :has_acted_evenly, to: :s5, via: :resume },
    Rule { from: :s3, cause: :defer(:c), guard: :yes, to: none },
  ]

  plan = Plan { start: :s5, parents: [0, 0, 0, 0, 7, 73], initials: [:s0; 6], rules: rules.list() }
  compare_with_model(plan, [])
}

type Diary { lines: List<Text> = [] }

fn Diary.write(edit self, take line: Text) { @lines.push(line) }
fn Diary.text(self) -> Text { @lines.join(", ") }

locked port Seen = Diary { write, text }

test "a simulation takes no real time, and has one order however the threads run" {
  ann = chart_of([
    R.on(:s0, :a, action: :pass_on(:to(:cy), :a)),
    R.after(:s0, 1h, action: :pass_on(:subscribers, :b)),
  ])

  others = chart_of([R.on(:s0, :a), R.on(:s0, :b, to: :s2), R.after(:s1, 1h), R.after(:s2, 2h)])
  with Bus = sample_hub(pace: :simulated), Seen = Diary {} {
    began = Clock.monotonic()
    report = simulate(
      only: [],
      () => run(
        Bus,
        () => {
          send(Bus, :to(:bo), Event { kind: :a })
          tell_ann(:a)
        },
        name => {
          var recorder = Recorder {}
          _ = serve(Bus, name, if name is :ann { ann } else { others }, edit recorder, note => {
            hour = elapsed(Bus) / 1h
            if note is :inherited(signal, _) { Seen.write("{hour} {name} {signal}") }
            if note is :timed_out(_, _) { Seen.write("{hour} {name} timer") }
          })
        },
      ),
    )

    expect report == finished and elapsed(Bus) == 3h and Clock.monotonic() - began < 1m
    expect Seen.text()
      == "0 bo a, 0 ann a, 0 cy a, 1 ann timer, 1 bo timer, 1 cy timer, "
        + "1 bo b, 1 cy b, 3 bo timer, 3 cy timer"
  }
}

test "a trace has a line for each thing that a machine does" {
  ann = chart_of([
    R.defer(:s1, :a),
    R.defer(:s1, :b),
    R.after(:s1, 12.05s, action: :pass_on(:subscribers, :c), to: :s2),
    R.on(:s0, :b, action: :pass_on(:to(:bo), :c)),
    R.on(:s1, :c),
  ])

  with Bus = sample_hub(pool_size: 3, pace: :simulated), Seen = Diary {} {
    _ = run(
      Bus,
      () => {
        for kind in [Signal.a, :b, :c] { tell_ann(kind) }
      },
      name => {
        var recorder = Recorder {}
        _ = serve_traced(
          Bus,
          name,
          if name is :ann { ann } else { chart_of([]) },
          edit recorder,
          line => Seen.write(line),
        )
      },
    )

    expect Seen.text()
      == [
        "   0.000  ann  enters s0",
        "   0.000  ann  enters s1",
        "   0.000  bo   enters s0",
        "   0.000  bo   enters s1",
        "   0.000  cy   enters s0",
        "   0.000  cy   enters s1",
        "   0.000  ann  defers a in s1",
        "   0.000  ann  defers b in s1",
        "   0.000  ann  handles c in s1",
        "  12.050  ann  times out after 12.05s in s1",
        "  12.050  ann  exits s1",
        "  12.050  ann  broadcasts c(-1)",
        "  12.050  ann  enters s2",
        "  12.050  ann  recalls a",
        "  12.050  ann  ignores a",
        "  12.050  ann  recalls b",
        "  12.050  ann  handles b, inherited from s0",
        "  12.050  ann  sends c(0) to bo",
        "  12.050  bo   ignores c",
      ].join(", ")
  }
}
