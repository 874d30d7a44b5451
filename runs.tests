// Whole runs of three generated machines, which send to each other through small queues and pools.

import tasks
import ./harness { Bus, Run, Story, run_machines }
import ./ledger as ledgers { Layout, Ledger }
import ./model as models { Model, Plan, Rule }
import ./samples { Event, Guard, Name, Recorder, Signal, State }
import ./statecharts { Address, Refusal, Report, WayBack }

data Scenario {
  layout: Layout,
  plans: [Plan; 3],
  feed: List<(Address<Event>, Signal)>,
  limit: Limit,  // A machine stops the run as it begins this many transitions.
}

type Limit = Int where 1 <= it <= 40

// Drawn machines often do nothing. These rows, which come last, keep events and timers going.
fn Scenario.livened(self) -> Scenario {
  var scenario = Scenario { ..self, limit: 41 - @limit }
  for edit size in scenario.layout.pool_sizes { size = max(size, 2) }
  for at, edit plan in scenario.plans {
    (from, kind, next) = (plan.start, Signal.all[at], (at + 1) % 3)
    plan.rules += [
      Rule { from, cause: :after(at + 1), guard: :yes, to: from, sends: (:subscribers, kind) },
      Rule { from, cause: :after(1), guard: :yes, to: none, sends: (:to(Name.all[at]), kind) },
      Rule { from, cause: :defer(kind), guard: :has_acted_evenly, to: none },
      Rule {
        from,
        cause: :on(kind),
        guard: :yes,
        to: none,
        sends: (:to(Name.all[next]), Signal.all[next]),
      },
    ]
  }

  scenario
}

// Few drawn machines come back to a state that had timers running. These rows give each state two,
// and go back to the start from wherever they lead.
fn Scenario.interrupted(self, via: WayBack) -> Scenario {
  var scenario = Scenario { ..self, limit: 41 - @limit }
  for at, edit plan in scenario.plans {
    for n, from in State.all {
      plan.rules += [
        Rule {
          from,
          cause: :after(1 + (n + at) % 3),
          guard: :yes,
          to: State.all[(n + 2) % 6],
          via,
        },
        Rule {
          from,
          cause: :after(3),
          guard: :yes,
          to: plan.start,
          via: :resume,
          sends: (:subscribers, :a),
        },
      ]
    }
  }

  scenario
}

// What a state does with one signal.
data Response { is_deferred: Guard?, to: State? }

// Few drawn machines defer urgent and ordinary events together. Here ann is sent the whole feed and
// more, and goes round her states, each of which defers what `responses` say.
fn Scenario.backlogged(self, urgent: Signal, responses: [[Response; 3]; 6]) -> Scenario {
  var scenario = Scenario { ..self, limit: 41 - @limit }
  scenario.layout.urgent[0].push(urgent)
  scenario.layout.queue_sizes[0] = 3
  scenario.layout.pool_sizes = [5, 5, 5]
  for edit sent in scenario.feed { sent.0 = :to(:ann) }
  for at, kind in Signal.all {
    from = scenario.plans[1].start
    scenario.plans[1].rules.push(Rule {
      from,
      cause: :after(1),
      guard: :yes,
      to: if at == 2 { from } else { none },
      sends: (:to(:ann), kind),
    })
  }

  edit rules = scenario.plans[0].rules
  rules.clear()
  for n, from in State.all {
    rules.push(Rule { from, cause: :after(2), guard: :yes, to: State.all[(n + 1) % 6] })
    for at, kind in Signal.all {
      Response { is_deferred, to } = responses[n][at]
      if is_deferred is some(guard) {
        rules.push(Rule { from, cause: :defer(kind), guard, to: none })
      }

      if is_deferred != :yes { rules.push(Rule { from, cause: :on(kind), guard: :yes, to }) }
    }
  }

  scenario
}

// The feed's ids are negative, and no machine leaves 10,000 marks, so every event has its own.
fn first_id(name: Name) -> Int { 10_000 * Int(name) }

// The events that went between the threads, each as a receiver and a signal.
data Traffic {
  delivered: List<(Name, Signal)> = [],
  finished: List<(Name, Signal)> = [],
  undelivered_count: Int = 0,
}

fn Traffic.add(edit self, more: Traffic) {
  @delivered += more.delivered
  @finished += more.finished
  @undelivered_count += more.undelivered_count
}

fn Traffic.all(self) -> Traffic { self }

locked port Counted = Traffic { add, all }

fn Scenario.run(self) -> Run<Recorder> { run_machines(() => @send_feed(), name => @serve(name)) }

fn Scenario.send_feed(self) {
  for at, (to, kind) in @feed {
    statecharts.send(Bus, to, Event { kind, id: -1 - at }) catch _ { continue }
    Counted.add(Traffic { delivered: @layout.receivers(to, kind).map(name => (name, kind)) })
  }
}

// This watches a machine's notes in place of its trace, so its story has no lines.
fn Scenario.serve(self, name: Name, time_per_note: Duration? = none) -> Story<Recorder> {
  var recorder = Recorder { first_id: first_id(name) }, transitions = 0, undelivered_count = 0
  var sends = List<List<(Name, Signal)>>(), finished = List<(Name, Signal)>()
  state = statecharts.serve(Bus, name, @plans[Int(name)].chart(), edit recorder, note => {
    if time_per_note is some(time) { _ = tasks.sleep(time) }
    if note is :sending(to, event) {
      sends.push(@layout.receivers(to, event.kind).map(receiver => (receiver, event.kind)))
    }

    if note is :refused(_) {
      _ = sends.pop()
      undelivered_count += 1
    }

    if note is :handled(kind, _) | :inherited(kind, _) | :ignored(kind) {
      finished.push((name, kind))
    }

    if note is :handled(_, _) | :inherited(_, _) | :timed_out(_, _) {
      transitions += 1
      if transitions == @limit { statecharts.stop(Bus) }
    }
  })

  Counted.add(Traffic { delivered: sends.flat_map(send => send), finished, undelivered_count })
  Story { behavior: recorder, state }
}

// The plain model of a simulated run.
type World {
  ledger: Ledger,
  machines: List<Model>,
  limit: Limit,
  transitions: [Int; 3] = [0, 0, 0],
  refusals: [List<(Event, Refusal)>; 3] = [[], [], []],
  dropped: Int = 0,
  seconds: Int = 0,
}

fn World.after(scenario: Scenario) -> World {
  var world = World {
    ledger: Ledger { layout: scenario.layout },
    machines: Name.all.map(
      name => Model.start(scenario.plans[Int(name)], first_id(name), scenario.limit)
    ),
    limit: scenario.limit,
  }

  for at, (to, kind) in scenario.feed { _ = world.ledger.post(to, Event { kind, id: -1 - at }) }
  while not world.is_stopped() {
    if world.take_a_turn() is some(name) {
      world.carry_out_effects(name)
    } else if world.machines.any(machine => machine.has_timers()) {
      world.seconds += 1
      for edit machine in world.machines { machine.count_down() }
    } else {
      break
    }
  }

  world
}

fn World.is_stopped(self) -> Bool { @transitions.any(count => count >= @limit) }

// Timers go first, and then events as they were sent. But a machine's timers of over 0s wait for
// its urgent events. Returns who had something to do.
fn World.take_a_turn(edit self) -> Name? {
  for name in Name.all {
    edit machine = @machines[Int(name)]
    if @ledger.oldest_urgent(name) is not none and not machine.has_0s_timer() { continue }
    if machine.fire_a_timer() { return name }
  }

  name = try @ledger.next_receiver()
  event = @ledger.take_next(name)
  @machines[Int(name)].offer(event, @ledger.accepted.find(event) else panic("it was sent"))
  name
}

fn World.carry_out_effects(edit self, name: Name) {
  for effect in replace(edit @machines[Int(name)].effects, []) {
    match effect {
      :began_transition => @transitions[Int(name)] += 1
      :sent(to, event) => if @is_stopped() {
        @dropped += 1
      } else if @ledger.post(to, event) is some(refusal) {
        @refusals[Int(name)].push((event, refusal))
      }
      :finished_with(event) => {
        _ = @ledger.taken.remove(@ledger.taken.find(event) else panic("the machine took it"))
      }
    }
  }
}

fn World.compare_with_run(self, run: Run<Recorder>) {
  for at, name in Name.all {
    expect run.of(name).behavior.marks == @machines[at].marks
    expect run.of(name).behavior.refusals == @refusals[at]
    expect run.of(name).state == @machines[at].active.last()
  }

  expect run.report == Report {
    was_stopped: @is_stopped(),
    discarded: @ledger.unfinished_count(),
    dropped: @dropped,
  }
}

fn compare_simulation(scenario: Scenario) {
  world = World.after(scenario)
  layout = scenario.layout
  with Bus = statecharts.new_hub(layout.members(), layout.pools(), :simulated),
      Counted = Traffic {} {
    world.compare_with_run(simulate(only: [], () => scenario.run()))
    expect statecharts.elapsed(Bus) == 1s * world.seconds
  }
}

test "a simulated run agrees with the model" (drawn: Scenario, is_lively: Bool) {
  compare_simulation(if is_lively { drawn.livened() } else { drawn })
}

test "a simulated run that's often interrupted agrees with the model" (
  drawn: Scenario,
  via: WayBack,
) {
  compare_simulation(drawn.interrupted(via))
}

test "a simulated run with a mixed backlog agrees with the model" (
  drawn: Scenario,
  urgent: Signal,
  responses: [[Response; 3]; 6],
) {
  compare_simulation(drawn.backlogged(urgent, responses))
}

// Only ann has anything to do, and all of her timers are 0s, so nothing is left to a race.
fn Scenario.without_races(self) -> Scenario {
  var scenario = copy self
  for edit sent in scenario.feed { sent.0 = :to(:ann) }
  for edit plan in scenario.plans[1..] { plan.rules.clear() }
  for edit rule in scenario.plans[0].rules {
    if rule.cause is :after(_) { rule.cause = :after(0) }
    if edit rule.sends is some(sent) { sent.0 = :to(:ann) }
  }

  scenario
}

test "a slow machine with 0s timers does in real time what it would in a simulation" (
  drawn: Scenario,
  is_lively: Bool,
) {
  scenario = (if is_lively { drawn.livened() } else { drawn }).without_races()
  layout = scenario.layout
  with Bus = statecharts.new_hub(layout.members(), layout.pools()), Counted = Traffic {} {
    scenario.send_feed()
    run = run_machines(() => {}, name => scenario.serve(name, time_per_note: 1s))
    World.after(scenario).compare_with_run(run)
  }
}

test "however the threads run, each event that's sent is refused, finished once or reported" (
  drawn: Scenario,
) {
  scenario = drawn.livened()
  layout = scenario.layout
  with Bus = statecharts.new_hub(layout.members(), layout.pools()), Counted = Traffic {} {
    run = simulate(only: [], () => scenario.run())
    traffic = Counted.all()
    var unfinished = copy traffic.delivered
    for delivery in traffic.finished {
      _ = unfinished.remove(unfinished.find(delivery) else panic("nobody sent {delivery}"))
    }

    expect unfinished.size == run.report.discarded

    // If a send reaches nobody, then either its action is told or the report is.
    expect traffic.undelivered_count
      == Name.all.sum(name => run.of(name).behavior.refusals.size) + run.report.dropped
  }
}
