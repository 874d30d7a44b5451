// Runs in which any threads fail, whatever the others are doing.

import sim
import tasks
import ./harness { Bus, R, hub_of, nested_chart, run_chart, run_charts, tell_ann, trio }
import ./samples { Action, Event, GaveUp, Name, Recorder, Signal, State }
import ./statecharts { Behavior, Chart, Report, Row, StateRow }

test "a failure ends the run, wakes the feed and returns every event" {
  ann = nested_chart([R.on(:s0, :a, action: :take_time(1s)), R.on(:s0, :c, action: :give_up)])
  others = nested_chart([R.after(:s1, 1s, to: :s1)])
  with Bus = trio() {
    expect simulate(only: [], () => run_charts(ann, others, () => {
      for kind in [Signal.a, :c, :a, :a] { tell_ann(kind) }
      _ = tasks.sleep(forever)
    })) fails GaveUp {}

    expect Bus.events_in_use() == 0
  }
}

test "a failure in the feed ends the run, and returns queued and deferred events" {
  tables = nested_chart([R.defer(:s0, :b), R.after(:s1, 1s, to: :s1)])
  with Bus = trio() {
    expect simulate(only: [], () => run_chart(tables, () => {
      statecharts.send(Bus, :subscribers, Event { kind: :b })
      _ = tasks.sleep(2s)
      statecharts.send(Bus, :subscribers, Event { kind: :b })
      fail GaveUp {}
    })) fails GaveUp {}

    expect Bus.events_in_use() == 0
  }
}

test "a feed that retries a full queue is told that the machine has failed" {
  tables = nested_chart([R.on(:s0, :a, action: :give_up)])
  with Bus = hub_of([:ann], queue_size: 1, pool_size: 4) {
    expect run_chart(tables, () => {
      for _ in 0..100 {
        tell_ann(:a) catch :queue_full { _ = tasks.sleep(1s) }
      }

      panic("the feed would go on forever")
    }) fails GaveUp {}
  }
}

test "an action that's refused fails the run with the reason" {
  ann = nested_chart([R.on(:s0, :a, action: :pass_on(:to(:bo), :a))])
  with Bus = trio(pool_size: 1) {
    expect run_charts(ann, nested_chart([]), () => tell_ann(:a)) fails :pool_empty
    expect Bus.events_in_use() == 0
  }
}

test "a failure returns the deferred events too" {
  rows = [R.defer(:s1, :a), R.on(:s1, :c, to: :s2), R.on(:s2, :a, action: :give_up)]
  with Bus = trio() {
    expect simulate(only: [], () => run_charts(nested_chart(rows), nested_chart([]), () => {
      for kind in [Signal.a, :a, :a, :c] { tell_ann(kind) }
    })) fails GaveUp {}

    expect Bus.events_in_use() == 0
  }
}

// What a thread does, once a second has passed.
type Part =
  | fails_in_an_action
  | fails_outside_serve
  | idles
  | waits_and_sends  // Only the cancel that follows a failure ends its wait.

data Cast { feed: Part, machines: [Part; 3], machine_count: MachineCount }
type MachineCount = Int where 1 <= it <= 3

fn Part.is_failing(self) -> Bool { self is :fails_in_an_action | :fails_outside_serve }

fn play_feed(part: Part) {
  _ = tasks.sleep(1s)
  if part.is_failing() { fail GaveUp {} }
  if part is :waits_and_sends {
    _ = tasks.sleep(forever)
    statecharts.send(Bus, :to(:ann), Event { kind: :a })  // This second failure isn't the cause.
    panic("a send was accepted after a failure")
  }
}

fn play_machine(name: Name, part: Part) {
  exit: Action? = match part {
    :fails_in_an_action => :give_up
    :fails_outside_serve => {
      _ = tasks.sleep(1s)
      fail GaveUp {}
    }
    :idles => none
    :waits_and_sends => :take_time(forever)
  }

  chart = Chart<Recorder>.new(
    :s0,
    [StateRow { state: :s0, exit }, StateRow { state: :s1 }],
    [R.after(:s0, 1s, action: :pass_on(:to(name), :a), to: :s1)],
  )

  var recorder = Recorder {}, was_refused = false
  state = statecharts.serve(Bus, name, chart, edit recorder, note => {
    if note is :refused(:stopped) { was_refused = true }
  })

  if part is :waits_and_sends and state == :s1 { expect was_refused }
}

test "a failure on any thread stops the hub, and is the one that the run fails with" (cast: Cast) {
  machines = cast.machines[..cast.machine_count]
  feed: Part = if machines.any(part => part.is_failing()) {
    cast.feed
  } else {
    :fails_outside_serve
  }

  with Bus = hub_of(Name.all[..machines.size], queue_size: 2, pool_size: 4) {
    expect simulate(only: [], () => {
      statecharts.run(Bus, () => play_feed(feed), name => play_machine(name, machines[Int(name)]))
    }) fails GaveUp {}

    expect Bus.events_in_use() == 0
  }
}

data Jam { name: Name }

fn wait_out(time: Duration) { _ = tasks.uncanceled(1m, () => tasks.sleep(time)) }

// Its action waits, and then fails if it has been run `jams_on` times.
data Jammer { name: Name, jams_on: Int? = 1, action_count: Int = 0 }

Jammer is Behavior {
  Event = Event
  State = State

  fn allows(self, _guard: (), _event: statecharts.Read<Event>) -> Bool { true }

  fn perform(
    edit self,
    wait: Duration,
    _event: statecharts.Read<Event>,
    _send: statecharts.Send<Event>,
  ) fails Jam {
    wait_out(wait)
    @action_count += 1
    if @action_count == @jams_on { fail Jam { name: @name } }
  }
}

type J = Row<Jammer>

fn Jammer.serve(take self, rows: [J]) {
  chart = Chart<Jammer>.new(:s0, [StateRow { state: :s0 }, StateRow { state: :s1 }], rows)
  var jammer = take self
  _ = statecharts.serve(Bus, jammer.name, chart, edit jammer, _ => {})
}

test "an action's failure isn't hidden by a feed that fails while its machine tidies up" {
  sim.set_max_delay(0ms)
  with Bus = hub_of([:ann], queue_size: 4, pool_size: 8) {
    expect statecharts.run(
      Bus,
      () => {
        while tasks.sleep(10ms) is :woke { tell_ann(:a) }
      },
      name => Jammer { name, jams_on: 21 }.serve([J.on(:s0, :a, action: 0s)]) catch e {
        expect tasks.sleep(200ms) is :woke
        fail e
      },
    ) fails Jam { name: :ann }

    expect Bus.events_in_use() == 0
  }
}

fn jam_before_a_timer(is_passed_on: Bool) -> Report {
  statecharts.run(
    Bus,
    () => {},
    name => {
      delay = if name is :ann { 100ms } else { 300ms }
      Jammer { name }.serve([J.after(:s0, delay, action: 0s)]) catch e {
        expect name is :ann and tasks.sleep(500ms) is :woke
        if is_passed_on { fail e }
      }
    },
  )
}

test "an action's failure stops the other machines at once, even if it's never passed on" {
  sim.set_max_delay(0ms)
  with Bus = hub_of([:ann, :bo]) {
    if each(true, false) {
      expect jam_before_a_timer(is_passed_on: true) fails Jam { name: :ann }
    } else {
      expect jam_before_a_timer(is_passed_on: false) == Report { was_stopped: true, discarded: 0 }
    }
  }
}

test "the event whose action failed is discarded, like those that are deferred or queued" {
  rows = [J.defer(:s0, :b), J.on(:s0, :a, action: 0s)]
  with Bus = hub_of([:ann], :simulated) {
    report = statecharts.run(
      Bus,
      () => {
        for kind in [Signal.b, :a, :a, :a] { tell_ann(kind) }
      },
      name => Jammer { name, jams_on: 2 }.serve(rows) catch _ {},
    )

    expect report == Report { was_stopped: true, discarded: 3, dropped: 0 }
    expect Bus.events_in_use() == 0
  }
}

fn send_after_a_stop(jams_on: Int?) -> Report {
  statecharts.run(
    Bus,
    () => {
      tell_ann(:a)
      _ = tasks.sleep(100ms)
      statecharts.stop(Bus)
      tell_ann(:a)
    },
    name => Jammer { name, jams_on }.serve([J.on(:s0, :a, action: 300ms)]),
  )
}

test "an action's failure during a stop wins over the feed's refusal" {
  sim.set_max_delay(0ms)
  with Bus = hub_of([:ann]) {
    if each(true, false) {
      expect send_after_a_stop(jams_on: 1) fails Jam { name: :ann }
    } else {
      expect send_after_a_stop(jams_on: none) fails :stopped
    }

    expect Bus.events_in_use() == 0
  }
}

test "however the threads run, an action that's cut short wins over a feed that failed in a stop" {
  is_deadline = each(false, true)
  chart = Chart<Recorder>.new(
    :s0,
    [StateRow { state: :s0, exit: :take_time(forever) }],
    [R.after(:s0, 0s, action: :give_up, to: :s0)],
  )
  with Bus = hub_of([:ann]) {
    expect simulate(only: [], () => tasks.limit_waits(if is_deadline { 1h } else { 3h }, () => {
      statecharts.run(
        Bus,
        () => {
          if tasks.sleep(2h) is :woke { statecharts.stop(Bus) }
          fail NoAnswer {}
        },
        name => {
          var recorder = Recorder {}
          _ = statecharts.serve(Bus, name, chart, edit recorder, _ => {})
        },
      )
    })) fails GaveUp {}

    expect statecharts.elapsed(Bus) < 3h
  }
}

type Seconds = Int where 0 <= it <= 4

// A machine's one action begins with the run. Its function then tidies up, and may fail, with the
// action's failure if there was one. A cancel doesn't shorten these times.
data Shift { acts_for: Seconds, jams: Bool, tidies_for: Seconds, function_fails: Bool }

// The feed ends by stopping the run, failing, or both.
data Timetable { shifts: [Shift; 3], feeds_for: Seconds, feed_stops: Bool, feed_fails: Bool }

// Each thread has its own part of a second, so no two fail together.
fn Timetable.action_time(self, name: Name) -> Duration {
  1s * @shifts[Int(name)].acts_for + 100ms * (Int(name) + 1)
}

fn Timetable.tidying_time(self, name: Name) -> Duration {
  1s * @shifts[Int(name)].tidies_for + 10ms * (Int(name) + 1)
}

fn Timetable.feed_time(self) -> Duration { 1s * @feeds_for + 500ms }

// Returns the thread whose failure the run should fail with.
fn Timetable.culprit(self) -> Text {
  jammed = Name.all.filter(name => @shifts[Int(name)].jams)
  var stop_time = @feed_time()
  for name in jammed { stop_time = min(stop_time, @action_time(name)) }

  failures = Name.all.filter(name => @shifts[Int(name)].function_fails).map(name => {
    function_end = max(stop_time, @action_time(name)) + @tidying_time(name)
    (if jammed.has(name) { @action_time(name) } else { function_end }, name)
  })

  follows_a_stop = @feed_stops or stop_time < @feed_time()
  for (time, name) in failures.sorted_by(failure => failure.0) {
    if not @feed_fails or time < @feed_time() or (follows_a_stop and jammed.has(name)) {
      return "{name}"
    }
  }

  if @feed_fails { "the feed" } else { "nobody" }
}

fn Timetable.feed(self) {
  wait_out(@feed_time())
  if @feed_stops or not @feed_fails { statecharts.stop(Bus) }
  if @feed_fails { fail GaveUp {} }
}

fn Timetable.work(self, name: Name) {
  shift = @shifts[Int(name)]
  jammer = Jammer { name, jams_on: if shift.jams { 1 } else { none } }
  jammer.serve([J.after(:s0, 0s, action: @action_time(name))]) catch _ {
    expect tell_ann(:a) fails :stopped
  }

  wait_out(@tidying_time(name))
  if shift.function_fails { fail Jam { name } }
}

fn Timetable.run(self) -> Text {
  report = statecharts.run(Bus, () => @feed(), name => @work(name)) catch e {
    return match e {
      Jam(jam) => "{jam.name}"
      GaveUp(_) => "the feed"
    }
  }

  expect report.was_stopped
  "nobody"
}

test "whenever threads fail and however long they tidy up, the run reports the cause" (
  timetable: Timetable,
) {
  sim.set_max_delay(0ms)
  with Bus = hub_of(Name.all) { expect timetable.run() == timetable.culprit() }
}
