// Machines that are interrupted, and go back to where they were.

import sim
import ./harness { Bus, Run, Story, finished, hub_of, record, run_machines }
import ./samples { Action, Event, GaveUp, Guard, Name, Recorder, Signal }
import ./statecharts { Behavior, Chart, Pace, Refusal, WayBack }

type State = work | prep | run | slow | fast | paused

// A Recorder whose states have names that are easy to follow in a trace.
data Mill { recorder: Recorder = Recorder {} }

Mill is Behavior {
  Event = Event
  State = State

  fn allows(self, guard: Guard, event: statecharts.Read<Event>) -> Bool {
    @recorder.allows(guard, event)
  }

  fn perform(
    edit self,
    action: Action,
    event: statecharts.Read<Event>,
    send: statecharts.Send<Event>,
  ) fails Refusal | GaveUp {
    @recorder.perform(action, event, send)
  }
}

type S = statecharts.StateRow<Mill>
type R = statecharts.Row<Mill>

const pause = Signal.a
const go_back = Signal.b
const ease_off = Signal.c

const usual_states = [
  S { state: :work, initial: :prep },
  S { state: :prep, parent: :work },
  S { state: :run, parent: :work, initial: :slow },
  S { state: :slow, parent: :run },
  S { state: :fast, parent: :run },
  S { state: :paused },
]

fn chart_of(rows: [R], changed: [S] = [], start: State = :fast) -> Chart<Mill> {
  states =
    usual_states.map(usual => changed.first_where(row => row.state == usual.state) else usual)
  Chart<Mill>.new(start, states, rows)
}

fn pause_and_return(via: WayBack?, to: State = :work) -> List<R> {
  [R.on(:work, pause, to: :paused), R.on(:paused, go_back, to: to, via: via)]
}

// Runs a machine for each chart, and one more that broadcasts the script's signals at their times.
fn run_script(charts: [Chart<Mill>], script: [(Duration, Signal)], pace: Pace) -> Run<Mill> {
  sim.set_max_delay(0ms)
  cues = script.map(((time, kind)) => R.after(:fast, time, action: :pass_on(:subscribers, kind)))
  all_charts = charts + [chart_of(cues)]
  names = Name.all[..all_charts.size]
  subscribes = names.map(_ => Signal.all.list())
  with Bus = hub_of(names, pace, queue_size: 8, pool_size: 8, subscribes: subscribes) {
    run = run_machines(() => {}, name => record(Bus, name, all_charts[Int(name)], Mill {}, _ => {}))
    expect run.report == finished
    run
  }
}

fn story_of(
  take chart: Chart<Mill>,
  script: [(Duration, Signal)],
  pace: Pace = :simulated,
) -> Story<Mill> {
  run_script([chart], script, pace).of(:ann)
}

const one_pause = [(2s, pause), (10s, go_back)]

// Returns what two machines enter as they go back. One began in `fast`, and the other in `paused`.
fn entries_by(via: WayBack?) -> List<Text> {
  charts = [State.fast, :paused].map(start => chart_of(pause_and_return(via), start: start))
  run = run_script(charts, one_pause, :simulated)
  [Name.ann, :bo].map(name => run.of(name).after("exits paused"))
}

test "each way back enters its own states, unless the machine has never left the target" {
  plain = "enters work, enters prep"
  expect entries_by(none) == [plain, plain]
  expect entries_by(:shallow_history) == ["enters work, enters run, enters slow", plain]
  expect entries_by(:deep_history) == ["enters work, enters run, enters fast", plain]
  expect entries_by(:resume) == ["resumes work, enters work, enters run, enters fast", plain]
}

test "a machine that was resting in a state rests there again" {
  rows =
    pause_and_return(each(WayBack.all), to: each(:work, :run)) + [R.on(:fast, ease_off, to: :run)]
  chart = chart_of(rows, changed: [S { state: :run, parent: :work }])
  story = story_of(chart, [(1s, ease_off), (2s, pause), (10s, go_back)])
  entries = story.lines.filter(line => line.time == 10s and line.words.starts_with("enters"))
  expect entries.map(line => line.words) == ["enters work", "enters run"] and story.state == :run
}

test "shallow history goes to the state directly inside, though an initial state skips it" {
  chart =
    chart_of(pause_and_return(:shallow_history), changed: [S { state: :work, initial: :fast }])
  expect story_of(chart, one_pause).after("exits paused") == "enters work, enters run, enters slow"
}

const three_timers = [R.after(:fast, 1s), R.after(:fast, 5s), R.after(:work, 8s)]

test "a resume carries timers on where they stopped, however often" {
  chart = chart_of(pause_and_return(:resume) + three_timers)
  expect story_of(chart, one_pause).timeouts()
    == [(1s, "1s in fast"), (13s, "5s in fast"), (16s, "8s in work")]
  expect story_of(chart, one_pause.list() + [(11s, pause), (20s, go_back)]).timeouts()
    == [(1s, "1s in fast"), (22s, "5s in fast"), (25s, "8s in work")]
}

test "history starts timers afresh" {
  expect story_of(chart_of(pause_and_return(:deep_history) + three_timers), one_pause).timeouts()
    == [(1s, "1s in fast"), (11s, "1s in fast"), (15s, "5s in fast"), (18s, "8s in work")]
  expect story_of(chart_of(pause_and_return(:shallow_history) + three_timers), one_pause).timeouts()
    == [(1s, "1s in fast"), (18s, "8s in work")]
}

test "the states that a resume enters around its target have fresh timers" {
  story = story_of(chart_of(pause_and_return(:resume, to: :fast) + three_timers), one_pause)
  expect story.after("exits paused")
    .starts_with("enters work, enters run, resumes fast, enters fast,")
  expect story.timeouts() == [(1s, "1s in fast"), (13s, "5s in fast"), (18s, "8s in work")]
}

test "a transition that leaves its own target resumes what it has just left" {
  marking = usual_states.map(row => S {
    ..row,
    entry: :mark(10 + Int(row.state)),
    exit: :mark(20 + Int(row.state)),
  })

  rows = three_timers.list() + [R.on(:fast, go_back, action: :mark(0), to: :work, via: :resume)]
  story = story_of(chart_of(rows, marking), [(2s, go_back)])
  expect story.after("handles b in fast").starts_with(
    "exits fast, exits run, exits work, resumes work, enters work, enters run, enters fast,"
  )

  expect story.behavior.recorder.numbers() == [10, 12, 14, 24, 22, 20, 0, 10, 12, 14]
  expect story.timeouts() == [(1s, "1s in fast"), (5s, "5s in fast"), (8s, "8s in work")]
}

test "a timer whose guard said no stays spent, though it would now say yes" {
  rows = pause_and_return(:resume) + [R.after(:fast, 1s, guard: :has_acted_evenly)]
  chart = chart_of(rows, changed: [S { state: :fast, parent: :run, entry: :mark(0) }])
  expect story_of(chart, one_pause).timeouts().is_empty()
}

test "a timer doesn't count while its state's exit and entry actions run" {
  dawdle = Action.take_time(600ms)
  chart = chart_of(pause_and_return(:resume) + [R.after(:fast, 500ms)], changed: [
    S { state: :fast, parent: :run, entry: dawdle, exit: dawdle },
  ])

  expect story_of(chart, [(700ms, pause), (2s, go_back)], :real_time).timeouts()
    == [(2s + 600ms + 400ms, "0.5s in fast")]
}

test "a timer with no time left goes after deferred events, and before queued ones" {
  (job, ping) = (Signal.a, Signal.b)
  rows = [
    R.after(:fast, 200ms, action: :mark(1), to: :paused),
    R.after(:fast, 200ms, action: :mark(2)),
    R.defer(:paused, job),
    R.after(
      :paused,
      100ms,
      action: :send_and_take_time(:to(:ann), ping, 1ms),
      to: :work,
      via: :resume,
    ),
    R.on(:fast, job),
    R.on(:fast, ping),
  ]

  chart = chart_of(rows, changed: [S { state: :paused, entry: :pass_on(:to(:ann), job) }])
  story = story_of(chart, [], each(Pace.all))
  expect story.after("enters fast")
    == "recalls a, handles a in fast, times out after 0.2s in fast, handles b in fast"
  expect story.behavior.recorder.numbers() == [1, 2] and story.state == :fast
}

test "a timer with no time left waits for a 0s timer, even one that's further out" {
  rows = [
    R.after(:work, 0s),
    R.after(:fast, 1s, to: :paused),
    R.after(:fast, 1s),
    R.after(:paused, 1s, to: :fast, via: :resume),
  ]

  expect story_of(chart_of(rows), [], each(Pace.all)).after("enters fast")
    == "times out after 0s in work, times out after 1s in fast"
}

test "a 0s timer that hadn't been tried is resumed as one" {
  rows = [
    R.after(:work, 0s),
    R.after(:fast, 0s, to: :paused),
    R.after(:fast, 0s),
    R.after(:paused, 1s, action: :send_and_take_time(:to(:ann), :a, 1ms), to: :fast, via: :resume),
  ]

  expect story_of(chart_of(rows), [], each(Pace.all)).after("enters fast")
    == "times out after 0s in fast, times out after 0s in work, ignores a"
}

test "overdue timers keep their order, and pass an event that was sent before they were due" {
  rows = pause_and_return(:resume) + [
    R.on(:fast, ease_off, guard: :has_acted_evenly, action: :take_time(10s)),
    R.after(:fast, 7s, action: :mark(7)),
    R.after(:work, 6s, action: :mark(6)),
    R.after(:fast, 5s, action: :mark(5)),
  ]

  script = [(1s, ease_off), (2s, pause), (3s, go_back), (4s, ease_off)]
  expect story_of(chart_of(rows), script, :real_time).after("enters fast")
    == "times out after 5s in fast, times out after 6s in work, times out after 7s in fast, ignores c"
}
