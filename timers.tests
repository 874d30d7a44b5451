// When timers fire, including those that are turned off or that reach the end of the clock.

import sim
import tasks
import ./harness {
  Bus, R, S, Story, finished, hub_of, nested_chart, record, run_charts, run_machines, tell_ann,
  trio,
}
import ./hub { Hub }
import ./samples { Event, Recorder, State }
import ./statecharts { Chart, Member, Report }

test "a timer doesn't fire once its state is left, even if it came due while the machine was busy" {
  sim.set_max_delay(0ms)
  ann = nested_chart([
    R.on(:s1, :a, action: :take_time(10s)),
    R.on(:s1, :b, action: :mark(1), to: :s2),
    R.after(:s1, 5s, action: :mark(2)),
    R.after(:s0, 6s, action: :mark(3)),
  ])

  with Bus = trio() {
    is_in_time = each(true, false)
    run = run_charts(ann, nested_chart([]), () => {
      tell_ann(:a)
      _ = tasks.sleep(if is_in_time { 4s } else { 5.5s })
      tell_ann(:b)
    })

    expect run.report == finished
    expect run.of(:ann).behavior.numbers() == if is_in_time { [1, 3].list() } else { [2, 1, 3] }
  }
}

test "a send cancels a timer until a microsecond before it's due" {
  sim.set_max_delay(0ms)
  margin = each(1us, 0s)
  ann = nested_chart([
    R.on(:s1, :a, action: :take_time(10s)),
    R.on(:s1, :b, to: :s2),
    R.after(:s1, 5s + margin, action: :mark(1)),
  ])

  with Bus = trio() {
    run = run_charts(ann, nested_chart([]), () => {
      tell_ann(:a)
      _ = tasks.sleep(5s)
      tell_ann(:b)
    })

    expect run.report == finished and run.of(:ann).behavior.marks.is_empty() == (margin > 0s)
  }
}

test "a timer counts from the end of its state's entry action" {
  sim.set_max_delay(0ms)
  states = [S { state: :s0, entry: :take_time(10s) }]
  ann = Chart<Recorder>.new(:s0, states, [R.after(:s0, 5s, action: :mark(1))])
  with Bus = trio() {
    began = Clock.monotonic()
    run = run_charts(ann, nested_chart([]), () => {})
    expect run.report == finished
    expect 15s <= Clock.monotonic() - began < 15.1s and run.of(:ann).behavior.marks == [(1, none)]
  }
}

// This clock loses half of its time, so every sleep ends before the timer that it was for.
data HalfSpeed { origin: MonotonicTime }

HalfSpeed is Clock {
  forward now, monotonic_micros

  fn monotonic(self) -> MonotonicTime { @origin + (Clock.monotonic() - @origin) / 2 }
}

test "a machine that wakes too soon waits for the rest of its timer" {
  delay = each(1us, 999us, 1ms, 1001us, 1s)
  tables = nested_chart([R.after(:s1, delay)])
  with Clock = HalfSpeed { origin: Clock.monotonic() }, Bus = trio() {
    report = simulate(
      only: [],
      () => statecharts.run(
        Bus,
        () => {},
        name => {
          var recorder = Recorder {}, entered = 0s, waits = List<Duration>()
          _ = statecharts.serve(Bus, name, tables, edit recorder, note => {
            if note is :entered(:s1) { entered = statecharts.elapsed(Bus) }
            if note is :timed_out(_, _) { waits.push(statecharts.elapsed(Bus) - entered) }
          })

          expect waits is [waited] and waited >= delay
        },
      ),
    )

    expect report == finished
  }
}

const waiting = State.s0
const paused = State.s1
const late = State.s2

fn story_of(rows: [R], was_stopped: Bool = false) -> Story<Recorder> {
  chart = Chart<Recorder>.new(waiting, [waiting, paused, late].map(state => S { state }), rows)
  run = run_machines(
    () => {},
    name => record(Bus, name, chart, Recorder {}, lines => {
      // A timer that went on firing at the clock's end would hang the test.
      expect lines.size < 3000
    }),
  )

  expect run.report == Report { was_stopped, discarded: 0 }
  run.of(:ann)
}

fn firings_in(story: Story<Recorder>) -> List<Duration> {
  story.timeouts().map(((time, _)) => time)
}

test "a timer of forever doesn't fire after a resume, or keep a simulation going" {
  rows = [
    R.after(waiting, forever, to: late),
    R.on(waiting, :a, to: paused),
    R.after(paused, 1s, to: waiting, via: :resume),
  ]

  with Bus = hub_of([:ann], :simulated, queue_size: 1, pool_size: 1) {
    tell_ann(:a)
    story = story_of(rows)
    expect firings_in(story) == [1s] and story.state == waiting and statecharts.elapsed(Bus) == 1s
  }
}

test "a simulation ends when its clock can't count the next timer" {
  (period, origin) = (900_000_000s, Clock.monotonic())
  count = (MonotonicTime.distant_future() - origin) / period
  with Bus = hub_of([:ann], :simulated) {
    expect firings_in(story_of([R.after(waiting, period, to: waiting)]))
      == List.filled_by(count, n => period * (n + 1))
  }
}

test "in real time, a timer that never fires keeps the run going" {
  sim.set_max_delay(0ms)
  rows = [R.after(waiting, each(forever, forever * 1000), to: late)]
  with Bus = hub_of([:ann]) {
    story = tasks.cancel_when(
      () => story_of(rows, was_stopped: true),
      () => {
        for _ in 0..3 { _ = tasks.sleep(forever / 2) }
      },
    )

    expect story.timeouts().is_empty() and statecharts.elapsed(Bus) > forever
  }
}

// A length of time that's close to 0s, to `forever`, or to a multiple of it.
data Length { forevers: Forevers, micros: Micros }
type Forevers = zero | one | two | thousand
type Micros = Int where -2 <= it <= 2

fn Length.duration(self) -> Duration {
  (forever * [0, 1, 2, 1000][Int(@forevers)] + 1us * @micros).abs()
}

// Another timer interrupts those that have `delays`, and one more resumes them after `pause`. The
// clock can count as far as `room`.
data Trial { delays: List<Length>, interruption: Length, pause: Length, room: Length }

fn Trial.firings(self) -> List<Duration> {
  (interruption, pause) = (@interruption.duration(), @pause.duration())
  var times = List<Duration>()
  for delay in @delays.map(length => length.duration()).filter(delay => delay < forever) {
    if delay <= interruption {
      times.push(delay)
    } else if pause < forever {
      times.push(delay + pause)
    }
  }

  if interruption < forever { times.push(interruption) }
  if interruption < forever and pause < forever { times.push(interruption + pause) }
  times.filter(time => time <= @room.duration()).sorted()
}

test "a timer fires just on time, unless it's turned off or the clock can't count that far" (
  trial: Trial,
) {
  rows = trial.delays.map(length => R.after(waiting, length.duration())) + [
    R.after(waiting, trial.interruption.duration(), to: paused),
    R.after(paused, trial.pause.duration(), to: waiting, via: :resume),
  ]

  origin = MonotonicTime.distant_future() - trial.room.duration()
  with Bus = Hub<Event>.new([Member { name: :ann, queue_size: 1 }], [], :simulated, origin) {
    firings = firings_in(story_of(rows))
    expect firings == trial.firings() and statecharts.elapsed(Bus) == (firings.last() else 0s)
  }
}
