// Timers that are turned off, or that reach the end of the clock.

import sim
import tasks
import ./hub as hubs
import ./samples { Event, Recorder, State }
import ./statecharts { Chart, EventPool, Hub, Member, Pace, Report }

type S = statecharts.StateRow<Recorder>
type R = statecharts.Row<Recorder>

const waiting = State.s0
const paused = State.s1
const late = State.s2

data Story { firings: List<Duration> = [], state: State? = none, ended_at: Duration = 0s }

fn Story.save(edit self, take story: Story) { self = story }
fn Story.all(self) -> Story { self }

locked port Told = Story { save, all }
locked port Bus = Hub<Event>

fn lone_hub(pace: Pace, origin: MonotonicTime) -> Hub<Event> {
  members = [Member<Event> { name: :ann, queue_size: 1 }]
  hubs.Hub<Event>.new(members, [EventPool { size: 1, signals: [:a] }], pace, origin)
}

fn story_of(rows: [R], was_stopped: Bool = false) -> Story {
  chart = Chart<Recorder>.new(waiting, [waiting, paused, late].map(state => S { state }), rows)
  with Told = Story {} {
    report = statecharts.run(
      Bus,
      () => {},
      name => {
        var recorder = Recorder {}, firings = List<Duration>()
        state = statecharts.serve(Bus, name, chart, edit recorder, note => {
          if note is :timed_out(_, _) { firings.push(statecharts.elapsed(Bus)) }
          expect firings.size < 1000
        })

        Told.save(Story { firings, state, ended_at: statecharts.elapsed(Bus) })
      },
    )

    expect report == Report { was_stopped, discarded: 0 } and Bus.events_in_use() == 0
    Told.all()
  }
}

test "a timer of forever doesn't fire after a resume, or keep a simulation going" {
  rows = [
    R.after(waiting, forever, to: late),
    R.on(waiting, :a, to: paused),
    R.after(paused, 1s, to: waiting, via: :resume),
  ]

  with Bus = lone_hub(:simulated, Clock.monotonic()) {
    statecharts.send(Bus, :to(:ann), Event { kind: :a })
    expect story_of(rows) == Story { firings: [1s], state: waiting, ended_at: 1s }
  }
}

test "a simulation ends when its clock can't count the next timer" {
  (period, origin) = (900_000_000s, Clock.monotonic())
  count = (MonotonicTime.distant_future() - origin) / period
  with Bus = lone_hub(:simulated, origin) {
    expect story_of([R.after(waiting, period, to: waiting)]).firings
      == List.filled_by(count, n => period * (n + 1))
  }
}

test "in real time, a timer that never fires keeps the run going" {
  sim.set_max_delay(0ms)
  rows = [R.after(waiting, each(forever, forever * 1000), to: late)]
  with Bus = lone_hub(:real_time, Clock.monotonic()) {
    story = tasks.cancel_when(
      () => story_of(rows, was_stopped: true),
      () => {
        for _ in 0..3 { _ = tasks.sleep(forever / 2) }
      },
    )

    expect story.firings.is_empty() and story.ended_at > forever
  }
}

// A length of time that's close to 0s, to `forever`, or to a multiple of it.
data Length { forevers: Forevers, micros: Micros }
type Forevers = zero | one | two | thousand
type Micros = Int where -2 <= it <= 2

fn Length.duration(self) -> Duration {
  (forever * [0, 1, 2, 1000][Int(@forevers)] + 1us * @micros).abs()
}

// Another timer interrupts those that have `delays`, and one more resumes them after `pause`. The
// clock can count as far as `room`.
data Trial { delays: List<Length>, interruption: Length, pause: Length, room: Length }

fn Trial.firings(self) -> List<Duration> {
  (interruption, pause) = (@interruption.duration(), @pause.duration())
  var times = List<Duration>()
  for delay in @delays.map(length => length.duration()).filter(delay => delay < forever) {
    if delay <= interruption {
      times.push(delay)
    } else if pause < forever {
      times.push(delay + pause)
    }
  }

  if interruption < forever { times.push(interruption) }
  if interruption < forever and pause < forever { times.push(interruption + pause) }
  times.filter(time => time <= @room.duration()).sorted()
}

test "a timer fires just on time, unless it's turned off or the clock can't count that far" (
  trial: Trial,
) {
  rows = trial.delays.map(length => R.after(waiting, length.duration())) + [
    R.after(waiting, trial.interruption.duration(), to: paused),
    R.after(paused, trial.pause.duration(), to: waiting, via: :resume),
  ]

  with Bus = lone_hub(:simulated, MonotonicTime.distant_future() - trial.room.duration()) {
    story = story_of(rows)
    expect story.firings == trial.firings() and story.ended_at == (story.firings.last() else 0s)
  }
}
