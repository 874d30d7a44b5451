import ./chart { Row, StateRow }
import ./model { Model, Plan }
import ./samples { Event, Recorder, Signal, State }

type S = StateRow<Recorder>
type R = Row<Recorder>

const family = [
  S { state: :s0, initial: :s1 },
  S { state: :s1, parent: :s0, initial: :s2 },
  S { state: :s2, parent: :s1 },
  S { state: :s3, parent: :s0 },
  S { state: :s4 },
]

// Returns what one transition does to a machine that's in s2.
fn steps(from: State, to: State?) -> Text {
  chart = Chart<Recorder>.new(:s0, family, [R.on(from, :a, action: :mark(0), to: to)])
  var machine = Machine(chart), seen = List<Text>()
  machine.start(_ => {})
  machine.follow(0, step => seen.push(match step {
    :exit(state) => "-{state}"
    :act(_) => "act"
    :enter(state) => "+{state}"
  }))

  seen.join(" ")
}

test steps {
  :s2, none => "act"
  :s0, none => "act"
  :s2, :s2  => "-s2 act +s2"
  :s2, :s3  => "-s2 -s1 act +s3"
  :s1, :s4  => "-s2 -s1 -s0 act +s4"
  :s1, :s2  => "-s2 -s1 act +s1 +s2"
  :s2, :s1  => "-s2 -s1 act +s1 +s2"
  :s0, :s3  => "-s2 -s1 -s0 act +s0 +s3"
}

fn Recorder.record(edit self, step: Step<Recorder>, id: Int?) {
  if step is :act(:mark(mark)) { @marks.push((mark, id)) }
}

test "a machine agrees with the model" (plan: Plan, signals: List<Signal>) {
  chart = plan.chart()
  var machine = Machine(chart), recorder = Recorder {}, model = Model.start(plan)
  machine.start(step => recorder.record(step, none))
  for id, kind in signals + Signal.all.list() {
    if machine.select(kind, guard => recorder.allows(guard, _ => id)) is some(at) {
      machine.follow(at, step => recorder.record(step, id))
    }

    model.offer(Event { kind, id })
    expect recorder.marks == model.marks
    expect machine.state() == model.active.last()
  }
}
