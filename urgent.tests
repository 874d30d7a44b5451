// Machines that take some signals ahead of their other work.

import ./samples { Event, Name, Recorder, Signal }
import ./statecharts { Chart, EventPool, Hub, Member, Pace, Report }

type S = statecharts.StateRow<Recorder>
type R = statecharts.Row<Recorder>

const work = Signal.a
const halt = Signal.b

// What a machine did: the lines of its trace, and the ids of the events that its actions marked.
data Story { lines: List<Text> = [], ids: List<Int> = [] }

type Stories { by_machine: List<Story> = List.filled(3, Story {}) }

fn Stories.save(edit self, name: Name, take story: Story) { @by_machine[Int(name)] = story }
fn Stories.of(self, name: Name) -> Story { @by_machine[Int(name)] }

locked port Told = Stories { save, of }
locked port Bus = Hub<Event>

// There's a machine for each list of urgent signals, and it subscribes to everything.
fn hub_of(urgent: [List<Signal>], pace: Pace = :simulated, queue_size: Size = 8) -> Hub<Event> {
  signals = Signal.all.list()
  members = List.filled_by(urgent.size, at => Member<Event> {
    name: Name.all[at],
    queue_size,
    subscribes: signals,
    urgent: urgent[at],
  })

  statecharts.new_hub(members, [EventPool { size: 16, signals }], pace)
}

fn run_chart<F: Copy>(chart: Chart<Recorder>, feed: concurrent fn() fails F) {
  report = statecharts.run(Bus, feed, name => {
    var recorder = Recorder {}, lines = List<Text>()
    _ = statecharts.serve_traced(Bus, name, chart, edit recorder, line => {
      lines.push(line.cut_text("{name} ").1?.trim() else panic("a line has its machine's name"))
    })

    Told.save(name, Story { lines, ids: recorder.marks.filter_map(mark => mark.1) })
  })

  expect report == Report { was_stopped: false, discarded: 0 } and Bus.events_in_use() == 0
}

fn tell_ann(kind: Signal, id: Int = 0) { statecharts.send(Bus, :to(:ann), Event { kind, id }) }

const handles_both = Chart<Recorder>.new(
  :s0,
  [S { state: :s0 }],
  [R.on(:s0, work, action: :mark(0)), R.on(:s0, halt, action: :mark(0))],
)

test "urgent events go first, and each kind keeps its order" {
  is_listed = each(true, false)
  with Bus = hub_of([if is_listed { [halt] } else { [] }]), Told = Stories {} {
    run_chart(handles_both, () => {
      for at, kind in [work, work, halt, work, halt] { tell_ann(kind, at + 1) }
    })

    expect Told.of(:ann).ids == if is_listed { [3, 5, 1, 2, 4] } else { [1, 2, 3, 4, 5] }
  }
}

test "a broadcast is only urgent for the subscribers that list it" {
  with Bus = hub_of([[halt], []]), Told = Stories {} {
    run_chart(handles_both, () => {
      statecharts.send(Bus, :subscribers, Event { kind: work, id: 1 })
      statecharts.send(Bus, :subscribers, Event { kind: halt, id: 2 })
    })

    expect Told.of(:ann).ids == [2, 1] and Told.of(:bo).ids == [1, 2]
  }
}

test "urgent and ordinary events share a queue's room" {
  (first, last) = each((work, halt), (halt, work), (halt, halt))
  with Bus = hub_of([[halt]], queue_size: 2), Told = Stories {} {
    run_chart(handles_both, () => {
      tell_ann(first, 1)
      tell_ann(first, 2)
      expect tell_ann(last, 3) fails :queue_full
    })

    expect Told.of(:ann).ids == [1, 2]
  }
}

test "an urgent event is deferred, recalled, inherited and ignored like any other" {
  states = [S { state: :s0 }, S { state: :s1, parent: :s0 }, S { state: :s2, parent: :s0 }]
  rows = [R.defer(:s1, work), R.defer(:s1, halt), R.after(:s1, 1s, to: :s2), R.on(:s0, work)]
  (urgent, first, second) = each((work, "a", "b"), (halt, "b", "a"))
  with Bus = hub_of([[urgent]]), Told = Stories {} {
    run_chart(Chart<Recorder>.new(:s1, states, rows), () => {
      tell_ann(work)
      tell_ann(halt)
    })

    inherited = "recalls a, handles a, inherited from s0"
    ignored = "recalls b, ignores b"
    expect Told.of(:ann).lines[2..].join(", ")
      == "defers {first} in s1, defers {second} in s1, times out after 1s in s1, exits s1, "
        + "enters s2, "
        + if urgent == work { "{inherited}, {ignored}" } else { "{ignored}, {inherited}" }
  }
}
