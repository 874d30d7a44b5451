// Times simulated runs that defer many events, against runs that should take about as long.

import statecharts { Behavior, Chart, EventPool, Member, Message, Numbered, Report, StateRow }

data Code { n: Size }
type State = idle | busy | ready

Code is Numbered {
  fn number(self) -> Size { @n }
}

// An event's turn says how many others its machine should have handled before it.
data Event { kind: Code, turn: Int = 0 }

Event is Message {
  Name = Code

  fn signal(self) -> Code { @kind }
  fn get(self, _field: ()) -> Int { @turn }
}

data Counter { handled: Int = 0 }

Counter is Behavior {
  Event = Event
  State = State

  fn allows(self, answer: Bool, _event: statecharts.Read<Event>) -> Bool { answer }

  fn perform(
    edit self,
    _action: (),
    event: statecharts.Read<Event>,
    _send: statecharts.Send<Event>,
  ) {
    if event(()) != @handled { panic("an event came out of turn, after {@handled} others") }
    @handled += 1
  }
}

type R = statecharts.Row<Counter>

locked port Bus = statecharts.Hub<Event>

data Load {
  rows: List<R>,
  events: List<Event>,
  urgent: List<Code> = [],
  ignored: Int = 0,
  discarded: Int = 0,
}

fn Load.time(self) -> Duration {
  chart = Chart<Counter>.new(:idle, State.all.map(state => StateRow<Counter> { state }), @rows)
  signals = Set.of(@events.map(event => event.kind)).keys()
  member = Member<Event> {
    name: Code { n: 0 },
    queue_size: @events.size,
    subscribes: signals,
    urgent: @urgent,
  }

  with Bus =
      statecharts.new_hub([member], [EventPool { size: @events.size, signals }], :simulated) {
    began = Clock.monotonic()
    for event in @events { statecharts.send(Bus, :subscribers, event) }
    report = statecharts.run(
      Bus,
      () => {},
      name => {
        var counter = Counter {}
        _ = statecharts.serve(Bus, name, chart, edit counter, _ => {})
        if counter.handled != @events.size - @ignored - @discarded {
          panic("{counter.handled} were handled")
        }
      },
    )

    if report != Report { was_stopped: false, discarded: @discarded } {
      panic("it ended as {report}")
    }

    if Bus.events_in_use() != 0 { panic("events were left out of their pool") }
    Clock.monotonic() - began
  }
}

// The margin allows for a busy computer. The mistakes that this looks for take seconds.
fn compare(title: Str, load: Load, easy: Load) {
  (time, easy_time) = (load.time(), easy.time())
  Console.print("{title}: {time}, against {easy_time}")
  if time > easy_time * 5 + 500ms { panic("{title} was too slow") }
}

const count = 200_000

fn events_of(kind: Code) -> List<Event> { List.filled_by(count, turn => Event { kind, turn }) }

fn one_at_a_time(work: Code) -> Load {
  Load {
    rows: [
      R.on(:idle, work, action: (), to: :busy),
      R.defer(:busy, work),
      R.after(:busy, 1s, to: :idle),
    ],
    events: events_of(work),
  }
}

// One event stays deferred throughout. The others are deferred and recalled, or urgent and ignored.
fn mixed(numbers: [Size; 3], guard: Bool?) -> Load {
  (parked, work, noise) = (Code { n: numbers[0] }, Code { n: numbers[1] }, Code { n: numbers[2] })
  load = one_at_a_time(work)
  Load {
    rows: load.rows
      + [R.defer(:idle, parked, guard), R.defer(:busy, parked), R.on(:idle, noise, false)],
    events: [Event { kind: parked }].list() + load.events + events_of(noise),
    urgent: [noise],
    ignored: count,
    discarded: 1,
  }
}

// The others pass the one that's deferred, and never are themselves.
fn beside_one(numbers: [Size; 3]) -> Load {
  (parked, work) = (Code { n: numbers[0] }, Code { n: numbers[1] })
  Load {
    rows: [R.defer(:idle, parked), R.on(:idle, work, action: ())],
    events: [Event { kind: parked }].list() + events_of(work),
    discarded: 1,
  }
}

fn compare_numberings() {
  small: [Size; 3] = [0, 1, 2]
  for at in 0..3 {
    var numbers = copy small
    numbers[at] = 65_535
    compare("{numbers} beside one", beside_one(numbers), beside_one(small))
    compare("{numbers} mixed", mixed(numbers, none), mixed(small, none))
    compare("{numbers} with a guard", mixed(numbers, true), mixed(small, true))
  }
}

// 40,000 pairs of work and a halt are deferred, and then a last event. If `is_work_held`, the
// others get to pass the work.
fn pairs(is_halt_urgent: Bool, is_work_held: Bool) -> Load {
  (work, halt, last, size) = (Code { n: 0 }, Code { n: 1 }, Code { n: 2 }, 40_000)
  var events = List<Event>()
  for n in 0..size {
    events.push(Event { kind: work, turn: if is_work_held { size + 1 + n } else { 2 * n } })
    events.push(Event { kind: halt, turn: if is_work_held { n } else { 2 * n + 1 } })
  }

  events.push(Event { kind: last, turn: if is_work_held { size } else { 2 * size } })
  var rows: List<R> = [
    R.after(:idle, 1s, to: :busy),
    R.after(:busy, 1s, to: :ready),
    R.on(:ready, work, action: ()),
  ]
  for kind in [work, halt, last] {
    rows.push(R.defer(:idle, kind))
    rows.push(
      if kind == work and is_work_held {
        R.defer(:busy, kind)
      } else {
        R.on(:busy, kind, action: ())
      }
    )
  }

  Load { rows, events, urgent: if is_halt_urgent { [halt] } else { [] } }
}

fn main() {
  plain = pairs(is_halt_urgent: false, is_work_held: false)
  compare("urgent pairs", pairs(is_halt_urgent: true, is_work_held: false), plain)
  compare("halts that pass work", pairs(is_halt_urgent: true, is_work_held: true), plain)
  compare_numberings()
  compare("a backlog of 65265", one_at_a_time(Code { n: 65_265 }), one_at_a_time(Code { n: 0 }))
}
