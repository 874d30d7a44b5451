// Runs a traced and an untraced machine on real threads, through the calls that a user makes, and
// fails if they allocate as they run. test/heap.sh builds it with `--debug heap`, which logs one
// block for each 128 KB that's allocated. So each call is made many times, and the log mustn't
// grow.

import io
import statecharts { Behavior, Chart, EventPool, Member, Message, Numbered, Refusal }
import tasks

const rounds = 150_000

type Name = plain | traced
type Signal = ball | chore | rest | unsupplied
type State = idle | working | busy | resting | watchful

Name is Numbered {
  fn number(self) -> Size { Int(self) }
}

Signal is Numbered {
  fn number(self) -> Size { Int(self) }
}

data Event { kind: Signal, hits_left: Int = 0 }

Event is Message {
  Name = Name

  fn signal(self) -> Signal { @kind }
  fn get(self, _field: ()) -> Int { @hits_left }
  fn write_details(self, edit line: Text) { line.add("({@hits_left})") }
}

type Action = hit | set_chores
data Player { name: Name, partner: Name }

Player is Behavior {
  Event = Event
  State = State

  fn allows(self, _guard: (), event: statecharts.Read<Event>) -> Bool { event(()) is not none }

  fn perform(
    edit self,
    action: Action,
    event: statecharts.Read<Event>,
    send: statecharts.Send<Event>,
  ) fails Refusal {
    match action {
      :hit => if event(()) is some(hits) and hits > 1 {
        send(:to(@partner), Event { kind: :ball, hits_left: hits - 1 })
      }
      :set_chores => {
        for kind in [Signal.chore, :rest] { send(:to(@name), Event { kind }) }
        send(:to(@name), Event { kind: :unsupplied }) catch :pool_empty {}
      }
    }
  }
}

type S = statecharts.StateRow<Player>
type R = statecharts.Row<Player>

// Going round this takes two hits. It makes every kind of note and takes each way back, and the
// machine waits for the ball once with a timer and once without.
const chart = Chart<Player>.new(
  :idle,
  [
    S { state: :idle },
    S { state: :working },
    S { state: :busy, parent: :working, entry: :set_chores },
    S { state: :resting },
    S { state: :watchful },
  ],
  [
    R.on(:idle, :ball, guard: (), action: :hit, to: :busy),
    R.defer(:busy, :ball),
    R.defer(:busy, :chore),
    R.on(:working, :rest, to: :resting, via: :deep_history),
    R.defer(:resting, :ball),
    R.after(:resting, 0s, to: :watchful, via: :resume),
    R.after(:watchful, 1h),
    R.on(:watchful, :ball, action: :hit, to: :idle, via: :shallow_history),
  ],
)

locked port Bus = statecharts.Hub<Event>

// Has each machine go round its chart `count` times, and then sends as many events from outside.
fn play(count: Int) {
  statecharts.send(Bus, :to(:plain), Event { kind: :ball, hits_left: 4 * count })
  for sent in 0..count {
    if sent % 200 == 0 { wait_for_machines() }
    statecharts.send(Bus, :subscribers, Event { kind: :chore })
  }

  wait_for_machines()
}

fn wait_for_machines() {
  while Bus.events_in_use() > 0 and tasks.sleep(1ms) is :woke {}
}

fn check_heap() {
  name = io.list_names(".").first_where(name => name.ends_with(".heap")) else panic("no heap log")
  log = io.open("./{name}")
  play(1)  // Startup is over once the machines have answered.

  size_at_start = log.size()
  play(rounds)
  if log.size() != size_at_start { panic("something allocated after startup") }

  var digits = 0
  for round in 0..rounds { digits += "{round % 10}".size }
  if log.size() == size_at_start { panic("the log missed {digits} texts, so it shows nothing") }
}

fn main() {
  members = Name.all.map(name => Member<Event> {
    name,
    queue_size: 256,
    subscribes: [:chore],
    urgent: [:chore],
  })

  pools = [
    EventPool<Event> { size: 256, signals: [:ball, :chore, :rest] },
    EventPool<Event> { size: 0, signals: [:unsupplied] },
  ]

  with Bus = statecharts.new_hub(members, pools) {
    _ = statecharts.run(
      Bus,
      () => check_heap(),
      name => {
        var player = Player { name, partner: if name is :plain { :traced } else { :plain } }
        _ = match name {
          :plain => statecharts.serve(Bus, name, chart, edit player, _ => {})
          :traced => statecharts.serve_traced(Bus, name, chart, edit player, _ => {})
        }
      },
    )
  }
}
