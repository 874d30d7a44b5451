// Has the compiler check that a running machine never allocates. The check covers all that a call
// can reach, so it needs a program to look at: this is one whose own code doesn't allocate, on a
// platform that doesn't call the system. All the rest is the code that every program runs.

import tasks { Notify }
import /chart { Chart, Row, StateRow }
import /hub { Hub, Report }
import /platform { Platform }
import /routes { EventPool, Member }
import /vocabulary { Address, Behavior, Message, Numbered, Read, Refusal, Send }
import /worker as workers { Worker }

locked port Bus = Hub<Packet>

// Makes each call that a run makes after startup. `serve` starts a machine, and runs its events,
// deferrals, timers and ways back until the run ends.
fn run(take worker: Worker<Relay, Still>) -> Report {
  claim never allocates

  var relay = Relay {}
  workers.send(Bus, Still {}, :to(:first), Packet { kind: :first, body: [7; 1024] }) catch _ {
    panic("a new hub has room for a packet")
  }

  Bus.end_feed()
  _ = worker.serve(Bus, :first, edit relay, _ => {})
  Bus.end_thread(0, false)
  _ = Bus.culprit()
  Bus.close()
}

// The machine defers the packet, takes it up after a timer, and ignores its own urgent answer.
fn main() {
  chart = Chart<Relay>.new(
    :first,
    [StateRow { state: :first }, StateRow { state: :second }],
    [
      Row<Relay>.defer(:first, :first),
      Row<Relay>.after(:first, 1s, to: :second),
      Row<Relay>.on(:second, :first, guard: 7, action: :to(:first), to: :second, via: :resume),
    ],
  )

  members = [Member<Packet> { name: :first, queue_size: 1, urgent: [:second] }]
  pools = [EventPool<Packet> { size: 2, signals: [:first, :second] }]
  with Bus = Hub<Packet>.new(members, pools, :simulated, Still {}.now()) {
    report = run(Worker(chart, Bus.pool_sizes(), Bus.takes_urgent(:first), Still {}))
    if report != Report { was_stopped: false, discarded: 0 } { panic("the run ended as {report}") }
  }
}

type Id = first | second

Id is Numbered {
  fn number(self) -> Size { Int(self) }
}

data Packet { kind: Id, body: [u8; 1024] }

Packet is Message {
  Name = Id

  fn signal(self) -> Id { @kind }
  fn get(self, _field: ()) -> u8 { @body[0] }
}

data Relay {}

Relay is Behavior {
  Event = Packet
  State = Id

  fn allows(self, byte: u8, event: Read<Packet>) -> Bool { event(()) == byte }

  fn perform(edit self, to: Address<Packet>, event: Read<Packet>, send: Send<Packet>)
      fails Refusal {
    if event(()) is some(byte) { send(to, Packet { kind: :second, body: [byte; 1024] }) }
  }
}

data Still {}

Still is Platform {
  fn now(self) -> MonotonicTime { MonotonicTime.distant_past() }
  fn wake(self, _key: Notify) {}
  fn is_canceled(self) -> Bool { false }

  fn sleep(self, _key: Notify, _until: MonotonicTime?, is_roused: nonblocking fn() -> Bool) {
    _ = is_roused()
  }
}
