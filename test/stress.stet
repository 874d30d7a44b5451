// Loads the framework on real threads, checks that nothing is lost or reordered, and prints the
// time that each event took. An argument multiplies the loads.

import statecharts { Behavior, Chart, EventPool, Member, Message, Numbered, Refusal, Report }
import tasks

data Id { n: Size }
type Signal = token | work
type State = idle | busy

Id is Numbered {
  fn number(self) -> Size { @n }
}

Signal is Numbered {
  fn number(self) -> Size { Int(self) }
}

// The body is there to show that a large event costs its readers no more than a small one.
data Packet<size> { kind: Signal, serial: Int, body: [u8; size] }

Packet<size> is Message {
  Name = Id

  fn signal(self) -> Signal { @kind }
  fn get(self, _field: ()) -> Int { @serial }
}

type Action = pass_to(Id) | expect_next | expect_next_and_send(Id) | jam_on(Int)
data Jam {}
data Node<size> { handled: Int = 0 }

Node<size> is Behavior {
  Event = Packet<size>
  State = State

  fn allows(self, _guard: (), _event: statecharts.Read<Packet<size>>) -> Bool { true }

  fn perform(
    edit self,
    action: Action,
    event: statecharts.Read<Packet<size>>,
    send: statecharts.Send<Packet<size>>,
  ) fails Refusal | Jam {
    serial = event(()) else panic("these actions are for events")
    match action {
      :pass_to(next) => if serial > 1 {
        send(:to(next), Packet { kind: :token, serial: serial - 1, body: [0; size] })
      }
      :expect_next => @check_order(serial)
      :expect_next_and_send(to) => {
        @check_order(serial)
        send(:to(to), Packet { kind: :token, serial, body: [0; size] })
      }
      :jam_on(last) => if serial == last { fail Jam {} }
    }

    @handled += 1
  }
}

fn Node.check_order(self, serial: Int) {
  if serial != @handled { panic("event {serial} came in place of {@handled}") }
}

locked port Small = statecharts.Hub<Packet<8>>
locked port Large = statecharts.Hub<Packet<65_536>>

type Tally { total: Int = 0 }

fn Tally.add(edit self, n: Int) { @total += n }
fn Tally.sum(self) -> Int { @total }

locked port Handled = Tally { add, sum }

fn new_hub<size>(
  machines: Size,
  room: Size,
  urgent: [Signal] = [],
) -> statecharts.Hub<Packet<size>> {
  members = List.filled_by(machines, n => Member<Packet<size>> {
    name: Id { n },
    queue_size: room,
    subscribes: [:work],
    urgent,
  })

  statecharts.new_hub(members, [EventPool { size: room, signals: Signal.all.list() }])
}

// Runs machines that each have the rows of `rows_of`, and checks that they handled `count` events.
fn measure<size>(
  title: Str,
  hub: port statecharts.Hub<Packet<size>>,
  count: Int,
  rows_of: concurrent fn(Id) -> List<statecharts.Row<Node<size>>>,
  feed: concurrent fn() fails Refusal,
) {
  began = Clock.monotonic()
  with Handled = Tally {} {
    report = statecharts.run(hub, feed, id => {
      states = State.all.map(state => statecharts.StateRow<Node<size>> { state })
      var node = Node<size> {}
      _ = statecharts.serve(
        hub,
        id,
        Chart<Node<size>>.new(:idle, states, rows_of(id)),
        edit node,
        _ => {},
      )
      Handled.add(node.handled)
    })

    if report != Report { was_stopped: false, discarded: 0 } { panic("{title} ended as {report}") }
    if Handled.sum() != count { panic("{title} handled {Handled.sum()} events of {count}") }
    if hub.events_in_use() != 0 { panic("{title} left events out of their pool") }
  }

  Console.print(
    "{title}: {count} events, {(Clock.monotonic() - began).micros() * 1000 / count} ns each"
  )
}

// Broadcasts numbered events, and tries again whenever there's no room.
fn broadcast<size>(hub: port statecharts.Hub<Packet<size>>, count: Int) fails Refusal {
  var packet = Packet<size> { kind: :work, serial: 0, body: [0; size] }
  while packet.serial < count {
    statecharts.send(hub, :subscribers, packet) catch :pool_empty | :queue_full {
      _ = tasks.sleep(50us)
      continue
    }

    packet.serial += 1
  }
}

type R = statecharts.Row<Node<8>>

fn relay(machines: Size, tokens: Size, hops: Int) {
  with Small = new_hub<8>(machines, tokens + machines) {
    measure(
      "{tokens} tokens in a ring of {machines}",
      Small,
      tokens * hops,
      id => [R.on(:idle, :token, action: :pass_to(Id { n: (id.n + 1) % machines }))],
      () => {
        for n in 0..tokens {
          token = Packet<8> { kind: :token, serial: hops, body: [0; 8] }
          statecharts.send(Small, :to(Id { n: n % machines }), token)
        }
      },
    )
  }
}

// Each event makes a machine busy until a token has come through its queue, so those that are
// already in the queue are deferred.
fn one_at_a_time(id: Id) -> List<R> {
  [
    R.on(:idle, :work, action: :expect_next_and_send(id), to: :busy),
    R.defer(:busy, :work),
    R.on(:busy, :token, to: :idle),
  ]
}

// A machine that can defer takes a while to let go of so large a pool. The feed mustn't get to fill
// its queue meanwhile, and fail the run with that.
fn jam_with_a_large_pool() {
  states = State.all.map(state => statecharts.StateRow<Node<8>> { state })
  rows = [R.on(:idle, :work, action: :jam_on(20)), R.defer(:busy, :work)]
  members = [Member<Packet<8>> { name: Id { n: 0 }, queue_size: 4, subscribes: [:work] }]
  with Small = statecharts.new_hub(members, [EventPool { size: 1_000_000, signals: [:work] }]),
      Handled = Tally {} {
    _ = statecharts.run(
      Small,
      () => {
        for serial in 0..100 {
          statecharts.send(Small, :subscribers, Packet { kind: :work, serial, body: [0; 8] })
          _ = tasks.sleep(1ms)

          // A busy computer may hold the machine up, so the feed lets it get as far as the jam.
          while Handled.sum() <= min(serial, 20) and tasks.sleep(1ms) is :woke {}
        }
      },
      id => {
        var node = Node<8> {}
        _ = statecharts.serve(
          Small,
          id,
          Chart<Node<8>>.new(:idle, states, rows),
          edit node,
          note => {
            if note is :handled(_, _) { Handled.add(1) }
          },
        )
      },
    ) catch Jam(_) {
      if Small.events_in_use() != 0 { panic("a jam left events out of their pool") }
      return
    }
  }

  panic("a jam didn't fail the run")
}

fn main() {
  scale = if Env.args() is [word] { word.to_int() else panic("the scale is a number") } else { 1 }
  count = 100_000 * scale
  jam_with_a_large_pool()
  relay(machines: 1, tokens: 1, hops: count)
  relay(machines: 2, tokens: 1, hops: count / 10)
  relay(machines: 4, tokens: 100, hops: count / 100)
  relay(machines: 255, tokens: 100, hops: count / 1000)

  with Small = new_hub<8>(3, 1024) {
    measure(
      "8-byte broadcasts to 3",
      Small,
      3 * count,
      _ => [R.on(:idle, :work, action: :expect_next)],
      () => broadcast(Small, count),
    )
  }

  with Large = new_hub<65_536>(3, 16) {
    rows = [statecharts.Row<Node<65_536>>.on(:idle, :work, action: :expect_next)].list()
    measure(
      "64 KB broadcasts to 3",
      Large,
      3 * count / 10,
      _ => rows,
      () => broadcast(Large, count / 10),
    )
  }

  // There's room for all of the work, and for each machine's token.
  with Small = new_hub<8>(3, count + 3) {
    measure(
      "a deferred backlog in 3",
      Small,
      3 * count,
      one_at_a_time,
      () => broadcast(Small, count),
    )
  }

  // The work now passes the tokens too, and still has to come in its order.
  with Small = new_hub<8>(3, count + 3, urgent: [:work]) {
    measure(
      "an urgent backlog in 3",
      Small,
      3 * count,
      one_at_a_time,
      () => broadcast(Small, count),
    )
  }
}
