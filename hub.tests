import ./ledger as ledgers { Layout, Ledger }
import ./samples { Event, Name, Signal }

const dawn = MonotonicTime.distant_past()

fn started_hub(members: [Member<Event>], pools: [EventPool<Event>]) -> Hub<Event> {
  var hub = Hub<Event>.new(members, pools, :real_time, dawn)
  for member in members { _ = hub.join(member.name) }
  for at in 0..members.size { expect do_next(edit hub, at) == "start" }
  hub
}

// ann and bo subscribe to b. Signals a and b share a pool of three, and c has no pool.
fn ann_and_bo() -> Hub<Event> {
  started_hub(
    [
      Member { name: :ann, queue_size: 2, subscribes: [:b] },
      Member { name: :bo, queue_size: 3, subscribes: [:b] },
    ],
    [EventPool { size: 3, signals: [:a, :b] }],
  )
}

// Takes a machine's next job, finishes it, and says what it was.
fn do_next(
  edit hub: Hub<Event>,
  at: Size,
  due: MonotonicTime? = none,
  now: MonotonicTime = dawn,
) -> Text {
  match hub.next(at, none, due.map(time => Alarm.counting(time)), now) {
    :start => "start"
    :timer => "timer"
    :wait(_) => "wait"
    :end => "end"
    :event(lease, _) => {
      text = "{lease.signal}{hub.read(lease.place, ())}"
      hub.release(lease)
      text
    }
  }
}

test "a broadcast takes one slot, until its last subscriber has finished" {
  var hub = ann_and_bo()
  _ = hub.post(:subscribers, Event { kind: :b, id: 7 }, dawn)
  expect hub.events_in_use() == 1
  expect do_next(edit hub, 1) == "b7" and hub.events_in_use() == 1
  expect do_next(edit hub, 0) == "b7" and hub.events_in_use() == 0
}

test "an event that came before a timer was due goes before it, and a later one after it" {
  var hub = ann_and_bo()
  _ = hub.post(:to(:ann), Event { kind: :a, id: 1 }, dawn + 4s)
  _ = hub.post(:to(:ann), Event { kind: :a, id: 2 }, dawn + 5s)
  expect do_next(edit hub, 0, dawn + 5s, now: dawn + 9s) == "a1"
  expect do_next(edit hub, 0, dawn + 5s, now: dawn + 9s) == "timer"
  expect do_next(edit hub, 0, dawn + 10s, now: dawn + 9s) == "a2"
  expect do_next(edit hub, 0, dawn + 10s, now: dawn + 9s) == "wait"
}

test "a timer isn't due even a microsecond before its time" {
  var hub = ann_and_bo()
  due = dawn + 5s
  expect do_next(edit hub, 0, due, now: due - 1us) == "wait"
  _ = hub.post(:to(:ann), Event { kind: :a }, due - 1us)
  expect do_next(edit hub, 0, due, now: due - 1us) == "a0"
  expect do_next(edit hub, 0, due, now: due) == "timer"
}

test "a sleeper is woken once" {
  var hub = ann_and_bo()
  expect do_next(edit hub, 0) == "wait"
  expect hub.post(:to(:ann), Event { kind: :a }, dawn)
  expect hub.next_to_wake() is not none and hub.next_to_wake() is none
  expect not hub.post(:to(:ann), Event { kind: :a }, dawn)
}

test "the run ends when the feed is over, and no event or timer is left" {
  var hub = ann_and_bo()
  expect do_next(edit hub, 0) == "wait" and do_next(edit hub, 1, dawn + 1s) == "wait"
  hub.end_feed()
  expect do_next(edit hub, 1, dawn + 1s, now: dawn + 1s) == "timer"
  expect do_next(edit hub, 0) == "wait"
    and do_next(edit hub, 1) == "end"
    and do_next(edit hub, 0) == "end"
  expect not hub.close().was_stopped
  expect hub.post(:to(:ann), Event { kind: :a }, dawn) fails :stopped
}

type Move = send(Name, Signal) | broadcast(Signal) | handle(Bool)

test "a hub agrees with plain lists" (moves: List<Move>) {
  var hub = ann_and_bo(), queues: [List<Event>; 2] = [[], []]
  for id, move in moves {
    match move {
      :send(name, kind) => try_post(edit hub, edit queues, :to(name), Event { kind, id })
      :broadcast(kind) => try_post(edit hub, edit queues, :subscribers, Event { kind, id })
      :handle(is_bo) => {
        edit queue = queues[Int(is_bo)]
        expect do_next(edit hub, Int(is_bo))
          == if queue.first() is some(event) { "{event.kind}{event.id}" } else { "wait" }

        if not queue.is_empty() { _ = queue.remove(0) }
      }
    }

    expect hub.events_in_use() == Set.of(queues[0] + queues[1]).size
  }

  expect hub.close().discarded == queues[0].size + queues[1].size and hub.events_in_use() == 0
}

fn try_post(edit hub: Hub<Event>, edit queues: [List<Event>], to: Address<Event>, event: Event) {
  receivers: List<Int> = match to {
    :to(name) => [Int(name)]
    :subscribers => if event.kind is :b { [0, 1] } else { [] }
  }

  if event.kind is :c {
    expect hub.post(to, event, dawn) fails :no_pool
  } else if to is :to(:cy) {
    expect hub.post(to, event, dawn) fails :no_such_machine
  } else if receivers.any(at => queues[at].size == [2, 3][at]) {
    expect hub.post(to, event, dawn) fails :queue_full
  } else if receivers.size > 0 and Set.of(queues[0] + queues[1]).size == 3 {
    expect hub.post(to, event, dawn) fails :pool_empty
  } else {
    _ = hub.post(to, event, dawn)
    for at in receivers { queues[at].push(event) }
  }
}

fn Hub.refusal_of(edit self, to: Address<E>, event: E) -> Refusal? {
  _ = @post(to, event, dawn) catch refusal { return refusal }
  none
}

fn Hub.in_use_by_pool(self) -> List<Int> { @pools.map(pool => pool.size() - pool.free_count) }

type Deal = post(Address<Event>, Signal) | take_next(Name) | give_back(u8)

fn compare_with_ledger(layout: Layout, deals: [Deal]) {
  var hub = started_hub(layout.members(), layout.pools())
  var ledger = Ledger { layout }, leases = List<Lease<Event>>()
  for id, deal in deals {
    match deal {
      :post(to, kind) => {
        expect hub.refusal_of(to, Event { kind, id }) == ledger.post(to, Event { kind, id })
      }
      :take_next(name) => match hub.next(Int(name), none, none, dawn) {
        :event(lease, _) => {
          leases.push(lease)
          _ = ledger.take_next(name)
        }
        :wait(_) => { expect ledger.queues[Int(name)].is_empty() }
        :start | :timer | :end => panic("a running machine with no timer only gets events")
      }
      :give_back(pick) => if leases.size > 0 {
        at = Int(pick) % leases.size
        hub.release(leases.remove(at))
        _ = ledger.taken.remove(at)
      }
    }

    expect hub.in_use_by_pool() == ledger.in_use() and hub.events_in_use() == ledger.in_use().sum()
    for at, lease in leases {
      expect Event { kind: lease.signal, id: hub.read(lease.place, ()) } == ledger.taken[at]
    }
  }

  for lease in take leases { hub.discard(lease) }
  expect hub.close().discarded == ledger.unfinished_count()
  expect hub.in_use_by_pool() == [0, 0, 0]
}

test "each event is kept in its own pool until nobody has it" (layout: Layout, deals: List<Deal>) {
  compare_with_ledger(layout, deals)
}

test "closing returns the queued events of every pool" {
  layout = Layout {
    queue_sizes: [3, 3, 3],
    subscriptions: [[:a, :b, :c], [:b, :c], [:c]],
    pool_sizes: [1, 2, 3],
    pool_by_signal: [2, 0, 1],
  }

  compare_with_ledger(layout, Signal.all.map(kind => Deal.post(:subscribers, kind)))
}
