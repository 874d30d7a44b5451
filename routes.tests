import ./samples { Event, Signal }

type M = Member<Event>
type P = EventPool<Event>

test "an event goes to its named machine, or once to each subscriber" {
  routes = Routes<Event>.new(
    [
      M { name: :cy, queue_size: 1, subscribes: [:b, :b] },
      M { name: :ann, queue_size: 1, subscribes: [:b] },
    ],
    [P { size: 1, signals: [:b] }, P { size: 1, signals: [:a] }],
  )

  expect routes.receivers(:to(:ann), :a) == [1]
  expect routes.receivers(:to(:bo), :a) fails :no_such_machine
  expect routes.receivers(:subscribers, :b) == [0, 1]
  expect routes.receivers(:subscribers, each(:a, :c)).is_empty()
  expect routes.pool(:a) == 1 and routes.pool(:b) == 0 and routes.pool(:c) is none
}

test "a signal is only urgent for the machines that list it" {
  routes = Routes<Event>.new(
    [M { name: :cy, queue_size: 1 }, M { name: :ann, queue_size: 1, urgent: [:b, :b] }],
    [],
  )

  (at, signal) = (each(0, 1), each(Signal.all))
  expect routes.is_urgent(at, signal) == (at == 1 and signal is :b)
}

fn problem(members: [M], pools: [P] = []) -> Text {
  _ = Routes<Event>.new(members, pools) catch e { return "{e}" }
  "none"
}

test "a mistake in the tables is named" {
  ann = M { name: :ann, queue_size: 1 }
  pool = P { size: 1, signals: [:c] }
  expect problem([]) == "there are no machines"
  expect problem(List.filled(256, ann)) == "a program can't start threads for over 255 machines"
  expect problem([ann, ann]) == "the machine ann is listed twice"
  expect problem([M { name: :bo, queue_size: 0 }]) == "the queue of bo has no room"
  expect problem([ann], [pool, pool]) == "the signal c is in two pools"
}
