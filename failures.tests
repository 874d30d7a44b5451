// Runs in which any threads fail, whatever the others are doing.

import tasks
import ./samples { Action, Event, GaveUp, Name, Recorder }
import ./statecharts { Chart, EventPool, Hub, Member, Row, StateRow }

// What a thread does, once a second has passed.
type Part =
  | fails_in_an_action
  | fails_outside_serve
  | idles
  | waits_and_sends  // Only the cancel that follows a failure ends its wait.

data Cast { feed: Part, machines: [Part; 3], machine_count: MachineCount }
type MachineCount = Int where 1 <= it <= 3

locked port Bus = Hub<Event>

fn Part.is_failing(self) -> Bool { self is :fails_in_an_action | :fails_outside_serve }

fn play_feed(part: Part) {
  _ = tasks.sleep(1s)
  if part.is_failing() { fail GaveUp {} }
  if part is :waits_and_sends {
    _ = tasks.sleep(forever)
    statecharts.send(Bus, :to(:ann), Event { kind: :a })  // This second failure isn't the cause.
    panic("a send was accepted after a failure")
  }
}

fn play_machine(name: Name, part: Part) {
  exit: Action? = match part {
    :fails_in_an_action => :give_up
    :fails_outside_serve => {
      _ = tasks.sleep(1s)
      fail GaveUp {}
    }
    :idles => none
    :waits_and_sends => :take_time(forever)
  }

  chart = Chart<Recorder>.new(
    :s0,
    [StateRow { state: :s0, exit }, StateRow { state: :s1 }],
    [Row<Recorder>.after(:s0, 1s, action: :pass_on(:to(name), :a), to: :s1)],
  )

  var recorder = Recorder {}, was_refused = false
  state = statecharts.serve(Bus, name, chart, edit recorder, note => {
    if note is :refused(:stopped) { was_refused = true }
  })

  if part is :waits_and_sends and state == :s1 { expect was_refused }
}

test "a failure on any thread stops the hub, and is the one that the run fails with" (cast: Cast) {
  machines = cast.machines[..cast.machine_count]
  feed: Part = if machines.any(part => part.is_failing()) {
    cast.feed
  } else {
    :fails_outside_serve
  }

  members = Name.all[..machines.size].map(name => Member<Event> { name, queue_size: 2 })
  with Bus = statecharts.new_hub(members, [EventPool { size: 4, signals: [:a] }]) {
    expect simulate(only: [], () => {
      statecharts.run(Bus, () => play_feed(feed), name => play_machine(name, machines[Int(name)]))
    }) fails GaveUp {}

    expect Bus.events_in_use() == 0
  }
}
