# statecharts
A Stet package that runs nested state machines, each on its own thread with its own bounded queue.
You describe states and transitions as tables. Events come from fixed pools, and a machine can handle
one, inherit a handler from an outer state, or defer it until later. Nothing allocates after startup.

Add it with `stet add DIR acme/statecharts`, and then write `trusted` at the end of its line in your
package.stet. Stet asks that of any package that starts threads.

## A first machine
```stet
import acme/statecharts { Behavior, Chart, EventPool, Member, Message, Numbered }

type Name = lift
type Signal = call
data Call { floor: Int }

Name is Numbered { fn number(self) -> Size { Int(self) } }
Signal is Numbered { fn number(self) -> Size { Int(self) } }

Call is Message {
  Name = Name
  fn signal(self) -> Signal { :call }
  fn get(self, _field: ()) -> Int { @floor }
}

type State = idle | busy | moving | boarding
type Guard = is_elsewhere
type Action = set_off
data Car { floor: Int = 0 }

Car is Behavior {
  Event = Call
  State = State

  fn allows(self, _guard: Guard, event: statecharts.Read<Call>) -> Bool { event(()) != @floor }

  fn perform(edit self, _action: Action, event: statecharts.Read<Call>, _send: statecharts.Send<Call>) {
    @floor = event(()) else panic("the car only sets off for a call")
  }
}

type S = statecharts.StateRow<Car>
type R = statecharts.Row<Car>

const chart = Chart<Car>.new(
  :idle,
  [
    S { state: :idle },
    S { state: :busy, initial: :moving },
    S { state: :moving, parent: :busy },
    S { state: :boarding, parent: :busy },
  ],
  [
    R.on(:idle, :call, guard: :is_elsewhere, action: :set_off, to: :busy),
    R.after(:moving, 4s, to: :boarding),
    R.after(:boarding, 3s, to: :idle),
    R.defer(:busy, :call),
  ],
)

locked port Bus = statecharts.Hub<Call>

fn main() {
  members = [Member<Call> { name: :lift, queue_size: 4 }]
  pools = [EventPool<Call> { size: 4, signals: [:call] }]
  with Bus = statecharts.new_hub(members, pools, :simulated) {
    _ = statecharts.run(
      Bus,
      () => {
        for floor in [3, 1] { statecharts.send(Bus, :to(:lift), Call { floor }) }
      },
      name => {
        var car = Car {}
        _ = statecharts.serve_traced(Bus, name, chart, edit car, line => Console.print(line))
      },
    )
  }
}
```
It prints a trace, which begins:

       0.000  lift  enters idle
       0.000  lift  handles call in idle
       0.000  lift  exits idle
       0.000  lift  enters busy
       0.000  lift  enters moving
       0.000  lift  defers call in busy
       4.000  lift  times out after 4s in moving

## The elevator
demo/ has five machines: a door, a drive, a call panel, a controller and the people who use them.
[demo/morning.txt](demo/morning.txt) is their trace.

    stet build demo/main.stet -o tmp/elevator
    tmp/elevator                # at once, on the simulated clock
    tmp/elevator --real-time    # in 34 s, with the threads running freely

## The parts
| You write | For |
|-|-|
| A `Message` | The program's one type of event. An event is written once, to a slot of its pool. Guards and actions call `event(field)` to read what they need from there, however many machines share it. |
| A `Behavior` | A machine's own data, guards and actions. An action may use ports, and sends with `send(:to(name), event)` or `send(:subscribers, event)`. |
| `StateRow`s | The states, each with an optional `parent`, `initial` state, and `entry` and `exit` action. |
| `Row`s | The transitions: `on` a signal, `after` a delay, or `defer` a signal. Each may have a `guard`. A mistake in the tables of a `const` chart stops the build. |
| `Member`s | The machines, each with the size of its queue and the broadcasts that it gets. There can be 255. |
| `EventPool`s | The pools, each with its size and its signals. Give vital signals their own, so that a flood of others can't empty it. |

| You call | To |
|-|-|
| `new_hub(members, pools, pace)` | Allocate the queues and pools. The pace is `:real_time` by default. A `:simulated` run begins once its feed has returned, skips every wait for a timer, and is the same each time. |
| `run(hub, feed, machine)` | Start the threads, from main. It returns once `feed` has returned and no queued event or timer is left, or at a `stop`, a cancel or a failure. |
| `serve`, `serve_traced` | Run one machine on its thread. The first reports what happens as `Note`s, and the second as lines of text. |
| `send`, `stop`, `elapsed` | Send from outside the machines, end the run, and read its clock. |

A send never waits. If a queue is full or the pool is empty, it fails with a `Refusal` and reaches
nobody. An action that doesn't catch that ends the run with it. A queue that's as large as all the
pools that feed it has room for any event they can supply. NOTES.md has the finer rules.

## What's proved
The proofs of generic code are for the event and machine types in this repository.
- A pool never writes over an event that's held, and is only empty if every slot is held. A slot
  becomes free when its count of holders reaches 0, and is never in the free list twice.
- The ring that keeps queued and deferred events gives back what was put in, and keeps its order.
- A send that's refused changes nothing.
- The timer that a machine waits for is an active state's, and is the earliest of those states' next
  timers.

The compiler checks two more things:
- A machine can't copy or drop its hold on an event. It has to give each back to the hub, once.
- The code that sends, dispatches, defers and runs timers never allocates (test/no_allocation.stet).
  That leaves out your own code, the trace, and the calls that read the clock, sleep and wake.

## What's only tested
- That the innermost enabled transition is chosen, the order of exits and entries, the order in which
  deferred events return, and that timers start and fire at the right times. Generated charts and
  events are compared with a plain model.
- That a broadcast is counted once for each subscriber, and that every event is back in its pool after
  a finish, a stop, a cancel or a failure.
- That the threads finish one event before the next, and miss no wake. Simulations vary their order,
  and test/stress.stet loads real ones.
- That writing a trace allocates nothing. Sleeping and waking were measured by hand, with a heap log
  that was the same size after 10 sends and after 300,000.

Reading or releasing a slot that nobody holds is checked at run time, and would panic.

## Speed
These times are from test/stress.stet on four cores, for each event that a machine handles. The
machines share one lock, which isn't held while a guard or an action runs, and waiting for it is most
of the cost under load.

| Load | Time |
|-|-:|
| One machine that sends to itself | 0.12 µs |
| Two that pass one event back and forth | 1.6 µs |
| 100 events going round 4 machines | 0.4 µs |
| 100 events going round 255 machines | 1 µs |
| Broadcasts to 3 machines | 0.3 µs |
| A million broadcasts to 3 machines that defer their backlog | 0.3 µs |
