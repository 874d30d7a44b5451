# statecharts
A Stet package that runs nested state machines, each on its own thread with its own bounded queue.
You describe states and transitions as tables. Events come from fixed pools, and a machine can handle
one, inherit a handler from an outer state, or defer it until later. Nothing allocates after startup.

Add it with `stet add DIR acme/statecharts`, and then write `trusted` at the end of its line in your
package.stet. Stet asks that of any package that starts threads.

## A first machine
```stet
import acme/statecharts { Behavior, Chart, EventPool, Member, Message, Numbered }

type Name = lift
type Signal = call
data Call { floor: Int }

Name is Numbered { fn number(self) -> Size { Int(self) } }
Signal is Numbered { fn number(self) -> Size { Int(self) } }

Call is Message {
  Name = Name
  fn signal(self) -> Signal { :call }
  fn get(self, _field: ()) -> Int { @floor }
}

type State = idle | busy | moving | boarding
type Guard = is_elsewhere
type Action = set_off
data Car { floor: Int = 0 }

Car is Behavior {
  Event = Call
  State = State

  fn allows(self, _guard: Guard, event: statecharts.Read<Call>) -> Bool { event(()) != @floor }

  fn perform(edit self, _action: Action, event: statecharts.Read<Call>, _send: statecharts.Send<Call>) {
    @floor = event(()) else panic("the car only sets off for a call")
  }
}

type S = statecharts.StateRow<Car>
type R = statecharts.Row<Car>

const chart = Chart<Car>.new(
  :idle,
  [
    S { state: :idle },
    S { state: :busy, initial: :moving },
    S { state: :moving, parent: :busy },
    S { state: :boarding, parent: :busy },
  ],
  [
    R.on(:idle, :call, guard: :is_elsewhere, action: :set_off, to: :busy),
    R.after(:moving, 4s, to: :boarding),
    R.after(:boarding, 3s, to: :idle),
    R.defer(:busy, :call),
  ],
)

locked port Bus = statecharts.Hub<Call>

fn main() {
  members = [Member<Call> { name: :lift, queue_size: 4 }]
  pools = [EventPool<Call> { size: 4, signals: [:call] }]
  with Bus = statecharts.new_hub(members, pools, :simulated) {
    _ = statecharts.run(
      Bus,
      () => {
        for floor in [3, 1] { statecharts.send(Bus, :to(:lift), Call { floor }) }
      },
      name => {
        var car = Car {}
        _ = statecharts.serve_traced(Bus, name, chart, edit car, line => Console.print(line))
      },
    )
  }
}
```
It prints a trace, which begins:

       0.000  lift  enters idle
       0.000  lift  handles call in idle
       0.000  lift  exits idle
       0.000  lift  enters busy
       0.000  lift  enters moving
       0.000  lift  defers call in busy
       4.000  lift  times out after 4s in moving

## Going back
Whenever a state is left, the machine remembers which states were active inside it, and how far its timers
and theirs had got. A row that has a target can go back to that, with `via`:
```stet
R.on(:paused, :redo_stage, to: :work, via: :shallow_history),
R.on(:paused, :redo_step, to: :work, via: :deep_history),
R.after(:paused, 10s, to: :work, via: :resume),
```

| `via` | Enters the target, and then | Timers | Choose it when |
|-|-|-|-|
| `:shallow_history` | The remembered state directly inside it, and that one's initial states | Start afresh | The stage that was interrupted has to be done again from its beginning. |
| `:deep_history` | All the remembered states inside it | Start afresh | The step can stand but its wait has to be whole, as with a door that must stay open for 3 s on end. |
| `:resume` | The same states as deep history | Carry on, the target's too | The time that was spent still counts, as with a car that's partway between floors. |

If the target has never been left, all three enter it as a plain row does. Otherwise a resume shows in the
trace as `resumes work`, and reaches `serve`'s watcher as the note `:resumed`. Exit and entry actions run
as usual, and states that are entered around the target get fresh timers. Each machine has its own memory.

A resumed timer hasn't counted from the start of the transition that left its state to the end of the one
that resumed it. One that had been tried stays spent, even if its guard said no or it caused the
interruption. One that was due but hadn't been tried has no time left, and goes after deferred events and
0s timers, but before all queued events that aren't urgent. Timers that are resumed together keep their
order. **In real time, what's left of a timer depends on when the interruption came, so a near tie with
another timer may go either way.**

## Urgent signals
A line of the table of machines can list the signals that are urgent for that machine, whoever sends them
and whether or not they're broadcast:
```stet
Member { name: :drive, queue_size: 12, subscribes: [:halt, :resume], urgent: [:halt, :resume] },
```
The machine takes an urgent event before all the ordinary ones in its queue, and each kind in the order
that they were sent. An urgent event also goes before a timer that's due, overdue or resumed with no time
left, and so may cancel it. It does wait for a transition that has begun, for the deferred events that
this releases, and for **0s timers, which no queued event passes.** In all else it's like any other event.
It needs room in the queue and in its pool, and it's handled, inherited, deferred or ignored as the tables
say. Once it's deferred it loses its lead, since deferred events come back in the order that they were put
in the queue. A machine that lists any takes twice the memory for its queue and its list of deferred events.

- **A flood of urgent events holds up other work.** The machine's ordinary events and its timers wait for
  as long as it lasts.
- **List signals that undo each other together.** If only `halt` were urgent, then `halt`, `resume`, `halt`
  could be taken as `halt`, `halt`, `resume`, and the car would move off after its last halt.

## The elevator
demo/ has five machines: a door, a drive, a call panel, a controller and the people who use them.
[demo/morning.txt](demo/morning.txt) is their trace. Button presses have a pool of their own, so they can't
use up the events for a halt, a resume or an obstruction. A press that's refused shows in the trace, and
the run goes on. The drive comes back from a halt by resuming, so it keeps the time that it had traveled.
Halts and resumes are urgent for the drive, and obstructions are for the door.

    stet build demo/main.stet -o tmp/elevator
    tmp/elevator                # at once, on the simulated clock
    tmp/elevator --real-time    # in 33 s, with the threads running freely

## The parts
| You write | For |
|-|-|
| A `Message` | The program's one type of event. An event is written once, to a slot of its pool. Guards and actions call `event(field)` to read what they need from there, however many machines share it. |
| A `Behavior` | A machine's own data, guards and actions. An action may use ports, and sends with `send(:to(name), event)` or `send(:subscribers, event)`. |
| `StateRow`s | The states, each with an optional `parent`, `initial` state, and `entry` and `exit` action. |
| `Row`s | The transitions: `on` a signal, `after` a delay, or `defer` a signal. Each may have a `guard`, and one with a target may have a `via`. A mistake in the tables of a `const` chart stops the build. |
| `Member`s | The machines, each with the size of its queue, the broadcasts that it gets and the signals that are `urgent` for it. There can be 255. |
| `EventPool`s | The pools, each with its size and its signals. Give vital signals their own, so that a flood of others can't empty it. |

| You call | To |
|-|-|
| `new_hub(members, pools, pace)` | Allocate the queues and pools. The pace is `:real_time` by default. A `:simulated` run begins once its feed has returned, skips every wait for a timer, and is the same each time. |
| `run(hub, feed, machine)` | Start the threads, from main. It returns once `feed` has returned and no queued event or timer is left, or at a `stop`, a cancel or a failure. |
| `serve`, `serve_traced` | Run one machine on its thread. The first reports what happens as `Note`s, and the second as lines of text. |
| `send`, `stop`, `elapsed` | Send from outside the machines, end the run, and read its clock. |

A send never waits. If a queue is full or the pool is empty, it fails with a `Refusal` and reaches
nobody. An action that doesn't catch that ends the run with it. A queue that's as large as all the
pools that feed it has room for any event they can supply.

An action's failure stops the run at once, before `serve` fails with it. `run` fails with what the machine's
function passes on, however long that takes to tidy up and whatever has failed since. It also wins over a
failure of the feed that followed a stop. If the function passes nothing on, the run ends as after a stop.

However a run is stopped, each machine finishes the transition that it's in, and takes no more events.
During a stop, an action's send reaches nobody but doesn't fail, so that its transition can finish. So
**an action mustn't keep sending until it's refused:** after a stop, that loop would never end. The
`Report` that `run` returns counts those sends as `dropped`, and the events that were left queued or
deferred as `discarded`.

On both clocks, a machine's 0s timers go before all of its queued events, however old or urgent, and
before its longer timers, even overdue ones. Only its deferred events are offered first. So a state that
polls with a 0s timer takes no queued event, not even an urgent halt, and holds a simulated clock still,
though a stop still ends the run. **Poll with a longer delay,** such as 1ms.

**A timer of `forever` (1,000,000,000 s, or about 31 years) or longer never fires,** even after a resume, so
that's how to turn a timeout off. Nor does one that would be due after the last time that the clock can
count. That's 2⁵⁹ µs (about 576,460,752,303 s, or 18,000 years) on the system's monotonic clock, from whose
reading a simulation also starts. A simulation that has only such timers left ends. In real time they keep
the run going until it's stopped.

NOTES.md has the finer rules.

## What's proved
Most of the code is generic, and its proofs are for the types and closures in this repository. Each is
about one call, to a machine or to the hub that keeps the queues and pools. So for all of the rules below,
these things are only tested:
- **The right values are passed along.** That covers what you give to `send` or to a row such as
  `Row.after`, when the clock is read, what a machine tells the hub of its next timer, and which event a
  guard or an action is shown.
- **Your code is called.** The machine asks its own guards, runs its exit, transition and entry actions in
  that order, and shows what it does in the trace.
- **The work gets done.** A due timer does fire, a queued event is handled, and a run doesn't end early.

**Choosing a transition.** An event gets the first enabled row for its signal, from the innermost active
state that has one. A row is enabled if it has no guard, or its guard says yes. No row is chosen only if
none is enabled.

**Active states.** They're always one state and all of those around it. A machine starts in its chart's
initial state, and only takes a transition of an active state. One with a target leaves its source and
enters the target, and one without changes no state or timer. Just how many outer states it keeps, and
which initial states it follows, are only tested.

**Going back.** In a chart that has a way back:
- A machine starts with no memories, and a transition replaces those of just the states that it leaves.
- Deep history or a resume ends in exactly the states that were active when its target was last left.
- Shallow history enters the remembered state directly inside the target, or rests in the target if the
  machine did. With no memory, all three ways end where a plain row would.
- After a resume, the timers of the target and the states inside it are as they were when the target was
  left. Spent ones stay spent, and each of the others has the rest of its delay to count.
- A timer with no time left goes before the ordinary events in the queue, and before timers that are still
  counting. The order among those with no time left is only tested.

**Timers.**
- A timer only fires while its state is active, and never before it's due. It's then spent.
- A timer of `forever` or longer is never due, and the clock's end never shortens a delay. Whether such
  timers keep a run going is only tested.
- The timers of the states that a transition enters count from one moment, and start afresh unless it
  resumes them. The states that it keeps have theirs untouched.
- 0s timers go before all other timers and all queued events, innermost first.
- Of the timers that are still counting, the earliest goes first, and the innermost in a tie. That one
  state's equal timers go in the table's order is only tested.
- An ordinary event at the front of the queue goes before such a timer if it was sent before the timer was
  due, and otherwise after it.
- The simulated clock never goes back. It never jumps past a timer that the hub has on record, but that
  the hub keeps each machine's next timer on record is only tested.

**Sending.**
- A send that the hub accepts adds one event to the queue of each receiver that the tables name, and to no
  other. A send that it refuses changes nothing.
- An event doesn't change while any machine holds it, and reading it gives its own signal and fields.
- A running hub accepts a send if it finds the receivers and the pool, and finds room in them. That it
  looks them up rightly, and that a queue has room for just `queue_size` events of either kind, is only
  tested.
- The report's `dropped` is the number of dropped sends that the machines told the hub of. That they tell
  it once for each, and that an action hears of every refusal except a stop's, is only tested.

**Urgent signals.** A machine takes no ordinary event from its queue while one that it lists as urgent is
waiting there, and it takes each kind in the order that they were sent. No timer of over 0s fires while an
urgent event is waiting. The order of different machines' turns in a simulation is only tested.

**Pools.** An event's slot is free just when no queue has the event and each machine that took it has given
it back. Until then it's never written over, and `events_in_use` counts it. The compiler doesn't let a
machine give an event back twice, or forget to. Once the machines have given theirs back, closing the hub
frees every slot. That a machine keeps an event until it has finished with it, and that `run` closes the
hub however it ends, are only tested.

**Deferring.** A deferred event only returns ahead of one with an earlier serial number, urgent or not, if the
machine, as it is now, still defers that one. A recall only ends when the machine still defers all that are
left, or the hub refuses it. A machine's list of deferred events has room for every event of the pools that
it's made for. It's only tested that the serial numbers follow the order of queueing, that the list is made
for all the pools and for any urgent events, that each deferred event is put on it, that a recall follows
every transition, and that a recalled event is then handled.

**Stopping.** A hub that's stopped stays so. It gives out no event or timer, and refuses every recall, which a
running hub never does. That a machine asks before each recall, and that a cancel or a deadline stops the
hub, are only tested.

**Failing.** Of the failures that the hub has on record, it never picks one that came after an action's, nor
the feed's after a stop in place of an action's. Once every thread has ended, it does pick one if there's
any. That the record is right, and that `run` fails with the one that's picked, are only tested.

**Allocating.** The compiler checks that the code that sends, dispatches, defers, runs timers, remembers
and goes back never allocates (test/no_allocation.stet). That leaves out your own code, the trace, the
wrappers in statecharts.stet, and the calls that read the clock, sleep and wake.

## What's only tested
- **Whole runs.** One generated machine is compared with a plain model in real time. So are three on the
  simulated clock, which send to each other through small queues and several small pools, and may be
  stopped partway (runs.tests). A slow machine with 0s timers has to match that model in real time too.
  Their rows take all three ways back, and those three and the slow one list urgent signals at random.
- **Interrupted timers.** Nested timers are left and resumed again and again, due or overdue, and each has
  to be tried once, in its turn and after its whole delay, as a plain list says (machine.tests).
- **Threads.** They finish one event before the next, and miss no wake. Each event that's accepted is
  finished once by each receiver, or counted in the report. Every event is back in its pool after a
  finish, a stop, a cancel or a failure. A failure on any thread stops the hub, and `run` fails with the
  right one, however long the machines take to tidy up. Simulations vary the threads' order, and
  test/stress.stet loads real ones.
- **`serve`, `serve_traced` and `send` don't allocate.** test/heap.sh takes them round 150,000 times on
  real threads, and the heap's log mustn't grow. That log is a sample, so it would miss a rare, small
  allocation. Writing each kind of trace line is tested exactly. A line that's longer than
  `serve_traced`'s `line_size` does grow its buffer. Stet's runtime also allocates for itself as a run
  goes on: at each thread's first wait, to start a helper thread, and to measure its memory.

## What's checked at run time
Reading or releasing a slot that nobody holds would panic. So would deferring an event twice, deferring
one after a newer one that's as urgent, firing a timer in a machine that has none, or finding no memory of a
state that an outer one remembers. The proofs are about calls that don't panic.

## Speed
These times are from test/stress.stet on four cores, for each event that a machine handles. The
machines share one lock, which isn't held while a guard or an action runs, and waiting for it is most
of the cost under load.

| Load | Time |
|-|-:|
| One machine that sends to itself | 0.12 µs |
| Two that pass one event back and forth | 1.6 µs |
| 100 events going round 4 machines | 0.4 µs |
| 100 events going round 255 machines | 1 µs |
| Broadcasts to 3 machines | 0.3 µs |
| A million broadcasts to 3 machines that defer their backlog | 0.3 µs |

After startup, the time for an event doesn't depend on how the signals are numbered (test/backlogs.stet).

A machine only remembers if its chart has a way back. Then each transition that has a target reads the
hub's clock once more, and takes about 0.04 µs longer in a machine that runs alone.

A backlog is that cheap if no guard defers its events, and the urgent and the ordinary ones each return
oldest first. Otherwise the time can grow as the square of a pool's size. Each transition asks the guards
again, so handling 10,000 events one at a time, while a guard defers the rest, takes 0.4 s. Releasing 10,000
from behind 10,000 others takes 0.14 s.
