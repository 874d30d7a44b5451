# statecharts
This is a Stet package for programs whose parts each react to events while the others keep running, as an
elevator's doors, drive and call panel do. You describe each part as a state machine, with a table of
nested states and a table of transitions. The package runs each machine on its own thread, with its own
bounded queue. Events come from fixed pools, and nothing allocates after startup.

## A first machine
Make a program, and add this package to it. DIR is the folder that has this README.

    stet new lift tool empty
    cd lift
    stet add DIR acme/statecharts

Write `trusted` at the end of the package's line in package.stet, which Stet asks of any package that
starts threads. Then replace src/main.stet with this lift, which takes one call at a time and defers those
that come while it's busy:
```stet
import acme/statecharts { Behavior, Chart, EventPool, Member, Message, Numbered }

type Name = lift
type Signal = call
data Call { floor: Int }

Name is Numbered { fn number(self) -> Size { Int(self) } }
Signal is Numbered { fn number(self) -> Size { Int(self) } }

Call is Message {
  Name = Name
  fn signal(self) -> Signal { :call }
  fn get(self, _field: ()) -> Int { @floor }
}

type State = idle | busy | moving | boarding
type Guard = is_elsewhere
type Action = set_off
data Car { floor: Int = 0 }

Car is Behavior {
  Event = Call
  State = State

  fn allows(self, _guard: Guard, event: statecharts.Read<Call>) -> Bool { event(()) != @floor }

  fn perform(edit self, _action: Action, event: statecharts.Read<Call>, _send: statecharts.Send<Call>) {
    @floor = event(()) else panic("the car only sets off for a call")
  }
}

type S = statecharts.StateRow<Car>
type R = statecharts.Row<Car>

const chart = Chart<Car>.new(
  :idle,
  [
    S { state: :idle },
    S { state: :busy, initial: :moving },
    S { state: :moving, parent: :busy },
    S { state: :boarding, parent: :busy },
  ],
  [
    R.on(:idle, :call, guard: :is_elsewhere, action: :set_off, to: :busy),
    R.after(:moving, 4s, to: :boarding),
    R.after(:boarding, 3s, to: :idle),
    R.defer(:busy, :call),
  ],
)

locked port Bus = statecharts.Hub<Call>

fn main() {
  members = [Member<Call> { name: :lift, queue_size: 4 }]
  pools = [EventPool<Call> { size: 4, signals: [:call] }]
  with Bus = statecharts.new_hub(members, pools, :simulated) {
    _ = statecharts.run(
      Bus,
      () => {
        for floor in [3, 1] { statecharts.send(Bus, :to(:lift), Call { floor }) }
      },
      name => {
        var car = Car {}
        _ = statecharts.serve_traced(Bus, name, chart, edit car, line => Console.print(line))
      },
    )
  }
}
```
`statecharts.run` is given two functions. The first is the *feed*, which sends events from outside the
machines, and the second serves one machine. `stet run` prints the lift's trace, which begins:

       0.000  lift  enters idle
       0.000  lift  handles call in idle
       0.000  lift  exits idle
       0.000  lift  enters busy
       0.000  lift  enters moving
       0.000  lift  defers call in busy
       4.000  lift  times out after 4s in moving

## The elevator
demo/ is a larger example, with five machines: a door, a drive, a call panel, a controller and the people
who use them. [demo/morning.txt](demo/morning.txt) is their trace. Run it from this folder:

    stet build demo/main.stet -o tmp/elevator
    tmp/elevator                # at once, on the simulated clock
    tmp/elevator --real-time    # in 33 s, with the threads running freely

Button presses have a pool of their own, so they can't use up the events for a halt, a resume or an
obstruction. A press that's refused shows in the trace, and the run goes on. The drive
[resumes](#going-back) after a halt, so it keeps the time that it had traveled. Halts and resumes are
[urgent](#urgent-signals) for the drive, and obstructions are for the door.

## The parts
Each event has a *signal*, which says what kind it is. The machines share a *hub*, which keeps their queues,
the pools and the clock.

| You write | For |
|-|-|
| A `Message` | The program's one type of event. An event is written once, to a slot of its pool. Guards and actions call `event(field)` to read what they need from there, however many machines share it. |
| A `Behavior` | A machine's own data, guards and actions. An action may use ports, and sends with `send(:to(name), event)` or `send(:subscribers, event)`. |
| `StateRow`s | The states, each with an optional `parent`, `initial` state, and `entry` and `exit` action. |
| `Row`s | The transitions: `on` a signal, `after` a delay, or `defer` a signal. Each may have a `guard`, and one with a target may have a `via`. A mistake in the tables of a `const` chart stops the build. |
| `Member`s | The machines, each with the size of its queue, the broadcasts that it gets and the signals that are `urgent` for it. There can be 255. |
| `EventPool`s | The pools, each with its size and its signals. Give vital signals their own, so that a flood of others can't empty it. |

| You call | To |
|-|-|
| `new_hub(members, pools, pace)` | Allocate the queues and pools. The pace is `:real_time` by default. A `:simulated` run begins once its feed has returned, skips every wait for a timer, and is the same each time. |
| `run(hub, feed, machine)` | Start the threads, from main. It returns once `feed` has returned and no queued event or timer is left, or at a `stop`, a cancel or a failure. |
| `serve`, `serve_traced` | Run one machine on its thread. The first reports what happens as `Note`s, and the second as lines of text. |
| `send`, `stop`, `elapsed` | Send from outside the machines, end the run, and read its clock. |

## Handling and deferring events
A machine finishes one event before it begins the next. The event goes to the innermost active state that
has an *enabled* row for its signal, which is one that has no guard or whose guard says yes. A state's rows
are tried in the table's order, and an event that no state takes is ignored. A row with a target runs the
exit actions, then its own action, and then the entry actions. A row with no target only runs its action.

A `defer` row sets the event aside. After every transition, and before any timer or queued event, the
machine *recalls* the events that it no longer defers, oldest first. A recalled event that the new state
doesn't handle is ignored, even if the machine is only passing through that state on a 0s timer. **To keep
the event for a later state, defer it in each state on the way.**

## Sending, queues and pools
A send never waits. If a queue is full or the pool is empty, it fails with a `Refusal` and reaches nobody.
An action that doesn't catch that ends the run with it. A broadcast reaches every subscriber or none, so
**one subscriber's full queue refuses it for all, even if it's an urgent halt.** A broadcast that has no
subscribers succeeds.

A queue that's as large as all the pools that feed it has room for any event they can supply. An event
that's deferred leaves the queue, but it keeps its slot in the pool, and only gives that up when the
transition that handles it ends. So **real time can need a larger pool than a simulation.** Two machines
that pass one event back and forth need 3 slots in real time, and 2 in a simulation.

## Timers
An `after` row's timer counts from the end of the transition that enters its state. It fires once, unless
its guard says no or the state is left first. An ordinary event that was sent before the timer was due is
handled first, and so may cancel it. In a tie, the timer goes first.

On both clocks, a machine's 0s timers go before all of its queued events, however old or urgent, and
before its longer timers, even overdue ones. So a state that polls with a 0s timer takes no queued event,
not even an urgent halt, and holds a simulated clock still, though a stop still ends the run. **Poll with a
longer delay,** such as 1ms.

**A timer of `forever` (1,000,000,000 s, or about 31 years) or longer never fires,** even after a resume, so
that's how to turn a timeout off. Nor does one that would be due after the last time that the clock can
count. That's 2⁵⁹ µs (about 576,460,752,303 s, or 18,000 years) on the system's monotonic clock, from whose
reading a simulation also starts. A simulation that has only such timers left ends. In real time they keep
the run going until it's stopped.

## Stopping and failing
A run is stopped by a call of `stop`, a cancel, a deadline or a failure. Each machine then finishes the
transition that it's in, and takes no more events.

**A stop cancels the feed's waits, and refuses its sends with `:stopped`.** A feed that passes such a failure
on fails the run, so catch it if you want the report. An action's send during a stop reaches nobody but
doesn't fail, so that its transition can finish. So **an action mustn't keep sending until it's refused,**
since after a stop that loop would never end.

The `Report` that `run` returns counts those actions' sends as `dropped`. Its `discarded` counts the events
that were left queued or deferred, and any whose action failed. They all go back to their pools.

`run` fails with the first failure that the feed or a machine's function passes on. An action's failure
stops the run at once and counts from that moment, so `run` fails with what its machine's function passes
on, however long that takes to tidy up. It also wins over a failure of the feed that followed a stop. If the
function passes nothing on, the run ends as after any other stop.

## Going back
A machine remembers how each state stood when it was last left: which states were active inside it, and how
far its timers and theirs had got. A row that has a target can go back to that, with `via`:
```stet
R.on(:paused, :redo_stage, to: :work, via: :shallow_history),
R.on(:paused, :redo_step, to: :work, via: :deep_history),
R.after(:paused, 10s, to: :work, via: :resume),
```

| `via` | Enters the target, and then | Timers | Choose it when |
|-|-|-|-|
| `:shallow_history` | The remembered state directly inside it, and that one's initial states | Start afresh | The stage that was interrupted has to be done again from its beginning. |
| `:deep_history` | All the remembered states inside it | Start afresh | The step can stand but its wait has to be whole, as with a door that must stay open for 3 s on end. |
| `:resume` | The same states as deep history | Carry on, the target's too | The time that was spent still counts, as with a car that's partway between floors. |

If the target has never been left, all three enter it as a plain row does. Otherwise a resume shows in the
trace as `resumes work`, and reaches `serve`'s watcher as the note `:resumed`. Exit and entry actions run
as usual, and states that are entered around the target get fresh timers. Each machine has its own memory.

A resumed timer hasn't counted from the start of the transition that left its state to the end of the one
that resumed it. One that had been tried stays spent, even if its guard said no or it caused the
interruption. One that was due but hadn't been tried has no time left, and goes after deferred events and
0s timers, but before all queued events that aren't urgent. Timers that are resumed together keep their
order. **In real time, what's left of a timer depends on when the interruption came, so a near tie with
another timer may go either way.**

## Urgent signals
A line of the table of machines can list the signals that are urgent for that machine, whoever sends them
and whether or not they're broadcast:
```stet
Member { name: :drive, queue_size: 12, subscribes: [:halt, :resume], urgent: [:halt, :resume] },
```
The machine takes an urgent event before all the ordinary ones in its queue, and each kind in the order
that they were sent. An urgent event also goes before a timer that's due, overdue or resumed with no time
left, and so may cancel it. It does wait for a transition that has begun, and for 0s timers. In all else
it's like any other event. It needs room in the queue and in its pool, and it's handled, inherited, deferred
or ignored as the tables say. Once it's deferred it loses its lead, since deferred events come back in the
order that they were put in the queue.

- **Listing a signal as urgent neither subscribes to it nor gives it a pool.**
- **An urgent event waits for a whole recall,** however many deferred events a transition releases.
- **A flood of urgent events holds up other work.** The machine's ordinary events and its timers wait for
  as long as it lasts.
- **List signals that undo each other together.** If only `halt` were urgent, then `halt`, `resume`, `halt`
  could be taken as `halt`, `halt`, `resume`, and the car would move off after its last halt.

NOTES.md has the finer rules.

## What's proved
Most of the code is generic, and its proofs are for the types and closures in this repository. Each is
about one call, to a machine or to the hub. How those calls make up a run is
[only tested](#whats-only-tested).

**Choosing a transition.** An event gets the first enabled row for its signal, from the innermost active
state that has one. No row is chosen only if none is enabled.

**Active states.** They're always one state and all of those around it. A machine starts in its chart's
initial state, and only takes a transition of an active state. One with a target leaves its source and
enters the target, and one without changes no state or timer.

**Deferring.** The hub gives each event a serial number. A deferred event only returns ahead of one with an
earlier number, urgent or not, if the machine, as it is now, still defers that one. A recall only ends when
the machine still defers all that are left, the hub refuses it or an action fails. A machine's list of
deferred events has room for every event of the pools that it's made for.

**Sending.**
- A send that the hub accepts adds one event to the queue of each receiver that the tables name, and to no
  other. A send that it refuses changes nothing.
- An event doesn't change while any machine holds it, and reading it gives its own signal and fields.
- A running hub accepts a send if it finds the receivers and the pool, and finds room in them.
- The report's `dropped` is the number of dropped sends that the machines told the hub of.

**Pools.** An event's slot is free just when no queue has the event and each machine that took it has given
it back. Until then it's never written over, and `events_in_use` counts it. The compiler doesn't let a
machine give an event back twice, or forget to. Once the machines have given theirs back, closing the hub
frees every slot.

**Timers.**
- A timer only fires while its state is active, and never before it's due. It's then spent.
- A timer of `forever` or longer is never due, and the clock's end never shortens a delay.
- The timers of the states that a transition enters count from one moment, and start afresh unless it
  resumes them. The states that it keeps have theirs untouched.
- 0s timers go before all other timers and all queued events, innermost first.
- Of the timers that are still counting, the earliest goes first, and the innermost in a tie.
- An ordinary event at the front of the queue goes before such a timer if it was sent before the timer was
  due, and otherwise after it.
- The simulated clock never goes back, and never jumps past a timer that the hub has on record.

**Stopping.** A hub that's stopped stays so. It gives out no event or timer, and refuses every recall, which a
running hub never does.

**Failing.** Of the failures that the hub has on record, it never picks one that came after an action's, nor
the feed's after a stop in place of an action's. Once every thread has ended, it does pick one if there's
any.

**Going back.** In a chart that has a way back:
- A machine starts with no memories, and a transition replaces those of just the states that it leaves.
- Deep history or a resume ends in exactly the states that were active when its target was last left.
- Shallow history enters the remembered state directly inside the target, or rests in the target if the
  machine did. With no memory, all three ways end where a plain row would.
- After a resume, the timers of the target and the states inside it are as they were when the target was
  left. Spent ones stay spent, and each of the others has the rest of its delay to count.
- A timer with no time left goes before the ordinary events in the queue, and before timers that are still
  counting.

**Urgent signals.** A machine takes no ordinary event from its queue while one that it lists as urgent is
waiting there, and it takes each kind in the order that they were sent. No timer of over 0s fires while an
urgent event is waiting.

**Allocating.** The compiler checks that the code that sends, dispatches, defers, runs timers, remembers
and goes back never allocates (test/no_allocation.stet). That leaves out your own code, the trace,
statecharts.stet, runner.stet, and the calls that read the clock, sleep and wake.

## What's only tested
Every proved rule depends on these three things, which are only tested:
- **The right values are passed along.** That covers what you give to `send` or to a row such as
  `Row.after`, when the clock is read, what a machine tells the hub of its next timer, and which event a
  guard or an action is shown.
- **Your code is called.** The machine asks its own guards, runs its exit, transition and entry actions in
  that order, and shows what it does in the trace.
- **The work gets done.** A due timer does fire, a queued event is handled, and a run doesn't end early.

So are these parts of each subject:
- **Active states.** A transition keeps just the right outer states, and follows the right initial states.
- **Deferring.** Serial numbers follow the order of queueing. The list of deferred events is made for all
  the pools and for any urgent events, and each deferred event is put on it. A recall follows every
  transition, and a recalled event is then handled.
- **Sending.** The hub looks up the right receivers and pool, and a queue has room for just `queue_size`
  events of either kind. An action hears of every refusal except a stop's, and the hub is told once of each
  dropped send.
- **Pools.** A machine keeps an event until it has finished with it, and `run` closes the hub however it ends.
- **Timers.** One state's equal timers go in the table's order. The hub keeps each machine's next timer on
  record. Timers that never fire keep a run going in real time, but not in a simulation.
- **Stopping.** A machine asks the hub before each recall, and a cancel or a deadline stops the hub.
- **Failing.** The hub's record of failures is right, and `run` fails with the one that the hub picks.
- **Going back.** Timers with no time left keep their order among themselves.
- **Simulations.** Different machines take their turns in the right order.

The broadest tests are these:
- **Whole runs.** One generated machine is compared with a plain model in real time. So are three on the
  simulated clock, which send to each other through small queues and several small pools, and may be
  stopped partway (runs.tests). A slow machine with 0s timers has to match that model in real time too.
  Their rows take all three ways back, and those three and the slow one list urgent signals at random.
- **Interrupted timers.** Nested timers are left and resumed again and again, due or overdue, and each has
  to be tried once, in its turn and after its whole delay, as a plain list says (machine.tests).
- **Threads.** They finish one event before the next, and miss no wake. Each event that's accepted is
  finished once by each receiver, or counted in the report. Every event is back in its pool after a
  finish, a stop, a cancel or a failure. A failure on any thread stops the hub, and `run` fails with the
  right one, however long the machines take to tidy up. Simulations vary the threads' order, and
  test/stress.stet loads real ones.
- **`serve`, `serve_traced` and `send` don't allocate.** test/heap.sh takes them round 150,000 times on
  real threads, and the heap's log mustn't grow. That log is a sample, so it would miss a rare, small
  allocation. Writing each kind of trace line is tested exactly. A line that's longer than
  `serve_traced`'s `line_size` does grow its buffer. Stet's runtime also allocates for itself as a run
  goes on: at each thread's first wait, to start a helper thread, and to measure its memory.

## What's checked at run time
Serving a machine twice panics, and so does serving one that isn't in the hub's table.

A bug in the package would panic if it read or released a slot that nobody holds, deferred an event twice
or after a newer one that's as urgent, fired a timer in a machine that has none, or found no memory of a
state that an outer one remembers. The proofs are about calls that don't panic.

## Speed and memory
These times are for each event that a machine handles. Each is the median of 11 runs on four cores:

    stet build test/stress.stet -o tmp/stress
    tmp/stress 10

| Load | Time |
|-|-:|
| One machine that sends to itself | 0.3 µs |
| Two that pass one event back and forth | 1.6 µs |
| 100 events going round 4 machines | 0.7 µs |
| 100 events going round 255 machines | 1.3 µs |
| Broadcasts to 3 machines | 0.4 µs |
| A million broadcasts to 3 machines that defer their backlog | 1 µs |

The machines share one lock, which isn't held while a guard or an action runs, and waiting for it is most
of the cost under load. In real time, a wait for a timer was measured at about 1 ms or more, even for one
of 50 µs.

After startup, the time for an event doesn't depend on how the signals are numbered (test/backlogs.stet).

A machine only remembers if its chart has a way back. Then each transition that has a target reads the
hub's clock once more, and takes about 0.1 µs longer in a machine that runs alone.

A backlog is that cheap if no guard defers its events, and the urgent and the ordinary ones each return
oldest first. Otherwise the time can grow as the square of a pool's size. Each transition asks the guards
again, so handling 10,000 events one at a time, while a guard defers the rest, takes 0.4 s. Releasing 10,000
from behind 10,000 others takes 0.15 s.

A machine that has a `defer` row takes memory for every slot of every pool. With 255 such machines and
100,000 slots, that's about 880 MB in all. A machine that lists urgent signals takes twice the memory for its
queue and its list of deferred events.
