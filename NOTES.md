# Notes

## Rules that must always hold
1. The innermost state with an enabled transition handles each event.
2. A machine finishes one event before it begins the next.
3. Deferred events come back in the order that they were put in the machine's queue, except to pass one
   that's still deferred. Deferring never drops one.
4. However often it's interrupted and resumed, a timer fires at most once, only while its state is
   active, and never before it has counted its whole delay.
5. Each event returns to its pool exactly once, and not while a machine can still read it.
6. A broadcast reaches every subscriber or none, and they all read the same one event.
7. Nothing allocates after startup, not even remembering and going back. That leaves out Stet's own
   runtime, and a trace line over `line_size`.
8. A machine never begins a queued event, even an urgent one, or a longer timer while an active state has
   a 0s timer that hasn't been tried.
9. Timers that one transition starts afresh go in the same order on both clocks, however long its actions
   take. This doesn't cover timers that are later resumed, even if they're far from a tie.
10. Every send by an action that a stop drops is counted in the report, once.
11. Deep history or a resume ends in exactly the states that were active when its target was last left,
    if it ever was.
12. A machine takes its urgent events in the order that they were sent, and never takes an ordinary event
    from its queue while an urgent one is waiting there.
13. Once a run is stopped, no machine takes another event, whether queued or deferred.
14. An action's failure that's passed on is never hidden by a later failure.

## Other rules
These are the rules that neither SPEC.md nor README.md gives.

### Transitions
- A deferral counts as an enabled transition, so an inner state's wins over an outer state's transition.
- A transition leaves its source and enters its target even if one is inside the other.
- A state that has others inside it and no `initial` is one that the machine can rest in.
- Exit and entry actions can read the event that caused their transition.
- A way back that leaves its own target goes back to what it has just left.

### Deferring
- Nothing but a transition makes a machine look at its deferred events. So a guard that decides a
  deferral should depend only on the machine's data and the event.
- An urgent event that's deferred can come back while an older, ordinary one is still in the queue.

### Timers
- A machine's start counts as a transition, so its first timers count from after the last entry action.
- Timers that are due together go innermost first, and then in the table's order. So do a machine's 0s
  timers, whenever their states were entered.
- A timer that's resumed with no time left goes before any other timer of over 0s, even an overdue one of a
  state that the resume keeps. Of two with no time left, the one whose state was first left with it due
  goes first.

### Simulations
- A tie between different machines' timers goes by the table of machines. So an urgent halt that one timer
  sends only cancels the other if the sender is listed first.
- Urgency only orders one machine's work. At one simulated time, an urgent event still waits for the other
  machines' timers and older events, so a flood of them at one machine doesn't shut out the rest.

### Sending
- A broadcast also reaches its sender, if that subscribes. With no subscribers it takes nothing from the
  pool.
- If a machine sends to a name that the hub doesn't have, or sends a signal that has no pool, its trace
  shows that by number, as in `sends call to #2`. Making its text then would allocate.
- In the demo, eight halts, resumes and obstructions can be waiting at once. A ninth fails the run.

### Starting, stopping and failing
- No machine starts until every thread has called `serve`. A thread that returns without doing so stops
  the run.
- A hub is for one run. A second `run` returns the first one's report at once.
- A machine that's stopped runs no exit actions, but it may still ask the guards of its deferred events.
- A send that a stop drops has a note in the trace, and adds one to `dropped` whatever its address. A send
  from outside isn't counted.
- A failure that isn't an action's only stops the run on leaving the function that `run` was given.
- The failure that's in the lead cancels the other threads' waits once it's passed on. So a later failure
  doesn't cut a machine's tidying short.
