# Notes

## Open questions
- Is a cancel or a deadline a stop, when the feed fails after it and then an action does? We say so, since
  the report does, and the run fails with the action's failure.

## Rules that must always hold
1. The innermost state with an enabled transition handles each event.
2. A machine finishes one event before it begins the next.
3. Deferred events come back in the order that they were put in the machine's queue, except to pass one
   that's still deferred. Deferring never drops one.
4. A timer never fires after its state has been left, or before its time.
5. Each event returns to its pool exactly once, and not while a machine can still read it.
6. A broadcast reaches every subscriber or none, and they all read the same one event.
7. Nothing allocates after startup. That leaves out Stet's own runtime, and a trace line over `line_size`.
8. A machine never begins a queued event, even an urgent one, or a longer timer while an active state has
   a 0s timer that hasn't been tried.
9. Timers that one transition starts afresh go in the same order on both clocks, however long its actions
   take.
10. Every send by an action that a stop drops is counted in the report, once.
11. Deep history or a resume ends in exactly the states that were active when its target was last left,
    if it ever was.
12. However often it's interrupted and resumed, a timer fires at most once, only while its state is
    active, and never before it has counted its whole delay.
13. Remembering and going back allocate nothing after startup.
14. A machine never takes an ordinary event from its queue while an urgent one is waiting there.
15. A machine takes its urgent events in the order that they were sent.
16. Once a run is stopped, no machine takes another event, whether queued or deferred.
17. An action's failure that's passed on is never hidden by a later failure.

## Other rules
- A state's rows for one signal are tried in the table's order. An event that no state takes is ignored.
- A deferral counts as an enabled transition, so an inner state's wins over an outer state's transition.
- A transition with a target always leaves its source and enters its target, even if one is inside the
  other. Exits come first, then its action, and then entries. One with no target only runs its action.
- A state that has others inside it and no `initial` is one that the machine can rest in.
- Exit and entry actions can read the event that caused their transition.
- Deferred events are offered again after every transition, before any timer or queued event, even an
  urgent one. One that the new state neither handles nor defers is ignored.
- Urgency plays no part among deferred events. But an urgent one that's deferred can come back while an older,
  ordinary one is still in the queue.
- An event that the machine is ready for may pass an older one that's still deferred.
- Nothing but a transition makes a machine look at its deferred events. So a guard that decides a
  deferral should depend only on the machine's data and the event.
- A deferred event leaves the queue, but keeps its place in its pool.
- The timers of all the states that a transition enters count from its end, after its last entry action,
  and fire once for each entry that doesn't resume them. A machine's start counts as a transition. States
  that a transition keeps have their timers untouched.
- An ordinary event that was sent before a timer of over 0s was due is handled first, and may cancel it,
  unless the timer was resumed with no time left. In a tie the timer goes first.
- An urgent event goes before every timer of over 0s, even one that's overdue or was resumed with no time
  left, and may cancel it.
- Urgency only orders one machine's work. At one simulated time, an urgent event still waits for the other
  machines' timers and older events, so a flood of them at one machine doesn't shut out the rest.
- Timers that are due together go innermost first, and then in the table's order. So do a machine's 0s
  timers, whenever their states were entered.
- Any transition that leaves a state replaces what the machine remembers of it. So one that leaves its
  own target goes back to what it has just left.
- A resume only carries on the timers of its target and the states inside it. States that it enters
  around the target have fresh ones.
- A timer stops counting at the start of the transition that leaves its state, before the first exit
  action. One that had been tried stays spent after a resume, even if its guard said no.
- A timer of over 0s that was due but untried when its state was left is resumed with no time left. It
  goes after deferred events, 0s timers and urgent events, and before all ordinary ones. It also goes
  before any other timer of over 0s, even an overdue one of a state that the resume keeps.
- Timers that are resumed together keep their order. Of two with no time left, the one whose state was
  first left with it due goes first.
- A full queue or an empty pool refuses a send at once.
- A broadcast also reaches its sender, if that subscribes. With no subscribers it succeeds, and takes
  nothing from the pool.
- If a machine sends to a name that the hub doesn't have, or sends a signal that has no pool, its trace
  shows that by number, as in `sends call to #2`. Making its text then would allocate.
- No machine starts until every thread has called `serve`. A thread that returns without doing so stops
  the run.
- At a stop, a cancel, a deadline or a failure, a machine finishes the transition that it's in, and recalls
  nothing more, though it may still ask the guards of its deferred events. It runs no exit actions. What it
  sends meanwhile is dropped, with a note in its trace, and doesn't fail the action. The report's `dropped`
  has one for each such send, whatever its address. A send from outside fails with `:stopped`, and isn't
  counted.
- An action's failure stops the run before `serve` fails. Any other failure stops it on leaving the function
  that `run` was given.
- `run` fails with the first failure that's passed on. If an action has failed, whatever its machine's
  function fails with counts from that moment. If the function returns, the run ends as after a stop, so a
  feed that doesn't catch `:stopped` still fails it.
- A failure of the feed that follows a stop, a cancel or a deadline gives way to any action's.
- The failure that's in the lead cancels the other threads' waits once it's passed on. So a later failure
  doesn't cut a machine's tidying short.
- Events that are still queued or deferred when a run ends go back to their pools, and its report
  counts them as `discarded`. So does an event whose action failed.
- A hub is for one run. A second `run` returns the first one's report at once.
- In the demo, eight halts, resumes and obstructions can be waiting at once. A ninth fails the run.
