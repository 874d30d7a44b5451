# Notes

## Open questions
- **An inner state defers an event that an outer state has a transition for. Which wins?** The
  inner one, as in UML. A deferral is a row of the table, and counts as an enabled transition.
- **May a deferred event pass an older one that's still deferred?** Yes, or the older one could block
  the event that would release it. Those that the machine is ready for return oldest first.
- **What happens when a queue is full or a pool is empty?** The sender is refused at once, and
  nothing is delivered. Waiting could deadlock two machines, and dropping would hide the loss.

## Rules that must always hold
1. The innermost state with an enabled transition handles each event.
2. A machine finishes one event before it begins the next.
3. Deferred events come back in the order that they arrived, and none is lost.
4. A timer never fires after its state has been left, or before its time.
5. Each event returns to its pool exactly once, and not while a machine can still read it.
6. A broadcast reaches every subscriber or none, and they all read the same one event.
7. Nothing allocates after startup.
