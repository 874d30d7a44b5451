# Reviews

## 2027-01-08, at 4e05469
One minor bug, about speed. I saw no lost event, panic or hang beyond what the README warns of.

### What I tried
Built callers on real threads, and tests that aren't committed:
- The README's example as a separate project, through to a release. The demo on both clocks, and 200
  piped simulations of it, which all matched morning.txt.
- 48,000 generated demo scripts full of ties. The door was never unlocked while the car moved, every
  accepted press was served, and no timer of the drive fired between a halt and its resume.
- Urgent events against 0s timers, due timers, deferrals and full queues. A resume after a slow action.
  Delays from 1 µs to 100 years.
- Five million mixed events in one queue, a million over 255 machines, and events of 2 MB.
- 80,000 runs that stop as they begin, and a feed that's asleep, busy, sending or reading.
- Fourteen deliberate slips in a copy of the code, to see what the claims permit. Eleven left every claim
  proved, and the tests caught all eleven. These four broke what the README then called proved: a queue
  that's "full" with one urgent event, looking up the wrong signal's pool, telling an action of a stop's
  refusal in place of a full queue's, and a hub that forgets a sleeping machine's timer.

### Bug
**A backlog behind a guarded deferral takes minutes, though its events return oldest first.**
- Input: one machine on the simulated clock, with a queue and a pool of 200,000. Its rows are
  `on(idle, work, action: count, to: busy)`, `defer(busy, work, guard: g)` and `after(busy, 1s, to: idle)`,
  and `g` always says yes. The feed sends 200,000 `work` events.
- Right answer: well under a second, by the README's "Speed". That gives the quadratic cost only for a
  backlog that neither returns oldest first nor is deferred with no guard, and the owner accepted the cost
  "as README.md gives it".
- What it did: it handled them all, in 99 s. 10,000 take 0.36 s, 20,000 take 1.5 s, and 40,000 take 5.9 s.
  Without the guard, 200,000 take 0.09 s.

### For the owner to decide
Each of these was seen. They follow the notes or could be meant, but could hurt a user.
1. **A clean stop can make `run` fail.** The feed sends an event for each line of standard input, and an
   action calls `stop` while the input is still open. The feed's read is canceled, and `run` fails with
   `"standard input": it was stopped`, so the program exits with 1. The report, with its counts of lost
   events, only comes from a second `run`. Neither README.md nor NOTES.md says that a stop cancels the
   feed's waits. A feed that sends on a timer likewise fails the run with `:stopped`, unless it catches that.
2. **An urgent halt can still be handled 51st.** A machine defers 50 `work` events, and at 100 ms enters a
   state that handles each in 20 ms. An urgent halt that's sent at 110 ms is handled at 1,115 ms, after
   all 50. The ticket's complaint stands for any backlog that has been deferred.
3. **An urgent halt never reaches a state that polls with a 0s timer** (an open question in NOTES.md).
   On each clock, over five million polls passed it, until a deadline discarded it.
4. **Routine traffic at one machine can refuse another's halt.** Two machines subscribe to `halt`, which
   has its own pool and is urgent for the first. The second's queue is full of `work`. The broadcast fails
   with `:queue_full`, and the first machine isn't halted. In the demo, eight obstructions and then a
   halt, all at one instant, fail the run with `:pool_empty`.
5. **A resume can reverse timers that are far from a tie.** A machine starts in `inner`, with a 500 ms
   timer, inside `outer`, whose 100 ms timer leaves both. At the start it's sent an event whose action
   takes 600 ms, one that leaves `inner` for a sibling, and one that resumes `inner`. A simulation fires
   only the 100 ms timer. Real time fires the 500 ms one, and then that. NOTES.md's other rules say so,
   but rule 9 reads as ruling it out, and the README only warns of a near tie.
6. **Whether a halt wins a simulated tie depends on the table of machines.** One machine's 1 s timer sends
   an urgent halt to another, which also has a 1 s timer. If the sender is listed first, the halt cancels
   that timer. Otherwise the timer fires first. The demo lists its people first.
7. **Deferred events may not return in the order that they were sent** (the other open question). `work`
   and then an urgent `halt` are queued together and both deferred. `halt` returns first.
