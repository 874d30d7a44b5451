# Reviews

## 2027-01-08, at 4e05469
One minor bug, about speed. I saw no lost event, panic or hang beyond what the README warns of.

### What I tried
Built callers on real threads, and tests that aren't committed:
- The README's example as a separate project, through to a release. The demo on both clocks, and 200
  piped simulations of it, which all matched morning.txt.
- 48,000 generated demo scripts full of ties. The door was never unlocked while the car moved, every
  accepted press was served, and no timer of the drive fired between a halt and its resume.
- Urgent events against 0s timers, due timers, deferrals and full queues. A resume after a slow action.
  Delays from 1 µs to 100 years.
- Five million mixed events in one queue, a million over 255 machines, and events of 2 MB.
- 80,000 runs that stop as they begin, and a feed that's asleep, busy, sending or reading.
- Fourteen deliberate slips in a copy of the code, to see what the claims permit. Eleven left every claim
  proved, and the tests caught all eleven. These four broke what the README then called proved: a queue
  that's "full" with one urgent event, looking up the wrong signal's pool, telling an action of a stop's
  refusal in place of a full queue's, and a hub that forgets a sleeping machine's timer.

### Bug
**A backlog behind a guarded deferral takes minutes, though its events return oldest first.**
- Input: one machine on the simulated clock, with a queue and a pool of 200,000. Its rows are
  `on(idle, work, action: count, to: busy)`, `defer(busy, work, guard: g)` and `after(busy, 1s, to: idle)`,
  and `g` always says yes. The feed sends 200,000 `work` events.
- Right answer: well under a second, by the README's "Speed". That gives the quadratic cost only for a
  backlog that neither returns oldest first nor is deferred with no guard, and the owner accepted the cost
  "as README.md gives it".
- What it did: it handled them all, in 99 s. 10,000 take 0.36 s, 20,000 take 1.5 s, and 40,000 take 5.9 s.
  Without the guard, 200,000 take 0.09 s.

### For the owner to decide
Each of these was seen. They follow the notes or could be meant, but could hurt a user.
1. **A clean stop can make `run` fail.** The feed sends an event for each line of standard input, and an
   action calls `stop` while the input is still open. The feed's read is canceled, and `run` fails with
   `"standard input": it was stopped`, so the program exits with 1. The report, with its counts of lost
   events, only comes from a second `run`. Neither README.md nor NOTES.md says that a stop cancels the
   feed's waits. A feed that sends on a timer likewise fails the run with `:stopped`, unless it catches that.
2. **An urgent halt can still be handled 51st.** A machine defers 50 `work` events, and at 100 ms enters a
   state that handles each in 20 ms. An urgent halt that's sent at 110 ms is handled at 1,115 ms, after
   all 50. The ticket's complaint stands for any backlog that has been deferred.
3. **An urgent halt never reaches a state that polls with a 0s timer** (an open question in NOTES.md).
   On each clock, over five million polls passed it, until a deadline discarded it.
4. **Routine traffic at one machine can refuse another's halt.** Two machines subscribe to `halt`, which
   has its own pool and is urgent for the first. The second's queue is full of `work`. The broadcast fails
   with `:queue_full`, and the first machine isn't halted. In the demo, eight obstructions and then a
   halt, all at one instant, fail the run with `:pool_empty`.
5. **A resume can reverse timers that are far from a tie.** A machine starts in `inner`, with a 500 ms
   timer, inside `outer`, whose 100 ms timer leaves both. At the start it's sent an event whose action
   takes 600 ms, one that leaves `inner` for a sibling, and one that resumes `inner`. A simulation fires
   only the 100 ms timer. Real time fires the 500 ms one, and then that. NOTES.md's other rules say so,
   but rule 9 reads as ruling it out, and the README only warns of a near tie.
6. **Whether a halt wins a simulated tie depends on the table of machines.** One machine's 1 s timer sends
   an urgent halt to another, which also has a 1 s timer. If the sender is listed first, the halt cancels
   that timer. Otherwise the timer fires first. The demo lists its people first.
7. **Deferred events may not return in the order that they were sent** (the other open question). `work`
   and then an urgent `halt` are queued together and both deferred. `halt` returns first.

## 2027-01-08, a second review, at 4e6e0c8
Two more minor bugs: a failure that gets lost, and another slow backlog. The code is as it was for the
review above, so its findings stand.

### What I tried
Built callers on real threads, which aren't committed:
- 20,000 random simulations against a new model, in Python. They had up to 6 machines of 12 states, with
  guards, deferrals, tied timers, all three ways back, urgent signals, small queues and pools, and stops.
  Every trace line, final state and report matched.
- A failure while others send, a failure during a stop, a deadline during a recall, and sends and a stop
  from a task beside `run`.
- 300,000 stops that race with a sleeping feed's start, some on one core and most under load. None hung.
- The order of two machines' piped trace, on both clocks, with and without flushes. The demo, frozen for
  20 s in real time.
- Charts of 100,000 states, 100,000 timers and 10,000 levels, a `const` one of 2,000 rows, and signals with
  large numbers. Memory stayed flat over ten million simulated timers.

### Bugs
**1. `run` can lose an action's failure, and report a full queue that the failure caused.**
- Input: one machine in real time, with a queue of 4 and a pool of 1,000,000. Its rows are
  `on(idle, work, action: jam)` and `defer(busy, work)`, and it never leaves `idle`. After 100 ms, the feed
  sends `work` once a millisecond. The action fails with `Jam` on the 21st, and the machine's function
  passes that straight on.
- Right answer: `run` fails with `Jam`. The README says that it fails with the first failure, and if the
  action doesn't fail then no send is refused (20 runs of 1,000 sends).
- What it did: in 20 of 20 runs it failed with "a receiver's queue is full", and never showed `Jam`. With a
  pool of 500,000 that happened once in 20 runs, and with 300,000 or fewer it didn't.

**2. Deferring takes minutes if a signal has a large number, such as a 16-bit code from a bus.**
- Input: the README's first example, with `serve` in place of `serve_traced`, a queue and a pool of
  1,000,000, and calls for floors 1 to 1,000,000. The `number` of `call` is 65,265.
- Right answer: about a second. These events return oldest first and are deferred with no guard, which the
  README's "Speed" gives as cheap. `Numbered` allows any number, and only warns of longer tables.
- What it did: it took 111 s, against 0.7 s with the number 0. It needs no backlog, either. While just one
  event of signal 65,535 is deferred, 200,000 others take 6.6 s, against 0.07 s while none is.

### For the owner to decide
Each of these was seen, and follows the notes or could be meant. They're numbered on from the list above.

8. **A stop, a deadline or a failure doesn't end a recall.** A machine is recalling 100 events, whose
   action waits 20 ms. A stop takes 2 s to end the run. After another machine fails, it still begins 95
   actions. At a deadline, 96 actions have their waits cut short, and the report has `discarded` 0. If
   those events were queued in place of deferred, one is cut short and `discarded` is 95.
9. **A state that a machine only passes through can still swallow a halt.** One state defers an urgent
   halt, the next has only a 0s timer, and the third handles halts. The halt is recalled and ignored in the
   second. NOTES.md's first open question keeps rule 8 to prevent this, but that only saves a queued halt.
10. **A pool that's large enough in a simulation can run out in real time.** Two machines pass one event
    back and forth 1,000 times, with a pool of 2. All 100 simulations succeed, and 85 of 100 real-time runs
    fail with `:pool_empty`. None fails with a pool of 3. The README says how to size a queue, but not a pool.
11. **`new_hub` accepts a halt that can't arrive.** If a machine lists it as urgent but doesn't subscribe,
    its broadcast succeeds and reaches nobody. If it's urgent and subscribed to but in no pool, nothing says
    so until the first halt fails with `:no_pool`.
12. **Two more ways to lose an action's failure.** If the machine's function in bug 1 takes 10 ms to tidy
    up before passing `Jam` on, it's lost even with a pool of 8. And if an action fails during a stop, after
    the feed's send was refused, `run` only says "the machines have stopped". Catching a failure and
    serving the machine again panics, which the README's list of panics leaves out.
13. **A timer of under 1 ms takes over 1 ms in real time.** A thousand 50 µs timers in a row take 1.1 s,
    where as many calls of `tasks.sleep(50us)` take 0.11 s.
14. **One `defer` row costs memory for every pool,** even those that the machine can't defer from. With an
    unrelated pool of 100,000, 255 machines take 900 MB, against 28 MB without that row.
