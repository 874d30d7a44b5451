// What the threads share: the pools, each machine's queue and next timer, who is working or asleep,
// whose failure came first, and the simulated clock.
//
// It's all behind one lock. That makes a broadcast a single step, which every subscriber sees in
// the same order, and lets the hub tell when there's nothing left to do. No guard or action runs
// under the lock. Nor does the hub read the clock or wake a thread, which its callers do outside
// it.

pub module  // A port type has to be in one. Programs have it as `statecharts.Hub`.

import tasks { Notify }
import ./alarm as alarms { Alarm }
import ./blame { Blame }
import ./crew { Crew }
import ./pool { Pool }
import ./queue { Queue }
import ./ring { Ring }
import ./routes { EventPool, Member, Routes, SetupError }
import ./vocabulary { Address, Message, Refusal, SignalOf }

// Says where an event is kept.
internal data Place { pool: Size = 0, slot: Size = 0 }

// One machine's hold on an event. The compiler doesn't let a lease be copied or dropped, so each
// one has to be given back to the hub, exactly once.
internal unique type Lease<E: Message> {
  internal readonly place: Place,
  internal readonly signal: SignalOf<E>,
} must finish

data Delivery {
  place: Place = Place {},
  sent_at: MonotonicTime = MonotonicTime.distant_past(),
  serial: Int = 0,  // Orders all events as they were queued, even at one time.
}

// Where an event stood in its machine's queue.
internal data Arrival { serial: Int, is_urgent: Bool }

// In a simulation the machines take turns, in an order that's the same in every run, once the feed
// has returned. Their work takes no time, and when they're all idle the clock jumps to the next
// timer.
pub type Pace = real_time | simulated

// What a machine is to do next. It waits until it's woken, or until the time that's given.
internal type Job<E: Message> =
  | start
  | event(Lease<E>, Arrival)
  | timer
  | wait(MonotonicTime?)
  | end

type Stage = absent | joined | started
type Phase = running | finished | stopped

type Mailbox<E: Message> {
  name: E.Name,
  queue: Queue<Delivery>,
  key: Notify,
  stage: Stage = :absent,
  alarm: Alarm? = none,  // That of the machine's first timer.
  is_busy: Bool = true,
  is_asleep: Bool = false,
  is_owed_a_wake: Bool = false,
}

pub port type Hub<E: Message> {
  routes: Routes<E>,
  pools: List<Pool<E>>,
  mailboxes: List<Mailbox<E>>,
  to_wake: Ring<Size>,
  absent_count: Size,
  busy_count: Size,  // The machines that are at work or yet to ask for any, and the feed.
  origin: MonotonicTime,
  simulated_now: MonotonicTime?,
  blame: Blame,
  phase: Phase = :running,
  sent_count: Int = 0,
  discarded: Int = 0,
  dropped: Int = 0,

  // The place of each lease that has been handed out, and of each that has been given back.
  lent: ProofOnly<List<Place>> = proof_only([]),
  given_back: ProofOnly<List<Place>> = proof_only([]),
}
  // A slot's holders are the queues that have its event, and the machines that have a lease on it.
  claim every place: Place {
    holder_count(@pools, place)
      == queued_count(@mailboxes, place) + @lent.count_of(place) - @given_back.count_of(place)
  }
  claim every method {
    identical(@routes, old @routes) and @mailboxes.size == old @mailboxes.size
  }
  claim every method { (@simulated_now is none) == (old @simulated_now is none) }
  // The simulated clock never goes back, and never jumps past a machine's timer.
  claim every method {
    if old @simulated_now is some(before) and @simulated_now is some(time) and time != before {
      before < time and every mailbox in @mailboxes {
        if mailbox.alarm?.due() is some(due) { time <= due }
      }
    }
  }
  // An event stays as it was sent for as long as anybody holds it.
  claim every method {
    every place: Place {
      if (old self).event_at(place) is some(before) and @event_at(place) is some(event) {
        identical(event, before)
      }
    }
  }
  claim every method {
    if (old self).has_ended() { @phase == old @phase }
  }
  // Only these methods move events.
  claim every method except [next, take_job] { @lent == old @lent }
  claim every method except [next, ask_to_recall, release, discard] {
    @given_back == old @given_back
  }
  claim every method except [post, next, take_job, close] {
    every at in 0..@mailboxes.size { @has_same_queue(at, old self) }
  }
  claim every method except [count_dropped] { @dropped == old @dropped }

// How a run ended.
pub data Report {
  // If it wasn't stopped, the machines ran out of things to do.
  was_stopped: Bool,
  // The events that were still queued or deferred, or whose action failed. A broadcast counts for
  // each machine.
  discarded: Int,
  // The sends that actions made during a stop. A broadcast counts once.
  dropped: Int = 0,
}

internal fn Hub.new(
  members: [Member<E>],
  pools: [EventPool<E>],
  pace: Pace,
  now: MonotonicTime,
) -> Hub<E> fails SetupError uses tasks {
  claim if succeeds {
    result.routes.has_members(members) and result.routes.has_pools(pools)
  }

  claim if succeeds {
    result.mailboxes.map(mailbox => mailbox.queue.capacity())
        == members.map(member => member.queue_size)
      and result.pools.map(pool => pool.free_count) == pools.map(pool => pool.size)
      and result.lent.is_empty()
      and result.given_back.is_empty()
      and result.dropped == 0
  }

  thread_count = Crew { machine_count: members.size }.thread_count()
  Hub {
    routes: Routes<E>.new(members, pools),
    pools: pools.map(pool => Pool<E>.new(pool.size)),
    mailboxes: members.map(member => Mailbox<E> {
      name: member.name,
      queue: Queue(
        member.queue_size,
        takes_urgent: not member.urgent.is_empty(),
        blank: Delivery {},
      ),
      key: Notify.new(),
    }),
    to_wake: Ring<Size>.new(members.size, 0),
    absent_count: members.size,
    busy_count: thread_count,
    origin: now,
    simulated_now: if pace is :simulated { now } else { none },
    blame: Blame(thread_count),
  }
}

// Returns how many events are out of their pools.
pub fn Hub.events_in_use(self) -> Size {
  claim result == @pools.sum(pool => pool.held_count())

  @pools.sum(pool => pool.size() - pool.free_count)
}

internal fn Hub.simulated_time(self) -> MonotonicTime? { @simulated_now }

internal fn Hub.elapsed(self, now: MonotonicTime) -> Duration {
  (@simulated_now else now) - @origin
}

// Queues one event for all of its receivers, or for none. Returns whether there's a thread to wake.
internal fn Hub.post(edit self, to: Address<E>, event: E, now: MonotonicTime) -> Bool
    fails Refusal {
  claim if fails { identical(self, old self) }
  claim if (old self).has_room(to, event.signal()) { succeeds }

  // Each receiver gets the event once, at the back of the lane that its own line of the table gives
  // the signal. No other lane gets it.
  claim if succeeds {
    every at in 0..@mailboxes.size {
      every is_urgent: Bool {
        (before, lane) = ((old self).lane(at, is_urgent), @lane(at, is_urgent))
        if @routes.reaches(to, event.signal(), at)
            and is_urgent == @routes.lists_as_urgent(at, event.signal().number()) {
          lane.last() is some(last)
            and lane == before + [last]
            and @keeps(last.place, event)
            and last.sent_at == (@simulated_now else now)
        } else {
          lane == before
        }
      }
    }
  }

  if @phase is not :running { fail :stopped }
  pool = @routes.pool(event.signal()) else fail :no_pool
  receivers = @routes.receivers(to, event.signal())
  if receivers.is_empty() { return false }
  if receivers.any(at => @mailboxes[at].queue.is_full()) { fail :queue_full }

  slot = @pools[pool].store(event, holders: receivers.size) else fail :pool_empty
  delivery = Delivery {
    place: Place { pool, slot },
    sent_at: @simulated_now else now,
    serial: @sent_count,
  }

  @sent_count += 1
  for done, at in receivers {
    invariant every place: Place {
      queued_count(@mailboxes, place)
        == queued_count(old @mailboxes, place) + if place == delivery.place { done } else { 0 }
    }

    invariant every other, mailbox in @mailboxes {
      (before, queue) = ((old @mailboxes)[other].queue, mailbox.queue)
      if receivers[..done].has(other) {
        queue.has_gained(delivery, @routes.lists_as_urgent(other, event.signal().number()), before)
      } else {
        identical(queue, before)
      }
    }

    spec queue_before = @mailboxes[at].queue
    @mailboxes[at].queue.push(delivery, @routes.is_urgent(at, event.signal()))
    prove every place: Place {
      count_in(@mailboxes[at].queue, place)
        == count_in(queue_before, place) + if place == delivery.place { 1 } else { 0 }
    }

    if @simulated_now is none { rouse(edit @mailboxes, edit @to_wake, at) }
  }

  @to_wake.size > 0
}

internal fn Hub.read(self, place: Place, field: E.Field) -> E.Value {
  claim @event_at(place) is some(event) and identical(result, event.get(field))

  @pools[place.pool].read(place.slot, event => event.get(field))
}

internal fn Hub.release(edit self, take lease: Lease<E>) {
  claim @given_back == old @given_back + [lease.place]

  Lease { place, .. } = take lease
  @pools[place.pool].release(place.slot)
  @given_back = proof_only(@given_back + [place])
}

// Says that a machine has made all that it needs, and returns its position and the key that wakes
// it. No machine starts until all have joined, so none allocates while another is running.
internal fn Hub.join(edit self, name: E.Name) -> (Size, Notify) {
  at = @routes.machine(name) else panic("only a machine in the hub's table can be served")
  if @mailboxes[at].stage is not :absent { panic("a machine can only be served once") }
  @mailboxes[at].stage = :joined
  @absent_count -= 1
  if @absent_count == 0 { @rouse_all() }
  (at, @mailboxes[at].key)
}

// Takes back the event that a machine has finished with, and gives it its next job. `now` may be
// an old reading, which at worst makes the machine wait for a time that has passed, and ask again.
internal fn Hub.next(
  edit self,
  at: Size,
  take finished: Lease<E>?,
  alarm: Alarm?,
  now: MonotonicTime,
) -> Job<E> {
  claim @given_back
    == if finished is some(lease) { old @given_back + [lease.place] } else { old @given_back }

  claim if (old self).has_ended() { result is :end }

  spec has_urgent = not (old self).lane(at, is_urgent: true).is_empty()

  // An event only leaves a lane from its front, as a lease for that lane's machine. It's only an
  // ordinary one if no urgent one is waiting.
  claim if result is :event(lease, arrival) {
    (old self).lane(at, has_urgent).first() is some(first)
      and first.place == lease.place
      and arrival == Arrival { serial: first.serial, is_urgent: has_urgent }
      and @lane(at, has_urgent) == (old self).lane(at, has_urgent)[1..]
      and @lane(at, not has_urgent) == (old self).lane(at, not has_urgent)
      and @lent == old @lent + [lease.place]
  } else {
    @has_same_queue(at, old self) and @lent == old @lent
  }

  claim every other in 0..@mailboxes.size { other == at or @has_same_queue(other, old self) }

  claim if result is :event(lease, _) {
    @event_at(lease.place) is some(event) and event.signal() == lease.signal
  }

  // A timer's job is never given out before its time.
  claim if result is :timer {
    alarm?.due() is some(due)
      and if @simulated_now is some(time) {
        due <= time
      } else {
        due <= now or ((old self).queued(at).first() is some(oldest) and due <= oldest.sent_at)
      }
  }

  // An ordinary event that was sent before the timer was due goes first, and any other waits for
  // the timer. An urgent one doesn't have to be in time, unless the timer is one of 0s.
  claim if result is :timer | :event(_, _)
      and alarm?.due() is some(due)
      and (old self).queued(at).first() is some(oldest) {
    (result is :timer) == (due <= oldest.sent_at and (alarm == :zero_delay or not has_urgent))
  }

  // A timer of over 0s can't take a machine out of its state while a halt is waiting for it. Nor
  // can a state that it only passes through swallow one.
  claim if result is :timer and has_urgent { alarm == :zero_delay }
  claim if alarm == :zero_delay { result is not :event(_, _) }

  // In real time, a running machine only waits if it has nothing to do, and only until its timer.
  claim if result is :wait(until) and @simulated_now is none and @absent_count == 0 {
    @queued(at).is_empty()
      and until
        == (if alarm == :endless { some(MonotonicTime.distant_future()) } else { alarm?.due() })
      and not (alarm?.due() is some(due) and due <= now)
  }

  if take finished is some(lease) { @release(lease) }
  @mailboxes[at].alarm = alarm
  @mailboxes[at].is_asleep = false
  @set_busy(at, false)
  if @may_work(at, now) {
    @set_busy(at, true)
    return @take_job(at)
  }

  @finish_if_quiet()
  if @phase is not :running { return :end }
  @mailboxes[at].is_asleep = true
  if @simulated_now is not none { return :wait(none) }
  :wait(if alarm is some(:endless) { MonotonicTime.distant_future() } else { alarm?.due() })
}

// Takes back the event that a machine has finished with, and says whether it may recall another.
internal fn Hub.ask_to_recall(edit self, take finished: Lease<E>?) -> Bool {
  claim @given_back
    == if finished is some(lease) { old @given_back + [lease.place] } else { old @given_back }

  claim result == not (old self).has_ended()

  if take finished is some(lease) { @release(lease) }
  @phase is :running
}

fn Hub.may_work(edit self, at: Size, now: MonotonicTime) -> Bool {
  if @phase is not :running or @absent_count > 0 { return false }
  if @simulated_now is none { @mailboxes[at].has_job(now) } else { @pass_turn() == at }
}

// In a simulation where nobody's at work, chooses the machine that goes next, and wakes it. Asking
// again gives the same answer until that machine has taken its job.
fn Hub.pass_turn(edit self) -> Size? {
  now = try @simulated_now
  if @busy_count > 0 { return none }

  var first: Turn? = none
  for at, mailbox in @mailboxes {
    invariant every seen in @mailboxes[..at] {
      if seen.alarm?.due() is some(due) {
        first is some(earliest) and earliest.time <= max(now, due)
      }
    }

    // The turn that's chosen is its machine's own, so the clock will have reached a timer's time.
    invariant if first is some(earliest) {
      earliest.machine < at and @mailboxes[earliest.machine].turn(earliest.machine, now) == earliest
    }

    turn = mailbox.turn(at, now) else continue
    if first is some(other) and other <= turn { continue }
    first = turn
  }

  turn = try first
  @simulated_now = max(now, turn.time)
  rouse(edit @mailboxes, edit @to_wake, turn.machine)
  turn.machine
}

// Turns go by time. At one time, timers come first and then events, as they were sent. A machine's
// turn is that of the job that it would take next, so urgency gets it no lead over the others.
data Turn { time: MonotonicTime, serial: Int = -1, machine: Size }

Turn is Ordered

fn Mailbox.turn(self, machine: Size, now: MonotonicTime) -> Turn? {
  if @stage is :joined { return Turn { time: MonotonicTime.distant_past(), machine } }

  // Without the `max`, a 0s timer would also pass other machines' starts and timers.
  if @is_timer_first() { return Turn { time: max(now, try @alarm?.due()), machine } }
  if @queue.is_empty() { return none }

  // The simulated clock stands still while any event is queued, so this one was sent just now.
  Turn { time: now, serial: @queue.front().serial, machine }
}

fn Mailbox.has_job(self, now: MonotonicTime) -> Bool {
  @stage is :joined or not @queue.is_empty() or (@alarm?.due() is some(due) and due <= now)
}

// Timers and ordinary events go in the order of their times, so neither can starve the other as
// long as the clock moves, and an event that came in time still gets to cancel a timer. The
// exception is a 0s timer, or one that was resumed with no time left, whose time is the distant
// past. An urgent event passes every timer but one of 0s, or a state that the machine only passes
// through could swallow it.
fn Mailbox.is_timer_first(self) -> Bool {
  if @queue.urgent.size > 0 and @alarm is not some(:zero_delay) { return false }
  @alarm?.due() is some(due) and (@queue.is_empty() or due <= @queue.front().sent_at)
}

fn Hub.take_job(edit self, at: Size) -> Job<E> {
  edit mailbox = @mailboxes[at]
  if mailbox.stage is :joined {
    mailbox.stage = :started
    return :start
  }

  if mailbox.is_timer_first() { return :timer }
  is_urgent = mailbox.queue.urgent.size > 0
  Delivery { place, serial, .. } = mailbox.queue.pop()
  @lent = proof_only(@lent + [place])
  signal = @pools[place.pool].read(place.slot, event => event.signal())
  :event(Lease { place, signal }, Arrival { serial, is_urgent })
}

fn Hub.set_busy(edit self, at: Size, is_busy: Bool) {
  @busy_count += Int(is_busy) - Int(@mailboxes[at].is_busy)
  @mailboxes[at].is_busy = is_busy
}

// Says that no more events will come from outside the machines.
internal fn Hub.end_feed(edit self) {
  @busy_count -= 1
  _ = @pass_turn()
  @finish_if_quiet()
}

fn Hub.finish_if_quiet(edit self) {
  if @busy_count > 0 { return }
  if @mailboxes.any(mailbox => mailbox.has_job(MonotonicTime.distant_future())) { return }
  if @simulated_now is none and @mailboxes.any(mailbox => mailbox.alarm is some(:endless)) {
    return
  }

  @end(:finished)
}

internal fn Hub.stop(edit self) {
  claim @has_ended()

  @end(:stopped)
}

// Stops the hub because one of this machine's actions has failed.
internal fn Hub.stop_for_action(edit self, at: Size) {
  claim @has_ended()

  @blame.add(at, :action)
  @stop()
}

// Says that a machine's function, or the feed, has returned or failed.
internal fn Hub.end_thread(edit self, thread: Size, has_failed: Bool) {
  claim if has_failed { @has_ended() }

  if has_failed {
    is_feed = @crew().role(thread) is :feed
    @blame.add(thread, if is_feed and @has_ended() { :feed_after_a_stop } else { :function })
    @stop()
  }

  @blame.end(thread, has_failed)
}

internal fn Hub.culprit(self) -> Size? { @blame.culprit() }

fn Hub.end(edit self, phase: Phase) {
  if @phase is not :running { return }
  @phase = phase
  @rouse_all()
}

internal fn Hub.has_ended(self) -> Bool { @phase is not :running }

internal fn Hub.crew(self) -> Crew { Crew { machine_count: @mailboxes.size } }

internal fn Hub.pool_sizes(self) -> List<Size> { @pools.map(pool => pool.size()) }

internal fn Hub.takes_urgent(self, name: E.Name) -> Bool { @routes.takes_urgent(name) }

internal fn Hub.signals(self) -> List<E.Signal> { @routes.signals }

internal fn Hub.names(self) -> List<E.Name> { @mailboxes.map(mailbox => mailbox.name) }

// Takes back an event that its machine never got to finish with.
internal fn Hub.discard(edit self, take lease: Lease<E>) {
  claim @given_back == old @given_back + [lease.place]

  @release(lease)
  @discarded += 1
}

// Counts a send that a stop refused, and whose action wasn't told.
internal fn Hub.count_dropped(edit self) {
  claim @dropped == old @dropped + 1

  @dropped += 1
}

// Returns the queued events to their pools, once the threads have ended.
internal fn Hub.close(edit self) -> Report {
  // If the machines have given back their leases, nobody holds any slot of any pool.
  claim every place: Place {
    if @lent.count_of(place) == @given_back.count_of(place) { holder_count(@pools, place) == 0 }
  }

  claim result.dropped == @dropped

  @stop()
  for edit mailbox in @mailboxes {
    while not mailbox.queue.is_empty() {
      spec queue_before = mailbox.queue
      place = mailbox.queue.pop().place
      prove every other: Place {
        count_in(mailbox.queue, other)
          == count_in(queue_before, other) - if other == place { 1 } else { 0 }
      }

      @pools[place.pool].release(place.slot)
      @discarded += 1
    }
  }

  prove every mailbox in @mailboxes { mailbox.queue.is_empty() }
  prove every place: Place { queued_count(@mailboxes, place) == 0 }
  Report { was_stopped: @phase is :stopped, discarded: @discarded, dropped: @dropped }
}

internal fn Hub.is_roused(self, at: Size) -> Bool { not @mailboxes[at].is_asleep }

// Returns the key of a machine that the caller has to wake.
internal fn Hub.next_to_wake(edit self) -> Notify? {
  if @to_wake.size == 0 { return none }
  edit mailbox = @mailboxes[@to_wake.remove(0)]
  mailbox.is_owed_a_wake = false
  mailbox.key
}

fn Hub.rouse_all(edit self) {
  for at in 0..@mailboxes.size { rouse(edit @mailboxes, edit @to_wake, at) }
}

fn rouse<E: Message>(edit mailboxes: [Mailbox<E>], edit to_wake: Ring<Size>, at: Size) {
  edit mailbox = mailboxes[at]
  if mailbox.is_asleep and not mailbox.is_owed_a_wake {
    to_wake.push(at)
    mailbox.is_owed_a_wake = true
  }

  mailbox.is_asleep = false
}

spec fn holder_count<E: Message>(pools: [Pool<E>], place: Place) -> Int {
  if place.pool < pools.size { pools[place.pool].holder_count(place.slot) } else { 0 }
}

spec fn queued_count<E: Message>(mailboxes: [Mailbox<E>], place: Place) -> Int {
  mailboxes.sum(mailbox => count_in(mailbox.queue, place))
}

spec fn count_in(queue: Queue<Delivery>, place: Place) -> Int {
  queue.urgent.contents().count(delivery => delivery.place == place)
    + queue.ordinary.contents().count(delivery => delivery.place == place)
}

// Says that there's no reason to refuse such an event.
spec fn Hub.has_room(self, to: Address<E>, signal: E.Signal) -> Bool {
  @phase is :running
    and not (to is :to(name) and @routes.machine(name) is none)
    and @routes.pool(signal) is some(pool)
    and pool < @pools.size
    and @pools[pool].free_count > 0
    and every at, mailbox in @mailboxes {
      not (@routes.reaches(to, signal, at) and mailbox.queue.is_full())
    }
}

// Says that an event is at this place, which is in the pool for its signal.
spec fn Hub.keeps(self, place: Place, event: E) -> Bool {
  @routes.pool(event.signal()) == place.pool and identical(@event_at(place), some(event))
}

spec fn Hub.event_at(self, place: Place) -> E? {
  if place.pool < @pools.size { @pools[place.pool].event_in(place.slot) } else { none }
}

spec fn Hub.lane(self, at: Int, is_urgent: Bool) -> [Delivery] {
  if 0 <= at < @mailboxes.size { @mailboxes[at].queue.lane(is_urgent) } else { [] }
}

spec fn Hub.has_same_queue(self, at: Int, before: Hub<E>) -> Bool {
  @lane(at, true) == before.lane(at, true) and @lane(at, false) == before.lane(at, false)
}

spec fn Hub.queued(self, at: Int) -> [Delivery] {
  if 0 <= at < @mailboxes.size { @mailboxes[at].queue.contents() } else { [] }
}
