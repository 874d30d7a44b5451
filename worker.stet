// A machine's thread. It takes one job at a time from the hub, and runs it to completion.

import tasks { Notify }
import ./backlog { Entry }
import ./chart { Chart }
import ./facts { holds }
import ./held { Candidate, Held, Passed }
import ./hub { Arrival, Hub, Lease, Place }
import ./machine { Machine, Step }
import ./platform { Platform }
import ./trace { Note }
import ./vocabulary { Address, Behavior, Message, NameOf, Refusal, SignalOf }

internal type Worker<B: Behavior, P: Platform> {
  machine: Machine<B>,
  held: Held<B.Event>,
  platform: P,
}

// Allocates all that the machine will need.
internal fn Worker.new(
  chart: Chart<B>,
  pool_sizes: [Size],
  takes_urgent: Bool,
  platform: P,
) -> Worker<B, P> {
  deferrals = chart.deferral_count()
  held = if deferrals > 0 {
    Held<B.Event>.new(pool_sizes, takes_urgent, deferrals, chart.choices.signal_count)
  } else {
    Held<B.Event>.never_deferring()
  }

  Worker { machine: Machine(chart), held, platform }
}

// Runs the machine until the run ends, and returns the state that it ended in, or none if it never
// started. The events that it holds go back to their pools even if an action fails.
internal fn Worker.serve(
  take self,
  hub: port Hub<B.Event>,
  name: NameOf<B.Event>,
  edit behavior: B,
  watch: fn(Note<B>),
) -> B.State? fails B.Failure {
  var worker = take self
  (at, key) = hub.join(name)
  wake_sleepers(hub, worker.platform)
  worker.work(hub, at, key, edit behavior, watch) catch e {
    // This comes first, since it takes a while to look through a large pool.
    hub.stop_for_action(at)
    wake_sleepers(hub, worker.platform)
    _ = worker.finish(hub)
    fail e
  }

  worker.finish(hub)
}

fn Worker.finish(take self, hub: port Hub<B.Event>) -> B.State? {
  Worker { machine, held, .. } = take self
  held.finish((take lease) => hub.discard(lease))
  machine.state()
}

fn Worker.work(
  edit self,
  hub: port Hub<B.Event>,
  at: Size,
  key: Notify,
  edit behavior: B,
  watch: fn(Note<B>),
) fails B.Failure {
  // This is only read after a sleep. While there are events, their own times order the timers.
  var last_reading = MonotonicTime.distant_past()
  loop {
    if @platform.is_canceled() { hub.stop() }

    // The hub only gives out an ordinary event that was sent before `due`, so none can pass a 0s
    // timer, or one that was resumed with no time left. An urgent event only waits for one of 0s.
    alarm = @machine.next_alarm()?.alarm
    holds(proof_only(not @machine.has_timer_due_at_once() or is_before_any_event(alarm?.due())))
    holds(proof_only((alarm == :zero_delay) == @machine.has_0s_timer()))
    match hub.next(at, @held.end(), alarm, last_reading) {
      :start => @machine.start(
        () => time_of(hub, @platform),
        step => run_step(hub, @platform, edit behavior, step, none, watch),
      )
      :event(lease, arrival) => @offer(hub, lease, arrival, edit behavior, watch)
      :timer => @fire_timer(hub, edit behavior, watch)
      :wait(until) => {
        wake_sleepers(hub, @platform)
        @platform.sleep(key, until, () => hub.is_roused(at))
        if until is not none { last_reading = @platform.now() }
      }
      :end => {
        wake_sleepers(hub, @platform)
        return
      }
    }
  }
}

fn Worker.offer(
  edit self,
  hub: port Hub<B.Event>,
  take lease: Lease<B.Event>,
  arrival: Arrival,
  edit behavior: B,
  watch: fn(Note<B>),
) fails B.Failure {
  (place, signal) = (lease.place, lease.signal)
  @held.begin(lease)
  at = @select(hub, place, signal, behavior) else return watch(:ignored(signal))
  if @machine.row(at).is_deferral {
    @held.defer(arrival)
    watch(:deferred(signal, @machine.row(at).from))
  } else {
    @handle(hub, at, place, signal, edit behavior, watch)
    @recall(hub, edit behavior, watch)
  }
}

// Offers the deferred events again, oldest first, until all that are left are still deferred or the
// run is stopped.
fn Worker.recall(edit self, hub: port Hub<B.Event>, edit behavior: B, watch: fn(Note<B>))
    fails B.Failure {
  // Without a claim of its own, this would leave each `holds` below for its callers to prove.
  claim @held.count() <= (old @held).count()

  spec var deferrals = List<Deferral<B>>()
  var passed = Passed {}
  while @held.peek(passed) is some(next) {
    invariant @defers_all_passed(passed, behavior, deferrals)

    choice = @select(hub, next.place, next.signal, behavior)
    if choice is some(at) and @machine.row(at).is_deferral {
      spec deferrals =
        deferrals + [Deferral { place: next.place, machine: @machine, behavior, row: at }]
      @pass(next, edit passed)
      continue
    }

    if @platform.is_canceled() { hub.stop() }
    if not hub.ask_to_recall(@held.end()) { return }

    // An event only returns ahead of older ones if the machine, as it is now, defers them all.
    holds(proof_only(@defers_all_older(next, behavior, deferrals)))
    @held.recall(next)
    watch(:recalled(next.signal))
    if choice is some(at) {
      @handle(hub, at, next.place, next.signal, edit behavior, watch)
      passed = Passed {}  // The machine may now be ready for an older event.
    } else {
      watch(:ignored(next.signal))
    }
  }

  // No event that the machine is ready for is left to be overtaken by a newer one.
  holds(proof_only(@defers_all(behavior, deferrals)))
}

// Moves a recall past an event that's still deferred, and past any others that can be skipped.
// Without `inline`, looking through events that a guard defers measured 5% slower.
inline fn Worker.pass(edit self, next: Candidate<B.Event>, edit passed: Passed) {
  // A skip starts from a backlog's oldest event, so a second one would get no further than the
  // first. It returns 0 if it took a guard to defer that event, which has to be passed all the
  // same.
  count = if next.at == 0 { max(@skip(next.is_urgent), 1) } else { next.at + 1 }
  passed.set(next.is_urgent, count)
}

// Returns how many of a backlog's oldest events the machine defers with no guard to ask. Without
// this, a busy state would look through a long backlog each time that it's entered, and each halt
// through all the work that it passes.
fn Worker.skip(edit self, is_urgent: Bool) -> Size {
  proved require @machine.has_started()
  claim every kind: Bool { @held.entries(kind) == (old @held).entries(kind) }
  claim every at, entry in @held.entries(is_urgent) {
    at >= result or @machine.must_defer(entry.signal)
  }

  @held.skip(is_urgent, signal => @machine.always_defers(signal))
}

fn Worker.select(
  self,
  hub: port Hub<B.Event>,
  place: Place,
  signal: SignalOf<B.Event>,
  behavior: B,
) -> Size? {
  claim @machine.may_choose(result, signal.number())

  @machine.select(signal, guard => behavior.allows(guard, field => hub.read(place, field)))
}

fn Worker.handle(
  edit self,
  hub: port Hub<B.Event>,
  at: Size,
  place: Place,
  signal: SignalOf<B.Event>,
  edit behavior: B,
  watch: fn(Note<B>),
) fails B.Failure {
  proved require @machine.can_take(at) and not @machine.row(at).is_deferral

  from = @machine.row(at).from
  watch(if @machine.state() == from { :handled(signal, from) } else { :inherited(signal, from) })
  @follow(hub, at, place, edit behavior, watch)
}

fn Worker.fire_timer(edit self, hub: port Hub<B.Event>, edit behavior: B, watch: fn(Note<B>))
    fails B.Failure {
  timer = @machine.spend_alarm(guard => behavior.allows(guard, _ => none)) else return
  watch(:timed_out(@machine.row(timer.transition).from, timer.delay))
  @follow(hub, timer.transition, none, edit behavior, watch)
  @recall(hub, edit behavior, watch)
}

fn Worker.follow(
  edit self,
  hub: port Hub<B.Event>,
  at: Size,
  event: Place?,
  edit behavior: B,
  watch: fn(Note<B>),
) fails B.Failure {
  proved require @machine.can_take(at)

  @machine.follow(
    at,
    () => time_of(hub, @platform),
    step => run_step(hub, @platform, edit behavior, step, event, watch),
  )
}

fn run_step<B: Behavior, P: Platform>(
  hub: port Hub<B.Event>,
  platform: P,
  edit behavior: B,
  step: Step<B>,
  event: Place?,
  watch: fn(Note<B>),
) fails B.Failure {
  match step {
    :exit(state) => watch(:exited(state))
    :resume(state) => watch(:resumed(state))
    :enter(state) => watch(:entered(state))
    :act(action) => behavior.perform(
      action,
      field => hub.read(try event, field),
      (to, sent) => {
        // The note comes first, or a trace could show the receiver acting before it was asked to.
        watch(:sending(to, sent))
        send(hub, platform, to, sent) catch refusal {
          watch(:refused(refusal))

          // A stop that comes in the middle of a transition mustn't cut it short, so the report
          // is told in place of the action.
          if refusal is :stopped { hub.count_dropped() } else { fail refusal }
        }
      },
    )
  }
}

fn time_of<E: Message, P: Platform>(hub: port Hub<E>, platform: P) -> MonotonicTime {
  hub.simulated_time() else platform.now()
}

internal fn send<E: Message, P: Platform>(hub: port Hub<E>, platform: P, to: Address<E>, event: E)
    fails Refusal {
  if hub.post(to, event, platform.now()) { wake_sleepers(hub, platform) }
}

internal fn stop<E: Message, P: Platform>(hub: port Hub<E>, platform: P) {
  hub.stop()
  wake_sleepers(hub, platform)
}

internal fn wake_sleepers<E: Message, P: Platform>(hub: port Hub<E>, platform: P) {
  while hub.next_to_wake() is some(key) { platform.wake(key) }
}

spec fn is_before_any_event(due: MonotonicTime?) -> Bool {
  due is some(time) and every sent_at: MonotonicTime { time <= sent_at }
}

// A machine with these states and this data was offered the event at this place, and chose this
// row.
spec data Deferral<B: Behavior> { place: Place, machine: Machine<B>, behavior: B, row: Size }

// The machine, as it is now, defers this event.
spec fn Worker.still_defers(self, entry: Entry, behavior: B, deferrals: [Deferral<B>]) -> Bool {
  @machine.must_defer(entry.signal) or any deferral in deferrals {
    deferral.place == entry.place
      and identical(deferral.machine, @machine)
      and identical(deferral.behavior, behavior)
      and @machine.is_deferral(deferral.row)
  }
}

spec fn Worker.defers_all_passed(
  self,
  passed: Passed,
  behavior: B,
  deferrals: [Deferral<B>],
) -> Bool {
  every is_urgent: Bool {
    every at, entry in @held.entries(is_urgent) {
      at >= passed.count(is_urgent) or @still_defers(entry, behavior, deferrals)
    }
  }
}

spec fn Worker.defers_all_older(
  self,
  next: Candidate<B.Event>,
  behavior: B,
  deferrals: [Deferral<B>],
) -> Bool {
  every is_urgent: Bool {
    every entry in @held.entries(is_urgent) {
      entry.serial >= @held.serial_of(next) or @still_defers(entry, behavior, deferrals)
    }
  }
}

spec fn Worker.defers_all(self, behavior: B, deferrals: [Deferral<B>]) -> Bool {
  every is_urgent: Bool {
    every entry in @held.entries(is_urgent) { @still_defers(entry, behavior, deferrals) }
  }
}
