// Starts a run's threads, and collects their failures.

import cores
import tasks { Notify }
import ./hub { Hub, Report }
import ./platform { Threads }
import ./vocabulary { Message }
import ./worker

// Runs the threads to their end, closes the hub, and fails with the failure that the hub blames.
internal fn run<E: Message, F: Copy>(
  hub: port Hub<E>,
  feed: concurrent fn() fails F,
  machine: concurrent fn(E.Name) fails F,
) -> Report fails F {
  with Failures<F> = FailureList<F>.new(hub.crew().thread_count()) {
    run_threads(hub, feed, machine)
    report = hub.close()
    culprit = hub.culprit() else return report
    fail Failures<F>.hand_over(culprit) else panic("a thread that fails keeps its failure")
  }
}

// A thread fails with this to have `cores.each` cancel the others. None does so while a machine
// that failed sooner is still tidying up, since that would cut its waits short.
data CancelTheOthers {}

fn run_threads<E: Message, F: Copy>(
  hub: port Hub<E>,
  feed: concurrent fn() fails F,
  machine: concurrent fn(E.Name) fails F,
) {
  (crew, names) = (hub.crew(), hub.names())
  machine_ended = Notify.new()
  cores.each(crew.thread_count(), thread => {
    match crew.role(thread) {
      :machine(at) => run_machine(hub, thread, machine_ended, () => machine(names[at]))
      :feed => run_feed(hub, thread, machine_ended, feed)
    }

    if hub.culprit() is not none { fail CancelTheOthers {} }
  }) catch CancelTheOthers(_) {}
}

// This and `run_feed` are inline, so that they add no frame beneath all that a thread does. With
// one, a recall measured 7% slower, as the runtime kept growing the stack for it.
inline fn run_machine<E: Message, F: Copy>(
  hub: port Hub<E>,
  thread: Size,
  machine_ended: Notify,
  machine: fn() fails F,
) {
  has_failed = keep_failure(thread, machine)
  end_thread(hub, thread, has_failed)
  worker.stop(hub, Threads {})  // If `machine` didn't serve, the others are waiting for it.
  machine_ended.wake_all()
}

// A machine only ends when the run does, so that cancels the feed's waits.
inline fn run_feed<E: Message, F: Copy>(
  hub: port Hub<E>,
  thread: Size,
  machine_ended: Notify,
  feed: fn() fails F,
) {
  has_failed = keep_failure(thread, () => {
    if not hub.has_ended() { tasks.cancel_on_wake(machine_ended, feed) }
  })

  end_thread(hub, thread, has_failed)
  hub.end_feed()
  worker.wake_sleepers(hub, Threads {})
}

// Tells the hub how a thread's function ended.
fn end_thread<E: Message>(hub: port Hub<E>, thread: Size, has_failed: Bool) {
  if tasks.is_canceled() { hub.stop() }  // The function may have been cut short.
  hub.end_thread(thread, has_failed)
}

// Calls a thread's function, keeps its failure, and returns whether there was one.
fn keep_failure<F: Copy>(thread: Size, function: fn() fails F) -> Bool {
  function() catch e {
    Failures<F>.keep(thread, e)
    return true
  }

  false
}

// Keeps the failures themselves until every thread has ended. The hub doesn't know their type.
port Failures<F> {
  keep(thread: Size, take failure: F)
  hand_over(thread: Size) -> F?
}

locked type FailureList<F: Copy + Owned> { by_thread: List<F?> }

fn FailureList.new(thread_count: Size) -> FailureList<F> {
  FailureList { by_thread: List<F?>.filled(thread_count, none) }
}

FailureList<F> is Failures<F> {
  fn keep(edit self, thread: Size, take failure: F) { @by_thread[thread] = failure }
  fn hand_over(edit self, thread: Size) -> F? { @by_thread[thread].take() }
}
