// Decides which thread's failure a run fails with. An action's failure takes its place in line at
// once, but only counts if its machine's function goes on to fail.

internal type Cause =
  | action
  | function           // A machine's function, or the feed.
  | feed_after_a_stop  // The stop may have caused this, by refusing a send or canceling a wait.

data Fault { order: Int, cause: Cause }
data Thread { fault: Fault? = none, has_ended: Bool = false }

internal type Blame { threads: List<Thread>, fault_count: Int = 0 }
  claim every thread in @threads {
    if thread.fault is some(fault) { fault.order < @fault_count }
  }

internal fn Blame.new(thread_count: Size) -> Blame {
  Blame { threads: List.filled(thread_count, Thread {}) }
}

// Puts a thread's failure behind all of the others, unless the thread already has a place.
internal fn Blame.add(edit self, at: Size, cause: Cause) {
  edit thread = @threads[at]
  if thread.has_ended or thread.fault is not none { return }
  thread.fault = Fault { order: @fault_count, cause }
  @fault_count += 1
}

internal fn Blame.end(edit self, at: Size, has_failed: Bool) {
  edit thread = @threads[at]
  thread.has_ended = true
  if not has_failed { thread.fault = none }
}

// Returns the thread whose failure comes first, once it has passed that on.
internal fn Blame.culprit(self) -> Size? {
  // Neither a later failure, nor the feed's after a stop, can hide an action's.
  claim if result is some(at) {
    @threads.get(at) is some(thread)
      and thread.has_ended
      and thread.fault is some(chosen)
      and every other in @threads {
        if other.fault is some(fault) and fault.cause is :action {
          chosen.order <= fault.order and chosen.cause is not :feed_after_a_stop
        }
      }
  }

  claim if result is none and (every thread in @threads { thread.has_ended }) {
    every thread in @threads { thread.fault is none }
  }

  var first = try @earliest(only_actions: false)
  if first.1.cause is :feed_after_a_stop { first = @earliest(only_actions: true) else first }
  if @threads[first.0].has_ended { first.0 } else { none }
}

fn Blame.earliest(self, only_actions: Bool) -> (Size, Fault)? {
  var first: (Size, Fault)? = none
  for at, thread in @threads {
    invariant if first is some((chosen, fault)) {
      chosen < at
        and @threads[chosen].fault == fault
        and (not only_actions or fault.cause is :action)
    }

    invariant every seen in @threads[..at] {
      if seen.fault is some(other) and (not only_actions or other.cause is :action) {
        first is some((_, fault)) and fault.order <= other.order
      }
    }

    fault = thread.fault else continue
    if only_actions and fault.cause is not :action { continue }
    if first is some((_, other)) and other.order < fault.order { continue }
    first = (at, fault)
  }

  first
}
