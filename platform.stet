// All that the framework needs of the system: a clock, and a way to put a thread to sleep and wake
// it. These are kept apart so that the compiler can check that nothing else allocates.

import tasks { Notify }

internal trait Platform: Plain {
  now(self) -> MonotonicTime
  wake(self, key: Notify)
  sleep(self, key: Notify, until: MonotonicTime?, is_roused: nonblocking fn() -> Bool)
  is_canceled(self) -> Bool
}

internal data Threads {}

pub Threads is Platform {
  fn now(self) -> MonotonicTime { Clock.monotonic() }

  fn wake(self, key: Notify) { key.wake_all() }

  // `is_roused` catches a wake that came before the wait began. However this ends, the caller asks
  // `is_canceled` and then asks the hub again.
  fn sleep(self, key: Notify, until: MonotonicTime?, is_roused: nonblocking fn() -> Bool) {
    // If every thread waited `forever`, Stet would end the program as deadlocked.
    timeout = if until is some(due) { min(due - Clock.monotonic(), forever - 1s) } else { forever }
    if timeout > 0s { _ = key.wait_until(timeout, is_roused) }
  }

  // A machine that's never idle wouldn't hear of a cancel unless it yielded.
  fn is_canceled(self) -> Bool { not tasks.yield_now() }
}
