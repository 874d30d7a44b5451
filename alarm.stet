// When a timer is to fire. A machine orders its timers by this, and tells the hub of the first.

// The cases are in the order that their timers go.
internal type Alarm =
  | zero_delay               // A timer of 0s.
  | expired(Expiry)          // It was resumed with no time left.
  | counting(MonotonicTime)  // It's due at this time.
  | endless                  // It's turned off, or would be due after the clock's end.

// The place in line of a timer that was due when its state was left. Each transition that leaves
// states is a new round. The timer keeps this until it's tried, so no later interruption can change
// the order.
internal data Expiry { round: Size, was_due: MonotonicTime }

Expiry is Ordered

// No event was sent before this.
internal const at_once = MonotonicTime.distant_past()

// Returns none if the timer will never fire.
internal fn Alarm.due(self) -> MonotonicTime? {
  match self {
    :zero_delay | :expired(_) => at_once
    :counting(due) => due
    :endless => none
  }
}

// In a tie, neither goes before the other.
internal fn Alarm.goes_before(self, other: Alarm) -> Bool {
  match (self, other) {
    (:expired(expiry), :expired(other_expiry)) => expiry < other_expiry
    (:counting(due), :counting(other_due)) => due < other_due
    (:zero_delay, _) => other is not :zero_delay
    (:expired(_), _) => other is :counting(_) | :endless
    (:counting(_), _) => other is :endless
    (:endless, _) => false
  }
}
