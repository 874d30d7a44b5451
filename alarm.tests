test "alarms go by their kind, and then by their round and time" {
  in_order: List<Alarm> = [
    :zero_delay,
    :expired(Expiry { round: 1, was_due: at_once + 5s }),
    :expired(Expiry { round: 1, was_due: at_once + 6s }),
    :expired(Expiry { round: 2, was_due: at_once + 4s }),
    :counting(at_once + 1s),
    :counting(MonotonicTime.distant_future()),
    :endless,
  ]

  for i, alarm in in_order {
    for j, other in in_order { expect alarm.goes_before(other) == (i < j) }
  }
}
