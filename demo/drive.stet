// The drive takes the car to a floor, at 2 s for each. An emergency halt holds it where it is.

import statecharts { Behavior, Chart, Refusal }
import ./events { Event, Floor, Read, Send, floor_of }

pub type State = powered | parked | moving | rising | falling | halted
pub type Guard = is_sent_up | is_sent_down | is_one_away
pub type Action = aim | pass_floor | arrive | announce
pub data Drive { floor: Floor = 0, target: Floor = 0 }

type S = statecharts.StateRow<Drive>
type R = statecharts.Row<Drive>

const states = [
  S { state: :powered, initial: :parked },
  S { state: :parked, parent: :powered },
  S { state: :moving, parent: :powered },
  S { state: :rising, parent: :moving },
  S { state: :falling, parent: :moving },
  S { state: :halted },
]

const transitions = [
  R.on(:parked, :go, guard: :is_sent_up, action: :aim, to: :rising),
  R.on(:parked, :go, guard: :is_sent_down, action: :aim, to: :falling),
  R.on(:parked, :go, action: :announce),
  R.after(:rising, 2s, guard: :is_one_away, action: :arrive, to: :parked),
  R.after(:rising, 2s, action: :pass_floor, to: :rising),
  R.after(:falling, 2s, guard: :is_one_away, action: :arrive, to: :parked),
  R.after(:falling, 2s, action: :pass_floor, to: :falling),
  R.on(:powered, :halt, to: :halted),
  R.defer(:halted, :go),
  R.on(:halted, :resume, to: :powered, via: :resume),
]

pub const chart = Chart<Drive>.new(:powered, states, transitions)

pub Drive is Behavior {
  Event = Event
  State = State

  fn allows(self, guard: Guard, event: Read) -> Bool {
    match guard {
      :is_sent_up => floor_of(event) > @floor
      :is_sent_down => floor_of(event) < @floor
      :is_one_away => (@target - @floor).abs() == 1
    }
  }

  fn perform(edit self, action: Action, event: Read, send: Send) fails Refusal {
    match action {
      :aim => @target = floor_of(event)
      :pass_floor => @floor += (@target - @floor).sign()
      :arrive => {
        @floor = @target
        send(:subscribers, :arrived(@floor))
      }
      :announce => send(:subscribers, :arrived(@floor))
    }
  }
}
