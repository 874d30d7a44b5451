// The controller serves one call at a time. It needs no list of calls, since it defers the others.

import statecharts { Behavior, Chart, Refusal }
import ./events { Event, Read, Send, floor_of }

pub type State = idle | busy | traveling | boarding
pub type Action = send_car | open_door
pub data Controller {}

type S = statecharts.StateRow<Controller>
type R = statecharts.Row<Controller>

const states = [
  S { state: :idle },
  S { state: :busy, initial: :traveling },
  S { state: :traveling, parent: :busy },
  S { state: :boarding, parent: :busy, entry: :open_door },
]

const transitions = [
  R.on(:idle, :call, action: :send_car, to: :busy),
  R.defer(:busy, :call),
  R.on(:traveling, :arrived, to: :boarding),
  R.on(:boarding, :closed, to: :idle),
]

pub const chart = Chart<Controller>.new(:idle, states, transitions)

pub Controller is Behavior {
  Event = Event
  State = State

  fn allows(self, _guard: (), _event: Read) -> Bool { true }

  fn perform(edit self, action: Action, event: Read, send: Send) fails Refusal {
    match action {
      :send_car => send(:to(:drive), :go(floor_of(event)))
      :open_door => send(:to(:door), :open)
    }
  }
}
