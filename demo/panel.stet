// The call panel has a lamp for each floor. A button whose lamp is lit makes no second call.

import statecharts { Behavior, Chart, Refusal }
import ./events { Event, Read, Send, floor_count, floor_of }

pub type State = ready
pub type Guard = is_dark
pub type Action = light_and_call | put_out
pub data Panel { is_lit: [Bool; floor_count] = [false; floor_count] }

type S = statecharts.StateRow<Panel>
type R = statecharts.Row<Panel>

const transitions = [
  R.on(:ready, :press, guard: :is_dark, action: :light_and_call),
  R.on(:ready, :arrived, action: :put_out),
]

pub const chart = Chart<Panel>.new(:ready, [S { state: :ready }], transitions)

pub Panel is Behavior {
  Event = Event
  State = State

  fn allows(self, _guard: Guard, event: Read) -> Bool { not @is_lit[floor_of(event)] }

  fn perform(edit self, action: Action, event: Read, send: Send) fails Refusal {
    floor = floor_of(event)
    match action {
      :light_and_call => {
        @is_lit[floor] = true
        send(:to(:controller), :call(floor))
      }
      :put_out => @is_lit[floor] = false
    }
  }
}
