// The door opens when it's told to, and closes by itself unless something is in the way.

import statecharts { Behavior, Chart, Refusal }
import ./events { Event, Read, Send }

pub type State = locked | unlocked | opening | open | closing
pub type Action = report_closed
pub data Door {}

type S = statecharts.StateRow<Door>
type R = statecharts.Row<Door>

const states = [
  S { state: :locked },
  S { state: :unlocked, initial: :opening },
  S { state: :opening, parent: :unlocked },
  S { state: :open, parent: :unlocked },
  S { state: :closing, parent: :unlocked },
]

const transitions = [
  R.on(:locked, :open, to: :unlocked),
  R.after(:opening, 1s, to: :open),
  R.on(:open, :obstructed, to: :open),
  R.after(:open, 3s, to: :closing),
  R.on(:closing, :obstructed, to: :opening),
  R.after(:closing, 1s, action: :report_closed, to: :locked),
]

pub const chart = Chart<Door>.new(:locked, states, transitions)

pub Door is Behavior {
  Event = Event
  State = State

  fn allows(self, _guard: (), _event: Read) -> Bool { true }

  fn perform(edit self, action: Action, _event: Read, send: Send) fails Refusal {
    match action {
      :report_closed => send(:to(:controller), :closed)
    }
  }
}
