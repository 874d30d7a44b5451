// The people who use the elevator. They're a machine too, so that they run on the simulated clock.

import statecharts { Behavior, Chart, Refusal }
import ./events { Event, Read, Send }

pub type State = about
pub data People {}

// What somebody does, and how long after the start.
pub type Script = [(Duration, Event)]

pub fn chart(script: Script) -> Chart<People> {
  rows = script.map(((time, event)) => statecharts.Row<People>.after(:about, time, action: event))
  Chart<People>.new(:about, [statecharts.StateRow { state: :about }], rows)
}

pub People is Behavior {
  Event = Event
  State = State

  fn allows(self, _guard: (), _event: Read) -> Bool { true }

  fn perform(edit self, action: Event, _event: Read, send: Send) fails Refusal {
    send(:subscribers, action) catch refusal {
      // A button can be pressed again, and the trace shows the refusal. The rest are too vital to
      // lose.
      if action is not :press(_) { fail refusal }
    }
  }
}
