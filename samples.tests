// The events and the behavior that the tests share. Each type has few values, so that generated
// tables often use the same one.

import tasks
import ./vocabulary { Address, Behavior, Message, Numbered, Read, Refusal, Send }

pub type Signal = a | b | c
pub type Name = ann | bo | cy
pub type State = s0 | s1 | s2 | s3 | s4 | s5
pub data Event { kind: Signal, id: Int = 0 }

pub Signal is Numbered {
  fn number(self) -> Size { Int(self) }
}

pub Name is Numbered {
  fn number(self) -> Size { Int(self) }
}

pub Event is Message {
  Name = Name
  fn signal(self) -> Signal { @kind }
  fn get(self, _field: ()) -> Int { @id }
  fn write_details(self, edit line: Text) { line.add("({@id})") }
}

pub type Guard = yes | no | has_even_id | has_acted_evenly

pub type Action =
  | mark(Int)
  | mark_and_send(Int, Address<Event>, Signal)
  | pass_on(Address<Event>, Signal)
  | take_time(Duration)
  | send_and_take_time(Address<Event>, Signal, Duration)
  | give_up

pub data GaveUp {}

// Remembers each action, with the id of the event that it was for.
pub data Recorder {
  marks: List<(Int, Int?)> = [],
  first_id: Int = 0,  // `mark_and_send` numbers its events from here.
  refusals: List<(Event, Refusal)> = [],
}

// Returns the marks alone.
pub fn Recorder.numbers(self) -> List<Int> { @marks.map(mark => mark.0) }

// Returns the ids of the events that were marked.
pub fn Recorder.ids(self) -> List<Int> { @marks.filter_map(mark => mark.1) }

pub Recorder is Behavior {
  Event = Event
  State = State

  fn allows(self, guard: Guard, event: Read<Event>) -> Bool {
    match guard {
      :yes => true
      :no => false
      :has_even_id => event(()) is some(id) and id % 2 == 0
      :has_acted_evenly => @marks.size % 2 == 0
    }
  }

  fn perform(edit self, action: Action, event: Read<Event>, send: Send<Event>)
      fails Refusal | GaveUp {
    match action {
      :mark(mark) => @marks.push((mark, event(())))
      :mark_and_send(mark, to, kind) => {
        @marks.push((mark, event(())))
        sent = Event { kind, id: @first_id + @marks.size }
        send(to, sent) catch refusal { @refusals.push((sent, refusal)) }
      }
      :pass_on(to, kind) => send(to, Event { kind, id: event(()) else -1 })
      :take_time(time) => _ = tasks.sleep(time)
      :send_and_take_time(to, kind, time) => {
        send(to, Event { kind })
        _ = tasks.sleep(time)
      }
      :give_up => fail GaveUp {}
    }
  }
}
