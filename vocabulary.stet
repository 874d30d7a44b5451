// The traits by which a program tells the framework about its own events and machines.

// A variant whose cases can index a table. For one whose cases hold nothing, write
//
//     pub Signal is Numbered { fn number(self) -> Size { Int(self) } }
//
// Different values need different numbers, and tables are as long as the largest.
pub trait Numbered: Plain + Key + Shown { number(self) -> Size uses nothing }

// A program's one type of event. It's plain data, so that it fits in a pool's slot.
pub trait Message: Plain {
  // The kinds of event, which tables, pools and subscriptions go by.
  type Signal: Numbered

  // The names of the machines that events are sent to.
  type Name: Numbered

  // An event stays in its slot, so a machine asks for the Field that it needs and gets a Value.
  type Field: Plain
  type Value: Plain

  signal(self) -> Self.Signal uses nothing

  // Nobody can send while this runs, so keep it short.
  get(self, field: Self.Field) -> Self.Value uses nothing

  // Appends what a trace shows after the signal's name.
  write_details(self, edit line: Text) uses nothing {}
}

pub type SignalOf<E: Message> = E.Signal
pub type NameOf<E: Message> = E.Name

// Reads a field of the event that's being handled. It returns none if there's no event, because the
// machine is starting or a timer has fired.
pub type Read<E: Message> = fn(E.Field) -> E.Value?

// Sends an event. One that's refused has reached nobody. So has one that's sent during a stop, but
// that doesn't fail, so an action mustn't send until it's refused.
pub type Send<E: Message> = fn(Address<E>, E) fails Refusal

pub type Address<E: Message> = to(E.Name) | subscribers

pub table Refusal | reason: Str {
  pool_empty      | "the event's pool is empty"
  queue_full      | "a receiver's queue is full"
  no_pool         | "no pool lists the event's signal"
  no_such_machine | "the hub has no machine of that name"
  stopped         | "the machines have stopped"
}

Refusal is Shown {
  fn text(self) -> Text { @reason }
}

// A machine's own data, and what the guards and actions in its tables mean.
pub trait Behavior {
  type Event: Message
  type State: Plain + Key + Shown
  type Guard: Plain
  type Action: Plain
  type Failure

  allows(self, guard: Self.Guard, event: Read<Self.Event>) -> Bool

  // A failure ends the whole run.
  perform(edit self, action: Self.Action, event: Read<Self.Event>, send: Send<Self.Event>)
    fails Self.Failure
}
