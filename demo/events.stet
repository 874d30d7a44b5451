// What the elevator's machines say to each other.

import statecharts { Message, Numbered }

pub const floor_count = 4

pub type Floor = Int where 0 <= it < floor_count
pub type Part = people | panel | controller | drive | door
pub type Signal = press | call | go | arrived | open | obstructed | closed | halt | resume
pub type Field = floor

pub type Event =
  | press(Floor)
  | call(Floor)
  | go(Floor)
  | arrived(Floor)
  | open
  | obstructed
  | closed
  | halt
  | resume

pub type Read = statecharts.Read<Event>
pub type Send = statecharts.Send<Event>

pub Part is Numbered {
  fn number(self) -> Size { Int(self) }
}

pub Signal is Numbered {
  fn number(self) -> Size { Int(self) }
}

pub Event is Message {
  Name = Part

  fn signal(self) -> Signal {
    match self {
      :press(_) => :press
      :call(_) => :call
      :go(_) => :go
      :arrived(_) => :arrived
      :open => :open
      :obstructed => :obstructed
      :closed => :closed
      :halt => :halt
      :resume => :resume
    }
  }

  fn get(self, _field: Field) -> Floor {
    match self {
      :press(floor) | :call(floor) | :go(floor) | :arrived(floor) => floor
      else => panic("only an event that has a floor is asked for one")
    }
  }

  fn write_details(self, edit line: Text) {
    if self is :press(floor) | :call(floor) | :go(floor) | :arrived(floor) { line.add("({floor})") }
  }
}

pub fn floor_of(event: Read) -> Floor { event(:floor) else panic("this row is for an event") }
