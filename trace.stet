// What a machine tells its watcher as it runs.

import ./vocabulary { Address, Behavior, Refusal, SignalOf }

pub type Note<B: Behavior> =
  | entered(B.State)
  | exited(B.State)
  | handled(SignalOf<B.Event>, B.State)
  | inherited(SignalOf<B.Event>, B.State)  // An outer state handled it.
  | deferred(SignalOf<B.Event>, B.State)
  | recalled(SignalOf<B.Event>)  // What became of it follows.
  | ignored(SignalOf<B.Event>)
  | timed_out(B.State, Duration)
  | sending(Address<B.Event>, read B.Event)
  | refused(Refusal)  // This follows the `sending` that it's about.

// Appends the note in words. If `line` is cleared and reused, a trace needs no allocation.
pub fn Note.write(self, edit line: Text) {
  match self {
    :entered(state) => line.add("enters {state}")
    :exited(state) => line.add("exits {state}")
    :handled(signal, state) => line.add("handles {signal} in {state}")
    :inherited(signal, state) => line.add("handles {signal}, inherited from {state}")
    :deferred(signal, state) => line.add("defers {signal} in {state}")
    :recalled(signal) => line.add("recalls {signal}")
    :ignored(signal) => line.add("ignores {signal}")
    :timed_out(state, delay) => line.add("times out after {delay} in {state}")
    :sending(:to(name), event) => line.add("sends {event} to {name}")
    :sending(:subscribers, event) => line.add("broadcasts {event}")
    :refused(refusal) => line.add("is refused: {refusal.reason}")
  }
}

// Writes the lines of one machine's trace, such as "  12.500  door   enters open", into one buffer.
internal type Tracer { label: Text, line: Text }

internal fn Tracer.new(take label: Text, line_size: Size) -> Tracer {
  var line = ""
  line.reserve(line_size)
  Tracer { label, line }
}

internal fn Tracer.show<B: Behavior>(edit self, time: Duration, note: Note<B>, print: fn(Str)) {
  (seconds, ms) = (time.ms() / 1000, time.ms() % 1000)
  @line.clear()
  for width in [10, 100, 1000] {
    if seconds < width { @line.add(" ") }
  }

  @line.add("{seconds}.{ms / 100}{ms / 10 % 10}{ms % 10}  {@label}  ")
  note.write(edit @line)
  print(@line)
}
