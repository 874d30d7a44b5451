// What a machine tells its watcher as it runs.

import ./vocabulary { Address, Behavior, NameOf, Numbered, Refusal, SignalOf }

pub type Note<B: Behavior> =
  | entered(B.State)
  | exited(B.State)
  | resumed(B.State)  // Its entry follows.
  | handled(SignalOf<B.Event>, B.State)
  | inherited(SignalOf<B.Event>, B.State)  // An outer state handled it.
  | deferred(SignalOf<B.Event>, B.State)
  | recalled(SignalOf<B.Event>)  // What became of it follows.
  | ignored(SignalOf<B.Event>)
  | timed_out(B.State, Duration)
  | sending(Address<B.Event>, read B.Event)
  | refused(Refusal)  // This follows the `sending` that it's about.

// Writes the lines of one machine's trace, such as "  12.500  door   enters open", into one buffer.
internal type Tracer<B: Behavior> { label: Text, words: Words<B>, line: Text }

internal fn Tracer.new(
  name: NameOf<B.Event>,
  names: [NameOf<B.Event>],
  signals: [SignalOf<B.Event>],
  states: [B.State],
  line_size: Size,
) -> Tracer<B> {
  width = names.map(other => "{other}".size).max() else panic("a hub has a machine")
  var line = ""
  line.reserve(line_size)
  Tracer {
    label: "{name}".pad_end(width),
    words: Words { names: Labels(names), signals: Labels(signals), states: Labels(states) },
    line,
  }
}

internal fn Tracer.show(edit self, time: Duration, note: Note<B>, print: fn(Str)) {
  (seconds, ms) = (time.ms() / 1000, time.ms() % 1000)
  @line.clear()
  for width in [10, 100, 1000] {
    if seconds < width { @line.add(" ") }
  }

  @line.add("{seconds}.{ms / 100}{ms / 10 % 10}{ms % 10}  {@label}  ")
  @words.write(note, edit @line)
  print(@line)
}

type Words<B: Behavior> {
  names: Labels<NameOf<B.Event>>,
  signals: Labels<SignalOf<B.Event>>,
  states: Labels<B.State>,
}

fn Words.write(self, note: Note<B>, edit line: Text) {
  match note {
    :entered(state) => @states.write("enters ", state, edit line)
    :exited(state) => @states.write("exits ", state, edit line)
    :resumed(state) => @states.write("resumes ", state, edit line)
    :handled(signal, state) => {
      @signals.write("handles ", signal, edit line)
      @states.write(" in ", state, edit line)
    }
    :inherited(signal, state) => {
      @signals.write("handles ", signal, edit line)
      @states.write(", inherited from ", state, edit line)
    }
    :deferred(signal, state) => {
      @signals.write("defers ", signal, edit line)
      @states.write(" in ", state, edit line)
    }
    :recalled(signal) => @signals.write("recalls ", signal, edit line)
    :ignored(signal) => @signals.write("ignores ", signal, edit line)
    :timed_out(state, delay) => {
      line.add("times out after ")
      write_seconds(delay, edit line)
      @states.write(" in ", state, edit line)
    }
    :sending(to, event) => {
      verb = if to is :to(_) { "sends " } else { "broadcasts " }
      write_sent(@signals, verb, event.signal(), edit line)
      event.write_details(edit line)
      if to is :to(name) { write_sent(@names, " to ", name, edit line) }
    }
    :refused(refusal) => line.add("is refused: {refusal.reason}")
  }
}

// Interpolating a Duration would allocate.
fn write_seconds(delay: Duration, edit line: Text) {
  line.add_int(delay.micros() / 1_000_000)
  var rest = delay.micros() % 1_000_000
  if rest > 0 { line.add(".") }
  while rest > 0 {
    line.add_int(rest / 100_000)
    rest = rest % 100_000 * 10
  }

  line.add("s")
}

// Interpolating a type parameter allocates too, so these texts are made at startup.
type Labels<T: Plain + Key + Shown> { texts: Map<T, Text> }

fn Labels.new(values: [T]) -> Labels<T> {
  Labels { texts: Map.of(values, value => (value, "{value}")) }
}

fn Labels.write(self, before: Str, value: T, edit line: Text) {
  line.add(before)
  line.add(
    @texts.get(value) else panic("each state has a label, and so does each signal with a pool")
  )
}

// A send that's about to be refused may have a name or a signal that isn't in the tables. Its text
// wasn't made at startup, so this writes its number.
fn write_sent<T: Numbered>(labels: Labels<T>, before: Str, value: T, edit line: Text) {
  line.add(before)
  if labels.texts.get(value) is some(text) { line.add(text) } else { line.add("#{value.number()}") }
}
