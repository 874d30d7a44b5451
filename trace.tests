import sim
import ./samples { Event, Recorder, Signal, State }

fn sample_tracer(line_size: Size) -> Tracer<Recorder> {
  Tracer<Recorder>.new(:ann, [:ann, :bo], Signal.all, State.all, line_size)
}

fn line_of(time: Duration, note: Note<Recorder>) -> Text {
  var tracer = sample_tracer(8), printed = ""
  tracer.show(time, note, line => printed.add(line))
  printed
}

test line_of {
  10h, :refused(:queue_full)                 => "36000.000  ann  is refused: a receiver's queue is full"
  5ms, :timed_out(:s0, 20us)                 => "   0.005  ann  times out after 0.00002s in s0"
  0s, :timed_out(:s0, 0s)                    => "   0.000  ann  times out after 0s in s0"
  1s, :sending(:to(:cy), Event { kind: :a }) => "   1.000  ann  sends a(0) to #2"
  1s, :sending(:to(:bo), Event { kind: :a }) => "   1.000  ann  sends a(0) to bo"
}

test "writing a line allocates nothing" {
  var tracer = sample_tracer(256)
  event = Event { kind: :a, id: 12_345 }
  notes: List<Note<Recorder>> = [
    :entered(:s1),
    :exited(:s1),
    :resumed(:s1),
    :handled(:a, :s1),
    :inherited(:b, :s0),
    :deferred(:c, :s2),
    :recalled(:c),
    :ignored(:a),
    :timed_out(:s1, 1.5s),
    :sending(:to(:bo), event),
    :sending(:subscribers, event),
    :refused(:stopped),
  ]

  for note in notes {
    expect sim.bytes_allocated(() => tracer.show(1.5s, note, _ => {})) == 0
  }
}

test "tracing a send that the tables don't provide for allocates nothing" {
  var tracer = Tracer<Recorder>.new(:ann, [:ann], [:a], State.all, 256)
  event = Event { kind: each(:a, :c) }
  note: Note<Recorder> = :sending(:to(each(:ann, :cy)), event)
  expect sim.bytes_allocated(() => tracer.show(0s, note, _ => {})) == 0
}
