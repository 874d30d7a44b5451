import ./samples { Recorder }

test "a refusal says why, and a long time widens its column" {
  var tracer = Tracer("ann", 8), printed = ""
  tracer.show(10h, Note<Recorder>.refused(:queue_full), line => printed.add(line))
  expect printed == "36000.000  ann  is refused: a receiver's queue is full"
}
