import ./events { Floor }

const morning_trace: Str = embed "morning.txt"

type Printed { lines: List<Text> = [] }

fn Printed.add(edit self, line: Str) { @lines.push(line) }
fn Printed.all(self) -> List<Text> { @lines }

locked port Output = Printed { add, all }

fn trace_of(script: Script, pace: Pace) -> List<Text> {
  with Lift = statecharts.new_hub(members, pools, pace), Output = Printed {} {
    report = operate(script, line => Output.add(line))
    expect report == Report { was_stopped: false, discarded: 0 } and Lift.events_in_use() == 0
    Output.all()
  }
}

test "the morning's trace is the one in morning.txt" {
  expect trace_of(morning, :simulated).join("\n") + "\n" == morning_trace
}

test "the morning's halt only costs the time that it lasts" {
  lines = trace_of(morning, :simulated)
  at = lines.find("  25.000  drive       exits halted") else panic("the drive goes on")
  expect lines[at + 1..at + 6] == [
    "  25.000  drive       resumes powered",
    "  25.000  drive       enters powered",
    "  25.000  drive       enters moving",
    "  25.000  drive       enters falling",
    "  26.000  drive       times out after 2s in falling",
  ]

  expect lines.has("  28.000  drive       broadcasts arrived(1)")
  expect lines.last() == "  33.000  controller  enters idle"
}

test "a car that's halted ten times arrives after 2 s of travel" {
  (stretch, arrival) = each((1.5s, "   3.000"), (150ms, "  12.000"))
  var script: List<(Duration, Event)> = [(0s, :press(1))]
  for halts in 1..=10 {
    end = (stretch + 1s) * halts
    script += [(end - 1s, :halt), (end, :resume)]
  }

  expect trace_of(script, :simulated).has("{arrival}  drive       broadcasts arrived(1)")
}

test "twenty presses just before the halt don't lock it out" {
  halt = morning.find((22.5s, :halt)) else panic("the morning has a halt")
  presses = List<(Duration, Event)>.filled(20, (22.5s, :press(1)))
  lines = trace_of(morning[..halt] + presses + morning[halt..], :simulated)
  expect lines.has("  22.500  people      is refused: the event's pool is empty")
  expect lines.has("  22.500  drive       enters halted")
  expect lines.has("  25.000  drive       handles resume in halted")
}

test "an obstruction that comes just as the door would lock opens it again" {
  lines = trace_of([(0s, :press(0)), (5s, :obstructed)], :simulated)
  expect lines.filter(line => line.starts_with("   5.000  door")) == [
    "   5.000  door        handles obstructed in closing",
    "   5.000  door        exits closing",
    "   5.000  door        enters opening",
  ]

  expect lines.filter(line => line.ends_with("enters locked"))
    == ["   0.000  door        enters locked", "  10.000  door        enters locked"]
}

test "a halt that comes just as the car would arrive holds it, and so does one right after a resume" {
  var script: List<(Duration, Event)> = [(0s, :press(1)), (2s, :halt), (3s, :resume)]
  is_halted_again = each(false, true)
  if is_halted_again { script += [(3s, :halt), (4s, :resume)] }

  lines = trace_of(script, :simulated)
  arrival = if is_halted_again { "4.000" } else { "3.000" }
  expect lines.has("   2.000  drive       enters halted")
  expect lines.filter(line => line.contains("broadcasts arrived"))
    == ["   {arrival}  drive       broadcasts arrived(1)"]
}

// Checks the rules that a passenger depends on, from the trace alone.
fn check_safety(lines: [Text]) {
  var is_unlocked = false, is_moving = false, waiting = Set<Text>()
  for at, line in lines {
    if line.ends_with(" unlocked") { is_unlocked = line.contains("enters") }
    if line.ends_with(" moving") { is_moving = line.contains("enters") }
    expect not (is_unlocked and is_moving)

    is_refused = lines.get(at + 1) is some(next) and next.contains("is refused")
    if line.cut_text("broadcasts press").1 is some(floor) and not is_refused { waiting.add(floor) }
    if line.cut_text("broadcasts arrived").1 is some(floor) { _ = waiting.swap_remove(floor) }
  }

  expect waiting.is_empty()
}

test "the door is locked while the car moves, however the threads run" {
  check_safety(simulate(only: [], () => trace_of(morning, :real_time)))
}

type Deed = press(Floor) | obstruct | halt | resume
type HalfSeconds = Int where 1 <= it <= 20
type Deeds = List<(HalfSeconds, Deed)> where it.size <= 20

test "whatever people do, the door is locked while the car moves, and the car comes" (
  deeds: Deeds,
) {
  var script = List<(Duration, Event)>(), time = 0s
  for (gap, deed) in deeds + [(1, :resume)] {
    time += 500ms * gap
    script.push(
      (
        time,
        match deed {
          :press(floor) => :press(floor)
          :obstruct => :obstructed
          :halt => :halt
          :resume => :resume
        },
      )
    )
  }

  check_safety(trace_of(script, :simulated))
}

// All at one moment, a crowd presses buttons, and then somebody does something that's vital.
data Rush { gap: HalfSeconds, presses: [PressCount; floor_count], vital: Vital }
type PressCount = Int where 0 <= it <= 10
type Vital = Event where it is :halt | :resume | :obstructed
type Rushes = List<Rush> where it.size <= 6

test "however many buttons are pressed, nothing but a press is refused" (
  rushes: Rushes,
  pace: Pace,
) {
  var script = List<(Duration, Event)>(), time = 0s
  for rush in rushes {
    time += 500ms * rush.gap
    for floor, count in rush.presses { script.grow_by(count, (time, :press(floor))) }
    script.push((time, rush.vital))
  }

  script.push((time + 1s, :resume))
  lines = simulate(only: [], () => trace_of(script, pace))
  by_people = lines.filter(line => line.contains("people"))
  expect by_people.count(line => line.contains("broadcasts")) == script.size
  for at, line in by_people {
    if line.contains("is refused") { expect by_people[at - 1].contains("broadcasts press") }
  }

  // In real time, another thread's line may come between a press and its refusal.
  if pace is :simulated { check_safety(lines) }
}
