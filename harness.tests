// What the tests of whole runs share: a hub, a way to run machines on it, and a record of what each
// machine did.

import ./samples { Event, Name, Recorder, Signal, State }
import ./statecharts { Behavior, Chart, EventPool, Hub, Member, Pace, Report }
import ./vocabulary { NameOf }

pub type S = statecharts.StateRow<Recorder>
pub type R = statecharts.Row<Recorder>

pub locked port Bus = Hub<Event>

// The hub has one pool. `subscribes` and `urgent` have a list for each machine, or are left out.
pub fn hub_of(
  names: [Name],
  pace: Pace = :real_time,
  queue_size: Size = 16,
  pool_size: Size = 16,
  pooled: [Signal] = Signal.all,
  subscribes: [List<Signal>] = [],
  urgent: [List<Signal>] = [],
) -> Hub<Event> {
  var members = names.map(name => Member<Event> { name, queue_size })
  for at, signals in subscribes { members[at].subscribes = signals }
  for at, signals in urgent { members[at].urgent = signals }
  statecharts.new_hub(members, [EventPool { size: pool_size, signals: pooled }], pace)
}

// ann, bo and cy, of whom the last two subscribe to b.
pub fn trio(pace: Pace = :real_time, queue_size: Size = 16, pool_size: Size = 16) -> Hub<Event> {
  hub_of(Name.all, pace, queue_size, pool_size, subscribes: [[], [:b], [:b]])
}

// No state is inside another, and a machine starts in s0.
pub fn flat_chart(rows: [R]) -> Chart<Recorder> {
  Chart<Recorder>.new(:s0, State.all.map(state => S { state }), rows)
}

// s1 and s2 are inside s0, and a machine starts in s1.
pub fn nested_chart(rows: [R]) -> Chart<Recorder> {
  states = [S { state: :s0 }, S { state: :s1, parent: :s0 }, S { state: :s2, parent: :s0 }]
  Chart<Recorder>.new(:s1, states, rows)
}

pub fn tell_ann(kind: Signal, id: Int = 0) { statecharts.send(Bus, :to(:ann), Event { kind, id }) }

// A line of a trace, whose words are those after the machine's name.
pub data Line { time: Duration, words: Text }

// What one machine did, and how it ended.
pub data Story<B: Behavior + Copy + Owned> { lines: List<Line> = [], behavior: B, state: B.State? }

pub fn Story.words(self) -> List<Text> { @lines.map(line => line.words) }

// Returns what the machine did with its events and timers.
pub fn Story.deeds(self) -> List<Text> {
  @words().filter(words => {
    ["handles", "ignores", "defers", "recalls", "times out"].any(verb => words.starts_with(verb))
  })
}

// Returns what follows the last line that has these words.
pub fn Story.after(self, words: Str) -> Text {
  at = @lines.find_last_where(line => line.words == words) else panic("no line says {words}")
  @words()[at + 1..].join(", ")
}

// Returns when each timer fired, and what the trace says of it.
pub fn Story.timeouts(self) -> List<(Duration, Text)> {
  @lines.filter_map(line => (line.time, "{try line.words.strip_prefix("times out after ")}"))
}

// Serves a machine, and calls `on_line` with its trace so far after each line.
pub fn record<B: Behavior + Copy + Owned>(
  hub: port Hub<B.Event>,
  name: NameOf<B.Event>,
  chart: Chart<B>,
  take start: B,
  on_line: fn([Line]),
) -> Story<B> {
  var behavior = take start, lines = List<Line>()
  state = statecharts.serve_traced(hub, name, chart, edit behavior, line => {
    words = line.cut_text(" {name} ").1 else panic("a line has its machine's name")
    lines.push(Line { time: statecharts.elapsed(hub), words: words.trim() })
    on_line(lines)
  })

  Story { lines, behavior, state }
}

pub data Run<B: Behavior + Copy + Owned> { report: Report, stories: Map<Name, Story<B>> }

pub fn Run.of(self, name: Name) -> read Story<B> {
  @stories.get(name) else panic("{name} wasn't in the run")
}

pub const finished = Report { was_stopped: false, discarded: 0 }

port Told<B: Behavior + Copy + Owned> {
  save(name: Name, take story: Story<B>)
  all() -> Map<Name, Story<B>>
}

locked type Stories<B: Behavior + Copy + Owned> { by_name: Map<Name, Story<B>> }

Stories<B> is Told<B> {
  fn save(edit self, name: Name, take story: Story<B>) { @by_name[name] = story }
  fn all(edit self) -> Map<Name, Story<B>> { replace(edit @by_name, Map()) }
}

// Does what `statecharts.run` does, and keeps the story that each machine's function returns.
pub fn run_machines<B: Behavior + Copy + Owned, F: Copy>(
  feed: concurrent fn() fails F,
  machine: concurrent fn(Name) -> Story<B> fails F,
) -> Run<B> {
  with Told<B> = Stories<B> { by_name: Map() } {
    report = statecharts.run(Bus, feed, name => Told<B>.save(name, machine(name)))
    expect Bus.events_in_use() == 0
    Run { report, stories: Told<B>.all() }
  }
}

// Runs a Recorder for each machine.
pub fn run_charts<F: Copy>(
  ann: Chart<Recorder>,
  others: Chart<Recorder>,
  feed: concurrent fn() fails F,
) -> Run<Recorder> {
  run_machines(feed, name => {
    record(Bus, name, if name is :ann { ann } else { others }, Recorder {}, _ => {})
  })
}

pub fn run_chart<F: Copy>(chart: Chart<Recorder>, feed: concurrent fn() fails F) -> Run<Recorder> {
  run_charts(chart, chart, feed)
}
