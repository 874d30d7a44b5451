// Keeps track of which of a chart's states are active. It knows nothing of threads or queues, and
// passes each thing that has to happen to its caller.

import ./chart { Chart, Route }
import ./vocabulary { Behavior, SignalOf }

internal type Step<B: Behavior> = exit(B.State) | enter(B.State) | act(B.Action)

type Level { state: Size = 0 }

// The first `depth` levels are the active states, outermost first.
internal type Machine<B: Behavior> { chart: read Chart<B>, levels: List<Level>, depth: Size = 0 }
  where depth <= levels.size

internal fn Machine.new(chart: Chart<B>) -> Machine<B> {
  deepest = chart.nodes.map(node => node.path.size).max() else panic("a chart has a state")
  Machine { chart, levels: List.filled(deepest, Level {}) }
}

// Returns the innermost active state.
internal fn Machine.state(self) -> B.State { @chart.nodes[@leaf()].row.state }

fn Machine.leaf(self) -> Size { @levels[@depth - 1].state }

internal fn Machine.select(self, signal: SignalOf<B.Event>, allows: fn(B.Guard) -> Bool) -> Size? {
  @chart.select(@leaf(), signal, allows)
}

internal fn Machine.start<B: Behavior, F>(edit self, run: fn(Step<B>) fails F) fails F {
  require @depth == 0

  @enter(@chart.start, run)
}

// Takes a transition of an active state: first the exits, then its action, and then the entries.
internal fn Machine.follow<B: Behavior, F>(edit self, at: Size, run: fn(Step<B>) fails F) fails F {
  chart = @chart
  transition = chart.transitions[at]
  if transition.route is some(route) { @leave(route, run) }
  if transition.row.action is some(action) { run(:act(action)) }
  if transition.route is some(route) { @enter(route, run) }
}

fn Machine.leave<B: Behavior, F>(edit self, route: Route, run: fn(Step<B>) fails F) fails F {
  while @depth > route.kept {
    row = @chart.nodes[@leaf()].row
    run(:exit(row.state))
    if row.exit is some(action) { run(:act(action)) }
    @depth -= 1
  }
}

fn Machine.enter<B: Behavior, F>(edit self, route: Route, run: fn(Step<B>) fails F) fails F {
  chart = @chart
  for state in chart.nodes[route.leaf].path[@depth..] {
    row = chart.nodes[state].row
    run(:enter(row.state))
    if row.entry is some(action) { run(:act(action)) }
    @levels[@depth] = Level { state }
    @depth += 1
  }
}
