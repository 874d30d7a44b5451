// Checks a machine's tables, and turns them into arrays that need no search at run time. States and
// rows are known from then on by their positions in those tables.

import ./choices as choosing { Choices, Cue }
import ./facts { holds }
import ./nesting as nestings { Nesting }
import ./vocabulary { Behavior, SignalOf }

// A line of the table of states.
pub data StateRow<B: Behavior> {
  state: B.State,
  parent: B.State? = none,
  initial: B.State? = none,  // A transition to this state goes on to that one, inside it.
  entry: B.Action? = none,
  exit: B.Action? = none,
}

internal type Trigger<B: Behavior> = signal(SignalOf<B.Event>) | delay(Duration)

// How a row goes back to what was active inside its target when that was last left. If it never
// was, the row enters it as usual.
pub type WayBack =
  | shallow_history  // To the state directly inside the target, and on through initial states.
  | deep_history     // To all of the states inside the target.
  | resume           // To the same, whose timers and the target's carry on where they stopped.

// A line of the table of transitions.
pub type Row<B: Behavior> {
  internal from: B.State,
  internal trigger: Trigger<B>,
  internal guard: B.Guard?,
  internal action: B.Action?,
  to: B.State?,
  internal via: WayBack? = none,
  internal is_deferral: Bool = false,
}

// A transition on a signal. Without `to` it only runs its action, and no state is left or entered.
pub fn Row.on(
  from: B.State,
  signal: SignalOf<B.Event>,
  guard: B.Guard? = none,
  action: B.Action? = none,
  to: B.State? = none,
  via: WayBack? = none,
) -> Row<B> {
  Row { from, trigger: :signal(signal), guard, action, to, via }
}

// A transition on a timer, which starts at the end of each transition that enters `from`, and ends
// when that's left. It fires once, and if the guard says no then nothing happens. A timer of 0s
// goes before every queued event and longer timer, so a state that polls needs a longer delay.
// If `from` is resumed, its timer carries on in place of starting again. A timer of `forever` or
// longer never fires, and nor does one that would be due after the clock's end.
pub fn Row.after(
  from: B.State,
  delay: Duration,
  guard: B.Guard? = none,
  action: B.Action? = none,
  to: B.State? = none,
  via: WayBack? = none,
) -> Row<B> {
  Row { from, trigger: :delay(delay), guard, action, to, via }
}

// Sets an event aside. It's offered again after each later transition, ahead of any newer event,
// until a state doesn't defer it. Inner states' transitions come before this, and outer ones'
// after.
pub fn Row.defer(from: B.State, signal: SignalOf<B.Event>, guard: B.Guard? = none) -> Row<B> {
  Row { from, trigger: :signal(signal), guard, action: none, to: none, is_deferral: true }
}

fn Row.signal(self) -> SignalOf<B.Event>? {
  if @trigger is :signal(signal) { signal } else { none }
}

pub type ChartError =
  | listed_twice(Text)
  | not_listed(Text)
  | inside_itself(Text)
  | initial_outside(Text)
  | unreachable_row(Text, Text)
  | negative_delay(Text)
  | no_target(Text)

ChartError is Shown {
  fn text(self) -> Text {
    match self {
      :listed_twice(state) => "the state {state} is listed twice"
      :not_listed(state) => "the state {state} isn't in the table of states"
      :inside_itself(state) => "the parents of {state} go round in a circle"
      :initial_outside(state) => "the initial state of {state} isn't inside it"
      :unreachable_row(state, signal) => "a row for {signal} in {state} follows one with no guard"
      :negative_delay(state) => "a timer of {state} has a negative delay"
      :no_target(state) => "a row of {state} has a way back but no target"
    }
  }
}

internal data Node<B: Behavior> {
  row: StateRow<B>,
  timers: List<Timer> = [],  // In the order that they fire.
}

internal data Timer { delay: Duration, transition: Size }

// Where a transition goes. It keeps the outermost `kept` states and enters `target`. It ends up in
// `leaf`, unless a way back takes it elsewhere inside the target.
internal data Route { kept: Size, target: Size, leaf: Size }

internal data Transition<B: Behavior> { row: Row<B>, source: Size, route: Route? }

pub type Chart<B: Behavior> {
  internal readonly nodes: List<Node<B>>,
  internal readonly nesting: Nesting,
  internal readonly leaves: List<Size>,  // By state, where its initial states lead.
  internal readonly transitions: List<Transition<B>>,
  internal readonly start: Route,
  internal readonly choices: Choices,
}
  claim @nesting.paths.size == @nodes.size and @start.leaf < @nodes.size
  claim @leaves.size == @nodes.size and every state, leaf in @leaves {
    @nesting.is_within(leaf, state) and @nodes[leaf].row.initial is none
  }
  claim every transition in @transitions {
    is_route_from(@nesting, transition.source, transition.route)
  }
  claim every state, node in @nodes {
    every timer in node.timers {
      timer.transition < @transitions.size
        and @transitions[timer.transition].source == state
        and @transitions[timer.transition].row.trigger is :delay(delay)
        and delay == timer.delay
        and delay >= 0s
    }
  }
  claim identical(@choices.order.nesting, @nesting)
    and @choices.order.cues.size == @transitions.size
  claim every at, cue in @choices.order.cues { cue.state == @transitions[at].source }

// Make a chart in a constant, and a mistake in its tables stops the build.
pub fn Chart.new(initial: B.State, states: [StateRow<B>], rows: [Row<B>]) -> Chart<B>
    fails ChartError {
  claim if succeeds { has_states(result.nodes, result.nesting, states) }
  claim if succeeds {
    result.transitions.size == rows.size and every at, row in rows {
      is_for_row(result.transitions[at], row, result.nodes, result.nesting)
    }
  }

  claim if succeeds {
    every at, row in rows {
      result.choices.order.cues.get(at) is some(cue)
        and cue.signal == if row.trigger is :signal(signal) { some(signal.number()) } else { none }
    }
  }

  claim if succeeds { result.has_its_timers() }
  claim if succeeds { result.starts_in(initial) }

  tree = Tree<B>.new(states)
  transitions = rows.map(row => tree.transition(row))
  leaves = List<Size>.filled_by(states.size, state => tree.leaf_of(state))
  target = position(tree.positions, initial)
  start = Route { kept: 0, target, leaf: leaves[target] }
  choices = Choices.new(tree.nesting, transitions.map(transition => transition.cue()))
  var chart = Chart<B> {
    nodes: tree.nodes,
    nesting: tree.nesting,
    leaves,
    transitions,
    start,
    choices,
  }

  chart.refuse_unreachable_rows()
  chart.list_timers()
  chart
}

fn Transition.cue(self) -> Cue {
  Cue { state: @source, signal: @row.signal().map(signal => signal.number()) }
}

// Returns the first enabled transition of the innermost state that has one.
internal fn Chart.select(
  self,
  leaf: Size,
  signal: SignalOf<B.Event>,
  allows: fn(B.Guard) -> Bool,
) -> Size? {
  spec order = @choices.order

  claim @may_choose(result, leaf, signal.number())

  spec var answers = SpecMap<Size, Bool>()
  var choice = @choices.first(leaf, signal.number())
  while choice is some(at) and @transitions[at].row.guard is some(guard) {
    invariant @may_choose(choice, leaf, signal.number())
    invariant order.all_ahead_said_no(choice, leaf, signal.number(), answers)

    is_allowed = allows(guard)
    spec answers = answers.with_entry(at, is_allowed)
    if is_allowed { break }
    choice = @choices.fallback(at)
  }

  // The row that's chosen is enabled, and none that comes before it is.
  if choice is some(at) {
    holds(proof_only(@transitions[at].row.guard is none or answers.get(at) == true))
  }

  holds(proof_only(order.all_ahead_said_no(choice, leaf, signal.number(), answers)))
  choice
}

// Says whether a state defers every event that has the signal of this number, with no guard to ask.
internal fn Chart.always_defers(self, leaf: Size, signal: Size) -> Bool {
  claim if result { @must_defer(leaf, signal) }

  row = @transitions[@choices.first(leaf, signal) else return false].row
  row.is_deferral and row.guard is none
}

internal fn Chart.deferral_count(self) -> Size {
  @transitions.count(transition => transition.row.is_deferral)
}

internal fn Chart.has_ways_back(self) -> Bool {
  @transitions.any(transition => transition.row.via is not none)
}

fn Chart.refuse_unreachable_rows(self) fails ChartError {
  for at, transition in reverse @transitions {
    row = transition.row
    signal = row.signal() else continue
    next = @choices.fallback(at) else continue
    if row.guard is none and @transitions[next].source == transition.source {
      fail :unreachable_row("{row.from}", "{signal}")
    }
  }
}

fn Chart.list_timers(edit self) fails ChartError {
  claim if succeeds { @has_its_timers() }

  for at, transition in @transitions {
    invariant every earlier in 0..at { @has_timer_for(earlier) }

    :delay(delay) = transition.row.trigger else continue
    if delay < 0s { fail :negative_delay("{transition.row.from}") }
    @nodes[transition.source].timers.push(Timer { delay, transition: at })
  }

  for edit node in @nodes { node.timers.sort_by(timer => timer.delay) }
}

// The table of states, once it's known to be a tree.
type Tree<B: Behavior> { positions: Map<B.State, Size>, nodes: List<Node<B>>, nesting: Nesting }
  claim @nesting.paths.size == @nodes.size
  claim every state, at in @positions { at < @nodes.size and @nodes[at].row.state == state }
  claim every at, node in @nodes {
    if node.row.initial is some(name) {
      @positions.get(name) is some(inner) and @nesting.paths[inner].has(at)
    }
  }

fn Tree.new(states: [StateRow<B>]) -> Tree<B> fails ChartError {
  claim if succeeds { has_states(result.nodes, result.nesting, states) }
  claim if succeeds {
    every node in result.nodes { node.timers.is_empty() }
  }

  var positions = Map<B.State, Size>()
  for at, row in states {
    invariant every state, i in positions { i < at and states[i].state == state }

    if positions.has(row.state) { fail :listed_twice("{row.state}") }
    positions[row.state] = at
  }

  parents: List<Size?> = states.map(row => position(positions, try row.parent))
  nesting = Nesting.new(parents) catch circle {
    fail :inside_itself("{states[circle.state].state}")
  }

  for at, row in states {
    inner = position(positions, row.initial else continue)
    if inner == at or not nesting.paths[inner].has(at) { fail :initial_outside("{row.state}") }
  }

  Tree { positions, nodes: states.map(row => Node<B> { row }), nesting }
}

fn position<State: Plain + Key + Shown>(positions: Map<State, Size>, state: State) -> Size
    fails ChartError {
  positions.get(state) else fail :not_listed("{state}")
}

// Follows initial states inward as far as they go.
fn Tree.leaf_of(self, state: Size) -> Size fails ChartError {
  require state < @nodes.size
  claim if succeeds {
    result < @nodes.size and @nesting.paths[state].is_prefix_of(@nesting.paths[result])
  }

  claim if succeeds { @nodes[result].row.initial is none }

  var leaf = state
  while @nodes[leaf].row.initial is some(inner) { leaf = position(@positions, inner) }

  leaf
}

fn Tree.transition(self, row: Row<B>) -> Transition<B> fails ChartError {
  claim if succeeds { is_route_from(@nesting, result.source, result.route) }
  claim if succeeds { is_for_row(result, row, @nodes, @nesting) }

  source = position(@positions, row.from)
  if row.via is not none and row.to is none { fail :no_target("{row.from}") }
  target = position(@positions, row.to else return Transition { row, source, route: none })

  // The source is always left and the target always entered, so only what's around both is kept.
  from = @nesting.paths[source]
  to = @nesting.paths[target]
  var kept = 0
  while kept < min(from.size, to.size) - 1 and from[kept] == to[kept] { kept += 1 }
  Transition { row, source, route: Route { kept, target, leaf: @leaf_of(target) } }
}

// There's a node for each line of the table, and its path follows the table's parents.
spec fn has_states<B: Behavior>(nodes: [Node<B>], nesting: Nesting, states: [StateRow<B>]) -> Bool {
  nodes.size == states.size and nesting.paths.size == states.size and every at, row in states {
    path = nesting.paths[at]
    identical(nodes[at].row, row)
      and if path.size == 1 {
        row.parent is none
      } else {
        row.parent == states[path[path.size - 2]].state
      }
  }
}

// A route leaves its source and enters its target, and only keeps states that are around both of
// its ends.
spec fn is_route_from(nesting: Nesting, source: Size, way: Route?) -> Bool {
  from = nesting.paths.get(source) else return false
  route = way else return true
  to = nesting.paths.get(route.target) else return false
  route.kept < min(from.size, to.size)
    and from[..route.kept] == to[..route.kept]
    and nesting.is_within(route.leaf, route.target)
}

// The transition starts at its row's state. If the row has a target, the transition enters that,
// and ends in a state that has no initial one.
spec fn is_for_row<B: Behavior>(
  transition: Transition<B>,
  row: Row<B>,
  nodes: [Node<B>],
  nesting: Nesting,
) -> Bool {
  if not identical(transition.row, row) or nodes.get(transition.source)?.row.state != row.from {
    return false
  }

  route = transition.route else return row.to is none
  path = nesting.paths.get(route.leaf) else return false
  nodes.get(route.leaf) is some(leaf)
    and leaf.row.initial is none
    and row.to is some(target)
    and nodes.get(route.target)?.row.state == target
    and any level in route.kept..path.size { path[level] == route.target }
}

// A machine starts by entering this state, and ends up in one that has no initial state.
spec fn Chart.starts_in(self, state: B.State) -> Bool {
  @nodes[@start.leaf].row.initial is none
    and any at in @nesting.paths[@start.leaf] { @nodes[at].row.state == state }
}

// No row's timer is left out, and each state's timers are in the order of their delays.
spec fn Chart.has_its_timers(self) -> Bool {
  (every at in 0..@transitions.size { @has_timer_for(at) }) and every node in @nodes {
    every i in 1..node.timers.size { node.timers[i - 1].delay <= node.timers[i].delay }
  }
}

spec fn Chart.has_timer_for(self, at: Size) -> Bool {
  transition = @transitions.get(at) else return false
  :delay(delay) = transition.row.trigger else return true
  @nodes[transition.source].timers.has(Timer { delay, transition: at })
}

// The choice is a row for such an event, and only rows that have guards come before it.
internal spec fn Chart.may_choose(self, choice: Size?, leaf: Int, signal: Int) -> Bool {
  order = @choices.order
  (if choice is some(at) { order.applies(at, leaf, signal) } else { true })
    and every at, transition in @transitions {
      not (order.applies(at, leaf, signal) and order.is_ahead_of(at, choice))
        or transition.row.guard is not none
    }
}

// The first row that such an event would try is a deferral with no guard.
internal spec fn Chart.must_defer(self, leaf: Int, signal: Int) -> Bool {
  any at, transition in @transitions {
    @choices.order.is_next(at, none, leaf, signal)
      and transition.row.is_deferral
      and transition.row.guard is none
  }
}
