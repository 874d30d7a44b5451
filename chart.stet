// Checks a machine's tables, and turns them into arrays that need no search at run time. States and
// rows are known from then on by their positions in those tables.

import ./vocabulary { Behavior, SignalOf }

// A line of the table of states.
pub data StateRow<B: Behavior> {
  state: B.State,
  parent: B.State? = none,
  initial: B.State? = none,  // A transition to this state goes on to that one, inside it.
  entry: B.Action? = none,
  exit: B.Action? = none,
}

internal type Trigger<B: Behavior> = signal(SignalOf<B.Event>) | delay(Duration)

// A line of the table of transitions.
pub type Row<B: Behavior> {
  internal from: B.State,
  internal trigger: Trigger<B>,
  internal guard: B.Guard?,
  internal action: B.Action?,
  to: B.State?,
  internal is_deferral: Bool = false,
}

// A transition on a signal. Without `to` it only runs its action, and no state is left or entered.
pub fn Row.on(
  from: B.State,
  signal: SignalOf<B.Event>,
  guard: B.Guard? = none,
  action: B.Action? = none,
  to: B.State? = none,
) -> Row<B> {
  Row { from, trigger: :signal(signal), guard, action, to }
}

// A transition on a timer, which starts each time that `from` is entered and ends when it's left.
// It fires once, and if the guard says no then nothing happens.
pub fn Row.after(
  from: B.State,
  delay: Duration,
  guard: B.Guard? = none,
  action: B.Action? = none,
  to: B.State? = none,
) -> Row<B> {
  Row { from, trigger: :delay(delay), guard, action, to }
}

// Sets an event aside. It's offered again after each later transition, ahead of any newer event,
// until a state doesn't defer it. Inner states' transitions come before this, and outer ones'
// after.
pub fn Row.defer(from: B.State, signal: SignalOf<B.Event>, guard: B.Guard? = none) -> Row<B> {
  Row { from, trigger: :signal(signal), guard, action: none, to: none, is_deferral: true }
}

fn Row.signal(self) -> SignalOf<B.Event>? {
  if @trigger is :signal(signal) { signal } else { none }
}

pub type ChartError =
  | listed_twice(Text)
  | not_listed(Text)
  | inside_itself(Text)
  | initial_outside(Text)
  | unreachable_row(Text, Text)
  | negative_delay(Text)

ChartError is Shown {
  fn text(self) -> Text {
    match self {
      :listed_twice(state) => "the state {state} is listed twice"
      :not_listed(state) => "the state {state} isn't in the table of states"
      :inside_itself(state) => "the parents of {state} go round in a circle"
      :initial_outside(state) => "the initial state of {state} isn't inside it"
      :unreachable_row(state, signal) => "a row for {signal} in {state} follows one with no guard"
      :negative_delay(state) => "a timer of {state} has a negative delay"
    }
  }
}

internal data Node<B: Behavior> {
  row: StateRow<B>,
  path: List<Size>,          // The states that it's inside, outermost first, and then itself.
  timers: List<Timer> = [],  // In the order that they fire.
}

internal data Timer { delay: Duration, transition: Size }

// Where a transition goes. It keeps the outermost `kept` states, and ends up in `leaf`.
internal data Route { kept: Size, leaf: Size }

internal data Transition<B: Behavior> {
  row: Row<B>,
  source: Size,
  route: Route?,
  fallback: Size? = none,  // The transition to try if this one's guard says no.
}

pub type Chart<B: Behavior> {
  internal nodes: List<Node<B>>,
  internal transitions: List<Transition<B>>,
  internal start: Route,
  internal signal_count: Size,

  // For each state and signal, the first transition to try, which may be an inherited one.
  first_choices: List<Size?>,
}

// Make a chart in a constant, and a mistake in its tables stops the build.
pub fn Chart.new(initial: B.State, states: [StateRow<B>], rows: [Row<B>]) -> Chart<B>
    fails ChartError {
  tree = Tree<B>.new(states)
  signal_count = rows.filter_map(row => (try row.signal()).number() + 1).max() else 0
  var chart = Chart<B> {
    nodes: tree.nodes,
    transitions: rows.map(row => tree.transition(row)),
    start: Route { kept: 0, leaf: tree.leaf_of(tree.position(initial)) },
    signal_count,
    first_choices: List<Size?>.filled(states.size * signal_count, none),
  }

  chart.link_own_rows()
  chart.link_inherited_rows()
  chart.list_timers()
  chart
}

// Returns the first enabled transition of the innermost state that has one.
internal fn Chart.select(
  self,
  leaf: Size,
  signal: SignalOf<B.Event>,
  allows: fn(B.Guard) -> Bool,
) -> Size? {
  var choice = @first_choice(leaf, signal.number())
  while choice is some(at) {
    guard = @transitions[at].row.guard else return at
    if allows(guard) { return at }
    choice = @transitions[at].fallback
  }

  none
}

// Says whether a state defers every event that has the signal of this number, with no guard to ask.
internal fn Chart.always_defers(self, leaf: Size, signal: Size) -> Bool {
  row = @transitions[@first_choice(leaf, signal) else return false].row
  row.is_deferral and row.guard is none
}

internal fn Chart.has_deferrals(self) -> Bool {
  @transitions.any(transition => transition.row.is_deferral)
}

fn Chart.first_choice(self, state: Size, signal: Size) -> Size? {
  if signal < @signal_count { @first_choices[state * @signal_count + signal] } else { none }
}

// Chains each state's rows for a signal, in the table's order.
fn Chart.link_own_rows(edit self) fails ChartError {
  for at in reverse 0..@transitions.size {
    edit transition = @transitions[at]
    row = transition.row
    signal = row.signal() else continue
    edit first = @first_choices[transition.source * @signal_count + signal.number()]
    if first is not none and row.guard is none { fail :unreachable_row("{row.from}", "{signal}") }

    transition.fallback = first
    first = at
  }
}

// Ends each state's chains with its parent's, which have to be complete by then.
fn Chart.link_inherited_rows(edit self) {
  outermost_first = List.filled_by(@nodes.size, at => at).sorted_by(at => @nodes[at].path.size)
  for state in outermost_first {
    [.., parent, _] = @nodes[state].path else continue
    for signal in 0..@signal_count {
      inherited = @first_choices[parent * @signal_count + signal]
      edit first = @first_choices[state * @signal_count + signal]
      if first is some(own) {
        var last = own
        while @transitions[last].fallback is some(next) { last = next }
        @transitions[last].fallback = inherited
      } else {
        first = inherited
      }
    }
  }
}

fn Chart.list_timers(edit self) fails ChartError {
  for at, transition in @transitions {
    :delay(delay) = transition.row.trigger else continue
    if delay < 0s { fail :negative_delay("{transition.row.from}") }
    @nodes[transition.source].timers.push(Timer { delay, transition: at })
  }

  for edit node in @nodes { node.timers.sort_by(timer => timer.delay) }
}

// The table of states, once it's known to be a tree.
type Tree<B: Behavior> { positions: Map<B.State, Size>, nodes: List<Node<B>> }

fn Tree.new(states: [StateRow<B>]) -> Tree<B> fails ChartError {
  var tree = Tree<B> { positions: Map(), nodes: [] }
  for at, row in states {
    if tree.positions.has(row.state) { fail :listed_twice("{row.state}") }
    tree.positions[row.state] = at
  }

  for at, row in states {
    var path: List<Size> = [at], parent = row.parent
    while parent is some(name) {
      outer = tree.position(name)
      if path.size == states.size { fail :inside_itself("{row.state}") }
      path.push(outer)
      parent = states[outer].parent
    }

    path.reverse()
    tree.nodes.push(Node { row, path })
  }

  for at, row in states {
    inner = tree.position(row.initial else continue)
    if inner == at or not tree.nodes[inner].path.has(at) { fail :initial_outside("{row.state}") }
  }

  tree
}

fn Tree.position(self, state: B.State) -> Size fails ChartError {
  @positions.get(state) else fail :not_listed("{state}")
}

// Follows initial states inward as far as they go.
fn Tree.leaf_of(self, state: Size) -> Size fails ChartError {
  var leaf = state
  while @nodes[leaf].row.initial is some(inner) { leaf = @position(inner) }
  leaf
}

fn Tree.transition(self, row: Row<B>) -> Transition<B> fails ChartError {
  source = @position(row.from)
  target = @position(row.to else return Transition { row, source, route: none })

  // The source is always left and the target always entered, so only what's around both is kept.
  from = @nodes[source].path
  to = @nodes[target].path
  var kept = 0
  while kept < min(from.size, to.size) - 1 and from[kept] == to[kept] { kept += 1 }
  Transition { row, source, route: Route { kept, leaf: @leaf_of(target) } }
}
