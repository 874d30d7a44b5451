// A slow and plain state machine, which the real one is compared with. It searches its tables each
// time, and shares no code with the package.

import ./chart { Chart, Row, StateRow, WayBack }
import ./samples { Action, Event, Guard, Recorder, Signal, State }
import ./vocabulary { Address }

// Any Plan makes valid tables. A state's parent is chosen from those before it.
pub data Plan { start: State, parents: [u8; 6], initials: [State; 6], rules: List<Rule> }

pub data Rule {
  from: State,
  cause: Cause,
  guard: Guard,
  to: State?,
  via: WayBack? = none,  // It's left out of a row that has no target.
  sends: (Address<Event>, Signal)? = none,
}

pub type Cause = on(Signal) | defer(Signal) | after(Seconds)
pub type Seconds = Int where 0 <= it <= 3

fn Cause.signal(self) -> Signal? {
  if self is :on(signal) | :defer(signal) { signal } else { none }
}

fn Plan.parent(self, state: State) -> State? {
  pick = Int(@parents[Int(state)]) % (Int(state) + 1)
  if pick == Int(state) { none } else { State.all[Int(state) - 1 - pick] }
}

// Returns the states around this one, innermost first.
fn Plan.around(self, state: State) -> List<State> {
  var found = List<State>(), at = state
  while @parent(at) is some(outer) {
    found.push(outer)
    at = outer
  }

  found
}

fn Plan.initial(self, state: State) -> State? {
  inner = @initials[Int(state)]
  if @around(inner).has(state) { inner } else { none }
}

// An entry action leaves the mark 10 + its state, an exit 20 + its state, and a row 100 + its
// place.
pub fn Plan.chart(self) -> Chart<Recorder> {
  states = State.all.map(state => StateRow<Recorder> {
    state,
    parent: @parent(state),
    initial: @initial(state),
    entry: :mark(10 + Int(state)),
    exit: :mark(20 + Int(state)),
  })

  var rows = List<Row<Recorder>>()
  for at, rule in @rules {
    // A row can only go without its guard if it's the last of its kind.
    is_last = not @rules[at + 1..].any(
      later => later.from == rule.from and later.cause.signal() == rule.cause.signal()
    )
    guard: Guard? = if rule.guard is :yes and is_last { none } else { rule.guard }
    action: Action = if rule.sends is some((to, kind)) {
      :mark_and_send(100 + at, to, kind)
    } else {
      :mark(100 + at)
    }

    via = if rule.to is none { none } else { rule.via }
    rows.push(match rule.cause {
      :on(signal) => Row<Recorder>.on(rule.from, signal, guard, action, rule.to, via)
      :defer(signal) => Row<Recorder>.defer(rule.from, signal, guard)
      :after(n) => Row<Recorder>.after(rule.from, 1s * n, guard, action, rule.to, via)
    })
  }

  Chart<Recorder>.new(@start, states, rows)
}

data Countdown { rule: Int, seconds_left: Int }

// The whole machine, just before a transition.
data Snapshot { active: List<State>, countdowns: List<Countdown> }

// What a machine does that the rest of the run can notice.
pub type Effect = began_transition | sent(Address<Event>, Event) | finished_with(Event)

pub type Model {
  plan: Plan,
  first_id: Int,
  transitions_left: Int?,  // It stops the run as it begins the last of these.
  countdowns: List<Countdown> = [],
  when_left: Map<State, Snapshot> = Map(),
  arrivals: Map<Event, Int> = Map(),
  pub deferred: List<Event> = [],
  pub active: List<State> = [],
  pub marks: List<(Int, Int?)> = [],
  pub effects: List<Effect> = [],
}

pub fn Model.start(plan: Plan, first_id: Int = 0, limit: Int? = none) -> Model {
  var model = Model { plan, first_id, transitions_left: limit }
  model.go_to(plan.start, none)
  model
}

// `arrival` orders the events as they were put in the machine's queue.
pub fn Model.offer(edit self, event: Event, arrival: Int) {
  @arrivals[event] = arrival
  @deferred =
    (@deferred + [event]).sorted_by(waiting => @arrivals.get(waiting) else panic("it was offered"))
  @settle()
}

// Deals with the oldest waiting event that isn't deferred, until there's none or the run is
// stopped.
fn Model.settle(edit self) {
  while @transitions_left != 0
      and @deferred.find_where(event => not @defers(event)) is some(oldest) {
    event = @deferred.remove(oldest)
    if @rule_for(event) is some(at) { @apply(at, event.id) }
    @effects.push(:finished_with(event))
  }
}

fn Model.defers(self, event: Event) -> Bool {
  @rule_for(event) is some(at) and @plan.rules[at].cause is :defer(_)
}

pub fn Model.has_timers(self) -> Bool { not @countdowns.is_empty() }

pub fn Model.count_down(edit self) {
  for edit countdown in @countdowns { countdown.seconds_left -= 1 }
}

// Returns false if none is due.
pub fn Model.fire_a_timer(edit self) -> Bool {
  at = @due_rule() else return false
  @countdowns.retain(countdown => countdown.rule != at)
  if @allows(@plan.rules[at].guard, none) { @apply(at, none) }
  @settle()
  true
}

pub fn Model.has_0s_timer(self) -> Bool {
  @countdowns.any(countdown => @plan.rules[countdown.rule].cause == :after(0))
}

fn Model.due_rule(self) -> Int? {
  var due = List<Int>()
  for state in reverse @active {
    for at, rule in @plan.rules {
      if rule.from == state and @countdowns.has(Countdown { rule: at, seconds_left: 0 }) {
        due.push(at)
      }
    }
  }

  due.first_where(at => @plan.rules[at].cause == :after(0)) else due.first()
}

fn Model.rule_for(self, event: Event) -> Int? {
  for state in reverse @active {
    for at, rule in @plan.rules {
      is_for_event = rule.cause == :on(event.kind) or rule.cause == :defer(event.kind)
      if rule.from == state and is_for_event and @allows(rule.guard, event.id) { return at }
    }
  }

  none
}

fn Model.allows(self, guard: Guard, id: Int?) -> Bool {
  match guard {
    :yes => true
    :no => false
    :has_even_id => id is some(n) and n % 2 == 0
    :has_acted_evenly => @marks.size % 2 == 0
  }
}

fn Model.apply(edit self, at: Int, id: Int?) {
  rule = @plan.rules[at]
  @effects.push(:began_transition)
  if edit @transitions_left is some(left) { left -= 1 }
  if rule.to is some(target) {
    before = Snapshot { active: @active, countdowns: @countdowns }
    while @active.last() is some(state)
        and not (@plan.around(rule.from).has(state) and @plan.around(target).has(state)) {
      @when_left[state] = before
      @marks.push((20 + Int(state), id))
      @countdowns.retain(countdown => @plan.rules[countdown.rule].from != state)
      _ = @active.pop()
    }
  }

  @marks.push((100 + at, id))
  if rule.sends is some((to, kind)) {
    @effects.push(:sent(to, Event { kind, id: @first_id + @marks.size }))
  }

  target = rule.to else return
  if rule.via is some(way) { @go_back(target, way, id) } else { @go_to(target, id) }
}

fn Model.go_back(edit self, target: State, way: WayBack, id: Int?) {
  before = @when_left.get(target) else return @go_to(target, id)
  @enter(target, id)
  for inner in before.active.filter(state => @plan.around(state).has(target)) {
    if way is :shallow_history { return @go_to(inner, id) }
    @enter(inner, id)
  }

  if way is :resume {
    (rules, around) = (@plan.rules, @plan.around(target))
    @countdowns = @countdowns.filter(countdown => around.has(rules[countdown.rule].from))
      + before.countdowns.filter(countdown => not around.has(rules[countdown.rule].from))
  }
}

fn Model.go_to(edit self, target: State, id: Int?) {
  @enter(target, id)
  if @plan.initial(target) is some(inner) { @go_to(inner, id) }
}

fn Model.enter(edit self, target: State, id: Int?) {
  for state in @plan.around(target).reversed() + [target] {
    if not @active.has(state) {
      @active.push(state)
      @marks.push((10 + Int(state), id))
      for at, rule in @plan.rules {
        if rule.from == state and rule.cause is :after(seconds) {
          @countdowns.push(Countdown { rule: at, seconds_left: seconds })
        }
      }
    }
  }
}
