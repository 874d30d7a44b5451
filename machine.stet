// Keeps track of which of a chart's states are active, and of how it left the others. It knows
// nothing of threads or queues, and passes each thing that has to happen to its caller.

import ./alarm as alarms { Alarm, Expiry, at_once }
import ./chart { Chart, Route, Row, Timer, WayBack }
import ./nesting as nestings { Nesting }
import ./vocabulary { Behavior, SignalOf }

internal type Step<B: Behavior> = exit(B.State) | resume(B.State) | enter(B.State) | act(B.Action)

type Now = fn() -> MonotonicTime

// An active state. Its timers are kept here, and not in a queue, so they go when it's left.
type Level {
  state: Size = 0,
  // When the transition that entered it ended. It's only used if the state has timers.
  entered_at: MonotonicTime = MonotonicTime.distant_past(),
  counted: Duration = 0s,  // How far its timers had already got then, if it was resumed.
  timers_spent: Size = 0,
}

// How things stood when a state was last left. The states from there in to `leaf` were left with
// it, and can't be left again until it has been entered, so their own memories have the rest.
type Memory { leaf: Size, counted: Duration, timers_spent: Size, round: ProofOnly<Size> }

const end_of_clock = MonotonicTime.distant_future()

// The timer that goes first, which is the next one of the state at this level.
internal data NextAlarm { alarm: Alarm, level: Size }

// The first `depth` levels are the active states, outermost first.
internal type Machine<B: Behavior> {
  chart: read Chart<B>,
  levels: List<Level>,
  depth: Size = 0,

  // These stay empty if the chart has no way back.
  memories: List<Memory?>,  // By state.
  expired: List<Expiry>,    // By row, for a timer that has no time left.
  round: Size = 0,
} where depth <= levels.size
  // The active states are one state and all of those around it.
  claim every at in 0..@depth {
    @levels[at].state < @chart.nodes.size
      and @chart.nesting.paths[@levels[at].state] == states_of(@levels[..=at])
  }
  claim every state, entry in @memories {
    if entry is some(memory) { @chart.nesting.is_within(memory.leaf, state) }
  }
  // A resume never mixes timers from different visits.
  claim every state in 0..@memories.size {
    is_active(@chart.nesting, @levels[..@depth], state)
      or was_left_together(@chart.nesting, @memories, state)
  }
  claim @expired.size == @chart.transitions.size
    or (@memories.is_empty() and every level in @levels { level.counted == 0s })

internal fn Machine.new(chart: Chart<B>) -> Machine<B> {
  claim result.depth == 0 and every memory in result.memories { memory is none }
  claim if chart.has_ways_back() { result.memories.size == chart.nodes.size }

  deepest = chart.nesting.paths.map(path => path.size).max() else panic("a chart has a state")
  (states, rows) = if chart.has_ways_back() {
    (chart.nodes.size, chart.transitions.size)
  } else {
    (0, 0)
  }

  Machine {
    chart,
    levels: List.filled(deepest, Level {}),
    memories: List<Memory?>.filled(states, none),
    expired: List.filled(rows, Expiry { round: 0, was_due: at_once }),
  }
}

// Returns the innermost active state, or none before the machine has started.
internal fn Machine.state(self) -> B.State? {
  if @depth == 0 { none } else { @chart.nodes[@leaf()].row.state }
}

internal fn Machine.row(self, transition: Size) -> Row<B> { @chart.transitions[transition].row }

fn Machine.leaf(self) -> Size { @levels[@depth - 1].state }

internal fn Machine.select(self, signal: SignalOf<B.Event>, allows: fn(B.Guard) -> Bool) -> Size? {
  claim if result is some(at) { @can_take(at) }
  claim @may_choose(result, signal.number())

  @chart.select(@leaf(), signal, allows)
}

internal fn Machine.always_defers(self, signal: Size) -> Bool {
  claim if result { @must_defer(signal) }

  @chart.always_defers(@leaf(), signal)
}

// Returns the timer that goes first. In a tie, that's the innermost state's.
internal fn Machine.next_alarm(self) -> NextAlarm? {
  claim if result is some(next) {
    next.level < @depth and @due_at(next.level) == next.alarm.due()
  }

  claim every at in 0..@depth {
    if @due_at(at) is some(due) {
      result is some(next)
        and next.alarm.due() is some(time)
        and (time < due or (time == due and (next.level >= at or @is_due_at_once(next.level))))
    }
  }

  // A timer that's turned off is never due, and the clock's end never shortens a delay. A sum of
  // times is clamped, but their difference is exact.
  claim if result is some(next) and next.alarm.due() is some(due) {
    level = @levels[next.level]
    @next_timer(next.level) is some(timer)
      and timer.delay < forever
      and (@is_due_at_once(next.level) or due - level.entered_at == timer.delay - level.counted)
  }

  // A timer with no time left goes before all that are still counting.
  claim every at in 0..@depth {
    if @is_due_at_once(at) { result is some(next) and @is_due_at_once(next.level) }
  }

  // Only another 0s timer, further in, goes before one of 0s.
  claim every at in 0..@depth {
    if @next_timer(at)?.delay == 0s {
      result is some(next) and next.level >= at and @next_timer(next.level)?.delay == 0s
    }
  }

  claim if result is some(next) {
    (next.alarm is :zero_delay) == (@next_timer(next.level)?.delay == 0s)
  }

  var first: NextAlarm? = none
  for at, level in @levels[..@depth] {
    invariant if first is some(next) { next.level < at and @alarm_at(next.level) == next.alarm }
    invariant every seen in 0..at {
      if @alarm_at(seen) is some(other) {
        first is some(next)
          and (next.alarm.goes_before(other) or (next.alarm == other and next.level >= seen))
      }
    }

    timer = @chart.nodes[level.state].timers.get(level.timers_spent) else continue
    alarm = @alarm(level, timer)
    if first is some(outer) and outer.alarm.goes_before(alarm) { continue }
    first = NextAlarm { alarm, level: at }
  }

  first
}

fn Machine.alarm(self, level: Level, timer: Timer) -> Alarm {
  if timer.delay == 0s { return :zero_delay }
  if timer.delay >= forever { return :endless }
  if timer.delay <= level.counted { return :expired(@expired[timer.transition]) }
  if timer.delay - level.counted > end_of_clock - level.entered_at { return :endless }
  :counting(level.due(timer))
}

fn Level.due(self, timer: Timer) -> MonotonicTime { @entered_at + (timer.delay - @counted) }

// Uses up the timer that's due first, and returns it if its transition is enabled.
internal fn Machine.spend_alarm(edit self, allows: fn(B.Guard) -> Bool) -> Timer? {
  // The timer that fires is the one that the machine waited for, and its state is still active.
  claim if result is some(timer) { @can_take(timer.transition) }
  claim (old self).next_alarm() is some(next)
    and if result is some(timer) {
      (old self).next_timer(next.level) == timer
        and (old self).due_at(next.level) == next.alarm.due()
        and @chart.transitions[timer.transition].source == (old @levels)[next.level].state
    } else {
      true
    }

  // It's spent, so it fires once for each entry. Nothing else changes.
  claim (old self).next_alarm() is some(next)
    and @depth == old @depth
    and every at, level in old @levels {
      @levels.get(at) is some(now)
        and now.state == level.state
        and now.entered_at == level.entered_at
        and now.counted == level.counted
        and now.timers_spent == level.timers_spent + if at == next.level { 1 } else { 0 }
    }

  claim @memories == old @memories

  next = @next_alarm() else panic("only a machine that has a timer is woken for one")
  edit level = @levels[next.level]
  timer = @chart.nodes[level.state].timers[level.timers_spent]
  level.timers_spent += 1
  if @row(timer.transition).guard is some(guard) and not allows(guard) { none } else { timer }
}

internal fn Machine.start<B: Behavior, F>(edit self, now: Now, run: fn(Step<B>) fails F) fails F {
  require @depth == 0
  claim if succeeds {
    @has_arrived(@chart.start.leaf, kept: 0, resumed: none, before: old @levels)
  }

  claim @memories == old @memories

  @enter(@chart.start.leaf, none, now, run)
}

// Takes a transition of an active state: first the exits, then its action, and then the entries.
internal fn Machine.follow<B: Behavior, F>(edit self, at: Size, now: Now, run: fn(Step<B>) fails F)
    fails F {
  proved require @can_take(at)
  claim if succeeds {
    if @chart.transitions[at].route is some(route) {
      via = @row(at).via
      @depth > 0
        and @is_end_of(route, via, @leaf())
        and @has_arrived(@leaf(), route.kept, @resumed_level(route, via), old @levels)
    } else {
      @levels == old @levels and @depth == old @depth and @memories == old @memories
    }
  }

  claim if succeeds and @chart.transitions[at].route is some(route) {
    any time: MonotonicTime { @has_remembered(old self, route.kept, time) }
  }

  // Deep history or a resume ends in just the states that were active when its target was last
  // left, by this transition or an earlier one.
  claim if succeeds
      and @chart.transitions[at].route is some(route)
      and @row(at).via is some(:deep_history | :resume) {
    if (old self).active().has(route.target) {
      @active() == (old self).active()
    } else if (old self).memory_of(route.target) is some(memory) {
      @active() == @chart.nesting.paths[memory.leaf]
    } else {
      @active() == @chart.nesting.paths[route.leaf]
    }
  }

  chart = @chart
  transition = chart.transitions[at]
  spec var began_at = at_once
  if transition.route is some(route) {
    if not @memories.is_empty() {
      time = now()
      spec began_at = time
      @remember(route.kept, time)
    }

    @leave(route, run)
  }

  if transition.row.action is some(action) { run(:act(action)) }
  if transition.route is some(route) {
    via = transition.row.via
    is_resumed = via == :resume and @memories[route.target] is not none
    resumed: Size? = if is_resumed { chart.nesting.paths[route.target].size - 1 } else { none }
    @enter(@destination(route, via), resumed, now, run)
    prove @has_remembered(old self, route.kept, began_at)
  }
}

// Remembers the active states that are about to be left, which are all but the outermost `kept`.
fn Machine.remember(edit self, kept: Size, time: MonotonicTime) {
  claim @has_remembered(old self, kept, time) and @round > old @round
  claim @is_ready_to_leave(kept)

  leaf = @leaf()
  @round += 1
  for level in @levels[kept..@depth] {
    counted = level.counted + (time - level.entered_at)
    @memories[level.state] = Memory {
      leaf,
      counted,
      timers_spent: level.timers_spent,
      round: proof_only(@round),
    }

    for timer in @chart.nodes[level.state].timers[level.timers_spent..] {
      if timer.delay > counted { break }
      if timer.delay > level.counted {
        @expired[timer.transition] = Expiry { round: @round, was_due: level.due(timer) }
      }
    }
  }
}

// Returns the innermost state that a route is to enter.
fn Machine.destination(self, route: Route, via: WayBack?) -> Size {
  way = via else return route.leaf
  memory = @memories[route.target] else return route.leaf
  match way {
    :deep_history | :resume => memory.leaf
    :shallow_history => {
      paths = @chart.nesting.paths
      inner = paths[memory.leaf].get(paths[route.target].size) else return route.target
      @chart.leaves[inner]
    }
  }
}

fn Machine.leave<B: Behavior, F>(edit self, route: Route, run: fn(Step<B>) fails F) fails F {
  proved require @is_ready_to_leave(route.kept)
  claim @levels == old @levels
  claim if succeeds { @depth == min(old @depth, route.kept) }

  while @depth > route.kept {
    row = @chart.nodes[@leaf()].row
    run(:exit(row.state))
    if row.exit is some(action) { run(:act(action)) }
    @depth -= 1
  }
}

// Enters states as far in as `leaf`. From the level `resumed` on, their timers carry on.
fn Machine.enter<B: Behavior, F>(
  edit self,
  leaf: Size,
  resumed: Size?,
  now: Now,
  run: fn(Step<B>) fails F,
) fails F {
  proved require leaf < @chart.nodes.size and @active().is_prefix_of(@chart.nesting.paths[leaf])
  proved require if resumed is some(outermost) { outermost >= @depth }
  claim if succeeds { @has_arrived(leaf, old @depth, resumed, old @levels) }

  chart = @chart
  kept = @depth
  entered = chart.nesting.paths[leaf][kept..]
  for done, state in entered {
    invariant @depth == kept + done and @active() == chart.nesting.paths[leaf][..@depth]
    invariant every at in 0..@depth {
      @levels[at] == if at < kept { (old @levels)[at] } else { Level { state: @levels[at].state } }
    }

    row = chart.nodes[state].row
    if resumed == @depth { run(:resume(row.state)) }
    run(:enter(row.state))
    if row.entry is some(action) { run(:act(action)) }
    @levels[@depth] = Level { state }
    @depth += 1
  }

  if resumed is some(outermost) { @restore_timers(outermost) }

  // The clock is read once, after the last action, so that a slow action can neither shorten a
  // delay nor change which timer goes first.
  if entered.any(state => not chart.nodes[state].timers.is_empty()) { @start_timers(kept, now()) }
}

fn Machine.start_timers(edit self, kept: Size, time: MonotonicTime) {
  claim @levels.size == old @levels.size and every at, level in @levels {
    before = (old @levels)[at]
    level == if kept <= at < @depth { Level { ..before, entered_at: time } } else { before }
  }

  for edit level in @levels[kept..@depth] { level.entered_at = time }
}

fn Machine.restore_timers(edit self, outermost: Size) {
  claim @levels.size == old @levels.size and every at, level in @levels {
    if outermost <= at < @depth {
      @is_restored(level, (old @levels)[at])
    } else {
      level == (old @levels)[at]
    }
  }

  for edit level in @levels[outermost..@depth] {
    memory = @memories[level.state] else panic("a state is left along with those inside it")
    level.counted = memory.counted
    level.timers_spent = memory.timers_spent
  }
}

spec fn Machine.is_restored(self, level: Level, before: Level) -> Bool {
  @memory_of(before.state) is some(memory)
    and level == Level { ..before, counted: memory.counted, timers_spent: memory.timers_spent }
}

// When an active state's next timer is due, counted from the latest time that it was entered.
spec fn Machine.due_at(self, at: Int) -> MonotonicTime? {
  delay = (try @next_timer(at)).delay
  if @is_due_at_once(at) { return at_once }
  (start, rest) = (@levels[at].entered_at, delay - @levels[at].counted)
  if delay < forever and rest <= end_of_clock - start { start + rest } else { none }
}

spec fn Machine.next_timer(self, at: Int) -> Timer? {
  level = try @levels.get(at)
  (try @chart.nodes.get(level.state)).timers.get(level.timers_spent)
}

spec fn Machine.alarm_at(self, at: Int) -> Alarm? {
  timer = try @next_timer(at)
  if timer.delay == 0s { return :zero_delay }
  if @is_due_at_once(at) {
    :expired(try @expired.get(timer.transition))
  } else if @due_at(at) is some(due) {
    :counting(due)
  } else {
    :endless
  }
}

// The state's next timer is one of 0s, or had counted its whole delay before it was resumed.
spec fn Machine.is_due_at_once(self, at: Int) -> Bool {
  @next_timer(at) is some(timer)
    and timer.delay < forever
    and (timer.delay == 0s or timer.delay <= @levels[at].counted)
}

internal spec fn Machine.has_started(self) -> Bool { @depth > 0 }

internal spec fn Machine.has_0s_timer(self) -> Bool {
  any at in 0..@depth { @next_timer(at)?.delay == 0s }
}

internal spec fn Machine.has_timer_due_at_once(self) -> Bool {
  any at in 0..@depth { @is_due_at_once(at) }
}

spec fn Machine.active(self) -> [Size] { states_of(@levels[..@depth]) }

spec fn states_of(levels: [Level]) -> [Size] { levels.map(level => level.state) }

internal spec fn Machine.must_defer(self, signal: Int) -> Bool {
  opaque

  @depth > 0 and @chart.must_defer(@levels[@depth - 1].state, signal)
}

internal spec fn Machine.may_choose(self, choice: Size?, signal: Int) -> Bool {
  opaque

  @depth > 0 and @chart.may_choose(choice, @levels[@depth - 1].state, signal)
}

internal spec fn Machine.is_deferral(self, at: Int) -> Bool {
  @chart.transitions.get(at) is some(transition) and transition.row.is_deferral
}

// The transition is an active state's.
internal spec fn Machine.can_take(self, at: Int) -> Bool {
  @chart.transitions.get(at) is some(transition) and @active().has(transition.source)
}

// The active states are `leaf` and those around it. The outermost `kept` of them have the timers
// that they had before, and the others' count from one moment. From the level `resumed` on they're
// as they were left, and the rest have all of theirs still to come.
spec fn Machine.has_arrived(self, leaf: Int, kept: Int, resumed: Int?, before: [Level]) -> Bool {
  @chart.nesting.paths.get(leaf) is some(path) and @active() == path and every at in 0..@depth {
    level = @levels[at]
    if at < kept {
      before.get(at) == level
    } else {
      level.entered_at == @levels[@depth - 1].entered_at
        and if resumed is some(outermost) and at >= outermost {
          @memory_of(level.state) is some(memory)
            and level.counted == memory.counted
            and level.timers_spent == memory.timers_spent
        } else {
          level.counted == 0s and level.timers_spent == 0
        }
    }
  }
}

spec fn Machine.memory_of(self, state: Int) -> Memory? { try @memories.get(state) }

// How many states are around this one.
spec fn Machine.level_of(self, state: Int) -> Int {
  (@chart.nesting.paths.get(state)?.size else 0) - 1
}

// Each state that was active in `before`, but for the outermost `kept`, is remembered as it was at
// `time`. No other memory has changed.
spec fn Machine.has_remembered(self, before: Machine<B>, kept: Int, time: MonotonicTime) -> Bool {
  @memories.size == before.memories.size and every state, entry in @memories {
    at = @level_of(state)
    if kept <= at < before.depth and before.levels.get(at) is some(level) and level.state == state {
      entry is some(memory)
        and memory.leaf == before.levels[before.depth - 1].state
        and memory.counted == level.counted + (time - level.entered_at)
        and memory.timers_spent == level.timers_spent
        and memory.round == @round
    } else {
      entry == before.memories[state]
    }
  }
}

// A transition that goes this way may end in `leaf`.
spec fn Machine.is_end_of(self, route: Route, via: WayBack?, leaf: Int) -> Bool {
  way = via else return leaf == route.leaf
  memory = @memory_of(route.target) else return leaf == route.leaf
  if way is not :shallow_history or memory.leaf == route.target { return leaf == memory.leaf }
  @chart.nesting.paths.get(memory.leaf) is some(path)
    and path.get(@level_of(route.target) + 1) is some(inner)
    and @chart.leaves.get(inner) is some(end)
    and end == leaf
}

spec fn Machine.resumed_level(self, route: Route, via: WayBack?) -> Int? {
  if via == :resume and @memory_of(route.target) is not none {
    @level_of(route.target)
  } else {
    none
  }
}

spec fn Machine.is_ready_to_leave(self, kept: Size) -> Bool {
  every at in kept..@depth {
    was_left_together(@chart.nesting, @memories, @levels[at].state)
  }
}

spec fn is_active(nesting: Nesting, levels: [Level], state: Int) -> Bool {
  nesting.paths.get(state) is some(path)
    and levels.get(path.size - 1) is some(level)
    and level.state == state
}

// The states that this one remembers inside it were last left by the same transition as it was.
spec fn was_left_together(nesting: Nesting, memories: [Memory?], state: Int) -> Bool {
  some(some(memory)) = memories.get(state) else return true
  nesting.paths.get(state) is some(start)
    and nesting.paths.get(memory.leaf) is some(path)
    and every at in start.size..path.size {
      memories.get(path[at]) is some(some(inner)) and inner.round == memory.round
    }
}
