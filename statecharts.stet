// Runs nested state machines on their own threads. README.md has an example to start from.

pub module

import tasks
import ./chart
import ./hub as hubs
import ./platform { Threads }
import ./routes
import ./runner
import ./trace
import ./worker { Worker }
import ./vocabulary

pub trait Numbered = vocabulary.Numbered
pub trait Message = vocabulary.Message
pub trait Behavior = vocabulary.Behavior

pub type Read<E: Message> = vocabulary.Read<E>
pub type Send<E: Message> = vocabulary.Send<E>
pub type Address<E: Message> = vocabulary.Address<E>
pub type Refusal = vocabulary.Refusal

pub type StateRow<B: Behavior> = chart.StateRow<B>
pub type Row<B: Behavior> = chart.Row<B>
pub type WayBack = chart.WayBack
pub type Chart<B: Behavior> = chart.Chart<B>
pub type ChartError = chart.ChartError

pub type Member<E: Message> = routes.Member<E>
pub type EventPool<E: Message> = routes.EventPool<E>
pub type SetupError = routes.SetupError
pub type Hub<E: Message> = hubs.Hub<E>
pub type Pace = hubs.Pace
pub type Report = hubs.Report
pub type Note<B: Behavior> = trace.Note<B>

// Allocates all of the queues and pools. Provide the result to a `locked port`, around `run`.
pub fn new_hub<E: Message>(
  members: [Member<E>],
  pools: [EventPool<E>],
  pace: Pace = :real_time,
) -> Hub<E> fails SetupError uses tasks, Clock {
  hubs.Hub<E>.new(members, pools, pace, Clock.monotonic())
}

// Gives each of the hub's machines a thread, on which it calls `machine`, which has to call
// `serve`. `feed` gets a thread too, to send events from outside. Call this from main's own task.
//
// The run ends when `feed` has returned and no queued event or timer is left. It ends early at a
// `stop`, a cancel or a failure. However it ends, every event is then back in its pool.
//
// It fails with the first failure that `feed` or `machine` passes on, and an action's counts from
// when the action failed. An action's also wins over a failure of `feed` that followed a stop.
pub fn run<E: Message, F: Copy>(
  hub: port Hub<E>,
  feed: concurrent fn() fails F,
  machine: concurrent fn(E.Name) fails F,
) -> Report fails F uses tasks, Clock {
  if hub.has_ended() { hub.close() } else { runner.run(hub, feed, machine) }
}

// Runs one machine on this thread, and tells `watch` all that it does. Returns the innermost state
// that it was in when the run ended, or none if it never started.
pub fn serve<B: Behavior + Owned>(
  hub: port Hub<B.Event>,
  name: vocabulary.NameOf<B.Event>,
  tables: Chart<B>,
  edit behavior: B,
  watch: fn(Note<B>),
) -> B.State? fails B.Failure uses tasks, Clock {
  Worker(tables, hub.pool_sizes(), hub.takes_urgent(name), Threads {})
    .serve(hub, name, edit behavior, watch)
}

// Does what `serve` does, and passes `print` a line for each note, with the time and the machine's
// name. The lines share one buffer, which only has to grow for one of over `line_size` bytes.
pub fn serve_traced<B: Behavior + Owned>(
  hub: port Hub<B.Event>,
  name: vocabulary.NameOf<B.Event>,
  tables: Chart<B>,
  edit behavior: B,
  print: fn(Str),
  line_size: Size = 256,
) -> B.State? fails B.Failure uses tasks, Clock {
  states = tables.nodes.map(node => node.row.state)
  var tracer = trace.Tracer<B>.new(name, hub.names(), hub.signals(), states, line_size)
  serve(hub, name, tables, edit behavior, note => tracer.show(elapsed(hub), note, print))
}

// Sends an event from outside the machines, on any thread. It never waits for room.
pub fn send<E: Message>(hub: port Hub<E>, to: Address<E>, event: E) fails Refusal
    uses tasks, Clock {
  worker.send(hub, Threads {}, to, event)
}

// Ends the run. Each machine first finishes the transition that it's in, and stays in its state.
pub fn stop<E: Message>(hub: port Hub<E>) uses tasks, Clock { worker.stop(hub, Threads {}) }

// Returns the time since the hub was made, by the clock that its timers use.
pub fn elapsed<E: Message>(hub: port Hub<E>) -> Duration uses Clock {
  hub.elapsed(Clock.monotonic())
}
