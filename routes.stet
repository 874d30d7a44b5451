// Checks the tables of machines and pools, and says where each event is kept and who gets it.

import cores
import ./vocabulary { Address, Message, Refusal }

// A line of the table of machines.
pub data Member<E: Message> {
  name: E.Name,
  queue_size: Size,
  subscribes: List<E.Signal> = [],  // The broadcasts that it gets.
}

// A line of the table of pools. Signals in separate pools can't use up each other's events.
pub data EventPool<E: Message> { size: Size, signals: List<E.Signal> }

pub type SetupError =
  | no_machines
  | too_many_machines
  | listed_twice(Text)
  | no_queue(Text)
  | in_two_pools(Text)

SetupError is Shown {
  fn text(self) -> Text {
    match self {
      :no_machines => "there are no machines"
      :too_many_machines => "a program can't start threads for over {cores.most_threads} machines"
      :listed_twice(name) => "the machine {name} is listed twice"
      :no_queue(name) => "the queue of {name} has no room"
      :in_two_pools(signal) => "the signal {signal} is in two pools"
    }
  }
}

// Machines and pools are known by their positions in their tables. The first three lists are
// indexed by the numbers of names and signals.
internal type Routes<E: Message> {
  machine_by_name: List<Size?> = [],
  pool_by_signal: List<Size?> = [],
  subscribers_by_signal: List<List<Size>> = [],
  internal readonly signals: List<E.Signal> = [],  // All that have a pool.
  machines: List<Size> = [],  // 0, 1, 2 and so on, to lend a single receiver from.
}

internal fn Routes.new(members: [Member<E>], pools: [EventPool<E>]) -> Routes<E> fails SetupError {
  if members.is_empty() { fail :no_machines }
  if members.size > cores.most_threads { fail :too_many_machines }

  var routes = Routes<E> {}
  for member in members { routes.add_machine(member) }
  for at, pool in pools {
    for signal in pool.signals {
      routes.pool_by_signal.grow_to(signal.number() + 1, none)
      edit owner = routes.pool_by_signal[signal.number()]
      if owner is some(other) and other != at { fail :in_two_pools("{signal}") }
      owner = at
      routes.signals.push(signal)
    }
  }

  routes
}

fn Routes.add_machine(edit self, member: Member<E>) fails SetupError {
  if @machine(member.name) is not none { fail :listed_twice("{member.name}") }
  if member.queue_size == 0 { fail :no_queue("{member.name}") }

  at = @machines.size
  @machines.push(at)
  @machine_by_name.grow_to(member.name.number() + 1, none)
  @machine_by_name[member.name.number()] = at
  for signal in member.subscribes {
    @subscribers_by_signal.grow_to(signal.number() + 1, [])
    @subscribers_by_signal[signal.number()].push_unique(at)
  }
}

internal fn Routes.machine(self, name: E.Name) -> Size? { try @machine_by_name.get(name.number()) }

internal fn Routes.pool(self, signal: E.Signal) -> Size? {
  try @pool_by_signal.get(signal.number())
}

// No machine is in the result twice.
internal fn Routes.receivers(self, to: Address<E>, signal: E.Signal) -> [Size] fails Refusal {
  match to {
    :to(name) => {
      at = @machine(name) else fail :no_such_machine
      @machines[at..at + 1]
    }
    :subscribers => @subscribers_by_signal.get(signal.number()) else @machines[..0]
  }
}
