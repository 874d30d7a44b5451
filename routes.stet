// Checks the tables of machines and pools, and says where each event is kept and who gets it.

import cores
import ./vocabulary { Address, Message, Numbered, Refusal }

// A line of the table of machines.
pub data Member<E: Message> {
  name: E.Name,
  queue_size: Size,
  subscribes: List<E.Signal> = [],  // The broadcasts that it gets.
  urgent: List<E.Signal> = [],      // It takes these first, however they're sent.
}

// A line of the table of pools. Signals in separate pools can't use up each other's events.
pub data EventPool<E: Message> { size: Size, signals: List<E.Signal> }

pub type SetupError =
  | no_machines
  | too_many_machines
  | listed_twice(Text)
  | no_queue(Text)
  | in_two_pools(Text)

SetupError is Shown {
  fn text(self) -> Text {
    match self {
      :no_machines => "there are no machines"
      :too_many_machines => "a program can't start threads for over {cores.most_threads} machines"
      :listed_twice(name) => "the machine {name} is listed twice"
      :no_queue(name) => "the queue of {name} has no room"
      :in_two_pools(signal) => "the signal {signal} is in two pools"
    }
  }
}

// Machines and pools are known by their positions in their tables. The first three lists are
// indexed by the numbers of names and signals.
internal type Routes<E: Message> {
  machine_by_name: List<Size?> = [],
  pool_by_signal: List<Size?> = [],
  subscribers_by_signal: List<List<Size>> = [],
  urgency_by_machine: List<List<Bool>> = [],  // Each by signal.
  internal readonly signals: List<E.Signal> = [],  // All that have a pool.
  machines: List<Size> = [],  // 0, 1, 2 and so on, to lend a single receiver from.
}
  claim every at, machine in @machines { machine == at }
  claim @urgency_by_machine.size == @machines.size
  claim every subscribers in @subscribers_by_signal { has_no_repeats(subscribers) }

internal fn Routes.new(members: [Member<E>], pools: [EventPool<E>]) -> Routes<E> fails SetupError {
  claim if succeeds { result.has_members(members) and result.has_pools(pools) }

  if members.is_empty() { fail :no_machines }
  if members.size > cores.most_threads { fail :too_many_machines }

  var routes = Routes<E> {}
  for member in members { routes.add_machine(member) }

  for at, pool in pools {
    for done, signal in pool.signals {
      invariant routes.has_pools(pools[..at])
      invariant every earlier in pool.signals[..done] { routes.is_pool_of(at, earlier.number()) }

      routes.pool_by_signal.grow_to(signal.number() + 1, none)
      edit owner = routes.pool_by_signal[signal.number()]
      if owner is some(other) and other != at { fail :in_two_pools("{signal}") }
      owner = at
      routes.signals.push(signal)
    }
  }

  routes
}

fn Routes.add_machine(edit self, member: Member<E>) fails SetupError {
  spec added = old @machines.size

  claim if succeeds { @machines.size == added + 1 }
  claim if succeeds {
    every other: Size {
      every number: Size {
        @is_named(other, number)
          == ((old self).is_named(other, number)
            or (other == added and member.name.number() == number))
      }
    }
  }

  claim if succeeds {
    every other: Size {
      every number: Size {
        @subscribes(other, number)
          == ((old self).subscribes(other, number)
            or (other == added and lists(member.subscribes, number)))
      }
    }
  }

  claim if succeeds {
    every other: Size {
      every number: Size {
        @lists_as_urgent(other, number)
          == ((old self).lists_as_urgent(other, number)
            or (other == added and lists(member.urgent, number)))
      }
    }
  }

  if @machine(member.name) is not none { fail :listed_twice("{member.name}") }
  if member.queue_size == 0 { fail :no_queue("{member.name}") }

  at = @machines.size
  @machines.push(at)
  @machine_by_name.grow_to(member.name.number() + 1, none)
  @machine_by_name[member.name.number()] = at
  @urgency_by_machine.push(flags_of(member.urgent))
  for done, signal in member.subscribes {
    invariant every other: Size {
      every number: Size {
        @subscribes(other, number)
          == ((old self).subscribes(other, number)
            or (other == at and lists(member.subscribes[..done], number)))
      }
    }

    @subscribers_by_signal.grow_to(signal.number() + 1, [])
    @subscribers_by_signal[signal.number()].push_unique(at)
  }
}

// Returns a list that's true at the number of each of these values.
fn flags_of<T: Numbered>(values: [T]) -> List<Bool> {
  claim every number: Size { is_set(result, number) == lists(values, number) }

  var flags = List<Bool>()
  for value in values {
    flags.grow_to(value.number() + 1, false)
    flags[value.number()] = true
  }

  flags
}

internal fn Routes.machine(self, name: E.Name) -> Size? { try @machine_by_name.get(name.number()) }

internal fn Routes.pool(self, signal: E.Signal) -> Size? {
  try @pool_by_signal.get(signal.number())
}

internal fn Routes.is_urgent(self, at: Size, signal: E.Signal) -> Bool {
  claim result == @lists_as_urgent(at, signal.number())

  @urgency_by_machine[at].get(signal.number()) == true
}

internal fn Routes.takes_urgent(self, name: E.Name) -> Bool {
  @machine(name) is some(at) and not @urgency_by_machine[at].is_empty()
}

internal fn Routes.receivers(self, to: Address<E>, signal: E.Signal) -> [Size] fails Refusal {
  claim if succeeds { has_no_repeats(result) }
  claim if succeeds {
    every at: Size { result.has(at) == @reaches(to, signal, at) }
  }

  match to {
    :to(name) => {
      at = @machine(name) else fail :no_such_machine
      @machines[at..at + 1]
    }
    :subscribers => @subscribers_by_signal.get(signal.number()) else @machines[..0]
  }
}

spec fn has_no_repeats(machines: [Size]) -> Bool {
  every i in 0..machines.size {
    every j in 0..i { machines[i] != machines[j] }
  }
}

// Says whether the machine at this position gets such an event.
internal spec fn Routes.reaches(self, to: Address<E>, signal: E.Signal, at: Int) -> Bool {
  match to {
    :to(name) => @is_named(at, name.number())
    :subscribers => @subscribes(at, signal.number())
  }
}

spec fn Routes.is_named(self, at: Int, name: Int) -> Bool {
  0 <= name < @machine_by_name.size and @machine_by_name[name] is some(named) and named == at
}

spec fn Routes.subscribes(self, at: Int, signal: Int) -> Bool {
  0 <= signal < @subscribers_by_signal.size
    and any other in @subscribers_by_signal[signal] { other == at }
}

internal spec fn Routes.lists_as_urgent(self, at: Int, signal: Int) -> Bool {
  0 <= at < @urgency_by_machine.size and is_set(@urgency_by_machine[at], signal)
}

spec fn is_set(flags: [Bool], at: Int) -> Bool { 0 <= at < flags.size and flags[at] }

spec fn Routes.is_pool_of(self, pool: Int, signal: Int) -> Bool {
  0 <= signal < @pool_by_signal.size and @pool_by_signal[signal] is some(owner) and owner == pool
}

// Each machine has just the name, the subscriptions and the urgent signals that the table gives it.
internal spec fn Routes.has_members(self, members: [Member<E>]) -> Bool {
  @machines.size == members.size and every at: Size {
    every number: Size {
      @is_named(at, number) == (at < members.size and members[at].name.number() == number)
        and @subscribes(at, number) == (at < members.size and lists(members[at].subscribes, number))
        and @lists_as_urgent(at, number)
          == (at < members.size and lists(members[at].urgent, number))
    }
  }
}

// Each signal that a pool lists is kept in that pool.
internal spec fn Routes.has_pools(self, pools: [EventPool<E>]) -> Bool {
  every at, pool in pools {
    every signal in pool.signals { @is_pool_of(at, signal.number()) }
  }
}

spec fn lists<T: Numbered>(values: [T], number: Int) -> Bool {
  any value in values { value.number() == number }
}
