// A plain account of queues and pools, which the hub is compared with. It has no slots or counts.

import ./routes { EventPool, Member }
import ./samples { Event, Name, Signal }
import ./vocabulary { Address, Refusal }

// Any Layout makes valid tables, for three machines and three pools.
pub data Layout {
  queue_sizes: [QueueSize; 3],
  subscriptions: [List<Signal>; 3],
  urgent: [List<Signal>; 3] = [[], [], []],
  pool_sizes: [PoolSize; 3],
  pool_by_signal: [PoolNumber; 3],
}

pub type QueueSize = Int where 1 <= it <= 3
pub type PoolSize = Int where 0 <= it <= 5
pub type PoolNumber = Int where 0 <= it <= 2

pub fn Layout.members(self) -> List<Member<Event>> {
  Name.all.map(name => Member<Event> {
    name,
    queue_size: @queue_sizes[Int(name)],
    subscribes: @subscriptions[Int(name)],
    urgent: @urgent[Int(name)],
  })
}

pub fn Layout.pools(self) -> List<EventPool<Event>> {
  List.filled_by(3, pool => EventPool<Event> {
    size: @pool_sizes[pool],
    signals: Signal.all.filter(signal => @pool_by_signal[Int(signal)] == pool),
  })
}

pub fn Layout.receivers(self, to: Address<Event>, signal: Signal) -> List<Name> {
  Name.all.filter(name => match to {
    :to(other) => name == other
    :subscribers => @subscriptions[Int(name)].has(signal)
  })
}

// Each event that's posted needs an id of its own.
pub data Ledger {
  layout: Layout,
  accepted: List<Event> = [],
  queues: [List<Event>; 3] = [[], [], []],
  taken: List<Event> = [],  // Once for each machine that has taken it and not given it back.
}

// Returns how many events are out of each pool.
pub fn Ledger.in_use(self) -> List<Int> {
  events = Set.of(@queues[0] + @queues[1] + @queues[2] + @taken)
  pools = events.map(event => @layout.pool_by_signal[Int(event.kind)])
  List<Int>.filled_by(3, pool => pools.count(other => other == pool))
}

pub fn Ledger.unfinished_count(self) -> Int { @taken.size + @queues.sum(queue => queue.size) }

pub fn Ledger.post(edit self, to: Address<Event>, event: Event) -> Refusal? {
  receivers = @layout.receivers(to, event.kind).map(name => Int(name))
  pool = @layout.pool_by_signal[Int(event.kind)]
  if receivers.is_empty() { return none }
  if receivers.any(at => @queues[at].size == @layout.queue_sizes[at]) { return :queue_full }
  if @in_use()[pool] == @layout.pool_sizes[pool] { return :pool_empty }

  @accepted.push(event)
  for at in receivers { @queues[at].push(event) }
  none
}

pub fn Ledger.oldest_urgent(self, name: Name) -> Event? {
  @queues[Int(name)].first_where(event => @layout.urgent[Int(name)].has(event.kind))
}

fn Ledger.next_for(self, name: Name) -> Event? {
  @oldest_urgent(name) else @queues[Int(name)].first()
}

pub fn Ledger.take_next(edit self, name: Name) -> Event {
  event = @next_for(name) else panic("the machine has an event")
  @queues[Int(name)].retain(other => other != event)
  @taken.push(event)
  event
}

// Returns the machine whose next event is the oldest. In a tie, that's the first one.
pub fn Ledger.next_receiver(self) -> Name? {
  for event in @accepted {
    for name in Name.all {
      if @next_for(name) == event { return name }
    }
  }

  none
}
