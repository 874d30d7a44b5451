// The events that one machine has taken from its queue and not yet given back.

import ./hub { Lease }
import ./vocabulary { Message }

internal type Held<E: Message> { current: Lease<E>? = none }

internal fn Held.new() -> Held<E> { Held {} }

internal fn Held.begin(edit self, take lease: Lease<E>) { put(edit @current, lease) }

// Gives up the current event, if there is one.
internal fn Held.end(edit self) -> Lease<E>? { replace(edit @current, none) }

internal fn Held.finish(take self, give_back: fn(take Lease<E>)) {
  Held { current } = take self
  if take current is some(lease) { give_back(lease) }
}

fn put<E: Message>(edit place: Lease<E>?, take lease: Lease<E>) {
  if replace(edit place, lease) is not none { panic("a machine has one lease in each place") }
}
