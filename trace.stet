// What a machine tells its watcher as it runs.

import ./vocabulary { Address, Behavior, Refusal, SignalOf }

pub type Note<B: Behavior> =
  | entered(B.State)
  | exited(B.State)
  | handled(SignalOf<B.Event>, B.State)
  | inherited(SignalOf<B.Event>, B.State)  // An outer state handled it.
  | deferred(SignalOf<B.Event>, B.State)
  | recalled(SignalOf<B.Event>)  // What became of it follows.
  | ignored(SignalOf<B.Event>)
  | timed_out(B.State, Duration)
  | sending(Address<B.Event>, read B.Event)
  | refused(Refusal)  // This follows the `sending` that it's about.
