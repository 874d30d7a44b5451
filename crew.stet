// Says what each of a run's threads is for. A machine's thread is numbered by the machine's
// position in its table, and the feed's comes last.

internal data Crew { machine_count: Size }

internal type Role = machine(Size) | feed

internal fn Crew.thread_count(self) -> Size { @machine_count + 1 }

internal fn Crew.role(self, thread: Size) -> Role {
  if thread < @machine_count { :machine(thread) } else { :feed }
}
