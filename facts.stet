// Claims that something is true at the line that calls this. It has to be proved, and nothing runs.
//
// A claim at the top of a function can't call a guard, which may have effects. So the code notes
// each answer that it gets in a `spec var`, and states its rule about those answers with this.
internal inline fn holds(fact: ProofOnly<Bool>) {
  proved require fact
}
