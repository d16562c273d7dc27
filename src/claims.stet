// Claims a fact partway through a function. Nothing runs, and the caller has to prove it.
pub inline fn holds(fact: ProofOnly<Bool>) {
  proved require fact
}
