// What-if questions about one set of assumptions.

part of atms

// A consistent set of assumptions. It borrows the system, so make a new one after an update.
pub type Scenario<Fact: Key + Copy + Owned> {
  system: read Atms<Fact>,
  assumptions: FactSet,
  made: ProofOnly<Facts<Fact>>,
}
  claim @system.numbering.translates(@made.list, @assumptions.members)
  claim every id in @assumptions.members { @system.network.assumptions.has(id) }
  claim not @system.network.follows(contradiction, @assumptions.world())

// A call that takes assumptions was given this fact, which `assume` hasn't marked. Those calls are
// `scenario`, `is_consistent`, `explain_conflict` and `diagnoses`.
pub data NotAnAssumption<Fact> { fact: Fact }

// A scenario contains this conflict, which is the first such one in `conflicts()`.
pub data Inconsistent<Fact> { conflict: List<Fact> }

NotAnAssumption<Fact: Shown> is Shown {
  fn text(self) -> Text { "{@fact} isn't an assumption" }
}

Inconsistent<Fact: Shown> is Shown {
  fn text(self) -> Text { "the assumptions {@conflict} lead to a contradiction" }
}

// Returns the scenario in which just these assumptions are made. They may be in any order.
pub fn Atms.scenario(self, assumptions: [Fact]) -> Scenario<Fact>
    fails NotAnAssumption<Fact> | Inconsistent<Fact> {
  from self
  claim succeeds
    == (is_part_of(assumptions, @theory.assumptions) and @theory.is_consistent(assumptions))
  claim if succeeds {
    result.made.list == assumptions and result.system.theory == @theory
  }

  claim if fails NotAnAssumption { fact } {
    assumptions.has(fact) and not @theory.assumptions.has(fact)
  }

  claim if fails Inconsistent { conflict } {
    is_part_of(conflict, assumptions) and @theory.is_minimal_conflict(conflict)
  }

  set = @assumption_set(assumptions)
  if @first(@network.beliefs.conflicts.within(set)) is some(found) {
    conflict = @facts_in(found)
    proof conflict_is_minimal(@numbering, @network, @theory, conflict, found)
    fail Inconsistent { conflict }
  }

  Scenario { system: self, assumptions: set, made: proof_only(Facts<Fact> { list: assumptions }) }
}

// Whether these assumptions can be made together without leading to a contradiction.
pub fn Atms.is_consistent(self, assumptions: [Fact]) -> Bool fails NotAnAssumption<Fact> {
  claim succeeds == is_part_of(assumptions, @theory.assumptions)
  claim if succeeds { result == @theory.is_consistent(assumptions) }
  claim if fails NotAnAssumption { fact } {
    assumptions.has(fact) and not @theory.assumptions.has(fact)
  }

  not @network.beliefs.conflicts.covers(@assumption_set(assumptions))
}

// Whether a fact follows in this scenario. It takes a subset check for each set in the fact's
// label.
pub fn Scenario.holds(self, fact: Fact) -> Bool {
  claim result == @system.theory.follows(fact, @made.list)
  claim never allocates  // Reasoning forward would need somewhere to keep what it had reached.

  proof same_consequences(
    @system.numbering,
    @system.network,
    @system.theory,
    @made.list,
    @assumptions.world(),
  )
  id = @system.numbering.id(fact) else return false
  @system.network.beliefs.labels.get(id).covers(@assumptions)
}

// Returns every fact that holds in this scenario, in order.
pub fn Scenario.facts(self) -> List<Fact> {
  claim every fact: Fact { result.has(fact) == @system.theory.follows(fact, @made.list) }

  proof same_consequences(
    @system.numbering,
    @system.network,
    @system.theory,
    @made.list,
    @assumptions.world(),
  )
  @system.sorted_facts(@system.network.beliefs.labels.facts_covering(@assumptions))
}

fn Atms.assumption_set(self, facts: [Fact]) -> FactSet fails NotAnAssumption<Fact> {
  claim succeeds == is_part_of(facts, @theory.assumptions)
  claim if fails NotAnAssumption { fact } { facts.has(fact) and not @theory.assumptions.has(fact) }
  claim if succeeds { @numbering.translates(facts, result.members) }
  claim if succeeds {
    every id in result.members { @network.assumptions.has(id) }
  }

  claim if succeeds {
    @theory.is_consistent(facts) != @network.follows(contradiction, result.world())
  }

  var ids = List<FactId>()
  for at, fact in facts {
    invariant is_part_of(facts[..at], @theory.assumptions)
      and @numbering.translates(facts[..at], ids)

    id = @numbering.id(fact) else fail NotAnAssumption<Fact> { fact }
    if not @network.assumptions.has(id) { fail NotAnAssumption<Fact> { fact } }
    ids.push(id)
  }

  set = FactSet.of(ids)
  proof same_consequences(@numbering, @network, @theory, facts, set.world())
  set
}

// Returns the set that would be listed first, so that the choice doesn't depend on the order in
// which updates arrived.
fn Atms.first(self, take sets: List<FactSet>) -> FactSet? {
  claim if result is some(set) { (old sets).has(set) } else { (old sets).is_empty() }

  var best = try sets.pop()
  for set in take sets {
    if @ordering.set_goes_before(@facts_in(set), @facts_in(best)) { best = set }
  }

  best
}
