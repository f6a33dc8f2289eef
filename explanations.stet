// Why a fact holds, and why some assumptions conflict.

part of atms

// A fact is either assumed, or the conclusion of a justification that has these antecedents.
pub type Reason<Fact> = assumed | implied_by(List<Fact>)

pub data Step<Fact> { fact: Fact, reason: Reason<Fact> }

// The steps lead to each of `facts`, which were given to `contradict`, or are two of those that
// were given to `at_most_one`.
pub data Contradiction<Fact> { steps: List<Step<Fact>>, facts: List<Fact> }

// Returns a derivation of a fact, or none if it doesn't hold. Each step uses only earlier ones, and
// the last is the fact's own. It assumes the first set of the fact's label that's in the scenario.
pub fn Scenario.explain(self, fact: Fact) -> List<Step<Fact>>? {
  claim (result is not none) == @system.theory.follows(fact, @made.list)
  claim if result is some(steps) {
    is_explanation(@system.theory, @made.list, steps) and steps.last()?.fact == fact
  }

  proof same_consequences(
    @system.numbering,
    @system.network,
    @system.theory,
    @made.list,
    @assumptions.world(),
  )
  id = try @system.numbering.id(fact)
  support = try @system.first(@system.network.beliefs.labels.get(id).within(@assumptions))
  derived = derive(@system.network.rules, support, id)
  proof support_has_a_model(@system.network, @assumptions, support)
  prove @system.network.follows(id, support.world())
  prove derived is not none  // So this never panics.
  inferences = derived else panic("a label's sets lead to its fact")
  steps = @system.steps(inferences)
  proof derivation_explains(@system, @made.list, @assumptions, support, inferences, steps)
  steps
}

// Shows how these assumptions lead to a contradiction, or returns none if they're consistent. It
// assumes only the first conflict that they contain.
pub fn Atms.explain_conflict(self, assumptions: [Fact]) -> Contradiction<Fact>?
    fails NotAnAssumption<Fact> {
  claim succeeds == is_part_of(assumptions, @theory.assumptions)
  claim if succeeds { (result is none) == @theory.is_consistent(assumptions) }
  claim if fails NotAnAssumption { fact } {
    assumptions.has(fact) and not @theory.assumptions.has(fact)
  }

  claim if succeeds and result is some(found) {
    is_explanation(@theory, assumptions, found.steps)
      and @theory.states(found.facts, none)
      and are_reached(found.facts, found.steps, found.steps.size)
  }

  set = @assumption_set(assumptions)
  conflict = try @first(@network.beliefs.conflicts.within(set))
  derived = derive(@network.rules, conflict, contradiction)

  // So neither of these panics.
  prove derived is some(all) and all.last()?.antecedents is not none
  var inferences = derived else panic("a conflict leads to a contradiction")
  spec whole = inferences
  facts = inferences.pop()?.antecedents else panic("a contradiction comes from a rule")
  found = Contradiction { steps: @steps(inferences), facts: @facts_in(facts) }
  proof derivation_explains(self, assumptions, set, conflict, inferences, found.steps)
  proof same_facts_are_reached(@numbering, whole, found.steps, found.steps.size, found.facts, facts)
  proof rule_is_stated(
    @numbering,
    @network,
    @theory,
    Rule { antecedents: facts, conclusion: contradiction },
    found.facts,
    none,
  )
  found
}

fn Atms.steps(self, inferences: [Inference]) -> List<Step<Fact>> {
  claim result.size == inferences.size
  claim every at, step in result { is_step_for(@numbering, step, inferences[at]) }

  inferences.map(inference => Step<Fact> {
    fact: @numbering.fact(inference.fact),
    reason: if inference.antecedents is some(set) { :implied_by(@facts_in(set)) } else { :assumed },
  })
}

// The rest is only for proofs.

// Each step is an assumption that was made, or a justification whose antecedents are earlier steps.
spec fn is_explanation<Fact: Key + Copy + Owned>(
  theory: Theory<Fact>,
  made: [Fact],
  steps: [Step<Fact>],
) -> Bool {
  every at, step in steps {
    match step.reason {
      :assumed => made.has(step.fact)
      :implied_by(facts) => theory.states(facts, step.fact) and are_reached(facts, steps, at)
    }
  }
}

// Each of these facts is that of one of the first `count` steps.
spec fn are_reached<Fact: Key + Copy + Owned>(
  facts: [Fact],
  steps: [Step<Fact>],
  count: Int,
) -> Bool {
  every fact in facts {
    any at, step in steps { at < count and step.fact == fact }
  }
}

spec fn is_step_for<Fact: Key + Copy + Owned>(
  numbering: Numbering<Fact>,
  step: Step<Fact>,
  inference: Inference,
) -> Bool {
  numbering.id(step.fact) == inference.fact and match step.reason {
    :assumed => inference.antecedents is none
    :implied_by(facts) =>
      inference.antecedents is some(set) and numbering.translates(facts, set.members)
  }
}

proof fn support_has_a_model(network: Network, assumptions: FactSet, support: FactSet) {
  require every id in assumptions.members { network.assumptions.has(id) }
  require not network.follows(contradiction, assumptions.world()),
    support.is_in(assumptions.world())
  claim has_a_model(network.rules, support)

  // What's believed in the scenario is one.
  model = network.beliefs_in(assumptions.world())
  prove network.is_model(model, assumptions.world()) and support.is_in(model)
}

proof fn derivation_explains<Fact: Key + Copy + Owned>(
  system: Atms<Fact>,
  made: [Fact],
  assumptions: FactSet,
  support: FactSet,
  inferences: [Inference],
  steps: [Step<Fact>],
) {
  require system.numbering.translates(made, assumptions.members), support.is_in(assumptions.world())
  require is_derivation(system.network.rules, support, inferences), steps.size == inferences.size
  require every at, step in steps { is_step_for(system.numbering, step, inferences[at]) }
  claim is_explanation(system.theory, made, steps)

  prove every at, step in steps {
    if step.reason is :implied_by(facts) {
      system.theory.states(facts, step.fact) and are_reached(facts, steps, at)
    }
  } by {
    if step.reason is :implied_by(facts) and inferences[at].antecedents is some(set) {
      rule = Rule { antecedents: set, conclusion: inferences[at].fact }
      rule_is_stated(system.numbering, system.network, system.theory, rule, facts, step.fact)
      same_facts_are_reached(system.numbering, inferences, steps, at, facts, set)
    }
  }
}

proof fn same_facts_are_reached<Fact: Key + Copy + Owned>(
  numbering: Numbering<Fact>,
  inferences: [Inference],
  steps: [Step<Fact>],
  count: Int,
  facts: [Fact],
  set: FactSet,
) {
  require numbering.is_valid(), numbering.translates(facts, set.members)
  require 0 <= count <= steps.size <= inferences.size
  require every at, step in steps { numbering.id(step.fact) == inferences[at].fact }
  require every id in set.members {
    any at in 0..count { inferences[at].fact == id }
  }

  claim are_reached(facts, steps, count)
}
