// Why a fact holds, and why some assumptions conflict.

part of atms

// A fact is either assumed, or the conclusion of a justification that has these antecedents.
pub type Reason<Fact> = assumed | implied_by(List<Fact>)

pub data Step<Fact> { fact: Fact, reason: Reason<Fact> }

// The steps lead to each of `facts`, which were given to `contradict`.
pub data Contradiction<Fact> { steps: List<Step<Fact>>, facts: List<Fact> }

// Returns a derivation of a fact, or none if it doesn't hold. Each step uses only earlier ones, and
// the last is the fact's own. It assumes the first set of the fact's label that's in the scenario.
pub fn Scenario.explain(self, fact: Fact) -> List<Step<Fact>>? {
  id = try @system.numbering.id(fact)
  support = try @system.first(@system.network.beliefs.labels.get(id).within(@assumptions))
  inferences =
    derive(@system.network.rules, support, id) else panic("a label's sets lead to its fact")
  @system.steps(inferences)
}

// Shows how these assumptions lead to a contradiction, or returns none if they're consistent. It
// assumes only the first conflict that they contain.
pub fn Atms.explain_conflict(self, assumptions: [Fact]) -> Contradiction<Fact>?
    fails NotAnAssumption<Fact> {
  conflict = try @first(@network.beliefs.conflicts.within(@assumption_set(assumptions)))
  var inferences = derive(@network.rules, conflict, contradiction)
    else panic("a conflict leads to a contradiction")
  facts = inferences.pop()?.antecedents else panic("a contradiction comes from a rule")
  Contradiction { steps: @steps(inferences), facts: @facts_in(facts) }
}

fn Atms.steps(self, inferences: [Inference]) -> List<Step<Fact>> {
  inferences.map(inference => Step<Fact> {
    fact: @numbering.fact(inference.fact),
    reason: if inference.antecedents is some(set) { :implied_by(@facts_in(set)) } else { :assumed },
  })
}
