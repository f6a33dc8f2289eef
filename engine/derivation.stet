// Reconstructs how a fact follows from a set of assumptions. Labels don't record that, since it
// would cost memory for each of their sets.

import ./fact_set { FactId, FactSet }
import ./rules { Rules }

// A fact, and the antecedents of the rule that gave it. Those are none if it was assumed.
pub data Inference { fact: FactId, antecedents: FactSet? }

// Returns just the inferences that the goal needs, each after those that it uses, so the goal's is
// the last. Returns none if the goal doesn't follow.
pub fn derive(rules: Rules, assumptions: FactSet, goal: FactId) -> List<Inference>? {
  reasons = reason_forward(rules, assumptions, goal)
  if not reasons.has(goal) { return none }

  var needed = Set.of([goal]), inferences = List<Inference>()
  for fact in reverse reasons.keys() {
    if not needed.has(fact) { continue }
    antecedents = reasons[fact].map(at => rules.all[at].antecedents)
    if antecedents is some(set) { needed.extend(set.members) }
    inferences.push(Inference { fact, antecedents })
  }

  inferences.reverse()
  inferences
}

// Returns facts in the order they were reached, each with the position of the first rule that gave
// it, or none if it was assumed. It goes breadth first, and stops at the goal.
fn reason_forward(rules: Rules, assumptions: FactSet, goal: FactId) -> Map<FactId, Size?> {
  var reasons = Map<FactId, Size?>(), queue = Deque<(FactId, Size?)>()
  for fact in assumptions.members { queue.push_back((fact, none)) }
  for at in rules.unconditional { queue.push_back((rules.all[at].conclusion, at)) }

  var missing_antecedents = Map<Size, Int>()
  while not reasons.has(goal) and queue.pop_front() is some((fact, reason)) {
    if reasons.has(fact) { continue }
    reasons[fact] = reason
    for at in rules.using(fact) {
      rule = rules.all[at]
      edit missing = missing_antecedents.get_or_insert(at, rule.antecedents.size())
      missing -= 1
      if missing == 0 { queue.push_back((rule.conclusion, at)) }
    }
  }

  reasons
}
