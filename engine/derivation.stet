// Reconstructs how a fact follows from a set of assumptions. Labels don't record that, since it
// would cost memory for each of their sets.

import ./fact_set { FactId, FactSet, is_ascending }
import ./rules { Rules }

// A fact, and the antecedents of the rule that gave it. Those are none if it was assumed.
pub data Inference { fact: FactId, antecedents: FactSet? }

// Returns just the inferences that the goal needs, each after those that it uses, so the goal's is
// the last. Returns none if the goal doesn't follow.
pub fn derive(rules: Rules, assumptions: FactSet, goal: FactId) -> List<Inference>? {
  claim if result is some(inferences) {
    is_derivation(rules, assumptions, inferences) and inferences.last()?.fact == goal
  }

  reasons = reason_forward(rules, assumptions, goal)
  if not reasons.has(goal) { return none }

  var needed = Set.of([goal]), inferences = List<Inference>()
  facts = reasons.keys()
  for position, fact in reverse facts {
    invariant needed.has(goal)
    invariant if position < facts.size {
      inferences.first()?.fact == goal
    } else {
      inferences.is_empty()
    }

    invariant every inference in inferences { inference.is_given(rules, assumptions) }
    invariant every i, inference in inferences {
      every antecedent in inference.uses() {
        (needed.has(antecedent) and facts[..position].has(antecedent))
          or any j in i + 1..inferences.size { inferences[j].fact == antecedent }
      }
    }

    if not needed.has(fact) { continue }
    antecedents = reasons[fact].map(at => rules.all[at].antecedents)
    if antecedents is some(set) { needed.extend(set.members) }
    inferences.push(Inference { fact, antecedents })
  }

  inferences.reverse()
  inferences
}

// Returns facts in the order they were reached, each with the position of the first rule that gave
// it, or none if it was assumed. It goes breadth first, and stops at the goal.
fn reason_forward(rules: Rules, assumptions: FactSet, goal: FactId) -> Map<FactId, Size?> {
  claim is_well_founded(rules, assumptions, result)
  claim if result.has(goal) { result.entry_list().last()?.key == goal }

  var reasons = Map<FactId, Size?>(), queue = Deque<(FactId, Size?)>()
  for fact in assumptions.members { queue.push_back((fact, none)) }
  for at in rules.unconditional { queue.push_back((rules.all[at].conclusion, at)) }

  var missing_antecedents = Map<Size, Int>()
  while not reasons.has(goal) and queue.pop_front() is some((fact, reason)) {
    invariant is_well_founded(rules, assumptions, reasons)
    invariant if reasons.has(goal) { reasons.entry_list().last()?.key == goal }
    invariant every item in queue.items() { is_ready(rules, assumptions, reasons, item.0, item.1) }
    invariant every at, rule in rules.all {
      (missing_antecedents.get(at) else rule.antecedents.size())
        == unreached(rule.antecedents.members, reasons)
    }

    if reasons.has(fact) { continue }
    spec earlier = reasons
    reasons[fact] = reason
    prove every rule in rules.all {
      unreached(rule.antecedents.members, earlier)
        == unreached(rule.antecedents.members, reasons)
          + if rule.antecedents.members.has(fact) { 1 } else { 0 }
    } by {
      one_more_is_reached(rule.antecedents.members, earlier, reasons, fact)
    }

    users = rules.using(fact)
    for done, at in users {
      invariant every item in queue.items() {
        is_ready(rules, assumptions, reasons, item.0, item.1)
      }

      invariant every position, rule in rules.all {
        (missing_antecedents.get(position) else rule.antecedents.size())
          == unreached(rule.antecedents.members, reasons)
            + if users[done..].has(position) { 1 } else { 0 }
      }

      rule = rules.all[at]
      edit missing = missing_antecedents.get_or_insert(at, rule.antecedents.size())
      missing -= 1
      if missing == 0 { queue.push_back((rule.conclusion, at)) }
    }
  }

  reasons
}

// The rest is only for proofs.

// Each inference is one of the assumptions or rules, and uses only earlier inferences.
pub spec fn is_derivation(rules: Rules, assumptions: FactSet, inferences: [Inference]) -> Bool {
  every at, inference in inferences {
    inference.is_given(rules, assumptions) and every antecedent in inference.uses() {
      any earlier in 0..at { inferences[earlier].fact == antecedent }
    }
  }
}

pub spec fn Inference.is_given(self, rules: Rules, assumptions: FactSet) -> Bool {
  if @antecedents is some(set) {
    any rule in rules.all { rule.conclusion == @fact and rule.antecedents == set }
  } else {
    assumptions.members.has(@fact)
  }
}

pub spec fn Inference.uses(self) -> [FactId] {
  if @antecedents is some(set) { set.members } else { [] }
}

spec fn is_reason(rules: Rules, assumptions: FactSet, fact: FactId, reason: Size?) -> Bool {
  if reason is some(at) {
    at < rules.all.size and rules.all[at].conclusion == fact
  } else {
    assumptions.members.has(fact)
  }
}

spec fn needs(rules: Rules, reason: Size?) -> [FactId] {
  if reason is some(at) and at < rules.all.size { rules.all[at].antecedents.members } else { [] }
}

// Whether this is a reason for the fact, and all that it needs has been reached.
spec fn is_ready(
  rules: Rules,
  assumptions: FactSet,
  reasons: Map<FactId, Size?>,
  fact: FactId,
  reason: Size?,
) -> Bool {
  is_reason(rules, assumptions, fact, reason)
    and every antecedent in needs(rules, reason) { reasons.has(antecedent) }
}

// Each fact's reason only needs facts that were reached before it.
spec fn is_well_founded(rules: Rules, assumptions: FactSet, reasons: Map<FactId, Size?>) -> Bool {
  entries = reasons.entry_list()
  every at, entry in entries {
    is_reason(rules, assumptions, entry.key, entry.value)
      and every antecedent in needs(rules, entry.value) {
        any earlier in 0..at { entries[earlier].key == antecedent }
      }
  }
}

spec fn unreached(facts: [FactId], reasons: Map<FactId, Size?>) -> Int {
  claim result >= 0 and (result == 0) == every fact in facts { reasons.has(fact) }

  facts.count(fact => not reasons.has(fact))
}

proof fn one_more_is_reached(
  facts: [FactId],
  before: Map<FactId, Size?>,
  after: Map<FactId, Size?>,
  fact: FactId,
) {
  require is_ascending(facts), not before.has(fact)
  require every other: FactId { after.has(other) == (other == fact or before.has(other)) }
  claim unreached(facts, before) == unreached(facts, after) + if facts.has(fact) { 1 } else { 0 }

  if facts.size > 0 {
    one_more_is_reached(facts[..facts.size - 1], before, after, fact)
  }
}
