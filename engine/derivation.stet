// Reconstructs how a fact follows from a set of assumptions. Labels don't record that, since it
// would cost memory for each of their sets.

import ./conflicts { contradiction }
import ./fact_set { FactId, FactSet, World, is_ascending }
import ./rules { Rules }

// A fact, and the antecedents of the rule that gave it. Those are none if it was assumed.
pub data Inference { fact: FactId, antecedents: FactSet? }

// Returns just the inferences that the goal needs, each after those that it uses, so the goal's is
// the last. Returns none if the goal doesn't follow.
pub fn derive(rules: Rules, assumptions: FactSet, goal: FactId) -> List<Inference>? {
  claim if result is some(inferences) {
    is_derivation(rules, assumptions, inferences) and inferences.last()?.fact == goal
  }

  claim if result is none and (goal == contradiction or has_a_model(rules, assumptions)) {
    any model: World {
      rules.permit(model) and assumptions.is_in(model) and not model.has(goal)
    }
  }

  reasons = reason_forward(rules, assumptions, goal)
  if not reasons.has(goal) {
    spec reached = World { facts: reasons.entry_list().map(entry => Int(entry.key)) }
    prove every fact: FactId { reached.has(fact) == reasons.has(fact) }
    prove assumptions.is_in(reached) and not reached.has(goal)
    prove if not reasons.has(contradiction) { rules.permit(reached) }
    return none
  }

  var needed = Set.of([goal]), inferences = List<Inference>()
  facts = reasons.keys()
  for position, fact in reverse facts {
    invariant needed.has(goal)
    invariant if position < facts.size {
      inferences.first()?.fact == goal
    } else {
      inferences.is_empty()
    }

    invariant every inference in inferences { inference.is_given(rules, assumptions) }
    invariant every i, inference in inferences {
      every antecedent in inference.uses() {
        (needed.has(antecedent) and facts[..position].has(antecedent))
          or any j in i + 1..inferences.size { inferences[j].fact == antecedent }
      }
    }

    if not needed.has(fact) { continue }
    antecedents = reasons[fact].map(at => rules.at(at).antecedents)
    if antecedents is some(set) { needed.extend(set.members) }
    inferences.push(Inference { fact, antecedents })
  }

  inferences.reverse()
  inferences
}

// Returns facts in the order they were reached, each with the position of the first rule that gave
// it, or none if it was assumed. It goes breadth first, and stops at the goal.
fn reason_forward(rules: Rules, assumptions: FactSet, goal: FactId) -> Map<FactId, Size?> {
  claim is_well_founded(rules, assumptions, result)
  claim if result.has(goal) { result.entry_list().last()?.key == goal }
  claim result.has(goal) or is_complete(rules, assumptions, result, [])
  claim if has_a_model(rules, assumptions) { not result.has(contradiction) }

  var reasons = Map<FactId, Size?>(), queue = Deque<(FactId, Size?)>()
  for done, fact in assumptions.members {
    invariant every earlier in assumptions.members[..done] { is_queued(queue.items(), earlier) }

    queue.push_back((fact, none))
  }

  for done, at in rules.unconditional {
    invariant every fact in assumptions.members { is_queued(queue.items(), fact) }
    invariant every earlier in rules.unconditional[..done] {
      is_queued(queue.items(), rules.all[earlier].conclusion)
    }

    queue.push_back((rules.at(at).conclusion, at))
  }

  var missing_antecedents = Map<Size, Int>()
  while not reasons.has(goal) and queue.pop_front() is some((fact, reason)) {
    invariant is_well_founded(rules, assumptions, reasons)
    invariant is_complete(rules, assumptions, reasons, queue.items())
    invariant every model: World {
      if rules.permit(model) and assumptions.is_in(model) {
        every reached, _ in reasons { model.has(reached) }
      }
    }

    invariant if reasons.has(goal) { reasons.entry_list().last()?.key == goal }
    invariant every item in queue.items() { is_ready(rules, assumptions, reasons, item.0, item.1) }
    invariant every at, rule in rules.all {
      (missing_antecedents.get(at) else rule.antecedents.size())
        == unreached(rule.antecedents.members, reasons)
    }

    if reasons.has(fact) { continue }
    spec earlier = reasons
    reasons[fact] = reason
    prove every rule in rules.all {
      unreached(rule.antecedents.members, earlier)
        == unreached(rule.antecedents.members, reasons)
          + if rule.antecedents.members.has(fact) { 1 } else { 0 }
    } by {
      one_more_is_reached(rule.antecedents.members, earlier, reasons, fact)
    }

    users = rules.using(fact)
    for done, at in users {
      invariant every assumption in assumptions.members {
        reasons.has(assumption) or is_queued(queue.items(), assumption)
      }

      invariant every position, rule in rules.all {
        unreached(rule.antecedents.members, reasons) > 0
          or users[done..].has(position)
          or reasons.has(rule.conclusion)
          or is_queued(queue.items(), rule.conclusion)
      }

      invariant every item in queue.items() {
        is_ready(rules, assumptions, reasons, item.0, item.1)
      }

      invariant every position, rule in rules.all {
        (missing_antecedents.get(position) else rule.antecedents.size())
          == unreached(rule.antecedents.members, reasons)
            + if users[done..].has(position) { 1 } else { 0 }
      }

      rule = rules.at(at)
      edit missing = missing_antecedents.get_or_insert(at, rule.antecedents.size())
      missing -= 1
      if missing == 0 { queue.push_back((rule.conclusion, at)) }
    }
  }

  reasons
}

// The rest is only for proofs.

// Each inference is one of the assumptions or rules, and uses only earlier inferences.
pub spec fn is_derivation(rules: Rules, assumptions: FactSet, inferences: [Inference]) -> Bool {
  every at, inference in inferences {
    inference.is_given(rules, assumptions) and every antecedent in inference.uses() {
      any earlier in 0..at { inferences[earlier].fact == antecedent }
    }
  }
}

pub spec fn Inference.is_given(self, rules: Rules, assumptions: FactSet) -> Bool {
  if @antecedents is some(set) {
    any rule in rules.all { rule.conclusion == @fact and rule.antecedents == set }
  } else {
    assumptions.members.has(@fact)
  }
}

pub spec fn Inference.uses(self) -> [FactId] {
  if @antecedents is some(set) { set.members } else { [] }
}

spec fn is_reason(rules: Rules, assumptions: FactSet, fact: FactId, reason: Size?) -> Bool {
  if reason is some(at) {
    at < rules.all.size and rules.all[at].conclusion == fact
  } else {
    assumptions.members.has(fact)
  }
}

spec fn needs(rules: Rules, reason: Size?) -> [FactId] {
  if reason is some(at) and at < rules.all.size { rules.all[at].antecedents.members } else { [] }
}

// Whether this is a reason for the fact, and all that it needs has been reached.
spec fn is_ready(
  rules: Rules,
  assumptions: FactSet,
  reasons: Map<FactId, Size?>,
  fact: FactId,
  reason: Size?,
) -> Bool {
  is_reason(rules, assumptions, fact, reason)
    and every antecedent in needs(rules, reason) { reasons.has(antecedent) }
}

// Each fact's reason only needs facts that were reached before it.
spec fn is_well_founded(rules: Rules, assumptions: FactSet, reasons: Map<FactId, Size?>) -> Bool {
  entries = reasons.entry_list()
  every at, entry in entries {
    is_reason(rules, assumptions, entry.key, entry.value)
      and every antecedent in needs(rules, entry.value) {
        any earlier in 0..at { entries[earlier].key == antecedent }
      }
  }
}

pub spec fn has_a_model(rules: Rules, assumptions: FactSet) -> Bool {
  any model: World { rules.permit(model) and assumptions.is_in(model) }
}

spec fn is_queued(queue: [(FactId, Size?)], fact: FactId) -> Bool {
  any item in queue { item.0 == fact }
}

// Each assumption has been reached or queued, and so has the conclusion of each rule that applies.
spec fn is_complete(
  rules: Rules,
  assumptions: FactSet,
  reasons: Map<FactId, Size?>,
  queue: [(FactId, Size?)],
) -> Bool {
  (every fact in assumptions.members { reasons.has(fact) or is_queued(queue, fact) })
    and every rule in rules.all {
      unreached(rule.antecedents.members, reasons) > 0
        or reasons.has(rule.conclusion)
        or is_queued(queue, rule.conclusion)
    }
}

spec fn unreached(facts: [FactId], reasons: Map<FactId, Size?>) -> Int {
  claim result >= 0 and (result == 0) == every fact in facts { reasons.has(fact) }

  facts.count(fact => not reasons.has(fact))
}

proof fn one_more_is_reached(
  facts: [FactId],
  before: Map<FactId, Size?>,
  after: Map<FactId, Size?>,
  fact: FactId,
) {
  require is_ascending(facts), not before.has(fact)
  require every other: FactId { after.has(other) == (other == fact or before.has(other)) }
  claim unreached(facts, before) == unreached(facts, after) + if facts.has(fact) { 1 } else { 0 }

  if facts.size > 0 {
    one_more_is_reached(facts[..facts.size - 1], before, after, fact)
  }
}
