// The spec's rules about labels, for any network that updates can build. This file is only here for
// its proofs.

import ../engine/conflicts { contradiction }
import ../engine/fact_set { FactId, FactSet, World }
import ../engine/network { Network }

spec fn is_consistent(network: Network, set: FactSet) -> Bool {
  not network.follows(contradiction, set.world())
}

// The fact follows from the set, and from no smaller part of it.
spec fn is_minimal_for(network: Network, fact: FactId, set: FactSet) -> Bool {
  network.follows(fact, set.world()) and every part: FactSet {
    if part.is_in(set.world()) and network.follows(fact, part.world()) { part == set }
  }
}

pub proof fn labels_are_exact(network: Network, fact: FactId, set: FactSet) {
  claim network.beliefs.labels.get(fact).sets.has(set)
    == (is_consistent(network, set) and is_minimal_for(network, fact, set))
}

pub proof fn conflicts_are_exact(network: Network, set: FactSet) {
  claim network.beliefs.conflicts.list().has(set) == is_minimal_for(network, contradiction, set)
}

pub proof fn order_makes_no_difference(a: Network, b: Network, fact: FactId, set: FactSet) {
  require a.assumptions == b.assumptions
  require every rule in a.rules.all { b.rules.all.has(rule) }
  require every rule in b.rules.all { a.rules.all.has(rule) }
  claim a.beliefs.labels.get(fact).sets.has(set) == b.beliefs.labels.get(fact).sets.has(set)
  claim a.beliefs.conflicts.list().has(set) == b.beliefs.conflicts.list().has(set)

  prove every goal: FactId {
    every world: World { a.follows(goal, world) == b.follows(goal, world) }
  }

  labels_are_exact(a, fact, set)
  labels_are_exact(b, fact, set)
  conflicts_are_exact(a, set)
  conflicts_are_exact(b, set)  // So in both networks, the sets depend only on what follows.
}

// Take any collection of facts in which none is an assumption, and every rule for one of them needs
// one of them. Then nothing supports any of them.
pub proof fn circles_support_nothing(
  network: Network,
  circle: [FactId],
  fact: FactId,
  set: FactSet,
) {
  require circle.has(fact)
  require every member in circle { not network.assumptions.has(member) }
  require every rule in network.rules.all {
    if circle.has(rule.conclusion) { rule.antecedents.members.any(member => circle.has(member)) }
  }

  claim not network.beliefs.labels.get(fact).sets.has(set)

  // Leave the whole circle out of what's believed, and what remains is still a model.
  world = set.world()
  believed = network.beliefs_in(world)
  model = World { facts: believed.facts.filter(other => not circle.has(other)) }
  if network.beliefs.labels.get(fact).sets.has(set) {
    prove not network.beliefs.conflicts.holds_in(world)
    prove every other: FactId {
      model.has(other) == (network.beliefs.reaches(other, world) and not circle.has(other))
    }

    prove network.is_model(model, world)
    prove network.beliefs.reaches(fact, world)
  }
}

pub proof fn labels_hold_only_assumptions(network: Network, fact: FactId, set: FactSet) {
  require network.beliefs.labels.get(fact).sets.has(set)
  claim every member in set.members { network.assumptions.has(member) }

  // The fact also follows from just the set's assumptions, so the label has a part of those.
  assumed = World { facts: set.members.filter(member => network.assumptions.has(member)) }
  prove network.follows(fact, set.world())
  prove network.follows(fact, assumed)
  prove not network.follows(contradiction, set.world())
  prove not network.follows(contradiction, assumed)
  prove network.beliefs.labels.get(fact).holds_in(assumed)
  prove every part in network.beliefs.labels.get(fact).sets {
    if part.is_in(assumed) { part.is_in(set.world()) }
  }

  prove set.is_in(assumed)
}
