// How a theory, in the user's facts, corresponds to a network, in numbers. It's only for proofs.

import ../engine/conflicts { contradiction }
import ../engine/fact_set { FactId, FactSet, World }
import ../engine/network { Network }
import ../engine/pairs { excludes, gains_only_pairs, has_pair, is_rule_for }
import ../engine/rules { Rule }
import ../numbering { NewFacts, Numbering }
import ./theory { Facts, Statement, Theory, is_part_of }

// The network has the theory's assumptions and statements, and no others.
pub spec fn encodes<Fact: Key + Copy + Owned>(
  numbering: Numbering<Fact>,
  network: Network,
  theory: Theory<Fact>,
) -> Bool {
  numbering.is_valid()
    and encodes_assumptions(numbering, network.assumptions, theory.assumptions)
    and theory.statements.size == network.rules.all.size
    and every at, rule in network.rules.all { encodes_rule(numbering, rule, theory.statements[at]) }
}

pub spec fn encodes_assumptions<Fact: Key + Copy + Owned>(
  numbering: Numbering<Fact>,
  ids: Set<FactId>,
  facts: [Fact],
) -> Bool {
  (every id in ids { numbering.is_used(id) }) and every fact: Fact {
    facts.has(fact) == (numbering.id(fact) is some(id) and ids.has(id))
  }
}

pub spec fn encodes_rule<Fact: Key + Copy + Owned>(
  numbering: Numbering<Fact>,
  rule: Rule,
  statement: Statement<Fact>,
) -> Bool {
  numbering.translates(statement.antecedents, rule.antecedents.members)
    and if statement.conclusion is some(fact) {
      numbering.id(fact) == rule.conclusion
    } else {
      rule.conclusion == contradiction
    }
}

// What follows in the network is what follows in the theory.
pub proof fn same_consequences<Fact: Key + Copy + Owned>(
  numbering: Numbering<Fact>,
  network: Network,
  theory: Theory<Fact>,
  made: [Fact],
  world: World,
) {
  require encodes(numbering, network, theory), numbering.agree(made, world)
  claim theory.is_consistent(made) != network.follows(contradiction, world)
  claim every fact: Fact {
    theory.follows(fact, made) == network.follows(numbering.id(fact) else contradiction, world)
  }

  prove every model: Facts<Fact> {
    if theory.is_model(model, made) { network.is_model(numbering.world_of(model.list), world) }
  } by {
    same_models(numbering, network, theory, made, world, model, numbering.world_of(model.list))
  }

  prove every ids: World {
    if network.is_model(ids, world) {
      theory.is_model(Facts<Fact> { list: numbering.facts_of(ids) }, made)
    }
  } by {
    same_models(
      numbering,
      network,
      theory,
      made,
      world,
      Facts<Fact> { list: numbering.facts_of(ids) },
      ids,
    )
  }
}

pub proof fn label_set_is_a_minimal_support<Fact: Key + Copy + Owned>(
  numbering: Numbering<Fact>,
  network: Network,
  theory: Theory<Fact>,
  fact: Fact,
  id: FactId,
  facts: [Fact],
  set: FactSet,
) {
  require encodes(numbering, network, theory), numbering.id(fact) == id
  require network.beliefs.labels.get(id).sets.has(set), numbering.translates(facts, set.members)
  claim theory.is_minimal_support(facts, fact)

  same_consequences(numbering, network, theory, facts, set.world())
  prove theory.supports(facts, fact)
  prove every part: Facts<Fact> {
    if is_part_of(part.list, facts) and theory.follows(fact, part.list) {
      is_part_of(facts, part.list)
    }
  } by {
    world = numbering.world_of(part.list)
    same_consequences(numbering, network, theory, part.list, world)
    same_parts(numbering, facts, set, part.list)
    prove not network.beliefs.conflicts.holds_in(world)
    prove network.beliefs.labels.get(id).holds_in(world)
  }
}

pub proof fn conflict_is_minimal<Fact: Key + Copy + Owned>(
  numbering: Numbering<Fact>,
  network: Network,
  theory: Theory<Fact>,
  facts: [Fact],
  set: FactSet,
) {
  require encodes(numbering, network, theory)
  require network.beliefs.conflicts.has(set), numbering.translates(facts, set.members)
  claim theory.is_minimal_conflict(facts)

  same_consequences(numbering, network, theory, facts, set.world())
  prove not theory.is_consistent(facts)
  prove every part: Facts<Fact> {
    if is_part_of(part.list, facts) and not theory.is_consistent(part.list) {
      is_part_of(facts, part.list)
    }
  } by {
    world = numbering.world_of(part.list)
    same_consequences(numbering, network, theory, part.list, world)
    same_parts(numbering, facts, set, part.list)
    prove network.beliefs.conflicts.holds_in(world)
    prove set.is_in(world)
  }
}

pub proof fn rule_is_stated<Fact: Key + Copy + Owned>(
  numbering: Numbering<Fact>,
  network: Network,
  theory: Theory<Fact>,
  rule: Rule,
  antecedents: [Fact],
  conclusion: Fact?,
) {
  require encodes(numbering, network, theory), network.rules.all.has(rule)
  require encodes_rule(numbering, rule, Statement<Fact> { antecedents, conclusion })
  claim theory.states(antecedents, conclusion)

  if network.rules.all.find(rule) is some(at) {
    prove encodes_rule(numbering, rule, theory.statements[at])
  }
}

// A rule, in the numbers that its facts are about to have, is in the network just if an earlier
// update said the same.
pub proof fn stored_just_if_stated<Fact: Key + Copy + Owned>(
  numbering: Numbering<Fact>,
  new: NewFacts<Fact>,
  network: Network,
  theory: Theory<Fact>,
  rule: Rule,
  antecedents: [Fact],
  conclusion: Fact?,
) {
  require encodes(numbering, network, theory), numbering.can_keep(new)
  require every fact in antecedents {
    numbering.planned(new, fact) is some(id) and rule.antecedents.members.has(id)
  }

  require every id in rule.antecedents.members {
    any fact in antecedents { numbering.planned(new, fact) == id }
  }

  require if conclusion is some(fact) {
    numbering.planned(new, fact) == rule.conclusion
  } else {
    rule.conclusion == contradiction
  }

  claim network.rules.all.has(rule) == theory.states(antecedents, conclusion)

  if network.rules.all.find(rule) is some(at) {
    prove encodes_rule(numbering, rule, theory.statements[at])
    prove encodes_rule(numbering, rule, Statement<Fact> { antecedents, conclusion })
  }

  // An earlier update that said the same was stored as this very rule.
  prove every at, stored in network.rules.all {
    if theory.statements[at].conclusion == conclusion
        and is_part_of(antecedents, theory.statements[at].antecedents)
        and is_part_of(theory.statements[at].antecedents, antecedents) {
      stored == rule
    }
  } by {
    if theory.statements[at].conclusion == conclusion
        and is_part_of(antecedents, theory.statements[at].antecedents)
        and is_part_of(theory.statements[at].antecedents, antecedents) {
      prove encodes_rule(numbering, stored, theory.statements[at])
      prove stored.antecedents.is_in(rule.antecedents.world())
      prove rule.antecedents.is_in(stored.antecedents.world())
    }
  }
}

// The theory, with a contradiction for each of the network's rules that it doesn't have yet.
pub spec fn with_new_pairs<Fact: Key + Copy + Owned>(
  numbering: Numbering<Fact>,
  network: Network,
  theory: Theory<Fact>,
) -> Theory<Fact> {
  statements = range_list(0, network.rules.all.size).map(at => {
    theory.statements.get(at) else Statement<Fact> {
      antecedents: numbering.facts_of(network.rules.all[at].antecedents.world()),
      conclusion: none,
    }
  })

  Theory { ..theory, statements }
}

pub proof fn only_pairs_are_added<Fact: Key + Copy + Owned>(
  numbering: Numbering<Fact>,
  before: Network,
  after: Network,
  theory: Theory<Fact>,
  facts: [Fact],
  group: FactSet,
) {
  require encodes(numbering, before, theory), numbering.translates(facts, group.members)
  require identical(after.assumptions, before.assumptions)
  require gains_only_pairs(before.rules.all, after.rules.all, group)

  spec extended = with_new_pairs(numbering, after, theory)
  claim encodes(numbering, after, extended) and extended.adds_only_pairs(theory, facts)

  prove every at in before.rules.all.size..after.rules.all.size {
    every low in group.members {
      every high in group.members {
        if low < high and is_rule_for(after.rules.all[at], low, high) {
          encodes_rule(numbering, after.rules.all[at], extended.statements[at])
            and extended.statements[at].is_pair_of(facts)
        }
      }
    }
  } by {
    if low < high and is_rule_for(after.rules.all[at], low, high) {
      rule_is_a_pair(
        numbering,
        facts,
        group,
        after.rules.all[at],
        low,
        high,
        extended.statements[at],
      )
    }
  }
}

proof fn rule_is_a_pair<Fact: Key + Copy + Owned>(
  numbering: Numbering<Fact>,
  facts: [Fact],
  group: FactSet,
  rule: Rule,
  low: FactId,
  high: FactId,
  statement: Statement<Fact>,
) {
  require numbering.is_valid(), numbering.translates(facts, group.members)
  require group.members.has(low), group.members.has(high), low < high, is_rule_for(rule, low, high)
  require statement.conclusion is none
  require statement.antecedents == numbering.facts_of(rule.antecedents.world())
  claim encodes_rule(numbering, rule, statement) and statement.is_pair_of(facts)

  (a, b) = (numbering.fact(low), numbering.fact(high))
  prove is_part_of([a, b], statement.antecedents) and is_part_of(statement.antecedents, [a, b])
}

// A group's pairs, in the numbers that its facts are about to have, are all in the network just if
// earlier updates gave them all.
pub proof fn pairs_stored_just_if_stated<Fact: Key + Copy + Owned>(
  numbering: Numbering<Fact>,
  new: NewFacts<Fact>,
  network: Network,
  theory: Theory<Fact>,
  facts: [Fact],
  group: FactSet,
) {
  require encodes(numbering, network, theory), numbering.can_keep(new)
  require every fact in facts {
    numbering.planned(new, fact) is some(id) and group.members.has(id)
  }

  require every id in group.members {
    any fact in facts { numbering.planned(new, fact) == id }
  }

  claim excludes(network.rules.all, group) == theory.states_every_pair(facts)

  prove every a in facts {
    every b in facts {
      if numbering.planned(new, a) is some(x) and numbering.planned(new, b) is some(y) {
        (x == y) == (a == b)
          and has_pair(network.rules.all, x, y) == theory.states([a, b], none)
          and has_pair(network.rules.all, y, x) == theory.states([a, b], none)
      }
    }
  } by {
    if numbering.planned(new, a) is some(x) and numbering.planned(new, b) is some(y) {
      pair_stored_just_if_stated(numbering, new, network, theory, a, b, x, y)
    }
  }
}

proof fn pair_stored_just_if_stated<Fact: Key + Copy + Owned>(
  numbering: Numbering<Fact>,
  new: NewFacts<Fact>,
  network: Network,
  theory: Theory<Fact>,
  a: Fact,
  b: Fact,
  x: FactId,
  y: FactId,
) {
  require encodes(numbering, network, theory), numbering.can_keep(new)
  require numbering.planned(new, a) == x, numbering.planned(new, b) == y
  claim (x == y) == (a == b)
  claim has_pair(network.rules.all, x, y) == theory.states([a, b], none)

  prove every at, rule in network.rules.all {
    is_rule_for(rule, x, y)
      == (theory.statements[at].conclusion is none
        and is_part_of([a, b], theory.statements[at].antecedents)
        and is_part_of(theory.statements[at].antecedents, [a, b]))
  } by {
    prove encodes_rule(numbering, rule, theory.statements[at])
  }
}

// One set contains another in numbers just as it does in facts.
pub proof fn same_parts<Fact: Key + Copy + Owned>(
  numbering: Numbering<Fact>,
  facts: [Fact],
  set: FactSet,
  others: [Fact],
) {
  require numbering.is_valid(), numbering.translates(facts, set.members)
  claim set.is_in(numbering.world_of(others)) == is_part_of(facts, others)
  claim if is_part_of(others, facts) {
    every part: FactSet {
      if part.is_in(numbering.world_of(others)) { part.is_in(set.world()) }
    }
  }
}

proof fn same_models<Fact: Key + Copy + Owned>(
  numbering: Numbering<Fact>,
  network: Network,
  theory: Theory<Fact>,
  made: [Fact],
  world: World,
  model: Facts<Fact>,
  ids: World,
) {
  require encodes(numbering, network, theory), numbering.agree(made, world)
  require numbering.agree(model.list, ids), not ids.has(contradiction)
  claim theory.is_model(model, made) == network.is_model(ids, world)

  prove every at, rule in network.rules.all {
    theory.statements[at].is_true_of(model.list)
      == (not rule.antecedents.is_in(ids) or ids.has(rule.conclusion))
  } by {
    prove is_part_of(theory.statements[at].antecedents, model.list) == rule.antecedents.is_in(ids)
  }

  prove every id in network.assumptions {
    numbering.id(numbering.fact(id)) == id
      and theory.assumptions.has(numbering.fact(id))
      and world.has(id) == made.has(numbering.fact(id))
      and ids.has(id) == model.list.has(numbering.fact(id))
  }

  prove (every fact in made {
    if theory.assumptions.has(fact) { model.list.has(fact) }
  })
    == every id in network.assumptions {
      if world.has(id) { ids.has(id) }
    }
}
