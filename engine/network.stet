// The truth maintenance itself, on numbered facts. An update that fails changes nothing.

import ./beliefs { Beliefs }
import ./fact_set { FactId, FactSet, World }
import ./pairs { add_pairs, excludes, gains_only_pairs, missing_pairs, new_conflicts }
import ./propagation { Propagation }
import ./rules { Rule, Rules }
import ./work { Work }

pub type Network {
  pub readonly assumptions: Set<FactId>,
  pub readonly rules: Rules,
  pub readonly beliefs: Beliefs,
}
  // Nothing is believed that doesn't have to be true.
  claim every world: World {
    every model: World {
      if @is_model(model, world) {
        every fact: FactId {
          if @beliefs.reaches(fact, world) { model.has(fact) }
        }
      }
    }
  }

  // Every assumption is believed where it's made, and no rule has anything to add.
  claim every fact in @assumptions {
    every world: World {
      if world.has(fact) { @beliefs.reaches(fact, world) }
    }
  }

  claim every rule in @rules.all {
    every world: World {
      if every fact in rule.antecedents.members { @beliefs.reaches(fact, world) } {
        @beliefs.reaches(rule.conclusion, world)
      }
    }
  }

pub fn Network.new() -> Network {
  claim result.assumptions.is_empty() and result.rules.all.is_empty()

  Network { assumptions: Set(), rules: Rules.new(), beliefs: Beliefs.new() }
}

pub fn Network.assume(edit self, fact: FactId, edit work: Work) {
  claim terminates
  claim if fails { identical(self, old self) }
  claim if succeeds {
    identical(@rules, old @rules) and every other: FactId {
      @assumptions.has(other) == (other == fact or (old @assumptions).has(other))
    }
  }

  var propagation = Propagation.new()
  propagation.propose(fact, FactSet.of([fact]))
  settle(edit @beliefs, @rules, propagation, edit work)
  @assumptions.add(fact)
}

pub fn Network.add_rule(edit self, take rule: Rule, edit work: Work) {
  proved require not @rules.all.has(rule)
  claim terminates
  claim if fails { identical(self, old self) }
  claim if succeeds {
    @rules.all == old @rules.all + [old rule] and identical(@assumptions, old @assumptions)
  }

  var propagation = Propagation.new()
  propagation.fire(@beliefs, rule, none, FactSet.empty(), edit work)

  // The new rule needn't fire again, even in a cycle. Any set that comes back around to it contains
  // one that it has just given its conclusion.
  settle(edit @beliefs, @rules, propagation, edit work)
  @rules.add(rule)
}

// Adds a contradiction for each pair of these facts, all in one update.
pub fn Network.at_most_one(edit self, group: FactSet, edit work: Work) {
  claim terminates
  claim if fails { identical(self, old self) }
  claim if succeeds {
    excludes(@rules.all, group) and gains_only_pairs(old @rules.all, @rules.all, group)
  }

  claim identical(@assumptions, old @assumptions)

  pairs = missing_pairs(@rules, group, edit work)
  @beliefs.rule_out(new_conflicts(@beliefs, pairs, edit work), edit work)
  add_pairs(edit @rules, pairs)
}

// This isn't a method, since the network's claims don't hold again until its caller has finished.
inline fn settle(
  edit beliefs: Beliefs,
  rules: Rules,
  take propagation: Propagation,
  edit work: Work,
) {
  found = propagation.finish(beliefs, rules, edit work)
  beliefs.pay_to_accept(found, edit work)
  beliefs.accept(found)
}

// The rest is only for proofs.

// Whether a model has each assumption that's in a world, and obeys every rule.
pub spec fn Network.is_model(self, model: World, world: World) -> Bool {
  @rules.permit(model) and every fact in @assumptions {
    if world.has(fact) { model.has(fact) }
  }
}

// Whether a fact follows from the assumptions in a world: it's in every model of them. Reasoning
// forward builds the smallest model. If that reaches `contradiction` there's none, and all follows.
pub spec fn Network.follows(self, fact: FactId, world: World) -> Bool {
  every model: World {
    if @is_model(model, world) { model.has(fact) }
  }
}

// All that's believed in a world.
pub spec fn Network.beliefs_in(self, world: World) -> World {
  claim every fact: FactId {
    @beliefs.conflicts.holds_in(world) or result.has(fact) == @beliefs.reaches(fact, world)
  }

  World { facts: @beliefs.labels.facts_holding_in(world) }
}

pub proof fn believed_exactly_if_it_follows(network: Network, fact: FactId, world: World) {
  about network.follows(fact, world)
  claim network.beliefs.reaches(fact, world) == network.follows(fact, world)

  if not network.beliefs.conflicts.holds_in(world) {
    prove network.is_model(network.beliefs_in(world), world)
  }
}
