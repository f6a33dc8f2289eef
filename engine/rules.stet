// The justifications and contradictions that a network has been given, indexed by their
// antecedents.

import ./conflicts { contradiction }
import ./fact_set { FactId, FactSet, World, is_ascending }

// The antecedents together imply the conclusion. If that's `contradiction`, they can't all be true.
pub data Rule { antecedents: FactSet, conclusion: FactId }

pub type Rules {
  stored: Set<Rule>,
  pub readonly all: ProofOnly<List<Rule>>,  // The stored rules, in the order they were added.
  pub readonly unconditional: List<Size>,   // The positions of the rules that have no antecedents.
  by_antecedent: List<List<Size>>,
}
  claim @all == @stored.keys()
  claim every at, rule in @all {
    every fact in rule.antecedents.members { is_listed(@by_antecedent, fact, at) }
  }

  claim every fact, users in @by_antecedent {
    every at in users { at < @all.size and @all[at].antecedents.members.has(fact) }
  }

  claim every users in @by_antecedent { is_ascending(users) }
  claim every at in @unconditional { at < @all.size and @all[at].antecedents.members.is_empty() }
  claim every at, rule in @all {
    if rule.antecedents.members.is_empty() { @unconditional.has(at) }
  }

pub fn Rules.new() -> Rules {
  Rules { stored: Set(), all: proof_only([]), unconditional: [], by_antecedent: [] }
}

pub fn Rules.has(self, rule: Rule) -> Bool {
  claim result == @all.has(rule)

  @stored.has(rule)
}

pub fn Rules.at(self, position: Size) -> read Rule {
  claim position < @all.size and result == @all[position]

  @stored.key_at(position)
}

pub fn Rules.add(edit self, take rule: Rule) {
  proved require not @all.has(rule)
  claim @all == old @all + [old rule]

  if rule.antecedents.size() == 0 { @unconditional.push(@stored.size) }
  for done, fact in rule.antecedents.members {
    invariant every earlier in rule.antecedents.members[..done] {
      is_listed(@by_antecedent, earlier, @all.size)
    }

    invariant every other, users in @by_antecedent {
      is_ascending(users) and every at in users {
        at < @all.size or (at == @all.size and rule.antecedents.members[..done].has(other))
      }
    }

    @by_antecedent.grow_to(fact + 1, [])
    @by_antecedent[fact].push(@stored.size)
  }

  @all = proof_only(@all + [rule])
  @stored.put(rule)
}

// Returns the positions of the rules that have this fact as an antecedent.
pub fn Rules.using(self, fact: FactId) -> [Size] {
  claim is_ascending(result)
  claim every at in result { at < @all.size }
  claim every at, rule in @all { result.has(at) == rule.antecedents.members.has(fact) }

  if fact < @by_antecedent.size { @by_antecedent[fact] } else { [] }
}

// The rest is only for proofs.

spec fn is_listed(by_antecedent: [List<Size>], fact: Int, at: Int) -> Bool {
  0 <= fact < by_antecedent.size and by_antecedent[fact].has(at)
}

// Whether a world obeys every rule, without having the contradiction.
pub spec fn Rules.permit(self, world: World) -> Bool {
  not world.has(contradiction) and every rule in @all {
    if rule.antecedents.is_in(world) { world.has(rule.conclusion) }
  }
}
