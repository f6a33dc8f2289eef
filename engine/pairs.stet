// That at most one of a group of facts is true is stored as a contradiction for each pair of them.

import ./beliefs { Beliefs }
import ./conflicts { contradiction }
import ./fact_set { FactId, FactSet, World, same_members_same_set, any_is_in }
import ./label { Label }
import ./propagation { unions }
import ./rules { Rule, Rules }
import ./work { Work }

pub data Pair { low: FactId, high: FactId }

pub fn Pair.rule(self) -> Rule {
  claim is_rule_for(result, @low, @high)

  Rule { antecedents: FactSet.of([@low, @high]), conclusion: contradiction }
}

// This stops at the first pair that's missing, so it reads no more rules than are stored.
pub fn has_every_pair(rules: Rules, group: FactSet) -> Bool {
  claim result == excludes(rules.all, group)

  group.members.all(low => {
    group.members.all(high => low >= high or rules.has(Pair { low, high }.rule()))
  })
}

// Returns the group's pairs that haven't been given yet, and pays for storing their rules.
pub fn missing_pairs(rules: Rules, group: FactSet, edit work: Work) -> List<Pair> {
  claim if succeeds { are_new(rules, result) }
  claim if succeeds {
    every pair in result { group.members.has(pair.low) and group.members.has(pair.high) }
  }

  claim if succeeds {
    every low in group.members {
      every high in group.members { is_given_or_listed(rules, result, low, high) }
    }
  }

  // Every pair is looked up, so a huge group is refused before any memory is spent on it.
  work.spend(group.size() * (group.size() - 1) / 2)

  var pairs = List<Pair>()
  for at, high in group.members {
    for done, low in group.members[..at] {
      invariant are_new(rules, pairs)
      invariant every pair in pairs {
        (group.members.has(pair.low) and group.members[..at].has(pair.high))
          or (group.members[..done].has(pair.low) and pair.high == high)
      }

      invariant every a in group.members {
        every b in group.members[..at] { is_given_or_listed(rules, pairs, a, b) }
      }

      invariant every a in group.members[..done] { is_given_or_listed(rules, pairs, a, high) }

      pair = Pair { low, high }
      rule = pair.rule()
      if rules.has(rule) { continue }
      work.spend(1 + rule.antecedents.size())
      pairs.push(pair)
    }
  }

  pairs
}

// Returns the minimal sets that are consistent so far, and support both facts of one of the pairs.
// No rule uses a contradiction, so there's nothing to follow any further.
pub fn new_conflicts(beliefs: Beliefs, pairs: [Pair], edit work: Work) -> Label {
  claim if succeeds {
    every set in result.sets { not beliefs.conflicts.holds_in(set.world()) }
  }

  claim if succeeds {
    every world: World {
      beliefs.conflicts.holds_in(world)
        or result.holds_in(world) == any_clash(beliefs, pairs, world)
    }
  }

  var sets = List<FactSet>()
  for at, pair in pairs {
    invariant every set in sets { not beliefs.conflicts.holds_in(set.world()) }
    invariant every world: World {
      beliefs.conflicts.holds_in(world)
        or any_is_in(sets, world) == any_clash(beliefs, pairs[..at], world)
    }

    both = unions(beliefs.labels.get(pair.low), beliefs.labels.get(pair.high), edit work)
    for set in both { beliefs.conflicts.pay_to_search(set, edit work) }
    sets.append(both.filter(set => not beliefs.conflicts.covers(set)))
  }

  Label.of_minimal(sets, edit work)
}

pub fn add_pairs(edit rules: Rules, pairs: [Pair]) {
  proved require are_new(rules, pairs)
  claim are_appended(old rules.all, rules.all, pairs)

  for at, pair in pairs {
    invariant are_appended(old rules.all, rules.all, pairs[..at])

    rules.add(pair.rule())
  }
}

// The rest is only for proofs.

// The rule says that these two facts can't both be true.
pub spec fn is_rule_for(rule: Rule, a: FactId, b: FactId) -> Bool {
  rule.conclusion == contradiction
    and rule.antecedents.members.has(a)
    and rule.antecedents.members.has(b)
    and every fact in rule.antecedents.members { fact == a or fact == b }
}

pub spec fn has_pair(rules: [Rule], a: FactId, b: FactId) -> Bool {
  any rule in rules { is_rule_for(rule, a, b) }
}

// There's a rule for every two different members.
pub spec fn excludes(rules: [Rule], group: FactSet) -> Bool {
  every low in group.members {
    every high in group.members { low >= high or has_pair(rules, low, high) }
  }
}

// The earlier rules are all still there, and each later one is for two different members.
pub spec fn gains_only_pairs(before: [Rule], after: [Rule], group: FactSet) -> Bool {
  before.size <= after.size
    and (every at, rule in before { after[at] == rule })
    and every at in before.size..after.size {
      any low in group.members {
        any high in group.members { low < high and is_rule_for(after[at], low, high) }
      }
    }
}

spec fn are_new(rules: Rules, pairs: [Pair]) -> Bool {
  pairs.all_distinct(pair => pair) and every pair in pairs {
    pair.low < pair.high and not has_pair(rules.all, pair.low, pair.high)
  }
}

spec fn is_given_or_listed(rules: Rules, pairs: [Pair], low: FactId, high: FactId) -> Bool {
  low >= high or has_pair(rules.all, low, high) or pairs.has(Pair { low, high })
}

spec fn are_appended(before: [Rule], after: [Rule], pairs: [Pair]) -> Bool {
  after.size == before.size + pairs.size
    and (every at, rule in before { after[at] == rule })
    and every at, pair in pairs { is_rule_for(after[before.size + at], pair.low, pair.high) }
}

spec fn any_clash(beliefs: Beliefs, pairs: [Pair], world: World) -> Bool {
  any pair in pairs {
    beliefs.labels.get(pair.low).holds_in(world) and beliefs.labels.get(pair.high).holds_in(world)
  }
}

proof fn one_rule_for_a_pair(rule: Rule, other: Rule, a: FactId, b: FactId) {
  about is_rule_for(rule, a, b), is_rule_for(other, a, b)
  claim if is_rule_for(rule, a, b) and is_rule_for(other, a, b) { rule == other }

  same_members_same_set(rule.antecedents, other.antecedents)
}
