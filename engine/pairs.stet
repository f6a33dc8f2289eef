// That at most one of a group of facts is true is stored as a contradiction for each pair of them.

import ./beliefs { Beliefs }
import ./conflicts { contradiction }
import ./fact_set { FactId, FactSet }
import ./label { Label }
import ./propagation { unions }
import ./rules { Rule, Rules }
import ./work { Work }

pub data Pair { low: FactId, high: FactId }

pub fn Pair.rule(self) -> Rule {
  Rule { antecedents: FactSet.of([@low, @high]), conclusion: contradiction }
}

// This stops at the first pair that's missing, so it reads no more rules than are stored.
pub fn has_every_pair(rules: Rules, group: FactSet) -> Bool {
  group.members.all(low => {
    group.members.all(high => low >= high or rules.has(Pair { low, high }.rule()))
  })
}

// Returns the group's pairs that haven't been given yet, and pays for storing their rules.
pub fn missing_pairs(rules: Rules, group: FactSet, edit work: Work) -> List<Pair> {
  // Every pair is looked up, so a huge group is refused before any memory is spent on it.
  work.spend(group.size() * (group.size() - 1) / 2)

  var pairs = List<Pair>()
  for at, high in group.members {
    for low in group.members[..at] {
      pair = Pair { low, high }
      rule = pair.rule()
      if rules.has(rule) { continue }
      work.spend(1 + rule.antecedents.size())
      pairs.push(pair)
    }
  }

  pairs
}

// Returns the minimal sets that are consistent so far, and support both facts of one of the pairs.
// No rule uses a contradiction, so there's nothing to follow any further.
pub fn new_conflicts(beliefs: Beliefs, pairs: [Pair], edit work: Work) -> Label {
  var sets = List<FactSet>()
  for pair in pairs {
    both = unions(beliefs.labels.get(pair.low), beliefs.labels.get(pair.high), edit work)
    for set in both { beliefs.conflicts.pay_to_search(set, edit work) }
    sets.append(both.filter(set => not beliefs.conflicts.covers(set)))
  }

  Label.of_minimal(sets, edit work)
}
