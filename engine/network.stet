// The truth maintenance itself, on numbered facts.

import ./beliefs { Beliefs }
import ./fact_set { FactId, FactSet }
import ./propagation { Propagation }
import ./rules { Rule, Rules }

pub type Network { rules: Rules, pub readonly beliefs: Beliefs }

pub fn Network.new() -> Network { Network { rules: Rules.new(), beliefs: Beliefs.new() } }

pub fn Network.assume(edit self, fact: FactId) {
  var propagation = Propagation.new()
  propagation.propose(fact, FactSet.of([fact]))
  @settle(propagation)
}

pub fn Network.add_rule(edit self, take rule: Rule) {
  var propagation = Propagation.new()
  propagation.fire(@beliefs, rule, none, FactSet.empty())

  // The new rule needn't fire again, even in a cycle. Any set that comes back around to it contains
  // one that it has just given its conclusion.
  @settle(propagation)
  @rules.add(rule)
}

fn Network.settle(edit self, take propagation: Propagation) {
  @beliefs.accept(propagation.finish(@beliefs, @rules))
}
