// The truth maintenance itself, on numbered facts. An update that fails changes nothing.

import ./beliefs { Beliefs }
import ./fact_set { FactId, FactSet }
import ./propagation { Propagation }
import ./rules { Rule, Rules }
import ./work { Work }

pub type Network {
  pub readonly assumptions: Set<FactId>,
  pub readonly rules: Rules,
  pub readonly beliefs: Beliefs,
}

pub fn Network.new() -> Network {
  Network { assumptions: Set(), rules: Rules.new(), beliefs: Beliefs.new() }
}

pub fn Network.assume(edit self, fact: FactId, edit work: Work) {
  var propagation = Propagation.new()
  propagation.propose(fact, FactSet.of([fact]))
  @settle(propagation, edit work)
  @assumptions.add(fact)
}

pub fn Network.add_rule(edit self, take rule: Rule, edit work: Work) {
  var propagation = Propagation.new()
  propagation.fire(@beliefs, rule, none, FactSet.empty(), edit work)

  // The new rule needn't fire again, even in a cycle. Any set that comes back around to it contains
  // one that it has just given its conclusion.
  @settle(propagation, edit work)
  @rules.add(rule)
}

fn Network.settle(edit self, take propagation: Propagation, edit work: Work) {
  proved require propagation.found.is_empty()

  found = propagation.finish(@beliefs, @rules, edit work)
  @beliefs.pay_to_accept(found, edit work)
  @beliefs.accept(found)
}
