// How a theory, in the user's facts, corresponds to a network, in numbers. It's only for proofs.

import ./engine/conflicts { contradiction }
import ./engine/fact_set { FactId }
import ./engine/network { Network }
import ./engine/rules { Rule }
import ./numbering { Numbering }
import ./theory { Statement, Theory }

// The network has the theory's assumptions and statements, and no others.
pub spec fn encodes<Fact: Key + Copy + Owned>(
  numbering: Numbering<Fact>,
  network: Network,
  theory: Theory<Fact>,
) -> Bool {
  numbering.is_valid()
    and encodes_assumptions(numbering, network.assumptions, theory.assumptions)
    and theory.statements.size == network.rules.all.size
    and every at, rule in network.rules.all { encodes_rule(numbering, rule, theory.statements[at]) }
}

pub spec fn encodes_assumptions<Fact: Key + Copy + Owned>(
  numbering: Numbering<Fact>,
  ids: Set<FactId>,
  facts: [Fact],
) -> Bool {
  (every id in ids { numbering.is_used(id) }) and every fact: Fact {
    facts.has(fact) == (numbering.id(fact) is some(id) and ids.has(id))
  }
}

pub spec fn encodes_rule<Fact: Key + Copy + Owned>(
  numbering: Numbering<Fact>,
  rule: Rule,
  statement: Statement<Fact>,
) -> Bool {
  numbering.translates(statement.antecedents, rule.antecedents.members)
    and if statement.conclusion is some(fact) {
      numbering.id(fact) == rule.conclusion
    } else {
      rule.conclusion == contradiction
    }
}
