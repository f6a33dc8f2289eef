// The justifications that a network has been given, indexed by their antecedents.

import ./fact_set { FactId, FactSet }

// The antecedents together imply the conclusion.
pub data Rule { antecedents: FactSet, conclusion: FactId }

pub type Rules {
  pub readonly all: List<Rule>,
  pub readonly unconditional: List<Size>,  // The positions of the rules that have no antecedents.
  by_antecedent: List<List<Size>>,
}

pub fn Rules.new() -> Rules { Rules { all: [], unconditional: [], by_antecedent: [] } }

pub fn Rules.add(edit self, take rule: Rule) {
  if rule.antecedents.size() == 0 { @unconditional.push(@all.size) }
  for fact in rule.antecedents.members {
    @by_antecedent.grow_to(fact + 1, [])
    @by_antecedent[fact].push(@all.size)
  }

  @all.push(rule)
}

// Returns the positions in `all` of the rules that have this fact as an antecedent.
pub fn Rules.using(self, fact: FactId) -> [Size] {
  if fact < @by_antecedent.size { @by_antecedent[fact] } else { [] }
}
