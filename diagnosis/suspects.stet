// Translates between the engine's numbers for the suspects and a problem's.

import /engine/fact_set { FactId, FactSet }
import /engine/label { Label }
import /engine/label_table { LabelTable }
import /engine/work { Work }
import ./priced { Suspect }
import ./problem { Goal, Problem }

pub type Suspects { pub readonly ids: List<FactId>, numbers: Map<FactId, Suspect> }

// Numbers these facts from 0, in the order given.
pub fn Suspects.new(ids: [FactId]) -> Suspects {
  var numbers = Map<FactId, Suspect>()
  for suspect, id in ids { numbers[id] = suspect }
  Suspects { ids, numbers }
}

// Returns the suspects among a set of facts.
pub fn Suspects.among(self, set: FactSet) -> FactSet {
  FactSet.of(set.members.filter_map(id => @numbers.get(id)))
}

// Returns the problem of resolving these conflicts, which are all those among the wanted
// assumptions.
pub fn Suspects.problem(
  self,
  conflicts: [FactSet],
  labels: LabelTable,
  wanted: FactSet,
  kept: FactSet,
  edit work: Work,
) -> Problem {
  var goals = List<Goal>()
  for fact in kept.members {
    if @goal(labels.get(fact), wanted, edit work) is some(goal) { goals.push(goal) }
  }

  Problem { conflicts: conflicts.map(conflict => @among(conflict)), goals }
}

// Returns what it takes to keep the fact that has this label, or none if no diagnosis could lose
// it.
fn Suspects.goal(self, label: Label, wanted: FactSet, edit work: Work) -> Goal? {
  work.spend(1)
  var supports = List<FactSet>()
  for set in label.sets {
    work.spend(1 + set.size())
    if not set.is_subset_of(wanted) { continue }
    support = @among(set)
    if support.size() == 0 { return none }
    supports.push(support)
  }

  Goal { supports }
}
