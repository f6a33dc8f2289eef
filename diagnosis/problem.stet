// What a diagnosis has to do, in terms of numbered suspects.

import /engine/fact_set { FactSet }

// A fact to keep. It survives if one of its supports loses no member.
pub data Goal { supports: List<FactSet> }

// A diagnosis has a member of each conflict, has no member that it could do without, and lets each
// goal survive.
pub data Problem { conflicts: List<FactSet>, goals: List<Goal> }

// The steps that it takes to read or copy the whole problem.
pub fn Problem.cost_to_read(self) -> Int {
  1 + cost_to_read_sets(@conflicts) + @goals.sum(goal => 1 + cost_to_read_sets(goal.supports))
}

pub fn cost_to_read_sets(sets: [FactSet]) -> Int { sets.sum(set => 1 + set.size()) }
