// What a diagnosis has to do, in terms of numbered suspects.

import ../engine/fact_set { FactSet, World }
import ./priced { Cost, Priced, Suspect, accounts_for, fits, is_ranking }

// A fact to keep. It survives if one of its supports loses no member.
pub data Goal { supports: List<FactSet> }

// A diagnosis has a member of each conflict, has no member that it could do without, and lets each
// goal survive.
pub data Problem { conflicts: List<FactSet>, goals: List<Goal> }

// The steps that it takes to read or copy the whole problem.
pub fn Problem.cost_to_read(self) -> Int {
  1 + cost_to_read_sets(@conflicts) + @goals.sum(goal => 1 + cost_to_read_sets(goal.supports))
}

fn cost_to_read_sets(sets: [FactSet]) -> Int { sets.sum(set => 1 + set.size()) }

pub fn resolves(given_up: FactSet, conflicts: [FactSet]) -> Bool {
  claim result == hits_all(given_up.world(), conflicts)

  conflicts.all(conflict => conflict.overlaps(given_up))
}

pub fn all_survive(goals: [Goal], given_up: FactSet) -> Bool {
  claim result == spares_all(given_up.world(), goals)
  claim every world: World {
    if given_up.is_in(world) and spares_all(world, goals) { result }
  }

  goals.all(goal => goal.supports.any(support => not support.overlaps(given_up)))
}

// Whether each suspect that's given up is the only one that some conflict loses.
pub fn all_are_needed(conflicts: [FactSet], given_up: FactSet) -> Bool {
  claim result == needs_all(conflicts, given_up.world())
  claim every world: World {
    if given_up.is_in(world) and needs_all(conflicts, world) { result }
  }

  var needed = Set<Suspect>()
  for at, conflict in conflicts {
    invariant every suspect in given_up.members {
      needed.has(suspect)
        == any earlier in conflicts[..at] { is_only_loss(suspect, earlier, given_up.world()) }
    }

    if only_loss(conflict, given_up) is some(suspect) { needed.add(suspect) }
  }

  given_up.members.all(suspect => needed.has(suspect))
}

pub fn only_loss(conflict: FactSet, given_up: FactSet) -> Suspect? {
  claim every suspect in given_up.members {
    (result == suspect) == is_only_loss(suspect, conflict, given_up.world())
  }

  lost = try conflict.members.first_where(suspect => given_up.has(suspect))
  if conflict.members.any(other => other != lost and given_up.has(other)) { none } else { lost }
}

// The rest is only for proofs. A world is the suspects that are given up.

pub spec fn is_in_any(suspect: Suspect, sets: [FactSet]) -> Bool {
  any set in sets { set.members.has(suspect) }
}

pub spec fn hits(world: World, set: FactSet) -> Bool {
  any suspect in set.members { world.has(suspect) }
}

pub spec fn hits_all(world: World, sets: [FactSet]) -> Bool {
  every set in sets { hits(world, set) }
}

pub spec fn spares_all(world: World, goals: [Goal]) -> Bool {
  every goal in goals { not hits_all(world, goal.supports) }
}

pub spec fn is_only_loss(suspect: Int, conflict: FactSet, world: World) -> Bool {
  conflict.world().has(suspect)
    and every other in conflict.members { other == suspect or not world.has(other) }
}

pub spec fn needs_all(conflicts: [FactSet], world: World) -> Bool {
  every suspect in world.facts {
    any conflict in conflicts { is_only_loss(suspect, conflict, world) }
  }
}

pub spec fn Problem.is_diagnosis(self, world: World) -> Bool {
  hits_all(world, @conflicts) and spares_all(world, @goals) and needs_all(@conflicts, world)
}

pub spec fn all_fit(sets: [FactSet], suspect_count: Int) -> Bool {
  every set in sets { fits(set, suspect_count) }
}

pub spec fn Problem.fits(self, suspect_count: Int) -> Bool {
  all_fit(@conflicts, suspect_count)
    and every goal in @goals { all_fit(goal.supports, suspect_count) }
}

// The list has the first `most` diagnoses, in order.
pub spec fn Problem.is_answered_by(self, list: [Priced], costs: [Cost], most: Int) -> Bool {
  is_ranking(list, costs, most)
    and (every each in list { @is_diagnosis(each.set.world()) })
    and every world: World {
      if @is_diagnosis(world) { accounts_for(list, costs, most, world) }
    }
}
