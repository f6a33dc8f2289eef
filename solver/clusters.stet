// Divides a problem into clusters, which share no suspects, searches each by itself, and combines
// their diagnoses. One search of them all would retry each cluster's dead ends for every choice in
// the others.

import graph { UnionFind }
import ../engine/fact_set { FactSet, World }
import ../engine/work { Work }
import ./combining { Grid, Position, unions_are_accounted_for }
import ./priced {
  Cost, Priced, Suspect, accounts_for, are_apart, inside, is_union, is_within, outside,
}
import ./problem { Goal, Problem, hits, hits_all, is_only_loss, needs_all, spares_all }
import ./search { search }

// Returns the first `most` diagnoses.
pub fn diagnose(problem: Problem, costs: [Cost], most: Int, edit work: Work) -> List<Priced> {
  proved require most >= 1, problem.fits(costs.size)
  claim work.continues(old work)
  claim if succeeds { problem.is_answered_by(result, costs, most) }
  claim terminates

  work.spend(problem.cost_to_read())
  leader_of = cluster_leaders(problem, costs.size)
  leaders = FactSet.of(leader_of).members

  // A goal may leave one cluster with no diagnoses, and then the others' mustn't be listed first.
  if most > 1 and leaders.size > 1 and not problem.goals.is_empty() {
    if by_halves(problem, costs, leader_of, leaders, 1, edit work).is_empty() { return [] }
  }

  by_halves(problem, costs, leader_of, leaders, most, edit work)
}

// Returns, for each suspect, the first one in its cluster.
fn cluster_leaders(problem: Problem, suspect_count: Size) -> List<Suspect> {
  proved require problem.fits(suspect_count)
  claim is_clustered(problem, result)

  var clusters = UnionFind.new()
  for at, conflict in problem.conflicts {
    invariant every earlier in problem.conflicts[..at] { are_linked(clusters, earlier.members) }

    link(edit clusters, conflict.members)
  }

  for at, goal in problem.goals {
    invariant every conflict in problem.conflicts { are_linked(clusters, conflict.members) }
    invariant every earlier in problem.goals[..at] {
      every a in earlier.supports {
        every b in earlier.supports { are_all_linked(clusters, a.members, b.members) }
      }
    }

    suspects = goal.supports.flat_map(support => support.members)
    link(edit clusters, suspects)
  }

  spec linked = clusters
  var leader_of = List<Suspect>()
  for suspect in 0..suspect_count {
    invariant leader_of.size == suspect
      and every at, leader in leader_of { leader == linked.smallest_in_set(at) }
    invariant every other: Suspect {
      clusters.smallest_in_set(other) == linked.smallest_in_set(other)
    }

    leader_of.push(clusters.find(suspect))
  }

  leader_of
}

fn link(edit clusters: UnionFind, suspects: [Suspect]) {
  claim are_linked(clusters, suspects) and only_merged(old clusters, clusters)

  for suspect in suspects { _ = clusters.union(suspects[0], suspect) }
}

// Halving the clusters means that a diagnosis isn't copied again for each cluster that's added to
// it.
fn by_halves(
  problem: Problem,
  costs: [Cost],
  leader_of: [Suspect],
  leaders: [Suspect],
  most: Int,
  edit work: Work,
) -> List<Priced> {
  proved require most >= 1, problem.fits(costs.size), is_clustered(problem, leader_of)
  decreases leaders.size
  claim work.continues(old work)
  claim if succeeds { problem.is_answered_by(result, costs, most) }
  claim terminates

  if leaders.size <= 1 { return search(problem, costs, most, edit work) }

  work.spend(problem.cost_to_read())
  half = leaders.size / 2
  (early, late) = divided(problem, leader_of, leaders[half])
  left = by_halves(early, costs, leader_of, leaders[..half], most, edit work)
  spec side = late_side(leader_of, leaders[half])
  if left.is_empty() {
    proof hopeless_part(problem, early, late, side, costs, most)
    return []
  }

  grid = Grid { left, right: by_halves(late, costs, leader_of, leaders[half..], most, edit work) }
  proof answers_are_apart(problem, early, late, side, grid, costs, most)
  found = grid.combine(costs, most, edit work)
  proof answers_combine(problem, early, late, side, grid, found, costs, most)
  found
}

// Returns the part of a problem whose clusters' leaders come before `cut`, and the rest. A goal
// with no supports goes in the first part, so that it ends the search before any other cluster is
// tried.
fn divided(problem: Problem, leader_of: [Suspect], cut: Suspect) -> (Problem, Problem) {
  proved require is_clustered(problem, leader_of)
  claim is_divided(problem, result.0, result.1, late_side(leader_of, cut))
  claim is_clustered(result.0, leader_of) and is_clustered(result.1, leader_of)
  claim every count: Size {
    if problem.fits(count) { result.0.fits(count) and result.1.fits(count) }
  }

  early = Problem {
    conflicts: problem.conflicts.filter(conflict => not is_late(conflict, leader_of, cut)),
    goals: problem.goals.filter(goal => not goal.supports.any(set => is_late(set, leader_of, cut))),
  }

  late = Problem {
    conflicts: problem.conflicts.filter(conflict => is_late(conflict, leader_of, cut)),
    goals: problem.goals.filter(goal => goal.supports.any(set => is_late(set, leader_of, cut))),
  }

  (early, late)
}

fn is_late(set: FactSet, leader_of: [Suspect], cut: Suspect) -> Bool {
  set.members.first() is some(suspect) and leader_of[suspect] >= cut
}

// The rest is only for proofs.

spec fn are_all_linked(clusters: UnionFind, some_suspects: [Suspect], others: [Suspect]) -> Bool {
  every a in some_suspects {
    every b in others { clusters.smallest_in_set(a) == clusters.smallest_in_set(b) }
  }
}

spec fn are_linked(clusters: UnionFind, suspects: [Suspect]) -> Bool {
  are_all_linked(clusters, suspects, suspects)
}

spec fn only_merged(earlier: UnionFind, clusters: UnionFind) -> Bool {
  every a: Suspect {
    every b: Suspect {
      if earlier.smallest_in_set(a) == earlier.smallest_in_set(b) {
        clusters.smallest_in_set(a) == clusters.smallest_in_set(b)
      }
    }
  }
}

spec fn have_one_leader(first: FactSet, second: FactSet, leader_of: [Suspect]) -> Bool {
  every a in first.members {
    every b in second.members {
      a < leader_of.size and b < leader_of.size and leader_of[a] == leader_of[b]
    }
  }
}

// No conflict or goal reaches across two clusters.
spec fn is_clustered(problem: Problem, leader_of: [Suspect]) -> Bool {
  (every conflict in problem.conflicts { have_one_leader(conflict, conflict, leader_of) })
    and every goal in problem.goals {
      every a in goal.supports {
        every b in goal.supports { have_one_leader(a, b, leader_of) }
      }
    }
}

spec fn late_side(leader_of: [Suspect], cut: Suspect) -> World {
  claim every suspect: Suspect {
    result.has(suspect) == (suspect < leader_of.size and leader_of[suspect] >= cut)
  }

  World { facts: range_list(0, leader_of.size).filter(suspect => leader_of[suspect] >= cut) }
}

// The late part has the conflicts and goals that are on this side, and the early part has the
// others.
spec fn is_divided(problem: Problem, early: Problem, late: Problem, side: World) -> Bool {
  opaque
  (every set: FactSet {
    problem.conflicts.has(set) == (early.conflicts.has(set) or late.conflicts.has(set))
  })
    and (every world: World {
      spares_all(world, problem.goals)
        == (spares_all(world, early.goals) and spares_all(world, late.goals))
    })
    and (every set in early.conflicts { not hits(side, set) })
    and (every set in late.conflicts { set.is_in(side) })
    and (every goal in early.goals {
      every set in goal.supports { not hits(side, set) }
    })
    and every goal in late.goals {
      every set in goal.supports { set.is_in(side) }
    }
}

spec fn agree_on(a: World, b: World, sets: [FactSet]) -> Bool {
  every set in sets {
    every suspect in set.members { a.has(suspect) == b.has(suspect) }
  }
}

proof fn only_its_own_suspects_matter(problem: Problem, a: World, b: World) {
  require agree_on(a, b, problem.conflicts),
    every goal in problem.goals { agree_on(a, b, goal.supports) }
  claim hits_all(a, problem.conflicts) == hits_all(b, problem.conflicts)
  claim spares_all(a, problem.goals) == spares_all(b, problem.goals)
}

proof fn diagnoses_divide(
  problem: Problem,
  early: Problem,
  late: Problem,
  side: World,
  whole: World,
  a: World,
  b: World,
) {
  require is_divided(problem, early, late, side),
    is_union(whole, a, b),
    are_apart(a, side),
    is_within(b, side)
  claim problem.is_diagnosis(whole) == (early.is_diagnosis(a) and late.is_diagnosis(b))

  only_its_own_suspects_matter(early, whole, a)
  only_its_own_suspects_matter(late, whole, b)
  prove hits_all(whole, problem.conflicts)
    == (hits_all(whole, early.conflicts) and hits_all(whole, late.conflicts))
  prove if needs_all(early.conflicts, a) and needs_all(late.conflicts, b) {
    needs_all(problem.conflicts, whole)
  }
}

proof fn hopeless_part(
  problem: Problem,
  early: Problem,
  late: Problem,
  side: World,
  costs: [Cost],
  most: Int,
) {
  require is_divided(problem, early, late, side), most >= 1, early.is_answered_by([], costs, most)
  claim every world: World { not problem.is_diagnosis(world) } by {
    diagnoses_divide(problem, early, late, side, world, outside(world, side), inside(world, side))
  }
}

proof fn answers_are_apart(
  problem: Problem,
  early: Problem,
  late: Problem,
  side: World,
  grid: Grid,
  costs: [Cost],
  most: Int,
) {
  require is_divided(problem, early, late, side)
  require early.is_answered_by(grid.left, costs, most), late.is_answered_by(grid.right, costs, most)
  claim every each in grid.left { are_apart(each.set.world(), side) }
  claim every each in grid.right { is_within(each.set.world(), side) }
  claim grid.is_valid(costs, most)
}

proof fn answers_combine(
  problem: Problem,
  early: Problem,
  late: Problem,
  side: World,
  grid: Grid,
  found: [Priced],
  costs: [Cost],
  most: Int,
) {
  require is_divided(problem, early, late, side), most >= 1, grid.is_combined_in(found, costs, most)
  require early.is_answered_by(grid.left, costs, most), late.is_answered_by(grid.right, costs, most)
  claim problem.is_answered_by(found, costs, most)

  answers_are_apart(problem, early, late, side, grid, costs, most)
  prove every world: World {
    every at: Position {
      if grid.has_union(at, world) { problem.is_diagnosis(world) }
    }
  } by {
    diagnoses_divide(
      problem,
      early,
      late,
      side,
      world,
      grid.left[at.row].set.world(),
      grid.right[at.column].set.world(),
    )
  }

  prove every world: World {
    if problem.is_diagnosis(world) { accounts_for(found, costs, most, world) }
  } by {
    a = outside(world, side)
    b = inside(world, side)
    diagnoses_divide(problem, early, late, side, world, a, b)
    unions_are_accounted_for(grid, found, costs, most, world, a, b)
  }
}
