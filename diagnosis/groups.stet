// Divides a problem into groups that share no suspects, searches each by itself, and combines their
// diagnoses. One search of them all would retry each group's dead ends for every choice in the
// others.

import graph { UnionFind }
import /engine/fact_set { FactSet }
import /engine/work { Work }
import ./combining { combine }
import ./priced { Cost, Priced, Suspect }
import ./problem { Problem }
import ./search { search }

// Returns the first `most` diagnoses.
pub fn diagnose(problem: Problem, costs: [Cost], most: Int, edit work: Work) -> List<Priced> {
  work.spend(problem.cost_to_read())
  leader_of = group_leaders(problem, costs.size)
  leaders = FactSet.of(leader_of).members

  // A goal may leave one group with no diagnoses, and then the others' mustn't be listed first.
  if most > 1 and leaders.size > 1 and not problem.goals.is_empty() {
    if by_halves(problem, costs, leader_of, leaders, 1, edit work).is_empty() { return [] }
  }

  by_halves(problem, costs, leader_of, leaders, most, edit work)
}

// Returns, for each suspect, the first one in its group.
fn group_leaders(problem: Problem, suspect_count: Size) -> List<Suspect> {
  var groups = UnionFind.new()
  for conflict in problem.conflicts { link(edit groups, conflict.members) }
  for goal in problem.goals {
    link(edit groups, goal.supports.flat_map(support => support.members))
  }

  List.filled_by(suspect_count, suspect => groups.find(suspect))
}

fn link(edit groups: UnionFind, suspects: [Suspect]) {
  for suspect in suspects { _ = groups.union(suspects[0], suspect) }
}

// Halving the groups means that a diagnosis isn't copied again for each group that's added to it.
fn by_halves(
  problem: Problem,
  costs: [Cost],
  leader_of: [Suspect],
  leaders: [Suspect],
  most: Int,
  edit work: Work,
) -> List<Priced> {
  if leaders.size <= 1 { return search(problem, costs, most, edit work) }

  work.spend(problem.cost_to_read())
  half = leaders.size / 2
  (early, late) = divided(problem, leader_of, leaders[half])
  left = by_halves(early, costs, leader_of, leaders[..half], most, edit work)
  if left.is_empty() { return [] }

  right = by_halves(late, costs, leader_of, leaders[half..], most, edit work)
  combine(left, right, most, edit work)
}

// Returns the part of a problem whose groups' leaders come before `cut`, and the rest. A goal with
// no supports goes in the first part, so that it ends the search before any other group is tried.
fn divided(problem: Problem, leader_of: [Suspect], cut: Suspect) -> (Problem, Problem) {
  early = Problem {
    conflicts: problem.conflicts.filter(conflict => not is_late(conflict, leader_of, cut)),
    goals: problem.goals.filter(goal => not goal.supports.any(set => is_late(set, leader_of, cut))),
  }

  late = Problem {
    conflicts: problem.conflicts.filter(conflict => is_late(conflict, leader_of, cut)),
    goals: problem.goals.filter(goal => goal.supports.any(set => is_late(set, leader_of, cut))),
  }

  (early, late)
}

fn is_late(set: FactSet, leader_of: [Suspect], cut: Suspect) -> Bool {
  set.members.first() is some(suspect) and leader_of[suspect] >= cut
}
