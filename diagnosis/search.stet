// Finds a problem's diagnoses in order, by a best-first search. Each branch divides in two, by
// whether one more suspect is given up or spared, so no diagnosis can be reached twice.

import /engine/fact_set { FactSet }
import /engine/work { Work }
import ./priced { Cost, Priced, Suspect }
import ./problem { Goal, Problem }

// The diagnoses that have all of `given_up` and none of `spared`.
type Branch {
  given_up: FactSet,
  spared: FactSet,
  bound: Priced,   // None of those diagnoses goes before this.
  next: Suspect?,  // The suspect to decide next. If there's none, `bound` is the one diagnosis.
}

fn goes_before(a: Branch, b: Branch) -> Bool { a.bound.goes_before(b.bound) }

// Returns the first `most` diagnoses.
pub fn search(problem: Problem, costs: [Cost], most: Int, edit work: Work) -> List<Priced> {
  var found = List<Priced>(), queue = Heap<Branch>()
  propose(edit queue, problem, costs, FactSet.empty(), FactSet.empty(), edit work)
  while found.size < most {
    branch = queue.pop(goes_before) else break
    if branch.next is some(suspect) {
      decided = FactSet.of([suspect])
      propose(edit queue, problem, costs, branch.given_up.union(decided), branch.spared, edit work)
      propose(edit queue, problem, costs, branch.given_up, branch.spared.union(decided), edit work)
    } else {
      found.push(branch.bound)
    }
  }

  found
}

// Queues a branch, unless it's plain that it has no diagnoses.
fn propose(
  edit queue: Heap<Branch>,
  problem: Problem,
  costs: [Cost],
  chosen: FactSet,
  spared: FactSet,
  edit work: Work,
) {
  work.spend(problem.cost_to_read())
  if branch_of(problem, costs, chosen, spared) is some(branch) { queue.push(branch, goes_before) }
}

fn branch_of(problem: Problem, costs: [Cost], chosen: FactSet, spared: FactSet) -> Branch? {
  var open = open_conflicts(problem.conflicts, chosen, spared)
  if open.any(conflict => conflict.size() == 0) { return none }

  forced = only_choices(open)
  given_up = chosen.union(forced)
  if not all_survive(problem.goals, given_up) { return none }
  if not all_are_needed(problem.conflicts, given_up) { return none }

  // Small conflicts go first, since more of those can be picked from.
  open.retain(conflict => not conflict.overlaps(forced))
  open.sort_by(conflict => conflict.size())
  picks = cheapest_picks(open, costs)
  Branch {
    given_up,
    spared,
    bound: Priced.of(given_up.union(picks), costs),
    next: harmful_pick(problem.goals, given_up, picks) else commonest(open, costs),
  }
}

// Returns the conflicts that haven't lost a member, each with just those that it still could lose.
fn open_conflicts(conflicts: [FactSet], given_up: FactSet, spared: FactSet) -> List<FactSet> {
  conflicts
    .filter(conflict => not conflict.overlaps(given_up))
    .map(conflict => conflict.without(spared))
}

// Returns the suspects that are all that's left of some conflict.
fn only_choices(open: [FactSet]) -> FactSet {
  FactSet.of(open.filter_map(conflict => if conflict.members is [only] { only } else { none }))
}

fn all_survive(goals: [Goal], given_up: FactSet) -> Bool {
  goals.all(goal => goal.supports.any(support => not support.overlaps(given_up)))
}

// Whether each suspect that's given up is the only one that some conflict loses.
fn all_are_needed(conflicts: [FactSet], given_up: FactSet) -> Bool {
  var needed = Set<Suspect>()
  for conflict in conflicts {
    if only_loss(conflict, given_up) is some(suspect) { needed.add(suspect) }
  }

  given_up.members.all(suspect => needed.has(suspect))
}

fn only_loss(conflict: FactSet, given_up: FactSet) -> Suspect? {
  lost = try conflict.members.first_where(suspect => given_up.has(suspect))
  if conflict.members.any(other => other != lost and given_up.has(other)) { none } else { lost }
}

// Takes some conflicts that share no suspects, and returns the best member of each. Those conflicts
// each have to lose a different suspect, so no diagnosis can do better, even in a tie.
fn cheapest_picks(open: [FactSet], costs: [Cost]) -> FactSet {
  var picks = List<Suspect>(), taken = Set<Suspect>()
  for conflict in open {
    if conflict.members.any(suspect => taken.has(suspect)) { continue }
    taken.extend(conflict.members)
    picks.push(cheapest(conflict, costs))
  }

  FactSet.of(picks)
}

fn cheapest(conflict: FactSet, costs: [Cost]) -> Suspect {
  conflict.members.min_by(suspect => costs[suspect]) else panic("an open conflict is empty")
}

// The choice of the next suspect can't change the answer, but it decides how soon a bound that's
// too hopeful is found out. So a pick goes first if it's one of several that would together lose a
// goal.
fn harmful_pick(goals: [Goal], given_up: FactSet, picks: FactSet) -> Suspect? {
  for goal in goals {
    if goal.supports.all(support => support.overlaps(given_up) or support.overlaps(picks)) {
      intact = try goal.supports.first_where(support => not support.overlaps(given_up))
      return intact.members.first_where(suspect => picks.has(suspect))
    }
  }

  none
}

// Returns the suspect that's in the most conflicts, or the best of those that tie. Until it's
// decided, only one of those conflicts counts toward the bound.
fn commonest(open: [FactSet], costs: [Cost]) -> Suspect? {
  suspects = open.flat_map(conflict => conflict.members)
  var counts = Map<Suspect, Int>()
  for suspect in suspects { counts.increment(suspect) }
  suspects.min_by(suspect => (-counts[suspect], costs[suspect], suspect))
}
