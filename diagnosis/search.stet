// Finds a problem's diagnoses in order, by a best-first search. Each branch divides in two, by
// whether one more suspect is given up or spared, so no diagnosis can be reached twice.

import ../engine/fact_set { FactSet, World }
import ../engine/work { Work }
import ./folding { best_in_forest }
import ./forest { forest_of }
import ./priced {
  Cost, Priced, Suspect, best_member_is_no_worse, ends_by, fits, inside, is_ranking, is_union,
  is_within, lists, outside, part_is_no_worse, score, scores_add_up,
}
import ./problem {
  Goal, Problem, all_fit, hits, hits_all, is_in_any, is_only_loss, needs_all, spares_all,
}

// The diagnoses that have all of `given_up` and none of `spared`.
type Branch {
  given_up: FactSet,
  spared: FactSet,
  bound: Priced,   // None of those diagnoses goes before this.
  is_exact: Bool,  // The bound is itself one of them, and so it's the best.
  next: Suspect?,  // The suspect to decide next. If there's none, `bound` is the one diagnosis.
}

fn goes_before(a: Branch, b: Branch) -> Bool { a.bound.goes_before(b.bound) }

// Returns the first `most` diagnoses.
pub fn search(problem: Problem, costs: [Cost], most: Int, edit work: Work) -> List<Priced> {
  proved require most >= 0, all_fit(problem.conflicts, costs.size)
  claim work.continues(old work)
  claim if succeeds { problem.is_answered_by(result, costs, most) }

  var found = List<Priced>(), queue = Heap<Branch>()
  propose(edit queue, problem, costs, FactSet.empty(), FactSet.empty(), none, edit work)
  while found.size < most {
    decreases (work.left(), most - found.size)
    invariant is_sound(queue, problem, costs) and is_ranking(found, costs, most)
    invariant every world: World {
      if problem.is_diagnosis(world) and awaits(queue, world) {
        ends_by(found, costs, score(costs, world))
      }
    }

    invariant every world: World {
      if problem.is_diagnosis(world) { lists(found, world) or awaits(queue, world) }
    }

    spec earlier = queue
    proof order_is_valid(queue.items(), costs)
    branch = queue.pop(goes_before) else break
    prove branch.is_sound(problem, costs) and is_sound(queue, problem, costs)
    prove every world: World {
      awaits(earlier, world) == (branch.has(world) or awaits(queue, world))
    }

    prove every world: World {
      if problem.is_diagnosis(world) and awaits(earlier, world) {
        not score(costs, world).beats(branch.bound.score(costs))
      }
    }

    // A branch is only divided to find the diagnoses that come after its best.
    if branch.is_exact and found.size + 1 == most {
      found.push(branch.bound)
      return found
    }

    if branch.next is some(suspect) {
      decided = FactSet.of([suspect])
      given_up = branch.given_up.union(decided)
      spared = branch.spared.union(decided)
      proof branch_divides(branch, suspect, given_up, spared)
      propose(
        edit queue,
        problem,
        costs,
        given_up,
        branch.spared,
        branch.best_if(suspect, is_given_up: true),
        edit work,
      )
      propose(
        edit queue,
        problem,
        costs,
        branch.given_up,
        spared,
        branch.best_if(suspect, is_given_up: false),
        edit work,
      )

      // Splitting a branch loses none of its diagnoses.
      prove every world: World {
        if problem.is_diagnosis(world) { awaits(queue, world) == awaits(earlier, world) }
      }
    } else {
      prove every world: World {
        if problem.is_diagnosis(world) and branch.has(world) {
          is_within(world, branch.given_up.world())
        }
      } by {
        no_diagnosis_contains_another(problem, branch.given_up.world(), world)
      }

      found.push(branch.bound)
    }
  }

  found
}

// Returns the branch's best diagnosis, if that's known and it decides this way about a suspect.
fn Branch.best_if(self, suspect: Suspect, is_given_up: Bool) -> Priced? {
  if @is_exact and @bound.set.has(suspect) == is_given_up { @bound } else { none }
}

// Queues a branch, unless it's plain that it has no diagnoses. Its best may be known already.
fn propose(
  edit queue: Heap<Branch>,
  problem: Problem,
  costs: [Cost],
  chosen: FactSet,
  spared: FactSet,
  best: Priced?,
  edit work: Work,
) {
  proved require if best is some(known) { is_best(known, problem, costs, chosen, spared) }
  proved require all_fit(problem.conflicts, costs.size), is_sound(queue, problem, costs)
  proved require not hits(chosen.world(), spared)
  claim work.continues(old work)
  claim if succeeds {
    work.used > old work.used and is_sound(queue, problem, costs)
  }

  claim if succeeds {
    every world: World {
      if problem.is_diagnosis(world) {
        awaits(queue, world) == (awaits(old queue, world) or is_between(world, chosen, spared))
      }
    }
  }

  work.spend(problem.cost_to_read())
  if branch_of(problem, costs, chosen, spared, best, edit work) is some(branch) {
    proof order_is_valid(queue.items() + [branch], costs)
    queue.push(branch, goes_before)
  }
}

fn branch_of(
  problem: Problem,
  costs: [Cost],
  chosen: FactSet,
  spared: FactSet,
  best: Priced?,
  edit work: Work,
) -> Branch? {
  proved require if best is some(known) { is_best(known, problem, costs, chosen, spared) }
  proved require all_fit(problem.conflicts, costs.size), not hits(chosen.world(), spared)
  claim work.continues(old work)
  claim if succeeds and result is some(branch) { branch.is_sound(problem, costs) }
  claim if succeeds {
    every world: World {
      if problem.is_diagnosis(world) {
        is_between(world, chosen, spared) == (result is some(branch) and branch.has(world))
      }
    }
  }

  given_up = chosen.union(only_choices(open_conflicts(problem.conflicts, chosen, spared)))
  prove not hits(given_up.world(), spared)

  if best is some(bound) {
    next = commonest(open_conflicts(problem.conflicts, given_up, spared), costs)

    // If no conflict is left, the best can't need any more suspects.
    prove if next is none { bound.set == given_up } by {
      prove hits_all(given_up.world(), problem.conflicts)
      prove bound.set.is_in(given_up.world())
    }

    return Branch { given_up, spared, bound, is_exact: true, next }
  }

  if not all_survive(problem.goals, given_up) { return none }
  if not all_are_needed(problem.conflicts, given_up) { return none }

  open = open_conflicts(problem.conflicts, given_up, spared)
  if open.any(conflict => conflict.size() == 0) { return none }

  picks = best_picks(open, costs, edit work)
  hopeful = given_up.union(picks)
  proof picks_make_a_bound(costs, open, given_up, picks, hopeful)
  prove fits(given_up, costs.size)
  prove every suspect in picks.members {
    not given_up.members.has(suspect) and not spared.members.has(suspect)
  }

  prove is_between(hopeful.world(), given_up, spared)
  is_enough = resolves(picks, open) and all_survive(problem.goals, hopeful)
  is_exact = is_enough and all_are_needed(problem.conflicts, hopeful)
  prove if is_enough { hits_all(hopeful.world(), open) }
  doubtful = if is_enough and not is_exact {
    wasteful_pick(problem.conflicts, given_up, picks)
  } else {
    harmful_pick(problem.goals, given_up, picks)
  }

  next = doubtful else commonest(open, costs)
  prove if next is none {
    hopeful == given_up and problem.is_diagnosis(given_up.world())
  }

  Branch { given_up, spared, bound: Priced.of(hopeful, costs), is_exact, next }
}

// Returns the conflicts that haven't lost a member, each with just those that it still could lose.
fn open_conflicts(conflicts: [FactSet], given_up: FactSet, spared: FactSet) -> List<FactSet> {
  claim every set in result {
    every suspect in set.members {
      is_in_any(suspect, conflicts)
        and not given_up.members.has(suspect)
        and not spared.members.has(suspect)
    }
  }

  claim every world: World {
    if is_between(world, given_up, spared) { hits_all(world, result) == hits_all(world, conflicts) }
  }

  var open = List<FactSet>()
  for conflict in conflicts {
    if conflict.overlaps(given_up) { continue }
    rest = conflict.without(spared)
    prove every world: World {
      if not hits(world, spared) { hits(world, rest) == hits(world, conflict) }
    }

    open.push(rest)
  }

  open
}

// Returns the suspects that are all that's left of some conflict.
fn only_choices(open: [FactSet]) -> FactSet {
  claim every suspect in result.members { is_in_any(suspect, open) }
  claim every world: World {
    if hits_all(world, open) { result.is_in(world) }
  }

  FactSet.of(open.filter_map(conflict => if conflict.members is [only] { only } else { none }))
}

fn all_survive(goals: [Goal], given_up: FactSet) -> Bool {
  claim result == spares_all(given_up.world(), goals)
  claim every world: World {
    if given_up.is_in(world) and spares_all(world, goals) { result }
  }

  goals.all(goal => goal.supports.any(support => not support.overlaps(given_up)))
}

// Whether each suspect that's given up is the only one that some conflict loses.
fn all_are_needed(conflicts: [FactSet], given_up: FactSet) -> Bool {
  claim result == needs_all(conflicts, given_up.world())
  claim every world: World {
    if given_up.is_in(world) and needs_all(conflicts, world) { result }
  }

  var needed = Set<Suspect>()
  for at, conflict in conflicts {
    invariant every suspect in given_up.members {
      needed.has(suspect)
        == any earlier in conflicts[..at] { is_only_loss(suspect, earlier, given_up.world()) }
    }

    if only_loss(conflict, given_up) is some(suspect) { needed.add(suspect) }
  }

  given_up.members.all(suspect => needed.has(suspect))
}

fn only_loss(conflict: FactSet, given_up: FactSet) -> Suspect? {
  claim every suspect in given_up.members {
    (result == suspect) == is_only_loss(suspect, conflict, given_up.world())
  }

  lost = try conflict.members.first_where(suspect => given_up.has(suspect))
  if conflict.members.any(other => other != lost and given_up.has(other)) { none } else { lost }
}

// Returns a set that no way of resolving these conflicts beats. The nearer it is to the best way,
// the fewer branches are tried, and for a chain or a row of linked groups it is the best.
fn best_picks(open: [FactSet], costs: [Cost], edit work: Work) -> FactSet {
  proved require all_fit(open, costs.size)
  claim work.continues(old work)
  claim if succeeds {
    every suspect in result.members { is_in_any(suspect, open) }
  }

  claim if succeeds {
    every world: World {
      if hits_all(world, open) { not score(costs, world).beats(score(costs, result.world())) }
    }
  }

  separate = Priced.of(cheapest_picks(open, costs), costs)
  if resolves(separate.set, open) { return separate.set }

  linked = Priced.of(best_in_forest(forest_of(open, edit work), costs), costs)
  if separate.goes_before(linked) { linked.set } else { separate.set }
}

fn resolves(given_up: FactSet, conflicts: [FactSet]) -> Bool {
  claim result == hits_all(given_up.world(), conflicts)

  conflicts.all(conflict => conflict.overlaps(given_up))
}

// Takes some conflicts that share no suspects, and returns the best member of each. Those conflicts
// each have to lose a different suspect, so no diagnosis can do better, even in a tie.
fn cheapest_picks(open: [FactSet], costs: [Cost]) -> FactSet {
  proved require all_fit(open, costs.size)
  claim every suspect in result.members { is_in_any(suspect, open) }
  claim every world: World {
    if hits_all(world, open) { not score(costs, world).beats(score(costs, result.world())) }
  }

  // Small conflicts go first, since more of those can be taken.
  by_size = open.sorted_by(conflict => conflict.size())
  var picks = List<Suspect>(), taken = Set<Suspect>()
  spec var side = World { facts: [] }

  for conflict in by_size {
    invariant every suspect: Suspect { side.has(suspect) == taken.has(suspect) }
    invariant every suspect in picks { side.has(suspect) and is_in_any(suspect, open) }
    invariant every world: World {
      if hits_all(world, open) { is_bound(costs, picks, side, world) }
    }

    if conflict.members.any(suspect => taken.has(suspect)) { continue }
    pick = cheapest(conflict, costs)
    spec wider = World { facts: side.facts + conflict.world().facts }
    prove every world: World {
      if hits_all(world, open) { is_bound(costs, picks + [pick], wider, world) }
    } by {
      one_more_pick(costs, picks, side, conflict, pick, world)
    }

    spec side = wider
    taken.extend(conflict.members)
    picks.push(pick)
  }

  set = FactSet.of(picks)
  proof part_is_no_worse(costs, set.world(), World { facts: picks })
  prove every world: World {
    if hits_all(world, open) { not score(costs, world).beats(score(costs, set.world())) }
  } by {
    part_is_no_worse(costs, inside(world, side), world)
  }

  set
}

fn cheapest(conflict: FactSet, costs: [Cost]) -> Suspect {
  proved require fits(conflict, costs.size)
  claim is_best_of(result, conflict, costs)

  conflict.members.min_by(suspect => costs[suspect]) else panic("an open conflict is empty")
}

// The choice of the next suspect can't change the answer, but it decides how soon a bound that's
// too hopeful is found out. So a pick goes first if it's one of several that would together lose a
// goal.
fn harmful_pick(goals: [Goal], given_up: FactSet, picks: FactSet) -> Suspect? {
  claim if result is some(suspect) { picks.members.has(suspect) }

  for goal in goals {
    if goal.supports.all(support => support.overlaps(given_up) or support.overlaps(picks)) {
      intact = try goal.supports.first_where(support => not support.overlaps(given_up))
      return intact.members.first_where(suspect => picks.has(suspect))
    }
  }

  none
}

// So does a pick that would help to make it needless to have given up another suspect.
fn wasteful_pick(conflicts: [FactSet], given_up: FactSet, picks: FactSet) -> Suspect? {
  claim if result is some(suspect) { picks.members.has(suspect) }

  var needed = Set<Suspect>()
  for conflict in conflicts {
    if not conflict.overlaps(picks) and only_loss(conflict, given_up) is some(suspect) {
      needed.add(suspect)
    }
  }

  excuse = try conflicts.first_where(conflict => {
    only_loss(conflict, given_up) is some(suspect) and not needed.has(suspect)
  })

  excuse.members.first_where(suspect => picks.has(suspect))
}

// Returns the suspect that's in the most conflicts, or the best of those that tie. Until it's
// decided, only one of those conflicts counts toward the bound.
fn commonest(open: [FactSet], costs: [Cost]) -> Suspect? {
  claim if result is some(suspect) {
    is_in_any(suspect, open)
  } else {
    every conflict in open { conflict.members.is_empty() }
  }

  suspects = open.flat_map(conflict => conflict.members)
  var counts = Map<Suspect, Int>()
  for suspect in suspects { counts.increment(suspect) }
  suspects.min_by(suspect => (-counts[suspect], costs[suspect], suspect))
}

// The rest is only for proofs.

spec fn is_between(world: World, given_up: FactSet, spared: FactSet) -> Bool {
  given_up.is_in(world) and not hits(world, spared)
}

spec fn Branch.has(self, world: World) -> Bool { is_between(world, @given_up, @spared) }

spec fn is_best(
  best: Priced,
  problem: Problem,
  costs: [Cost],
  given_up: FactSet,
  spared: FactSet,
) -> Bool {
  best.is_right(costs)
    and problem.is_diagnosis(best.set.world())
    and is_between(best.set.world(), given_up, spared)
    and every world: World {
      if problem.is_diagnosis(world) and is_between(world, given_up, spared) {
        not score(costs, world).beats(best.score(costs))
      }
    }
}

spec fn Branch.is_sound(self, problem: Problem, costs: [Cost]) -> Bool {
  @bound.is_right(costs)
    and not hits(@given_up.world(), @spared)
    and (every world: World {
      if problem.is_diagnosis(world) and @has(world) {
        not score(costs, world).beats(@bound.score(costs))
      }
    })
    and (if @is_exact {
      problem.is_diagnosis(@bound.set.world()) and @has(@bound.set.world())
    })
    and if @next is some(suspect) {
      not @given_up.members.has(suspect) and not @spared.members.has(suspect)
    } else {
      @bound.set == @given_up and problem.is_diagnosis(@given_up.world())
    }
}

spec fn is_sound(queue: Heap<Branch>, problem: Problem, costs: [Cost]) -> Bool {
  is_heap(queue.items(), goes_before)
    and every branch in queue.items() { branch.is_sound(problem, costs) }
}

spec fn awaits(queue: Heap<Branch>, world: World) -> Bool {
  any branch in queue.items() { branch.has(world) }
}

proof fn branch_divides(branch: Branch, suspect: Suspect, given_up: FactSet, spared: FactSet) {
  require is_union(given_up.world(), branch.given_up.world(), World { facts: [suspect] })
  require is_union(spared.world(), branch.spared.world(), World { facts: [suspect] })
  claim every world: World {
    branch.has(world)
      == (is_between(world, given_up, branch.spared) or is_between(world, branch.given_up, spared))
  }
}

proof fn order_is_valid(branches: [Branch], costs: [Cost]) {
  require every branch in branches { branch.bound.is_right(costs) }
  claim is_strict_weak_order(branches, goes_before)
}

proof fn no_diagnosis_contains_another(problem: Problem, part: World, whole: World) {
  require problem.is_diagnosis(part), problem.is_diagnosis(whole), is_within(part, whole)
  claim is_within(whole, part)
}

spec fn is_best_of(best: Suspect, conflict: FactSet, costs: [Cost]) -> Bool {
  fits(conflict, costs.size) and conflict.members.has(best) and every other in conflict.members {
    costs[best] < costs[other] or (costs[best] == costs[other] and best <= other)
  }
}

// The part of a world that's on this side doesn't beat the picks.
spec fn is_bound(costs: [Cost], picks: [Int], side: World, world: World) -> Bool {
  not score(costs, inside(world, side)).beats(score(costs, World { facts: picks }))
}

proof fn one_more_pick(
  costs: [Cost],
  picks: [Suspect],
  side: World,
  conflict: FactSet,
  pick: Suspect,
  world: World,
) {
  require is_bound(costs, picks, side, world),
    hits(world, conflict),
    is_best_of(pick, conflict, costs)
  require not hits(side, conflict), every suspect in picks { side.has(suspect) }

  spec wider = World { facts: side.facts + conflict.world().facts }
  claim is_bound(costs, picks + [pick], wider, world)

  lost = inside(world, conflict.world())
  if conflict.members.first_where(suspect => world.has(suspect)) is some(other) {
    best_member_is_no_worse(costs, pick, other, lost)
  }

  scores_add_up(costs, inside(world, wider), inside(world, side), lost)
  scores_add_up(
    costs,
    World { facts: picks + [pick] },
    World { facts: picks },
    World { facts: [pick] },
  )
}

proof fn picks_make_a_bound(
  costs: [Cost],
  open: [FactSet],
  given_up: FactSet,
  picks: FactSet,
  both: FactSet,
) {
  require is_union(both.world(), given_up.world(), picks.world())
  require every conflict in open { not hits(given_up.world(), conflict) }
  require every suspect in picks.members { is_in_any(suspect, open) }
  require every world: World {
    if hits_all(world, open) { not score(costs, world).beats(score(costs, picks.world())) }
  }

  claim every world: World {
    if hits_all(world, open) and given_up.is_in(world) {
      not score(costs, world).beats(score(costs, both.world()))
    }
  } by {
    rest = outside(world, given_up.world())
    scores_add_up(costs, world, given_up.world(), rest)
    scores_add_up(costs, both.world(), given_up.world(), picks.world())
  }
}
