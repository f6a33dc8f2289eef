// Finds a problem's diagnoses in order, by a best-first search. Each branch divides in two, by
// whether one more suspect is given up or spared, so no diagnosis can be reached twice.

import ../engine/fact_set { FactSet, World }
import ../engine/work { Work }
import ./bounds { best_picks, picks_make_a_bound }
import ./next_suspect { commonest, harmful_pick, wasteful_pick }
import ./priced {
  Cost, Priced, Suspect, ends_by, fits, is_ranking, is_union, is_within, lists, score,
}
import ./problem {
  Problem, all_are_needed, all_fit, all_survive, hits, hits_all, is_in_any, resolves,
}

// The diagnoses that have all of `given_up` and none of `spared`.
type Branch {
  given_up: FactSet,
  spared: FactSet,
  bound: Priced,   // None of those diagnoses goes before this.
  is_exact: Bool,  // The bound is itself one of them, and so it's the best.
  next: Suspect?,  // The suspect to decide next. If there's none, `bound` is the one diagnosis.
}

fn goes_before(a: Branch, b: Branch) -> Bool { a.bound.goes_before(b.bound) }

// Returns the first `most` diagnoses.
pub fn search(problem: Problem, costs: [Cost], most: Int, edit work: Work) -> List<Priced> {
  proved require most >= 0, all_fit(problem.conflicts, costs.size)
  claim work.continues(old work)
  claim if succeeds { problem.is_answered_by(result, costs, most) }

  var found = List<Priced>(), queue = Heap<Branch>()
  propose(edit queue, problem, costs, FactSet.empty(), FactSet.empty(), none, edit work)
  while found.size < most {
    decreases (work.left(), most - found.size)
    invariant is_sound(queue, problem, costs) and is_ranking(found, costs, most)
    invariant every world: World {
      if problem.is_diagnosis(world) and awaits(queue, world) {
        ends_by(found, costs, score(costs, world))
      }
    }

    invariant every world: World {
      if problem.is_diagnosis(world) { lists(found, world) or awaits(queue, world) }
    }

    spec earlier = queue
    proof order_is_valid(queue.items(), costs)
    branch = queue.pop(goes_before) else break
    prove branch.is_sound(problem, costs) and is_sound(queue, problem, costs)
    prove every world: World {
      awaits(earlier, world) == (branch.has(world) or awaits(queue, world))
    }

    prove every world: World {
      if problem.is_diagnosis(world) and awaits(earlier, world) {
        not score(costs, world).beats(branch.bound.score(costs))
      }
    }

    // A branch is only divided to find the diagnoses that come after its best.
    if branch.is_exact and found.size + 1 == most {
      found.push(branch.bound)
      return found
    }

    if branch.next is some(suspect) {
      decided = FactSet.of([suspect])
      given_up = branch.given_up.union(decided)
      spared = branch.spared.union(decided)
      proof branch_divides(branch, suspect, given_up, spared)
      propose(
        edit queue,
        problem,
        costs,
        given_up,
        branch.spared,
        branch.best_if(suspect, is_given_up: true),
        edit work,
      )
      propose(
        edit queue,
        problem,
        costs,
        branch.given_up,
        spared,
        branch.best_if(suspect, is_given_up: false),
        edit work,
      )

      // Splitting a branch loses none of its diagnoses.
      prove every world: World {
        if problem.is_diagnosis(world) { awaits(queue, world) == awaits(earlier, world) }
      }
    } else {
      prove every world: World {
        if problem.is_diagnosis(world) and branch.has(world) {
          is_within(world, branch.given_up.world())
        }
      } by {
        no_diagnosis_contains_another(problem, branch.given_up.world(), world)
      }

      found.push(branch.bound)
    }
  }

  found
}

// Returns the branch's best diagnosis, if that's known and it decides this way about a suspect.
fn Branch.best_if(self, suspect: Suspect, is_given_up: Bool) -> Priced? {
  if @is_exact and @bound.set.has(suspect) == is_given_up { @bound } else { none }
}

// Queues a branch, unless it's plain that it has no diagnoses. Its best may be known already.
fn propose(
  edit queue: Heap<Branch>,
  problem: Problem,
  costs: [Cost],
  chosen: FactSet,
  spared: FactSet,
  best: Priced?,
  edit work: Work,
) {
  proved require if best is some(known) { is_best(known, problem, costs, chosen, spared) }
  proved require all_fit(problem.conflicts, costs.size), is_sound(queue, problem, costs)
  proved require not hits(chosen.world(), spared)
  claim work.continues(old work)
  claim if succeeds {
    work.used > old work.used and is_sound(queue, problem, costs)
  }

  claim if succeeds {
    every world: World {
      if problem.is_diagnosis(world) {
        awaits(queue, world) == (awaits(old queue, world) or is_between(world, chosen, spared))
      }
    }
  }

  work.spend(problem.cost_to_read())
  if branch_of(problem, costs, chosen, spared, best, edit work) is some(branch) {
    proof order_is_valid(queue.items() + [branch], costs)
    queue.push(branch, goes_before)
  }
}

fn branch_of(
  problem: Problem,
  costs: [Cost],
  chosen: FactSet,
  spared: FactSet,
  best: Priced?,
  edit work: Work,
) -> Branch? {
  proved require if best is some(known) { is_best(known, problem, costs, chosen, spared) }
  proved require all_fit(problem.conflicts, costs.size), not hits(chosen.world(), spared)
  claim work.continues(old work)
  claim if succeeds and result is some(branch) { branch.is_sound(problem, costs) }
  claim if succeeds {
    every world: World {
      if problem.is_diagnosis(world) {
        is_between(world, chosen, spared) == (result is some(branch) and branch.has(world))
      }
    }
  }

  given_up = chosen.union(only_choices(open_conflicts(problem.conflicts, chosen, spared)))
  prove not hits(given_up.world(), spared)

  if best is some(bound) {
    next = commonest(open_conflicts(problem.conflicts, given_up, spared), costs)

    // If no conflict is left, the best can't need any more suspects.
    prove if next is none { bound.set == given_up } by {
      prove hits_all(given_up.world(), problem.conflicts)
      prove bound.set.is_in(given_up.world())
    }

    return Branch { given_up, spared, bound, is_exact: true, next }
  }

  if not all_survive(problem.goals, given_up) { return none }
  if not all_are_needed(problem.conflicts, given_up) { return none }

  open = open_conflicts(problem.conflicts, given_up, spared)
  if open.any(conflict => conflict.size() == 0) { return none }

  picks = best_picks(open, costs, edit work)
  hopeful = given_up.union(picks)
  proof picks_make_a_bound(costs, open, given_up, picks, hopeful)
  prove fits(given_up, costs.size)
  prove every suspect in picks.members {
    not given_up.members.has(suspect) and not spared.members.has(suspect)
  }

  prove is_between(hopeful.world(), given_up, spared)
  is_enough = resolves(picks, open) and all_survive(problem.goals, hopeful)
  is_exact = is_enough and all_are_needed(problem.conflicts, hopeful)
  prove if is_enough { hits_all(hopeful.world(), open) }
  doubtful = if is_enough and not is_exact {
    wasteful_pick(problem.conflicts, given_up, picks)
  } else {
    harmful_pick(problem.goals, given_up, picks)
  }

  next = doubtful else commonest(open, costs)
  prove if next is none {
    hopeful == given_up and problem.is_diagnosis(given_up.world())
  }

  Branch { given_up, spared, bound: Priced.of(hopeful, costs), is_exact, next }
}

// Returns the conflicts that haven't lost a member, each with just those that it still could lose.
fn open_conflicts(conflicts: [FactSet], given_up: FactSet, spared: FactSet) -> List<FactSet> {
  claim every set in result {
    every suspect in set.members {
      is_in_any(suspect, conflicts)
        and not given_up.members.has(suspect)
        and not spared.members.has(suspect)
    }
  }

  claim every world: World {
    if is_between(world, given_up, spared) { hits_all(world, result) == hits_all(world, conflicts) }
  }

  var open = List<FactSet>()
  for conflict in conflicts {
    if conflict.overlaps(given_up) { continue }
    rest = conflict.without(spared)
    prove every world: World {
      if not hits(world, spared) { hits(world, rest) == hits(world, conflict) }
    }

    open.push(rest)
  }

  open
}

// Returns the suspects that are all that's left of some conflict.
fn only_choices(open: [FactSet]) -> FactSet {
  claim every suspect in result.members { is_in_any(suspect, open) }
  claim every world: World {
    if hits_all(world, open) { result.is_in(world) }
  }

  FactSet.of(open.filter_map(conflict => if conflict.members is [only] { only } else { none }))
}

// The rest is only for proofs.

spec fn is_between(world: World, given_up: FactSet, spared: FactSet) -> Bool {
  given_up.is_in(world) and not hits(world, spared)
}

spec fn Branch.has(self, world: World) -> Bool { is_between(world, @given_up, @spared) }

spec fn is_best(
  best: Priced,
  problem: Problem,
  costs: [Cost],
  given_up: FactSet,
  spared: FactSet,
) -> Bool {
  best.is_right(costs)
    and problem.is_diagnosis(best.set.world())
    and is_between(best.set.world(), given_up, spared)
    and every world: World {
      if problem.is_diagnosis(world) and is_between(world, given_up, spared) {
        not score(costs, world).beats(best.score(costs))
      }
    }
}

spec fn Branch.is_sound(self, problem: Problem, costs: [Cost]) -> Bool {
  @bound.is_right(costs)
    and not hits(@given_up.world(), @spared)
    and (every world: World {
      if problem.is_diagnosis(world) and @has(world) {
        not score(costs, world).beats(@bound.score(costs))
      }
    })
    and (if @is_exact {
      problem.is_diagnosis(@bound.set.world()) and @has(@bound.set.world())
    })
    and if @next is some(suspect) {
      not @given_up.members.has(suspect) and not @spared.members.has(suspect)
    } else {
      @bound.set == @given_up and problem.is_diagnosis(@given_up.world())
    }
}

spec fn is_sound(queue: Heap<Branch>, problem: Problem, costs: [Cost]) -> Bool {
  is_heap(queue.items(), goes_before)
    and every branch in queue.items() { branch.is_sound(problem, costs) }
}

spec fn awaits(queue: Heap<Branch>, world: World) -> Bool {
  any branch in queue.items() { branch.has(world) }
}

proof fn branch_divides(branch: Branch, suspect: Suspect, given_up: FactSet, spared: FactSet) {
  require is_union(given_up.world(), branch.given_up.world(), World { facts: [suspect] })
  require is_union(spared.world(), branch.spared.world(), World { facts: [suspect] })
  claim every world: World {
    branch.has(world)
      == (is_between(world, given_up, branch.spared) or is_between(world, branch.given_up, spared))
  }
}

proof fn order_is_valid(branches: [Branch], costs: [Cost]) {
  require every branch in branches { branch.bound.is_right(costs) }
  claim is_strict_weak_order(branches, goes_before)
}

proof fn no_diagnosis_contains_another(problem: Problem, part: World, whole: World) {
  require problem.is_diagnosis(part), problem.is_diagnosis(whole), is_within(part, whole)
  claim is_within(whole, part)
}
