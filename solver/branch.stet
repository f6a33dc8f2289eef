// A branch of the search is the diagnoses that agree with some decisions. It divides in two by
// whether one more suspect is given up or spared, so no diagnosis can be reached twice.

import ../engine/fact_set { FactSet, World }
import ../engine/work { Work }
import ./bounds { best_picks, picks_make_a_bound }
import ./next_suspect { commonest, harmful_pick, wasteful_pick }
import ./priced { Cost, Priced, Suspect, fits, is_union, score }
import ./problem {
  Problem, all_are_needed, all_fit, all_survive, hits, hits_all, is_in_any, resolves,
}

// A branch's diagnoses have all of `given_up` and none of `spared`.
pub data Decisions { given_up: FactSet, spared: FactSet }

// What's known of a branch's bound. If there's more to decide, it has the suspect to decide next.
pub type Status =
  | solved               // The bound is the branch's only diagnosis.
  | best_known(Suspect)  // The bound is its best diagnosis, and there may be others.
  | estimated(Suspect)   // The bound is too hopeful to be a diagnosis.

// None of a branch's diagnoses goes before its bound.
pub data Branch { decided: Decisions, bound: Priced, status: Status }

// Returns the branch that has every diagnosis, or none if it's plain that there aren't any.
pub fn Branch.root(problem: Problem, costs: [Cost], edit work: Work) -> Branch? {
  proved require all_fit(problem.conflicts, costs.size)
  claim work.continues(old work)
  claim if succeeds and result is some(branch) { branch.is_sound(problem, costs) }
  claim if succeeds {
    every world: World {
      if problem.is_diagnosis(world) { is_in_branch(world, result) }
    }
  }

  work.spend(problem.cost_to_read())
  undecided = Decisions { given_up: FactSet.empty(), spared: FactSet.empty() }
  Branch.of(undecided.with_forced(problem.conflicts), problem, costs, edit work)
}

// Returns the half of a branch that gives up a suspect, or the half that spares it. Returns none if
// it's plain that the half has no diagnoses.
pub fn Branch.half(
  self,
  problem: Problem,
  costs: [Cost],
  edit work: Work,
  suspect: Suspect,
  is_given_up: Bool,
) -> Branch? {
  proved require all_fit(problem.conflicts, costs.size), @is_sound(problem, costs)
  proved require @decided.leave_open(suspect)
  claim work.continues(old work)
  claim if succeeds { work.used > old work.used }
  claim if succeeds and result is some(half) { half.is_sound(problem, costs) }
  claim if succeeds {
    every world: World {
      if problem.is_diagnosis(world) {
        is_in_branch(world, result) == (@has(world) and world.has(suspect) == is_given_up)
      }
    }
  }

  work.spend(problem.cost_to_read())
  decided = @decided.with_one_more(suspect, is_given_up).with_forced(problem.conflicts)
  if @status is :best_known(_) and @bound.set.has(suspect) == is_given_up {
    Branch.with_best(decided, @bound, problem, costs)
  } else {
    Branch.of(decided, problem, costs, edit work)
  }
}

// Finds a bound for the diagnoses that agree with some decisions, unless it's plain that none does.
fn Branch.of(take decided: Decisions, problem: Problem, costs: [Cost], edit work: Work) -> Branch? {
  proved require all_fit(problem.conflicts, costs.size), decided.are_consistent()
  claim work.continues(old work)
  claim if succeeds and result is some(branch) { branch.is_sound(problem, costs) }
  claim if succeeds {
    every world: World {
      if problem.is_diagnosis(world) { is_in_branch(world, result) == (old decided).allow(world) }
    }
  }

  open = try decided.left_to_resolve(problem)
  picks = best_picks(open, costs, edit work)
  hopeful = decided.given_up.union(picks)
  proof picks_make_a_bound(costs, open, decided.given_up, picks, hopeful)
  prove fits(decided.given_up, costs.size)
  prove every suspect in picks.members { decided.leave_open(suspect) }
  prove decided.allow(hopeful.world())
  status = decided.status_of(hopeful, picks, open, problem, costs)
  Branch { decided, bound: Priced.of(hopeful, costs), status }
}

// The half that has its parent's best diagnosis needs no new bound, and can't be hopeless.
fn Branch.with_best(
  take decided: Decisions,
  best: Priced,
  problem: Problem,
  costs: [Cost],
) -> Branch {
  proved require decided.are_consistent(), decided.are_bounded_by(best, problem, costs)
  proved require problem.is_diagnosis(best.set.world()), decided.allow(best.set.world())
  claim result.is_sound(problem, costs) and result.decided == old decided

  next = commonest(decided.open_conflicts(problem.conflicts), costs)

  // If no conflict is left, the best can't need any more suspects.
  prove if next is none { best.set == decided.given_up } by {
    prove best.set.is_in(decided.given_up.world())
  }

  Branch {
    decided,
    bound: best,
    status: if next is some(suspect) { :best_known(suspect) } else { :solved },
  }
}

fn Decisions.with_one_more(self, suspect: Suspect, is_given_up: Bool) -> Decisions {
  proved require @are_consistent(), @leave_open(suspect)
  claim result.are_consistent()
  claim every world: World {
    result.allow(world) == (@allow(world) and world.has(suspect) == is_given_up)
  }

  one = FactSet.of([suspect])
  if is_given_up {
    Decisions { given_up: @given_up.union(one), spared: @spared }
  } else {
    Decisions { given_up: @given_up, spared: @spared.union(one) }
  }
}

// Also gives up each suspect that's all that is left of some conflict.
fn Decisions.with_forced(take self, conflicts: [FactSet]) -> Decisions {
  proved require @are_consistent()
  claim result.are_consistent()
  claim every world: World {
    if hits_all(world, conflicts) { result.allow(world) == (old self).allow(world) }
  }

  given_up = @given_up.union(only_choices(@open_conflicts(conflicts)))
  Decisions { given_up, spared: take @spared }
}

// Returns the open conflicts, or none if it's plain that no diagnosis agrees with these decisions.
fn Decisions.left_to_resolve(self, problem: Problem) -> List<FactSet>? {
  if not all_survive(problem.goals, @given_up) { return none }
  if not all_are_needed(problem.conflicts, @given_up) { return none }

  open = @open_conflicts(problem.conflicts)
  if open.any(conflict => conflict.size() == 0) { none } else { open }
}

// Tests whether a bound is a diagnosis, and chooses the next suspect. If it isn't one, a pick
// that's to blame goes first. `hopeful` is the bound's set, which is the picks and all that's given
// up.
fn Decisions.status_of(
  self,
  hopeful: FactSet,
  picks: FactSet,
  open: [FactSet],
  problem: Problem,
  costs: [Cost],
) -> Status {
  proved require @leave_just(open, problem.conflicts), @allow(hopeful.world())
  proved require is_union(hopeful.world(), @given_up.world(), picks.world())
  proved require every suspect in picks.members { is_in_any(suspect, open) }
  proved require all_survive(problem.goals, @given_up), all_are_needed(problem.conflicts, @given_up)
  proved require every conflict in open { not conflict.members.is_empty() }
  claim @have_status(result, hopeful, problem)

  is_enough = resolves(picks, open) and all_survive(problem.goals, hopeful)
  is_diagnosis = is_enough and all_are_needed(problem.conflicts, hopeful)
  prove if is_enough { hits_all(hopeful.world(), open) }
  doubtful = if is_enough and not is_diagnosis {
    wasteful_pick(problem.conflicts, @given_up, picks)
  } else {
    harmful_pick(problem.goals, @given_up, picks)
  }

  next = doubtful else commonest(open, costs) else return :solved
  if is_diagnosis { :best_known(next) } else { :estimated(next) }
}

// Returns the conflicts that haven't lost a member, each with just those that it still could lose.
fn Decisions.open_conflicts(self, conflicts: [FactSet]) -> List<FactSet> {
  claim @leave_just(result, conflicts)

  var open = List<FactSet>()
  for conflict in conflicts {
    if conflict.overlaps(@given_up) { continue }
    rest = conflict.without(@spared)
    prove every world: World {
      if not hits(world, @spared) { hits(world, rest) == hits(world, conflict) }
    }

    open.push(rest)
  }

  open
}

// Returns the suspects that are all that's left of some conflict.
fn only_choices(open: [FactSet]) -> FactSet {
  claim every suspect in result.members { is_in_any(suspect, open) }
  claim every world: World {
    if hits_all(world, open) { result.is_in(world) }
  }

  FactSet.of(open.filter_map(conflict => if conflict.members is [only] { only } else { none }))
}

// The rest is only for proofs.

spec fn Decisions.allow(self, world: World) -> Bool {
  @given_up.is_in(world) and not hits(world, @spared)
}

spec fn Decisions.are_consistent(self) -> Bool { not hits(@given_up.world(), @spared) }

pub spec fn Decisions.leave_open(self, suspect: Suspect) -> Bool {
  not @given_up.members.has(suspect) and not @spared.members.has(suspect)
}

// The open sets have only undecided suspects, and resolving them is all that's left to do.
spec fn Decisions.leave_just(self, open: [FactSet], conflicts: [FactSet]) -> Bool {
  (every set in open {
    every suspect in set.members { is_in_any(suspect, conflicts) and @leave_open(suspect) }
  })
    and every world: World {
      if @allow(world) { hits_all(world, open) == hits_all(world, conflicts) }
    }
}

spec fn Decisions.are_bounded_by(self, bound: Priced, problem: Problem, costs: [Cost]) -> Bool {
  bound.is_right(costs) and every world: World {
    if problem.is_diagnosis(world) and @allow(world) {
      not score(costs, world).beats(bound.score(costs))
    }
  }
}

spec fn Decisions.have_status(self, status: Status, bound: FactSet, problem: Problem) -> Bool {
  match status {
    :solved => bound == @given_up and problem.is_diagnosis(@given_up.world())
    :best_known(next) =>
      @leave_open(next) and problem.is_diagnosis(bound.world()) and @allow(bound.world())
    :estimated(next) => @leave_open(next)
  }
}

pub spec fn Branch.has(self, world: World) -> Bool { @decided.allow(world) }

pub spec fn is_in_branch(world: World, branch: Branch?) -> Bool {
  branch is some(found) and found.has(world)
}

pub spec fn Branch.is_sound(self, problem: Problem, costs: [Cost]) -> Bool {
  @decided.are_consistent()
    and @decided.are_bounded_by(@bound, problem, costs)
    and @decided.have_status(@status, @bound.set, problem)
}
