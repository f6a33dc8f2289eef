// Finds a problem's diagnoses in order, by always dividing the branch that has the best bound.

import ../engine/fact_set { World }
import ../engine/work { Work }
import ./branch { Branch, is_in_branch }
import ./priced { Cost, Priced, ends_by, includes, is_ranking, is_within, score }
import ./problem { Problem, all_fit }

fn goes_before(a: Branch, b: Branch) -> Bool { a.bound.goes_before(b.bound) }

// Returns the first `most` diagnoses.
pub fn search(problem: Problem, costs: [Cost], most: Int, edit work: Work) -> List<Priced> {
  proved require most >= 0, all_fit(problem.conflicts, costs.size)
  claim work.continues(old work)
  claim if succeeds { problem.is_answered_by(result, costs, most) }

  var found = List<Priced>(), queue = Heap<Branch>()
  propose(edit queue, Branch.root(problem, costs, edit work), problem, costs)
  while found.size < most {
    decreases (work.left(), most - found.size)
    invariant is_sound(queue, problem, costs) and is_ranking(found, costs, most)
    invariant every world: World {
      if problem.is_diagnosis(world) and awaits(queue, world) {
        ends_by(found, costs, score(costs, world))
      }
    }

    invariant every world: World {
      if problem.is_diagnosis(world) { includes(found, world) or awaits(queue, world) }
    }

    spec earlier = queue
    proof order_is_valid(queue.items(), costs)
    branch = queue.pop(goes_before) else break
    prove branch.is_sound(problem, costs) and is_sound(queue, problem, costs)
    prove every world: World {
      awaits(earlier, world) == (branch.has(world) or awaits(queue, world))
    }

    prove every world: World {
      if problem.is_diagnosis(world) and awaits(earlier, world) {
        not score(costs, world).beats(branch.bound.score(costs))
      }
    }

    match branch.status {
      :solved => {
        prove every world: World {
          if problem.is_diagnosis(world) and branch.has(world) {
            is_within(world, branch.decided.given_up.world())
          }
        } by {
          no_diagnosis_contains_another(problem, branch.decided.given_up.world(), world)
        }

        found.push(branch.bound)
      }

      // Dividing this branch would only find the diagnoses that come after its best.
      :best_known(_) if found.size + 1 == most => {
        found.push(branch.bound)
        return found
      }
      :best_known(suspect) | :estimated(suspect) => {
        giving_up = branch.half(problem, costs, edit work, suspect, is_given_up: true)
        sparing = branch.half(problem, costs, edit work, suspect, is_given_up: false)
        propose(edit queue, giving_up, problem, costs)
        propose(edit queue, sparing, problem, costs)

        // Dividing a branch loses none of its diagnoses.
        prove every world: World {
          if problem.is_diagnosis(world) { awaits(queue, world) == awaits(earlier, world) }
        }
      }
    }
  }

  found
}

// Queues a branch, if there is one.
fn propose(edit queue: Heap<Branch>, take proposal: Branch?, problem: Problem, costs: [Cost]) {
  proved require is_sound(queue, problem, costs)
  proved require if proposal is some(branch) { branch.is_sound(problem, costs) }
  claim is_sound(queue, problem, costs)
  claim every world: World {
    awaits(queue, world) == (awaits(old queue, world) or is_in_branch(world, old proposal))
  }

  branch = take proposal else return
  proof order_is_valid(queue.items() + [branch], costs)
  queue.push(branch, goes_before)
}

// The rest is only for proofs.

spec fn is_sound(queue: Heap<Branch>, problem: Problem, costs: [Cost]) -> Bool {
  is_heap(queue.items(), goes_before)
    and every branch in queue.items() { branch.is_sound(problem, costs) }
}

spec fn awaits(queue: Heap<Branch>, world: World) -> Bool {
  any branch in queue.items() { branch.has(world) }
}

proof fn order_is_valid(branches: [Branch], costs: [Cost]) {
  require every branch in branches { branch.bound.is_right(costs) }
  claim is_strict_weak_order(branches, goes_before)
}

proof fn no_diagnosis_contains_another(problem: Problem, part: World, whole: World) {
  require problem.is_diagnosis(part), problem.is_diagnosis(whole), is_within(part, whole)
  claim is_within(whole, part)
}
