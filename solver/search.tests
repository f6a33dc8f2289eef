import ../engine/fact_set { FactSet }
import ../engine/samples { sets_of }
import ./priced { Suspect }
import ./problem { Goal }

fn first(most: Int, problem: Problem, costs: [Cost], limit: Int = 1000) -> List<List<Suspect>> {
  var budget = Work.new(limit)
  search(problem, costs, most, edit budget).map(found => found.set.members)
}

test "diagnoses come by cost, then size, then members" {
  problem = Problem { conflicts: sets_of([[0, 1, 4], [2, 3, 4]]), goals: [] }
  expect first(9, problem, [1, 1, 1, 0, 2]) == [[0, 3], [1, 3], [4], [0, 2], [1, 2]]
  expect first(2, problem, [1, 1, 1, 0, 2]) == [[0, 3], [1, 3]]
}

test "a suspect that costs nothing isn't given up needlessly" {
  problem = Problem { conflicts: sets_of([[0, 1], [1, 2], [2, 3]]), goals: [] }
  expect first(9, problem, [0, 0, 0, 0]) == [[0, 2], [1, 2], [1, 3]]
}

test "one support of each goal is left whole" {
  goal = Goal { supports: sets_of([[0], [2]]) }
  problem = Problem { conflicts: sets_of([[0, 1], [2, 3]]), goals: [goal] }
  expect first(9, problem, [1, 1, 1, 1]) == [[0, 3], [1, 2], [1, 3]]
}

test "a suspect that 40 conflicts share is decided before their other members" {
  problem = Problem { conflicts: List.filled_by(40, n => FactSet.of([n, 40 + n, 80])), goals: [] }
  costs = List.filled(80, Cost(1)) + [100]
  expect first(1, problem, costs, limit: 20_000) == [List.filled_by(40, n => Suspect(n))]
}

test "cheap suspects that a goal needs are ruled out before the others multiply" {
  problem = Problem {
    conflicts: List.filled_by(30, n => FactSet.of([n, 30 + n])) + sets_of([[60, 61]]),
    goals: [Goal { supports: sets_of([[60]]) }],
  }

  costs = List.filled(61, Cost(1)) + [5]
  expect first(1, problem, costs, limit: 20_000) == [List.filled_by(30, n => Suspect(n)) + [61]]
}

test "suspects that there's no choice about are given up all at once" {
  problem = Problem { conflicts: List.filled_by(500, n => FactSet.of([n, 500])), goals: [] }
  expect first(9, problem, List.filled(501, Cost(1)), limit: 6500)
    == [[500], List.filled_by(500, n => Suspect(n))]
}

// Every fourth suspect is free, but giving it up is no use while its neighbours have to go.
test "suspects that would be given up needlessly are ruled out before they multiply" {
  problem = Problem { conflicts: List.filled_by(100, n => FactSet.of([n, n + 1])), goals: [] }
  pattern: List<Cost> = [1000, 1, 0, 1]
  odd = List.filled_by(50, n => Suspect(2 * n + 1))
  expect first(2, problem, List.filled_by(101, n => pattern[n % 4]), limit: 200_000)
    == [odd, [1, 2, 4, 6] + odd[3..]]
}

test "the best diagnosis of a chain takes one reading, and one forest" {
  problem = Problem { conflicts: List.filled_by(1000, n => FactSet.of([n, n + 1])), goals: [] }
  expect first(1, problem, List.filled(1001, Cost(1)), limit: 2 * problem.cost_to_read())
    == [List.filled_by(500, n => Suspect(2 * n + 1))]
}
