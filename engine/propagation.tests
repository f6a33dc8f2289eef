import ./samples { alternatives, label_with, run_of, steps_of }
import ./work { WorkLimitExceeded }

fn believing(labels: [(FactId, Label)]) -> Beliefs {
  var beliefs = Beliefs.new()
  beliefs.accept(Map.of_pairs(copy labels))
  beliefs
}

// With no conflicts to compare it with, a set of one member just opens two empty files.
const steps_to_search = 2

test "each union pays for itself and for the members that it copies" {
  (left, right) = (alternatives(100, 30), alternatives(200, 20, common: [1, 2]))
  expect steps_of((edit work) => { _ = unions(left, right, edit work) }) == 30 * 20 * (1 + 1 + 3)
}

test "too many unions are refused as they're built" {
  var budget = Work.new(1000)
  expect unions(alternatives(100, 30), alternatives(200, 30), edit budget) fails WorkLimitExceeded {
    limit: 1000,
  }
}

test "testing a set pays to compare it with the old and new conflicts, and the old and new sets" {
  beliefs =
    believing([(contradiction, alternatives(10, 3, common: [500])), (1, alternatives(100, 20))])
  var propagation = Propagation.new()
  propagation.found[contradiction] = alternatives(200, 40)
  propagation.found[1] = alternatives(300, 80)

  expect steps_of((edit work) => {
    expect not propagation.is_redundant(beliefs, 1, run_of(10, 3), edit work)
  }) == (1 + 3) + 3 + 40 + 20 + 80
}

test "pruning partial results pays to compare every pair of them, each way" {
  sets = alternatives(100, 30).sets
  expect steps_of((edit work) => {
    _ = Propagation.new().worth_extending(Beliefs.new(), 1, sets, edit work)
  }) == 30 * (steps_to_search + 2) + 30 * 29
}

test "firing a rule pays to read its antecedents, as far as the nearest that isn't supported" {
  (rule, start) = (Rule { antecedents: run_of(1, 40), conclusion: 100 }, run_of(200, 1))
  (given, unsupported, steps) = each((none, 40, 40), (some(30), 34, 5), (some(30), 1, 30))
  var propagation = Propagation.new()
  for fact in rule.antecedents.members {
    if fact != unsupported { propagation.found[fact] = label_with(start) }
  }

  expect steps_of((edit work) => {
    propagation.fire(Beliefs.new(), rule, given.map(fact => FactId(fact)), start, edit work)
  }) == steps
}

test "joining antecedents that have one set pays for each of them, and for each member" {
  beliefs = believing([(1, label_with(run_of(100, 20)))])
  var propagation = Propagation.new()
  propagation.found[2] = label_with(run_of(110, 30))
  expect steps_of((edit work) => {
    expect propagation.joined(beliefs, 3, run_of(60, 50), [1, 2], edit work) == run_of(60, 80)
  }) == 50 + (1 + 20) + (1 + 30)
}

test "a large set isn't joined to one that would add nothing to the conclusion" {
  (rule, start) = (Rule { antecedents: FactSet.of([1, 2]), conclusion: 3 }, run_of(50, 1))
  beliefs = believing([(2, label_with(run_of(100, 1000))), (3, label_with(start))])
  var propagation = Propagation.new()
  propagation.found[1] = label_with(start)

  (to_read, to_copy, to_compare) = (2, 1 + 1, 1)
  expect steps_of((edit work) => propagation.fire(beliefs, rule, 1, start, edit work))
    == to_read + to_copy + steps_to_search + to_compare
}

test "firing a rule pays to copy the set that it starts from" {
  (rule, start) = (Rule { antecedents: FactSet.of([1]), conclusion: 2 }, run_of(100, 40))
  var propagation = Propagation.new()
  propagation.found[1] = label_with(start)
  expect steps_of((edit work) => propagation.fire(Beliefs.new(), rule, 1, start, edit work))
    == 1 + 40
}

test "each set that's found pays to be tested, and then to be added to the earlier ones" {
  var propagation = Propagation.new()
  for set in alternatives(100, 30).sets { propagation.propose(1, set) }

  (to_test, to_add) = (30 * steps_to_search + 30 * 29 / 2, 30 * 2 + 30 * 29)
  expect steps_of((edit work) => {
    _ = propagation.finish(Beliefs.new(), Rules.new(), edit work)
  }) == to_test + to_add
}
