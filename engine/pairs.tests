import ./samples { alternatives, run_of, steps_of }

fn rules_for(pairs: [(FactId, FactId)]) -> Rules {
  var rules = Rules.new()
  for (low, high) in pairs { rules.add(Pair { low, high }.rule()) }
  rules
}

test "a pair is missing unless it was given as a contradiction of just those two" {
  var rules = rules_for([(1, 3), (3, 4)]), budget = Work.new(1000)
  rules.add(Rule { antecedents: run_of(1, 3), conclusion: contradiction })
  rules.add(Rule { antecedents: run_of(1, 2), conclusion: 3 })
  expect missing_pairs(rules, run_of(1, 3), edit budget)
    == [Pair { low: 1, high: 2 }, Pair { low: 2, high: 3 }]
  expect has_every_pair(rules, run_of(3, 2)) and not has_every_pair(rules, run_of(2, 3))
}

test "each pair pays to be looked up, and a missing one to be stored" {
  rules = rules_for([(1, 2), (2, 5)])
  expect steps_of((edit work) => { _ = missing_pairs(rules, run_of(1, 5), edit work) })
    == 10 + 8 * 3
}

test "each way to support a pair pays to be joined, to look for a conflict, and to be picked out" {
  var beliefs = Beliefs.new()
  beliefs.accept(Map.of_pairs([(FactId(1), alternatives(10, 1)), (FactId(2), alternatives(20, 5))]))
  (to_join, to_search, to_file, to_compare) = (3, 3, 1 + 2 * 2, 0 + 1 + 2 + 4 + 4)
  pairs = [Pair { low: 1, high: 2 }]
  expect steps_of((edit work) => { _ = new_conflicts(beliefs, pairs, edit work) })
    == 5 * (to_join + to_search + to_file) + to_compare
}
