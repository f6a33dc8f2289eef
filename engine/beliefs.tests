import ./samples { alternatives, steps_of }

// Three conflicts of one member are read, lead to one label and are indexed. Each of its 50 sets
// then opens two files, and three of those have a conflict to compare it with.
const steps_to_remove = 3 * (1 + 1 + 2) + 50 * 2 + 3

test "accepting pays for the new conflicts, for what they remove, and for the new sets" {
  var beliefs = Beliefs.new()
  beliefs.accept(Map.of_pairs([(FactId(1), alternatives(100, 50))]))

  (conflicts, sets) = (alternatives(100, 3), alternatives(200, 7))
  to_file = steps_of((edit work) => beliefs.conflicts.pay_to_add(conflicts, edit work))
  (to_sift, to_merge) = (7 * 3, 7 * (2 * 50 + 2))

  found: Findings = Map.of_pairs([(contradiction, conflicts), (FactId(1), sets)])
  expect steps_of((edit work) => beliefs.pay_to_accept(found, edit work))
    == to_file + steps_to_remove + to_sift + to_merge
}

test "ruling out pays for the new conflicts, and for what they remove" {
  var beliefs = Beliefs.new()
  beliefs.accept(Map.of_pairs([(FactId(1), alternatives(100, 50))]))

  conflicts = alternatives(100, 3)
  to_file = steps_of((edit work) => beliefs.conflicts.pay_to_add(conflicts, edit work))
  expect steps_of((edit work) => beliefs.rule_out(conflicts, edit work))
    == to_file + steps_to_remove
  expect beliefs.labels.get(1).size() == 47
}
