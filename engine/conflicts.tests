import ./samples { alternatives, label_with, steps_of }

// Seventy conflicts have 100, and thirty have 200. All are filed under their other members,
// apart from one under 200.
fn filed() -> Conflicts {
  var conflicts = Conflicts.new()
  conflicts.add(alternatives(1, 70, common: [100]))
  conflicts.add(alternatives(1, 30, common: [200]))
  conflicts
}

fn steps_to_search(conflicts: Conflicts, facts: [FactId]) -> Int {
  steps_of((edit work) => conflicts.pay_to_search(FactSet.of(facts), edit work))
}

test "a search pays for each file that it opens, and for each conflict there" {
  expect steps_to_search(filed(), [300]) == 2
  expect steps_to_search(filed(), [100, 200, 300]) == 4 + 1
  expect steps_to_search(filed(), [5, 6, 50]) == 4 + 2 + 2 + 1

  var hopeless = Conflicts.new()
  hopeless.add(label_with(FactSet.empty()))
  expect steps_to_search(hopeless, []) == 1 + 1
}

test "a new conflict pays to look for larger ones, and to be filed" {
  found = alternatives(61, 5, common: [200])
  (to_look, to_file) = (2 + 1, 1 + 2 * 2)
  expect steps_of((edit work) => filed().pay_to_add(found, edit work)) == 5 * (to_look + to_file)
}

test "it also pays to search each file that has a larger one" {
  found = label_with(FactSet.of([100]))
  (to_look, to_index, to_search, to_file) = (1 + 70, 2, 29 * 2 + 41, 1 + 2)
  expect steps_of((edit work) => filed().pay_to_add(found, edit work))
    == to_look + to_index + to_search + to_file
}
