import ./samples { alternatives, steps_of }

// Seventy conflicts are filed under 100, and thirty under 200.
fn filed() -> Conflicts {
  var conflicts = Conflicts.new()
  conflicts.add(alternatives(1, 70, common: [100]))
  conflicts.add(alternatives(1, 30, common: [200]))
  conflicts
}

fn steps_to_search(conflicts: Conflicts, facts: [FactId]) -> Int {
  steps_of((edit work) => conflicts.pay_to_search(FactSet.of(facts), edit work))
}

test "a search pays for each file that it opens, and for each conflict there" {
  expect steps_to_search(filed(), [300]) == 2
  expect steps_to_search(filed(), [100, 200, 300]) == 4 + 70 + 30

  var hopeless = Conflicts.new()
  hopeless.add(Label.of(FactSet.empty()))
  expect steps_to_search(hopeless, []) == 1 + 1
}

test "a new conflict pays to look for larger ones, to be filed, and to meet the other new ones" {
  // The file that has their first members is searched once, and then they're filed under 200.
  found = alternatives(61, 5, common: [200])
  (to_look, to_file, to_meet) = (2 + 1 + 3 + 1, 2 * 30 + 3, 2 * 5 + 3)
  expect steps_of((edit work) => filed().pay_to_add(found, edit work))
    == 70 * 3 + 5 * (to_look + to_file + to_meet)
}

test "of many new conflicts, each pays to meet only those in its own file" {
  var found = alternatives(81, 5, common: [300])
  found.merge(alternatives(81, 4, common: [200]))
  (to_look, to_file, to_meet) = (9 * 2, 5 * 3 + 4 * (2 * 30 + 3), 2 * (10 + 6))
  expect steps_of((edit work) => filed().pay_to_add_many(found, edit work))
    == to_look + to_file + to_meet
}
