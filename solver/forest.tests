import ../engine/samples { sets_of, steps_of }

fn forest(lists: [List<Suspect>]) -> List<(Suspect?, List<Suspect>)> {
  var budget = Work.new(1000)
  forest_of(sets_of(lists), edit budget).map(clique => (clique.parent, clique.children))
}

test "a group is one clique, and so is a link" {
  expect forest([[0, 1], [0, 2], [1, 2], [2, 3], [3, 4], [3, 5], [4, 5], [8, 9]])
    == [(none, [0]), (0, [1, 2]), (2, [3]), (3, [4, 5]), (none, [8]), (8, [9])]
}

test "wider conflicts are left out, and so is a pair that closes a ring" {
  expect forest([[0, 1], [1, 2], [2, 3], [0, 3], [3, 4, 5]])
    == [(none, [0]), (0, [1]), (0, [3]), (3, [2])]
}

test "a forest pays for each suspect, and for both ends of each pair" {
  conflicts = sets_of([[0, 1], [0, 2], [1, 2], [2, 3], [4, 5, 6]])
  expect steps_of((edit work) => { _ = forest_of(conflicts, edit work) }) == 4 + 2 * 4
}
