fn Network.justify(edit self, antecedents: [FactId], conclusion: FactId) {
  var budget = Work.new(1000)
  @add_rule(Rule { antecedents: FactSet.of(antecedents), conclusion }, edit budget)
}

fn Network.assume_all(edit self, facts: [FactId]) {
  var budget = Work.new(1000)
  for fact in facts { @assume(fact, edit budget) }
}

fn Network.sets(self, fact: FactId) -> List<List<FactId>> {
  @beliefs.labels.get(fact).sets.map(set => set.members).sorted()
}

test "a new set reaches the end of a chain, and replaces the larger ones there" {
  var network = Network.new()
  network.assume_all([1, 2, 3])
  network.justify([1, 2], 4)
  network.justify([3, 4], 5)
  expect network.sets(5) == [[1, 2, 3]]

  network.justify([2], 4)
  expect network.sets(4) == [[2]] and network.sets(5) == [[2, 3]]
}

test "two antecedents that change in one update are combined" {
  var network = Network.new()
  network.justify([1], 2)
  network.justify([1], 3)
  network.justify([2, 3], 4)
  expect network.sets(4) == []

  network.assume_all([1])
  expect network.sets(4) == [[1]]
}

test "the pairs of a group leave only minimal conflicts, and apply to later sets too" {
  var network = Network.new(), budget = Work.new(1000)
  network.assume_all([1, 2])
  network.justify([1], 4)
  network.justify([1], 5)
  network.justify([2], 6)
  network.justify([3], 5)
  network.at_most_one(FactSet.of([4, 5, 6]), edit budget)
  expect network.beliefs.conflicts.list() == [FactSet.of([1])]
  expect network.sets(4) == [] and network.sets(6) == [[2]]

  network.assume_all([3])
  expect network.beliefs.conflicts.list() == [FactSet.of([1]), FactSet.of([2, 3])]
}
