// There are only twelve facts, so sets often overlap, and they share just three signature bits.
type Pick = Int where 0 <= it < 12

fn facts_of(picks: [Pick]) -> List<FactId> { picks.map(pick => FactId(pick % 3 + pick / 3 * 61)) }

expect FactSet.of([7, 2, 7, 5]).members == [2, 5, 7]
expect FactSet.of([]) == FactSet.empty()
expect FactSet.empty().is_subset_of(FactSet.empty())

test "facts that share a signature bit are still told apart" {
  expect FactSet.of([1]).signature == FactSet.of([62]).signature
  expect not FactSet.of([1]).is_subset_of(FactSet.of([62]))
}

test "a subset is one whose every member is in the other set" (
  left: List<Pick>,
  right: List<Pick>,
) {
  (a, b) = (facts_of(left), facts_of(right))
  expect FactSet.of(a).is_subset_of(FactSet.of(b)) == a.all(fact => b.has(fact))
}

test "a union has the members of both sets, once each" (left: List<Pick>, right: List<Pick>) {
  (a, b) = (facts_of(left), facts_of(right))
  union = FactSet.of(a).union(FactSet.of(b))
  expect union == FactSet.of(a + b)
  expect union.members == Set.of(a + b).keys().sorted()
  expect FactSet.of(a).is_subset_of(union) and FactSet.of(b).is_subset_of(union)
}
