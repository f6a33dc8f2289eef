import ./samples { alternatives, run_of, steps_of }

type Pick = Int where 0 <= it < 5

fn label_of(sets: [List<Pick>]) -> Label {
  var label = Label.empty()
  for picks in sets { label.add(FactSet.of(picks.map(pick => Size(pick)))) }
  label
}

fn listed(label: Label) -> List<List<Int>> {
  label.sets.map(set => set.members.map(fact => Int(fact))).sorted()
}

// The sets that have no smaller one inside them, found by comparing every pair.
fn minimal(lists: [List<Pick>]) -> List<List<Int>> {
  sets = lists.map(picks => Set.of(picks.map(pick => Int(pick))))
  kept = sets.filter(set => not sets.any(other => other != set and set.has_all(other)))
  Set.of(kept.map(set => set.keys().sorted())).keys().sorted()
}

expect listed(label_of([[1, 2], [1, 3], [2, 3], [1]])) == [[1], [2, 3]]
expect listed(label_of([[1], [], [2]])) == [[]]

test "a label keeps exactly the minimal sets" (sets: List<List<Pick>>) {
  expect listed(label_of(sets)) == minimal(sets)
}

test "the minimal sets can be picked out all at once" (lists: List<List<Pick>>) {
  var budget = Work.new(Int.max_value())
  sets = lists.map(picks => FactSet.of(picks.map(pick => Size(pick))))
  expect listed(Label.of_minimal(sets, edit budget)) == minimal(lists)
}

test "merging is the same as adding each set" (first: List<List<Pick>>, second: List<List<Pick>>) {
  var label = label_of(first)
  label.merge(label_of(second))
  expect listed(label) == minimal(first + second)
}

test "only the sets that contain one of the other label's are removed" {
  var label = label_of([[0, 1], [1, 2, 3], [2, 4], [3, 4]])
  label.remove_covered_by(label_of([[2, 3], [0, 1], [0, 2, 4]]))
  expect listed(label) == [[2, 4], [3, 4]]
}

test "a comparison costs a step, and one more for every 16 members" {
  label = alternatives(1, 5)
  expect label.cost_to_compare(run_of(100, 15)) == 5
  expect label.cost_to_compare(run_of(100, 16)) == 5 * 2
  expect label.cost_to_compare(run_of(100, 160)) == 5 * 11
}

test "adding a set costs a comparison each way with every other, and a copy" {
  expect alternatives(1, 5).cost_to_add(run_of(100, 32)) == 2 * 5 * 3 + (1 + 32)
}

test "picking out the minimal sets pays only to compare those that may contain each other" {
  sets = [FactSet.of([1, 2]), FactSet.of([3, 4]), FactSet.of([2, 5]), FactSet.of([3, 5])]

  // The first three sets meet all those before them, but the fourth only meets the one under 3.
  (to_open, to_compare, to_file) = (1 + 2, 1 + 2 + 1, 4 * (1 + 2 * 2))
  expect steps_of((edit work) => { _ = Label.of_minimal(sets, edit work) })
    == to_open + to_compare + to_file
}
