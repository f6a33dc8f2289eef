import ./samples { alternatives, label_with, run_of, steps_of }
import ./work { WorkLimitExceeded }

test "a conflict only visits the labels that include its rarest assumption" {
  var table = LabelTable.new()
  for fact in 100..200 { table.merge(fact, label_with(FactSet.of([1, fact - 90]))) }
  table.merge(200, label_with(FactSet.of([50])))

  conflict = label_with(FactSet.of([1, 50]))
  expect table.facts_to_visit(conflict, conflict.smallest_size()) == [140]
  table.remove_covered_by(conflict)
  expect table.get(140).is_empty() and table.all_sets().size == 100
}

test "a conflict only visits the labels that have had a set large enough to contain it" {
  var table = LabelTable.new()
  for size in 1..=3 { table.merge(size, label_with(run_of(1, size))) }

  conflict = label_with(run_of(1, 2))
  expect table.facts_to_visit(conflict, conflict.smallest_size()) == [2, 3]
  expect table.facts_to_visit(conflict, conflict.smallest_size() + 1) == [3]
}

test "the empty conflict clears every label, even one that has no assumptions" {
  var table = LabelTable.new()
  table.merge(1, label_with(FactSet.empty()))
  table.merge(2, label_with(FactSet.of([2])))
  table.remove_covered_by(label_with(FactSet.empty()))
  expect table.all_sets().is_empty()
}

test "a merge pays to add each new set to the label that's there" {
  var table = LabelTable.new()
  table.merge(1, alternatives(100, 50))
  expect steps_of((edit work) => table.pay_to_merge(1, alternatives(200, 7), edit work))
    == 7 * (2 * 50 + 2)
}

test "a removal pays for each conflict's members, each label that it visits, and their sets" {
  var table = LabelTable.new()
  for fact in 1..=10 { table.merge(fact, alternatives(100, 30, common: [50])) }
  table.merge(11, alternatives(200, 5))

  // The first conflict is indexed under 50, which every set has, and the others under their own.
  conflicts = alternatives(100, 4, common: [50])
  (to_list, to_index, to_search) = (4 * 2 + 10, 4 * 3, 30 * (3 + 1) + 3)
  expect steps_of((edit work) => table.pay_to_remove_covered_by(conflicts, edit work))
    == to_list + to_index + 10 * to_search

  // The empty conflict visits the whole table, whose first label is empty.
  everywhere = label_with(FactSet.empty())
  expect steps_of((edit work) => table.pay_to_remove_covered_by(everywhere, edit work))
    == 12 + 1 + 10 * 30 + 5
}

test "a conflict with too many labels to visit is refused before any is listed" {
  var table = LabelTable.new(), budget = Work.new(100)
  for fact in 1..=1000 { table.merge(fact, alternatives(1, 1)) }
  expect table.pay_to_remove_covered_by(alternatives(1, 1), edit budget) fails WorkLimitExceeded {
    limit: 100,
  }

  expect budget.used == 1
}
