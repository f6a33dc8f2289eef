// Sets and labels for the tests of the package's inner parts, and what each operation is charged.

import ./fact_set { FactId, FactSet }
import ./label { Label }
import ./work { Work, WorkLimitExceeded }

pub fn sets_of(lists: [List<FactId>]) -> List<FactSet> { lists.map(list => FactSet.of(list)) }

// Returns the set of `count` facts in a row.
pub fn run_of(first: FactId, count: Size) -> FactSet {
  FactSet.of(List.filled_by(count, n => FactId(first + n)))
}

pub fn label_with(take set: FactSet) -> Label {
  var label = Label.empty()
  label.add(set)
  label
}

// Returns a label of `count` sets. Each has one fact from a row, and all of the common ones.
pub fn alternatives(first: FactId, count: Size, common: [FactId] = []) -> Label {
  var label = Label.empty()
  for n in 0..count { label.add(FactSet.of([first + n]).union(FactSet.of(common))) }
  label
}

pub fn steps_of(operation: fn(edit Work) fails WorkLimitExceeded) -> Int {
  var budget = Work.new(Int.max_value())
  operation(edit budget)
  budget.used
}
