import ./samples { alternatives, run_of, steps_of }

type Pick = Int where 0 <= it < 6

fn set_of(picks: [Pick]) -> FactSet { FactSet.of(picks.map(pick => FactId(pick))) }

fn steps_to_search(index: SetIndex, set: FactSet) -> Int {
  steps_of((edit work) => index.pay_to_search(set, edit work))
}

test "an index covers just the sets that contain one of its own" (
  lists: List<List<Pick>>,
  picks: List<Pick>,
) {
  expect SetIndex.of(lists.map(list => set_of(list))).covers(set_of(picks))
    == lists.any(list => list.all(pick => picks.has(pick)))
}

test "a search pays for each file that it opens, and a shared member's file stays small" {
  index = SetIndex.of(alternatives(100, 50, common: [each(1, 1000)]).sets)
  expect steps_to_search(index, FactSet.of([1, 120, 121, 500, 1000])) <= 6 + 3
  expect steps_to_search(index, FactSet.of([120, 121, 500])) == 4 + 2
}

test "a large set is compared with a few others directly, and pays for the smaller of each two" {
  expect steps_to_search(SetIndex.of(alternatives(1, 3).sets), run_of(100, 160)) == 3
  expect steps_to_search(SetIndex.of([run_of(1, 32)]), run_of(100, 160)) == 3
}
