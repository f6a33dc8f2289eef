// Systems with too many assumptions to try every combination. Their facts are texts, whose order
// isn't that of their numbers, and there are enough for several to share each signature bit.

import atms { Inconsistent }
import random
import ./support/checks { expect_derives, first_within }
import ./support/large_systems {
  draw_non_assumption, large_system, large_system_facts, scenario_around,
}

fn expect_listed_once_in_order(sets: [List<Text>]) {
  for set in sets { expect set == Set.of(set).keys().sorted() }
  expect sets == Set.of(sets).keys().sorted_by(set => (set.size, set))
}

test "a large system's sets are sorted, and none is listed twice" (seed: u64) {
  var rng = random.new(seed)
  (system, _) = large_system(edit rng)
  expect_listed_once_in_order(system.conflicts())
  for fact in large_system_facts() { expect_listed_once_in_order(system.label(fact)) }
}

test "a large system answers and explains as reasoning forward does" (seed: u64) {
  var rng = random.new(seed)
  (system, model) = large_system(edit rng)
  for _ in 0..4 {
    goal = draw_non_assumption(edit rng)
    assumptions = scenario_around(system.label(goal), model, edit rng)
    expect system.is_consistent(assumptions) == model.is_consistent(assumptions)
    if not model.is_consistent(assumptions) { continue }

    scenario = system.scenario(assumptions)
    known = model.consequences(assumptions)
    expect scenario.facts() == known.keys().sorted()
    for fact in large_system_facts() {
      expect scenario.holds(fact) == known.has(fact)
      if known.has(fact) {
        support = try first_within(system.label(fact), assumptions)
        expect_derives(model, try scenario.explain(fact), support, [fact])
      } else {
        expect scenario.explain(fact) is none
      }
    }
  }
}

test "a large system names and explains the first conflict in a scenario" (seed: u64) {
  var rng = random.new(seed)
  (system, model) = large_system(edit rng)
  conflicts = system.conflicts()
  for _ in 0..4 {
    assumptions = scenario_around(conflicts, model, edit rng)
    if model.is_consistent(assumptions) { continue }

    conflict = try first_within(conflicts, assumptions)
    expect system.scenario(assumptions) fails Inconsistent { conflict }
    found = try system.explain_conflict(assumptions)
    expect model.contradictions.any(facts => Set.of(facts) == Set.of(found.facts))
    expect_derives(model, found.steps, conflict, found.facts)
  }
}
