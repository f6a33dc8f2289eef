// Why a fact holds, and why some assumptions conflict.

import atms { Inconsistent, Step }
import random
import ./support/checks { expect_derives, first_within }
import ./support/examples { car }
import ./support/large_systems {
  draw_non_assumption, large_system, large_system_facts, scenario_around,
}
import ./support/model { Updates, all_facts }
import ./support/small_systems { model_of, system_of }

test "an explanation leaves out cycles, and assumptions that it doesn't need" {
  var system = car()
  system.justify(["carries bikes", "has wheels"], "goes touring")
  system.justify(["goes touring"], "carries bikes")
  expect system.scenario(["sunroof"]).explain("goes touring") is none
  expect try system.scenario(["sunroof", "tow bar"]).explain("goes touring") == [
    Step<Text> { fact: "tow bar", reason: :assumed },
    Step<Text> { fact: "has wheels", reason: :implied_by([]) },
    Step<Text> { fact: "carries bikes", reason: :implied_by(["tow bar"]) },
    Step<Text> { fact: "goes touring", reason: :implied_by(["carries bikes", "has wheels"]) },
  ]
}

test "a conflict's explanation ends with the facts that can't all be true" {
  var system = car()
  system.contradict(["sunroof", "carries bikes"])
  expect system.explain_conflict(["tow bar"]) is none

  found = try system.explain_conflict(["tow bar", "sunroof"])
  expect found.steps.map(step => step.fact) == ["sunroof", "tow bar", "carries bikes"]
  expect found.facts == ["carries bikes", "sunroof"]
}

test "whatever holds or conflicts has a valid explanation, and nothing else does" (
  updates: Updates,
) {
  system = system_of(updates)
  model = model_of(updates)
  conflicts = model.conflicts()
  labels = all_facts().map(fact => model.label(fact))
  for assumptions in model.scenarios() {
    if first_within(conflicts, assumptions) is some(conflict) {
      found = try system.explain_conflict(assumptions)
      expect model.contradictions.any(facts => Set.of(facts) == Set.of(found.facts))
      expect_derives(model, found.steps, conflict, found.facts)
      continue
    }

    expect system.explain_conflict(assumptions) is none
    scenario = system.scenario(assumptions)
    for fact in all_facts() {
      if first_within(labels[fact], assumptions) is some(support) {
        expect_derives(model, try scenario.explain(fact), support, [fact])
      } else {
        expect scenario.explain(fact) is none
      }
    }
  }
}

test "a large system answers and explains as reasoning forward does" (seed: u64) {
  var rng = random.new(seed)
  (system, model) = large_system(edit rng)
  for _ in 0..4 {
    goal = draw_non_assumption(edit rng)
    assumptions = scenario_around(system.label(goal), model, edit rng)
    expect system.is_consistent(assumptions) == model.is_consistent(assumptions)
    if not model.is_consistent(assumptions) { continue }

    scenario = system.scenario(assumptions)
    known = model.consequences(assumptions)
    expect scenario.facts() == known.keys().sorted()
    for fact in large_system_facts() {
      expect scenario.holds(fact) == known.has(fact)
      if known.has(fact) {
        support = try first_within(system.label(fact), assumptions)
        expect_derives(model, try scenario.explain(fact), support, [fact])
      } else {
        expect scenario.explain(fact) is none
      }
    }
  }
}

test "a large system names and explains the first conflict in a scenario" (seed: u64) {
  var rng = random.new(seed)
  (system, model) = large_system(edit rng)
  conflicts = system.conflicts()
  for _ in 0..4 {
    assumptions = scenario_around(conflicts, model, edit rng)
    if model.is_consistent(assumptions) { continue }

    conflict = try first_within(conflicts, assumptions)
    expect system.scenario(assumptions) fails Inconsistent { conflict }
    found = try system.explain_conflict(assumptions)
    expect model.contradictions.any(facts => Set.of(facts) == Set.of(found.facts))
    expect_derives(model, found.steps, conflict, found.facts)
  }
}
