// What holds in a scenario, and which scenarios are refused.

import atms { Contradiction, Inconsistent, NotAnAssumption }
import ./support/checks { first_within }
import ./support/examples { car }
import ./support/helpers { assuming, with_costs }
import ./support/model { Updates, all_facts }
import ./support/small_systems { model_of, system_of }

test "several scenarios can be compared at once" {
  system = car()
  sunny = system.scenario(["sunroof"])
  sporty = system.scenario(["tow bar", "sunroof", "tow bar"])
  expect sporty.holds("carries bikes") and not sunny.holds("carries bikes")
  expect not sporty.holds("never mentioned")
  expect sunny.facts() == ["has wheels", "sunroof"]
  expect system.scenario([]).facts() == ["has wheels"]
}

test "an inconsistent scenario is refused with its conflict" {
  system = car()
  everything: List<Text> = ["sunroof", "roof rack", "tow bar"]
  expect not system.is_consistent(everything)
  expect system.scenario(everything) fails Inconsistent { conflict: ["roof rack", "sunroof"] }
}

test "a scenario can't name a derived or unknown fact" {
  system = car()
  fact: Text = each("carries bikes", "sunrof")
  expect system.scenario(["tow bar", fact]) fails NotAnAssumption { fact }
  expect system.is_consistent(["tow bar", fact]) fails NotAnAssumption { fact }
  expect system.explain_conflict(["tow bar", fact]) fails NotAnAssumption { fact }
}

test "a refused scenario says why" {
  expect "{NotAnAssumption { fact: 7 }}" == "7 isn't an assumption"
  expect "{Inconsistent<Int> { conflict: [1, 2] }}"
    == "the assumptions [1, 2] lead to a contradiction"
}

test "a justification can be withdrawn through an assumption of its own" {
  wanted: List<Text> = ["dry", "rain", "rule"]
  var system = assuming(wanted)
  system.justify(["rain", "rule"], "wet")
  system.contradict(["wet", "dry"])
  expect system.scenario(["rain", "rule"]).holds("wet")
  expect not system.scenario(["rain"]).holds("wet")
  expect system.conflicts() == [["dry", "rain", "rule"]]
  expect with_costs(system.diagnoses(wanted, keep: ["dry", "rain"])) == [(["rule"], 1)]
}

test "a contradiction of no facts leaves no scenario, nothing to explain and no diagnosis" {
  var system = assuming<Text>(["a"])
  system.contradict([])
  expect system.scenario([]) fails Inconsistent { conflict: [] }
  expect system.explain_conflict(["a"]) == Contradiction<Text> { steps: [], facts: [] }
  expect system.diagnoses(["a"]).best == []
}

test "every scenario gets the answers that reasoning forward gives" (updates: Updates) {
  system = system_of(updates)
  model = model_of(updates)
  conflicts = model.conflicts()
  for assumptions in model.scenarios() {
    expect system.is_consistent(assumptions) == model.is_consistent(assumptions)
    if first_within(conflicts, assumptions) is some(conflict) {
      expect system.scenario(assumptions) fails Inconsistent { conflict }
      continue
    }

    scenario = system.scenario(assumptions)
    known = model.consequences(assumptions)
    expect scenario.facts() == known.keys().sorted()
    for fact in all_facts() { expect scenario.holds(fact) == known.has(fact) }
  }

  for fact in all_facts().filter(fact => not model.assumptions.has(fact)) {
    expect system.scenario([fact]) fails NotAnAssumption { fact }
  }
}
