import atms { Atms, Inconsistent, NotAnAssumption, Step }

fn car() -> Atms<Text> {
  var car = Atms<Text>.new(work_limit: 1000)
  for option in ["sunroof", "roof rack", "tow bar"] { car.assume(option) }
  car.justify(["roof rack"], "carries bikes")
  car.justify(["tow bar"], "carries bikes")
  car.justify([], "has wheels")
  car.contradict(["sunroof", "roof rack"])
  car
}

test "several scenarios can be compared at once" {
  system = car()
  sunny = system.scenario(["sunroof"])
  sporty = system.scenario(["tow bar", "sunroof", "tow bar"])
  expect sporty.holds("carries bikes") and not sunny.holds("carries bikes")
  expect not sporty.holds("never mentioned")
  expect sunny.facts() == ["has wheels", "sunroof"]
  expect system.scenario([]).facts() == ["has wheels"]
}

test "an inconsistent scenario is refused with its conflict" {
  system = car()
  everything: List<Text> = ["sunroof", "roof rack", "tow bar"]
  expect not system.is_consistent(everything)
  expect system.scenario(everything) fails Inconsistent { conflict: ["roof rack", "sunroof"] }
}

test "a scenario can't name a derived or unknown fact" {
  system = car()
  fact: Text = each("carries bikes", "sunrof")
  expect system.scenario(["tow bar", fact]) fails NotAnAssumption { fact }
  expect system.is_consistent(["tow bar", fact]) fails NotAnAssumption { fact }
  expect system.explain_conflict(["tow bar", fact]) fails NotAnAssumption { fact }
}

test "a refused scenario says why" {
  expect "{NotAnAssumption { fact: 7 }}" == "7 isn't an assumption"
  expect "{Inconsistent<Int> { conflict: [1, 2] }}"
    == "the assumptions [1, 2] lead to a contradiction"
}

test "an explanation leaves out cycles, and assumptions that it doesn't need" {
  var system = car()
  system.justify(["carries bikes", "has wheels"], "goes touring")
  system.justify(["goes touring"], "carries bikes")
  expect system.scenario(["sunroof"]).explain("goes touring") is none
  expect try system.scenario(["sunroof", "tow bar"]).explain("goes touring") == [
    Step<Text> { fact: "tow bar", reason: :assumed },
    Step<Text> { fact: "has wheels", reason: :implied_by([]) },
    Step<Text> { fact: "carries bikes", reason: :implied_by(["tow bar"]) },
    Step<Text> { fact: "goes touring", reason: :implied_by(["carries bikes", "has wheels"]) },
  ]
}

test "a conflict's explanation ends with the facts that can't all be true" {
  var system = car()
  system.contradict(["sunroof", "carries bikes"])
  expect system.explain_conflict(["tow bar"]) is none

  found = try system.explain_conflict(["tow bar", "sunroof"])
  expect found.steps.map(step => step.fact) == ["sunroof", "tow bar", "carries bikes"]
  expect found.facts == ["carries bikes", "sunroof"]
}
