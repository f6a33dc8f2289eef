// What `at_most_one` means.

import atms { Contradiction, NotAnAssumption, Step }
import ../test/common { numbers }
import ./support/examples { colour_pairs, colours, one_colour }
import ./support/helpers { assuming }
import ./support/model { Group, Updates }
import ./support/small_systems { model_of, system_of }

test "every two colours conflict, whether they're assumed before or after" {
  var late = assuming<Text>([])
  late.at_most_one(colours)
  for colour in colours { late.assume(colour) }

  car = each(one_colour(), late)
  expect car.conflicts() == colour_pairs
  expect car.is_consistent([]) and colours.all(colour => car.is_consistent([colour]))
}

test "conclusions clash, and an explanation names just the two that do" {
  var system = assuming<Text>(["a", "b", "c", "d"])
  system.justify(["a"], "x")
  system.justify(["b"], "y")
  system.justify(["c"], "z")
  system.justify(["x", "y"], "w")
  system.justify(["x", "d"], "w")
  expect system.label("w") == [["a", "b"], ["a", "d"]]

  system.at_most_one(["x", "y", "z"])
  expect system.conflicts() == [["a", "b"], ["a", "c"], ["b", "c"]]
  expect system.label("w") == [["a", "d"]]
  expect system.explain_conflict(["a", "c", "d"]) == Contradiction<Text> {
    steps: [
      Step { fact: "a", reason: :assumed },
      Step { fact: "c", reason: :assumed },
      Step { fact: "x", reason: :implied_by(["a"]) },
      Step { fact: "z", reason: :implied_by(["c"]) },
    ],
    facts: ["x", "z"],
  }
}

test "the facts needn't have been mentioned, and don't become assumptions" {
  var system = assuming<Text>([])
  system.at_most_one(["x", "y"])
  system.assume("p")
  system.assume("q")
  system.justify(["p"], "x")
  system.justify(["p"], "y")
  system.justify(["q"], "x")
  expect system.conflicts() == [["p"]]
  expect system.label("x") == [["q"]] and system.label("y") == []
  expect system.scenario(["x"]) fails NotAnAssumption { fact: "x" }
}

test "fewer than two different facts say nothing" {
  var system = assuming<Text>(["a", "b"])
  expect system.at_most_one([]) == 0
  expect system.at_most_one(["a"]) == 0
  expect system.at_most_one(["a", "a"]) == 0
  expect system.conflicts() == []

  // A fact to keep takes no steps to rule out only if it has never been mentioned.
  expect system.at_most_one(["new", "new"]) == 0
  expect system.diagnoses(["a"], keep: ["new"]).steps == 0

  system.at_most_one(["b", "a", "b"])
  expect system.conflicts() == [["a", "b"]]
}

test "40 assumptions have 780 conflicts" {
  var system = assuming(numbers(1, 40))
  system.at_most_one(numbers(1, 40))
  conflicts = system.conflicts()
  expect conflicts.size == 780 and conflicts[0] == [1, 2] and conflicts[779] == [39, 40]
}

test "two facts that are always true leave only the empty conflict" {
  var system = assuming(colours)
  system.justify([], "x")
  system.justify([], "y")
  system.at_most_one(colours + ["x", "y"])
  expect system.conflicts() == [[]] and system.label("red") == []
}

test "at most one rules out just the scenarios in which two of the facts follow" (
  updates: Updates,
  group: Group,
) {
  before = system_of(updates)
  var after = copy before
  after.at_most_one(group)
  for assumptions in model_of(updates).scenarios() {
    is_allowed = before.is_consistent(assumptions)
      and before.scenario(assumptions).facts().count(fact => group.has(fact)) < 2
    expect after.is_consistent(assumptions) == is_allowed
  }
}
