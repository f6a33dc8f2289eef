import atms { Atms, Contradiction, NotAnAssumption, Step, WorkLimitExceeded }
import ../test/common { numbers }
import ./support/helpers { assuming, with_costs }

const colours: List<Text> = ["red", "green", "blue"]
const colour_pairs: List<List<Text>> = [["blue", "green"], ["blue", "red"], ["green", "red"]]

fn one_colour() -> Atms<Text> {
  var car = assuming(colours)
  car.at_most_one(colours)
  car
}

test "every two colours conflict, whether they're assumed before or after" {
  var late = assuming<Text>([])
  late.at_most_one(colours)
  for colour in colours { late.assume(colour) }

  car = each(one_colour(), late)
  expect car.conflicts() == colour_pairs
  expect car.is_consistent([]) and colours.all(colour => car.is_consistent([colour]))
}

test "pairs that either call has given take no steps, at any limit" {
  var car = one_colour(), by_hand = assuming(colours)
  for pair in colour_pairs { by_hand.contradict(pair) }

  var system = each(car, by_hand)
  system.work_limit = each(0, 10_000_000)
  expect system.at_most_one(["blue", "red", "green"]) == 0
  expect system.at_most_one(["red", "blue"]) == 0
  expect system.contradict(["red", "blue"]) == 0
  expect system.conflicts() == colour_pairs
}

test "conclusions clash, and an explanation names just the two that do" {
  var system = assuming<Text>(["a", "b", "c", "d"])
  system.justify(["a"], "x")
  system.justify(["b"], "y")
  system.justify(["c"], "z")
  system.justify(["x", "y"], "w")
  system.justify(["x", "d"], "w")
  expect system.label("w") == [["a", "b"], ["a", "d"]]

  system.at_most_one(["x", "y", "z"])
  expect system.conflicts() == [["a", "b"], ["a", "c"], ["b", "c"]]
  expect system.label("w") == [["a", "d"]]
  expect system.explain_conflict(["a", "c", "d"]) == Contradiction<Text> {
    steps: [
      Step { fact: "a", reason: :assumed },
      Step { fact: "c", reason: :assumed },
      Step { fact: "x", reason: :implied_by(["a"]) },
      Step { fact: "z", reason: :implied_by(["c"]) },
    ],
    facts: ["x", "z"],
  }
}

test "the facts needn't have been mentioned, and don't become assumptions" {
  var system = assuming<Text>([])
  system.at_most_one(["x", "y"])
  system.assume("p")
  system.assume("q")
  system.justify(["p"], "x")
  system.justify(["p"], "y")
  system.justify(["q"], "x")
  expect system.conflicts() == [["p"]]
  expect system.label("x") == [["q"]] and system.label("y") == []
  expect system.scenario(["x"]) fails NotAnAssumption { fact: "x" }
}

test "fewer than two different facts say nothing" {
  var system = assuming<Text>(["a", "b"])
  expect system.at_most_one([]) == 0
  expect system.at_most_one(["a"]) == 0
  expect system.at_most_one(["a", "a"]) == 0
  expect system.conflicts() == []

  // A fact to keep takes no steps to rule out only if it has never been mentioned.
  expect system.at_most_one(["new", "new"]) == 0
  expect system.diagnoses(["a"], keep: ["new"]).steps == 0

  system.at_most_one(["b", "a", "b"])
  expect system.conflicts() == [["a", "b"]]
}

test "40 assumptions have 780 conflicts" {
  var system = assuming(numbers(1, 40))
  system.at_most_one(numbers(1, 40))
  conflicts = system.conflicts()
  expect conflicts.size == 780 and conflicts[0] == [1, 2] and conflicts[779] == [39, 40]
}

test "all but one colour has to be given up" {
  car = one_colour()
  expect with_costs(car.diagnoses(colours)) == colour_pairs.map(pair => (pair, 2))
  expect car.diagnoses(colours, keep: ["red"]).best.map(each => each.give_up) == [["blue", "green"]]
}

test "the order of new facts doesn't even change the order of an explanation's steps" {
  var system = assuming<Text>([])
  system.at_most_one(each(["a", "b"], ["b", "a"], ["b", "a", "b"]))
  system.assume("a")
  system.assume("b")
  expect (try system.explain_conflict(["a", "b"])).steps.map(step => step.fact) == ["a", "b"]
}

test "two facts that are always true leave only the empty conflict" {
  var system = assuming(colours)
  system.justify([], "x")
  system.justify([], "y")
  system.at_most_one(colours + ["x", "y"])
  expect system.conflicts() == [[]] and system.label("red") == []
}

test "a refused group keeps none of its pairs or facts, wherever it's stopped" {
  group: List<Text> = colours + ["new"]
  var accepted = assuming(colours)
  needed = accepted.at_most_one(group)
  for limit in 0..needed {
    var car = assuming(colours)
    car.work_limit = limit
    expect car.at_most_one(group) fails WorkLimitExceeded { limit }
    expect car.conflicts() == [] and car.diagnoses(colours, keep: ["new"]).steps == 0

    car.work_limit = needed
    expect car.at_most_one(group) == needed
  }
}

test "a group takes about the steps that its pairs would, even a large one" {
  var whole = assuming(numbers(1, 100)), by_hand = assuming(numbers(1, 100)), steps = 0
  for high in 1..=100 {
    for low in 1..high { steps += by_hand.contradict([low, high]) }
  }

  expect whole.at_most_one(numbers(1, 100)) <= 2 * steps
  expect whole.conflicts() == by_hand.conflicts()
}

test "a group is accepted though its members already imply the same features" {
  (count, feature_count, conflict_count) = each((50, 200, 1225), (100, 20, 4950))
  var system = assuming(numbers(1, count))
  for model in numbers(1, count) {
    for feature in numbers(1, feature_count) { system.justify([model], -feature) }
  }

  system.at_most_one(numbers(1, count))
  expect system.conflicts().size == conflict_count
  expect system.label(-1).size == count and system.label(-1).all(set => set.size == 1)
}

test "a group is accepted though each half of it was a group already" {
  all = numbers(1, 160)
  var system = assuming(all)
  for group in [all[..80], all[80..], all[..]] { system.at_most_one(group) }
  expect system.conflicts().size == 12_720
}
