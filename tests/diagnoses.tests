// Which diagnoses are listed, and in what order.

import atms { Atms, Cost, Diagnoses, NotAnAssumption, WorkLimitExceeded }
import random
import ../test/common { numbers }
import ./support/examples { colour_pairs, colours, one_colour }
import ./support/helpers { assuming, with_costs }
import ./support/model { Fact, Updates }
import ./support/questions { Question, draw_question, shuffled_system }
import ./support/small_systems { model_of, system_of }

const all_four: List<Text> = ["a", "b", "c", "d"]

fn example() -> Atms<Text> {
  var system = assuming(all_four, work_limit: 1000)
  system.contradict(["a", "b"])
  system.contradict(["b", "c"])
  system.justify(["b", "d"], "x")
  system
}

fn costing(facts: [Text], cost: Cost) -> Map<Text, Cost> { Map.of(facts, fact => (fact, cost)) }

test "the cheapest diagnosis comes first, and then the smallest" {
  system = example()
  expect with_costs(system.diagnoses(all_four)) == [(["b"], 1), (["a", "c"], 2)]
  expect with_costs(system.diagnoses(all_four, costs: costing(["d"], 0)))
    == [(["b"], 1), (["a", "c"], 2)]
  expect with_costs(system.diagnoses(all_four, costs: costing(["b"], 2)))
    == [(["b"], 2), (["a", "c"], 2)]

  costs = costing(["b"], 3)
  expect with_costs(system.diagnoses(all_four, costs: costs)) == [(["a", "c"], 2), (["b"], 3)]
  expect with_costs(system.diagnoses(all_four, costs: costs, most: 1)) == [(["a", "c"], 2)]
  expect with_costs(system.diagnoses(all_four, costs: costs, most: 0)) == []
}

test "the largest costs add up, and those of other facts are ignored" {
  costs = costing(all_four + ["x", "never mentioned"], 1_000_000_000)
  expect with_costs(example().diagnoses(all_four, costs: costs))
    == [(["b"], 1_000_000_000), (["a", "c"], 2_000_000_000)]
}

test "a diagnosis leaves every fact to keep" {
  system = example()
  expect with_costs(system.diagnoses(all_four, keep: ["x"])) == [(["a", "c"], 2)]
  expect with_costs(system.diagnoses(all_four, keep: ["b"])) == [(["a", "c"], 2)]
  expect with_costs(system.diagnoses(all_four, keep: ["x", "a"])) == []
  expect with_costs(system.diagnoses(all_four, keep: ["never mentioned"])) == []
}

test "only the wanted assumptions are made" {
  system = example()
  expect with_costs(system.diagnoses(["a", "c", "d"])) == [([], 0)]
  expect with_costs(system.diagnoses(["a", "c", "d"], keep: ["x"])) == []
  expect with_costs(system.diagnoses(["a"], keep: ["d"])) == []
  expect with_costs(system.diagnoses([])) == [([], 0)]
  expect with_costs(system.diagnoses(["b", "a", "a"])) == [(["a"], 1), (["b"], 1)]
}

test "a wanted fact that isn't an assumption is named, whatever else is asked" {
  var system = example()
  system.work_limit = each(0, 1000)
  expect system.diagnoses(["a", "x"]) fails NotAnAssumption { fact: "x" }
  expect system.diagnoses(["a", "x"], most: 0) fails NotAnAssumption { fact: "x" }
  expect system.diagnoses(["a", "z"], keep: ["z"]) fails NotAnAssumption { fact: "z" }
}

test "at a limit of 0, only a question that needs no search is answered" {
  var system = example()
  system.work_limit = 0
  expect system.diagnoses(all_four) fails WorkLimitExceeded { limit: 0 }
  expect system.diagnoses(all_four, most: 0) == Diagnoses<Text> { best: [], steps: 0 }
  expect system.diagnoses(all_four, keep: ["x", "z"]) == Diagnoses<Text> { best: [], steps: 0 }
}

test "there's no diagnosis if a contradiction follows from no assumptions" {
  var system = example()
  system.justify([], "y")
  system.contradict(["y"])
  expect with_costs(system.diagnoses(all_four)) == []
  expect with_costs(system.diagnoses([])) == []
}

test "an assumption can't be given up while a remaining one implies it" {
  var system = assuming<Text>(["p", "q", "r"], work_limit: 1000)
  system.justify(["p"], "q")
  system.contradict(["q", "r"])
  expect with_costs(system.diagnoses(["p", "q", "r"])) == [(["r"], 1), (["p", "q"], 2)]
  expect with_costs(system.diagnoses(["p", "r"], keep: ["q"])) == [(["r"], 1)]
}

test "all but one colour has to be given up" {
  car = one_colour()
  expect with_costs(car.diagnoses(colours)) == colour_pairs.map(pair => (pair, 2))
  expect car.diagnoses(colours, keep: ["red"]).best.map(each => each.give_up) == [["blue", "green"]]
}

const all_five: List<Text> = ["a", "b", "c", "d", "e"]

test "a ring of five conflicts loses three, and spares a dear one" {
  var system = assuming(all_five)
  for at, fact in all_five { system.contradict([fact, all_five[(at + 1) % 5]]) }
  expect with_costs(system.diagnoses(all_five)) == [
    (["a", "b", "d"], 3),
    (["a", "c", "d"], 3),
    (["a", "c", "e"], 3),
    (["b", "c", "e"], 3),
    (["b", "d", "e"], 3),
  ]

  expect with_costs(system.diagnoses(all_five, costs: costing(["a"], 5), most: 1))
    == [(["b", "c", "e"], 3)]
}

test "two groups can share an option" {
  var system = assuming(all_five)
  system.at_most_one(["a", "b", "c"])
  system.at_most_one(["c", "d", "e"])
  expect with_costs(system.diagnoses(all_five)) == [
    (["a", "c", "d"], 3),
    (["a", "c", "e"], 3),
    (["b", "c", "d"], 3),
    (["b", "c", "e"], 3),
    (["a", "b", "d", "e"], 4),
  ]

  expect with_costs(system.diagnoses(all_five, costs: costing(["c"], 3), most: 2))
    == [(["a", "b", "d", "e"], 4), (["a", "c", "d"], 5)]
}

test "a fact to keep changes which options of linked groups are left" {
  wanted = numbers(1, 9)
  var system = assuming(wanted)
  for first in [1, 4, 7] { system.at_most_one(numbers(first, 3)) }
  for first in [4, 7] {
    system.contradict([first - 1, first])
    system.justify([first], 0)
  }

  expect with_costs(system.diagnoses(wanted, most: 1)) == [([1, 2, 4, 5, 7, 8], 6)]
  expect with_costs(system.diagnoses(wanted, keep: [0], most: 2))
    == [([1, 2, 4, 6, 8, 9], 6), ([1, 3, 4, 6, 8, 9], 6)]
}

fn is_greater(a: Int, b: Int) -> Bool { a > b }

test "members and ties go by the ordering that the system was given" {
  var system = Atms<Int>.ordered_by(is_greater, work_limit: 1000)
  for n in 1..=4 { system.assume(n) }
  system.contradict([1, 4])
  system.contradict([2, 3])
  expect system.diagnoses([1, 2, 3, 4]).best.map(each => each.give_up)
    == [[4, 3], [4, 2], [3, 1], [2, 1]]
}

type SmallCost = Int where 0 <= it <= 3
type FewFacts = List<Fact> where it.size <= 2

test "the diagnoses are those found by trying everything" (
  updates: Updates,
  unwanted: FewFacts,
  keep: FewFacts,
  prices: List<(Fact, SmallCost)>,
) {
  system = system_of(updates)
  model = model_of(updates)
  wanted = model.assumptions.keys().filter(fact => not unwanted.has(fact))
  var costs = Map<Fact, Cost>()
  for (fact, cost) in prices { costs[fact] = cost }
  expect with_costs(system.diagnoses(wanted, keep, costs))
    == model.diagnoses(wanted, keep, fact => costs.get(fact) else 1)
}

test "at most N gives the first N of those found by trying everything" (seed: u64) {
  var rng = random.new(seed)
  Question { model, wanted, keep, costs } = draw_question(edit rng)
  system = shuffled_system(model, edit rng)
  all = model.diagnoses(wanted, keep, fact => costs.get(fact) else 1)
  expect with_costs(system.diagnoses(wanted, keep, costs)) == all
  for most in 0..all.size + 2 {
    expect with_costs(system.diagnoses(wanted, keep, costs, most)) == all.first_items(most)
  }
}
