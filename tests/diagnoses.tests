import atms { Atms, Cost, Diagnoses, NotAnAssumption, WorkLimitExceeded }
import ../test/common { numbers }
import ./support/helpers { assuming, with_costs }

const all_four: List<Text> = ["a", "b", "c", "d"]

fn example() -> Atms<Text> {
  var system = assuming(all_four, work_limit: 1000)
  system.contradict(["a", "b"])
  system.contradict(["b", "c"])
  system.justify(["b", "d"], "x")
  system
}

fn costing(facts: [Text], cost: Cost) -> Map<Text, Cost> { Map.of(facts, fact => (fact, cost)) }

test "the cheapest diagnosis comes first, and then the smallest" {
  system = example()
  expect with_costs(system.diagnoses(all_four)) == [(["b"], 1), (["a", "c"], 2)]
  expect with_costs(system.diagnoses(all_four, costs: costing(["d"], 0)))
    == [(["b"], 1), (["a", "c"], 2)]
  expect with_costs(system.diagnoses(all_four, costs: costing(["b"], 2)))
    == [(["b"], 2), (["a", "c"], 2)]

  costs = costing(["b"], 3)
  expect with_costs(system.diagnoses(all_four, costs: costs)) == [(["a", "c"], 2), (["b"], 3)]
  expect with_costs(system.diagnoses(all_four, costs: costs, most: 1)) == [(["a", "c"], 2)]
  expect with_costs(system.diagnoses(all_four, costs: costs, most: 0)) == []
}

test "the largest costs add up, and those of other facts are ignored" {
  costs = costing(all_four + ["x", "never mentioned"], 1_000_000_000)
  expect with_costs(example().diagnoses(all_four, costs: costs))
    == [(["b"], 1_000_000_000), (["a", "c"], 2_000_000_000)]
}

test "a diagnosis leaves every fact to keep" {
  system = example()
  expect with_costs(system.diagnoses(all_four, keep: ["x"])) == [(["a", "c"], 2)]
  expect with_costs(system.diagnoses(all_four, keep: ["b"])) == [(["a", "c"], 2)]
  expect with_costs(system.diagnoses(all_four, keep: ["x", "a"])) == []
  expect with_costs(system.diagnoses(all_four, keep: ["never mentioned"])) == []
}

test "only the wanted assumptions are made" {
  system = example()
  expect with_costs(system.diagnoses(["a", "c", "d"])) == [([], 0)]
  expect with_costs(system.diagnoses(["a", "c", "d"], keep: ["x"])) == []
  expect with_costs(system.diagnoses(["a"], keep: ["d"])) == []
  expect with_costs(system.diagnoses([])) == [([], 0)]
  expect with_costs(system.diagnoses(["b", "a", "a"])) == [(["a"], 1), (["b"], 1)]
}

test "a wanted fact that isn't an assumption is named, whatever else is asked" {
  var system = example()
  system.work_limit = each(0, 1000)
  expect system.diagnoses(["a", "x"]) fails NotAnAssumption { fact: "x" }
  expect system.diagnoses(["a", "x"], most: 0) fails NotAnAssumption { fact: "x" }
  expect system.diagnoses(["a", "z"], keep: ["z"]) fails NotAnAssumption { fact: "z" }
}

test "at a limit of 0, only a question that needs no search is answered" {
  var system = example()
  system.work_limit = 0
  expect system.diagnoses(all_four) fails WorkLimitExceeded { limit: 0 }
  expect system.diagnoses(all_four, most: 0) == Diagnoses<Text> { best: [], steps: 0 }
  expect system.diagnoses(all_four, keep: ["x", "z"]) == Diagnoses<Text> { best: [], steps: 0 }
}

test "there's no diagnosis if a contradiction follows from no assumptions" {
  var system = example()
  system.justify([], "y")
  system.contradict(["y"])
  expect with_costs(system.diagnoses(all_four)) == []
  expect with_costs(system.diagnoses([])) == []
}

test "an assumption can't be given up while a remaining one implies it" {
  var system = assuming<Text>(["p", "q", "r"], work_limit: 1000)
  system.justify(["p"], "q")
  system.contradict(["q", "r"])
  expect with_costs(system.diagnoses(["p", "q", "r"])) == [(["r"], 1), (["p", "q"], 2)]
  expect with_costs(system.diagnoses(["p", "r"], keep: ["q"])) == [(["r"], 1)]
}

// The numbers from 1 are assumptions, and each run of `width` of them is a conflict.
fn runs(count: Size, width: Size) -> Atms<Int> {
  var system = assuming(numbers(1, count * width))
  for run in 0..count {
    system.contradict(numbers(1, width).map(n => run * width + n))
  }

  system
}

test "the best 3 of 2^40 diagnoses fit the limit, and all of them don't" {
  set_time_limit(120s)
  system = runs(40, 2)
  odd = List.filled_by(38, n => 2 * n + 1)
  answer = system.diagnoses(numbers(1, 80), most: 3)
  expect answer.best.map(each => each.give_up) == [odd + [77, 79], odd + [77, 80], odd + [78, 79]]
  expect answer.best.all(each => each.cost == 40)
  expect system.diagnoses(numbers(1, 80)) fails WorkLimitExceeded { limit: 10_000_000 }
  expect system.diagnoses(numbers(1, 80), most: 3) == answer
}

test "the best 3 of 30^8 diagnoses take just the steps that the answer says" {
  var system = runs(8, 30), costs = Map<Int, Cost>()
  wanted = numbers(1, 240)
  for n in wanted {
    costs[n] = if n % 30 == 0 { 1 } else { 2 }
  }

  answer = system.diagnoses(wanted, costs: costs, most: 3)
  rest: List<Int> = [60, 90, 120, 150, 180, 210, 240]
  expect answer.best.map(each => each.give_up) == [[30] + rest, [1] + rest, [2] + rest]
  expect answer.best.map(each => each.cost) == [8, 9, 9]

  system.work_limit = answer.steps
  expect system.diagnoses(wanted, costs: costs, most: 3) == answer
  limit = answer.steps - 1
  system.work_limit = limit
  expect system.diagnoses(wanted, costs: costs, most: 3) fails WorkLimitExceeded { limit }
}

test "30 separate choices of one option in three don't multiply" {
  var system = Atms<Int>.new(work_limit: 20_000)
  for n in 0..90 {
    system.assume(n + 1)
    system.contradict([n + 1, n / 3 * 3 + (n + 1) % 3 + 1])
  }

  first = numbers(1, 87).filter(n => n % 3 != 0)
  expect system.diagnoses(numbers(1, 90), most: 2).best.map(each => each.give_up)
    == [first + [88, 89], first + [88, 90]]
}

test "asking for all isn't refused when the facts to keep leave none" {
  var system = runs(40, 2)
  system.justify([101], 100)
  system.work_limit = 10_000
  keep: List<Int> = each([1, 2], [79, 80], [100])
  expect system.diagnoses(numbers(1, 80), keep).best == []
}
