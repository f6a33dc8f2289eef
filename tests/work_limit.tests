import atms { Atms, NotAnAssumption, WorkLimitExceeded }
import ../test/common { numbers }
import ./support/helpers { assuming }

// Each of the choices is supported by either of two assumptions, so all of them together have
// 2^count minimal sets.
fn add_choices(edit system: Atms<Text>, count: Size) -> List<Text> {
  for n in 0..count {
    for option in ["left {n}", "right {n}"] {
      system.assume(option)
      system.justify([option], "choice {n}")
    }
  }

  List.filled_by(count, n => "choice {n}")
}

test "a justification whose label would be exponential is refused" {
  var system = Atms<Text>.new(work_limit: 100_000)
  choices = add_choices(edit system, 60)
  expect system.justify(choices, "all") fails WorkLimitExceeded { limit: 100_000 }
  expect system.contradict(choices) fails WorkLimitExceeded { limit: 100_000 }
  expect system.label("all") == [] and system.conflicts() == []

  system.justify(choices[..5], "all")
  expect system.label("all").size == 32
}

test "an antecedent that settles the choices is used before they multiply" {
  var system = Atms<Text>.new(work_limit: 100_000)
  choices = add_choices(edit system, 30)
  system.justify(List.filled_by(30, n => "left {n}"), "preset")
  system.justify(choices + ["preset"], "all")
  expect system.label("all") == system.label("preset")
}

test "choices don't multiply if an earlier update ruled them out or made them needless" {
  var system = Atms<Text>.new(work_limit: 1000)
  choices = add_choices(edit system, 30)
  system.assume("go")
  is_ruled_out = each(false, true)
  if is_ruled_out { system.contradict(["go"]) } else { system.justify(["go"], "all") }
  system.justify(choices + ["go"], "all")
  expect system.label("all").size == if is_ruled_out { 0 } else { 1 }
}

test "a refused assumption can be made later, with a higher limit" {
  var system = Atms<Text>.new(work_limit: 1000)
  system.justify(add_choices(edit system, 7) + ["go"], "all")
  system.justify(["go"], "started")
  expect system.assume("go") fails WorkLimitExceeded { limit: 1000 }
  expect system.label("go") == [] and system.label("started") == []
  expect system.scenario(["go"]) fails NotAnAssumption { fact: "go" }

  system.work_limit = 1_000_000
  system.assume("go")
  expect system.label("all").size == 128 and system.label("started") == [["go"]]
}

test "removing inconsistent sets counts as work too" {
  var system = Atms<Text>.new(work_limit: 200)
  system.assume("a")
  for n in 0..500 { system.justify(["a"], "fact {n}") }
  expect system.contradict(["a"]) fails WorkLimitExceeded { limit: 200 }
  expect system.label("fact 499") == [["a"]]
}

test "a local update costs the same in a large system as in a small one" {
  var costs = List<Int>()
  for count in [2, 500] {
    var system = Atms<Text>.new(work_limit: 1000)
    _ = add_choices(edit system, count)
    for n in 1..count { system.contradict(["left {n}", "right {n}"]) }
    costs.push(system.contradict(["left 0", "right 0"]))
  }

  expect costs[0] == costs[1]
}

test "a refusal names the limit" {
  expect "{WorkLimitExceeded { limit: 5 }}" == "the call needs more than the work limit of 5 steps"
}

test "an update and a question are refused in the same words" {
  var system = Atms<Text>.new(work_limit: 1000), texts = List<Text>()
  system.assume("a")
  system.work_limit = 0
  _ = system.assume("b") catch e { texts.push("{e}") }
  _ = system.diagnoses(["a"]) catch e { texts.push("{e}") }
  expect texts == List.filled(2, Text("the call needs more than the work limit of 0 steps"))
}

// One update gives the first link a set of each of these sizes. Each contains the smaller ones.
fn steps_to_reach_a_chain(sizes: [Size], chain_size: Size) -> Int {
  var system = Atms<Text>.new(work_limit: 1_000_000)
  for size in sizes {
    system.assume("extra {size}")
    system.justify(List.filled_by(size, n => "extra {n + 1}") + ["go"], "link 0")
  }

  for n in 0..chain_size { system.justify(["link {n}"], "link {n + 1}") }
  system.assume("go")
}

fn steps_along_the_chain(sizes: [Size]) -> Int {
  steps_to_reach_a_chain(sizes, 100) - steps_to_reach_a_chain(sizes, 0)
}

test "no work is spent on following a set that a smaller one will replace" {
  sizes: List<Size> = each([1, 2, 3, 4], [4, 3, 2, 1], [3, 1, 4, 2])
  expect steps_along_the_chain(sizes) == steps_along_the_chain([1])
}

test "saying a justification again doesn't get a later update refused" {
  var system = Atms<Text>.new(work_limit: 10_000)
  antecedents = add_choices(edit system, 5) + ["go"]
  for _ in 0..10 { system.justify(antecedents, "all") }
  expect system.assume("go") succeeds
  expect system.label("all").size == 32
}

test "a conflict among 3,000 assumptions fits the limit that README suggests" {
  parts = numbers(0, 3000)
  var system = assuming(parts)
  expect system.contradict(parts) succeeds
  expect system.conflicts() == [parts]
}
