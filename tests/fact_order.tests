// The order of the facts within an update makes no difference, then or later.

import atms { Atms, Step }
import ../test/common { numbers }

fn steps_of_each_call(antecedents: [Int]) -> List<Int> {
  var system = Atms<Int>.new(work_limit: 10_000_000)
  var steps: List<Int> = [system.justify(antecedents, -1)]
  for n in 0..=5000 { steps.push(system.assume(n)) }
  for n in 1..=5000 { steps.push(system.contradict([0, n])) }
  for n in 10_001..=13_000 { steps.push(system.justify([10_000], n)) }
  steps.push(system.justify([0], 10_000))
  expect system.label(13_000) == [[0]]
  steps
}

test "reversing a justification's antecedents changes no later call's steps" {
  set_time_limit(120s)
  expect steps_of_each_call(numbers(0, 5001).reversed()) == steps_of_each_call(numbers(0, 5001))
}

fn explanation(antecedents: [Text]) -> List<Step<Text>>? {
  var system = Atms<Text>.new(work_limit: 10_000_000)
  system.justify(antecedents, "goal")
  system.assume("a")
  system.assume("b")
  system.justify(["a"], "x")
  system.justify(["b"], "x")
  system.scenario(["a", "b"]).explain("goal")
}

test "every order of a justification's antecedents gives the same explanation" {
  order = each("abx", "axb", "bax", "bxa", "xab", "xba")
  expect try explanation(order.char_list().map(fact => "{fact}"))
    == try explanation(["a", "b", "x"])
}
