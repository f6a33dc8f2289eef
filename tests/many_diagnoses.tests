// Generated systems with more conflicts than the other tests' have, so that there are many
// diagnoses, many ties, and several groups of conflicts that share no assumptions.

import atms { Atms, WorkLimitExceeded }
import random
import ./support/helpers { shuffled, with_costs }
import ./support/questions { Question, draw_question, shuffled_system }

test "at most N gives the first N of those found by trying everything" (seed: u64) {
  var rng = random.new(seed)
  Question { model, wanted, keep, costs } = draw_question(edit rng)
  system = shuffled_system(model, edit rng)
  all = model.diagnoses(wanted, keep, fact => costs.get(fact) else 1)
  expect with_costs(system.diagnoses(wanted, keep, costs)) == all
  for most in 0..all.size + 2 {
    expect with_costs(system.diagnoses(wanted, keep, costs, most)) == all.first_items(most)
  }
}

test "the order of the facts, and repeats, change neither the answer nor its steps" (seed: u64) {
  var rng = random.new(seed)
  Question { model, wanted, keep, costs } = draw_question(edit rng)
  system = shuffled_system(model, edit rng)
  wanted_twice = shuffled(wanted + wanted, edit rng)
  keep_twice = shuffled(keep + keep, edit rng)
  expect system.diagnoses(wanted_twice, keep_twice, costs) == system.diagnoses(wanted, keep, costs)
}

test "a question is answered in full at its steps, and refused at any lower limit" (seed: u64) {
  var rng = random.new(seed)
  Question { model, wanted, keep, costs } = draw_question(edit rng)
  var system = shuffled_system(model, edit rng)
  most = 1 + rng.below(8)
  answer = system.diagnoses(wanted, keep, costs, most)
  system.work_limit = answer.steps
  expect system.diagnoses(wanted, keep, costs, most) == answer
  if answer.steps == 0 { return }

  for limit in [0, rng.below(answer.steps), answer.steps - 1] {
    system.work_limit = limit
    expect system.diagnoses(wanted, keep, costs, most) fails WorkLimitExceeded { limit }
  }
}

fn is_greater(a: Int, b: Int) -> Bool { a > b }

test "members and ties go by the ordering that the system was given" {
  var system = Atms<Int>.ordered_by(is_greater, work_limit: 1000)
  for n in 1..=4 { system.assume(n) }
  system.contradict([1, 4])
  system.contradict([2, 3])
  expect system.diagnoses([1, 2, 3, 4]).best.map(each => each.give_up)
    == [[4, 3], [4, 2], [3, 1], [2, 1]]
}
