// Saying something again takes no steps, and leaves no trace.

import atms { Atms }
import ./support/examples { add_choices, colour_pairs, colours, one_colour }
import ./support/helpers { assuming, no_limit }
import ./support/model { Fact, Updates }
import ./support/small_systems { apply, expect_same_answers, reworded }

test "repeating updates takes no steps, and adds none to later ones" (updates: Updates) {
  var once = Atms<Fact>.new(no_limit), repeated = Atms<Fact>.new(no_limit)
  for at, update in updates {
    expect apply(edit repeated, update) == apply(edit once, update)
    for earlier in updates[..at + 1] { expect apply(edit repeated, reworded(earlier)) == 0 }
  }

  expect_same_answers(repeated, once)
}

test "pairs that either call has given take no steps, at any limit" {
  var car = one_colour(), by_hand = assuming(colours)
  for pair in colour_pairs { by_hand.contradict(pair) }

  var system = each(car, by_hand)
  system.work_limit = each(0, 10_000_000)
  expect system.at_most_one(["blue", "red", "green"]) == 0
  expect system.at_most_one(["red", "blue"]) == 0
  expect system.contradict(["red", "blue"]) == 0
  expect system.conflicts() == colour_pairs
}

test "saying a justification again doesn't get a later update refused" {
  var system = Atms<Text>.new(work_limit: 10_000)
  antecedents = add_choices(edit system, 5) + ["go"]
  for _ in 0..10 { system.justify(antecedents, "all") }
  expect system.assume("go") succeeds
  expect system.label("all").size == 32
}
