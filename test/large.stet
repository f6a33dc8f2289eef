// Runs large problems of several shapes, checks their answers, and prints the time and the steps
// that each took.

import atms { Atms, WorkLimitExceeded }
import ./common { numbers, verify }

// A fact is a kind and a number.
type Fact = (Text, Int)

const no_limit = Int.max_value()
const usual_limit = 10_000_000

fn main() {
  timed("a ring of 500,000 facts", () => ring(500_000))
  timed("20,000 options with 100,000 conflicts", () => options(20_000))
  timed("a justification with 10,000 antecedents", () => wide(10_000))
  timed("20,000 justifications of one fact", () => alternatives(20_000))
  timed("a label of 2^15 sets", () => choices(15))
  timed("60 choices that one antecedent settles", () => settled_choices(60))
  timed("the 92 ways to place 8 queens", () => queens(8, 92))
  timed("a label of 2^60 sets, refused", () => refused(60))
  timed("at most one of 200 assumptions", () => one_group(200, are_assumed: true))
  timed("at most one of 2,000 unsupported facts", () => one_group(2000, are_assumed: false))
  timed("at most one of a million facts, refused", () => refused_group(1_000_000))
  timed("at most one of 200 models with 200 features", () => models(200, 200))
  timed("the pairs of 500 assumptions, in reverse", () => reversed_pairs(500))
  compare_groups_with_pairs() catch e { panic("{e}") }
  compare_late_with_early() catch e { panic("{e}") }
}

// The problem returns the steps that its updates took.
fn timed<E>(name: Str, problem: fn() -> Int fails E) fails E {
  start = Clock.monotonic()
  steps = problem()
  Console.print("{name}: {steps.with_commas()} steps in {(Clock.monotonic() - start).ms()} ms")
}

// One update has to go all the way around, and so does the explanation.
fn ring(count: Size) -> Int {
  var system = Atms<Fact>.new(no_limit), steps = 0
  for n in 0..count {
    steps += system.justify([("link", n)], ("link", (n + 1) % count))
  }

  steps += system.assume(("link", 0))

  last: Fact = ("link", count - 1)
  verify(system.label(last) == [[("link", 0)]])
  verify(system.scenario([("link", 0)]).explain(last)?.size == count)
  steps
}

// Each option has a feature that rules out the next five options.
fn options(count: Size) -> Int {
  var system = Atms<Fact>.new(no_limit), steps = 0
  for n in 0..count {
    steps += system.assume(("option", n))
    steps += system.justify([("option", n)], ("feature", n))
  }

  for n in 0..count {
    for gap in 1..=5 {
      steps += system.contradict([("feature", n), ("option", (n + gap) % count)])
    }
  }

  verify(system.conflicts().size == count * 5)
  scenario = system.scenario(List.filled_by(count / 10, n => ("option", n * 10)))
  for n in 0..count { verify(scenario.holds(("feature", n)) == (n % 10 == 0)) }
  steps
}

fn wide(count: Size) -> Int {
  var system = Atms<Fact>.new(1_000_000)
  parts: List<Fact> = List.filled_by(count, n => ("part", n))
  var steps = system.justify(parts, ("whole", 0))
  for part in parts { steps += system.assume(part) }
  verify(system.label(("whole", 0)) == [parts])
  steps
}

fn alternatives(count: Size) -> Int {
  var system = Atms<Fact>.new(no_limit), steps = 0
  for n in 0..count {
    steps += system.assume(("cause", n))
    steps += system.justify([("cause", n)], ("effect", 0))
  }

  verify(system.label(("effect", 0)).size == count)
  steps
}

// Either of two assumptions supports each choice.
fn add_choices(edit system: Atms<Fact>, count: Size) -> List<Fact> {
  for n in 0..count {
    for side in ["left", "right"] {
      system.assume((side, n))
      system.justify([(side, n)], ("choice", n))
    }
  }

  List.filled_by(count, n => ("choice", n))
}

fn choices(count: Size) -> Int {
  var system = Atms<Fact>.new(no_limit)
  steps = system.justify(add_choices(edit system, count), ("all", 0))
  verify(system.label(("all", 0)).size == 1 << count)
  steps
}

// The label has one set, but there would be 2^count on the way to it if the preset were taken last.
fn settled_choices(count: Size) -> Int {
  var system = Atms<Fact>.new(100_000_000)
  antecedents = add_choices(edit system, count)
  lefts: List<Fact> = List.filled_by(count, n => ("left", n))
  system.justify(lefts, ("preset", 0))
  steps = system.justify(antecedents + [("preset", 0)], ("all", 0))
  verify(system.label(("all", 0)) == [lefts])
  steps
}

fn queens(size: Size, solutions: Int) -> Int {
  var system = Atms<Fact>.new(no_limit), steps = 0
  for square in 0..size * size {
    steps += system.assume(("queen", square))
    steps += system.justify([("queen", square)], ("row", square / size))
    for other in 0..square {
      (down, across) = (square / size - other / size, (square % size - other % size).abs())
      if down == 0 or across == 0 or down == across {
        steps += system.contradict([("queen", square), ("queen", other)])
      }
    }
  }

  steps += system.justify(List.filled_by(size, row => ("row", row)), ("solved", 0))
  verify(system.label(("solved", 0)).size == solutions)
  steps
}

fn refused(count: Size) -> Int {
  var system = Atms<Fact>.new(1_000_000_000)
  _ = system.justify(add_choices(edit system, count), ("all", 0)) catch WorkLimitExceeded(e) {
    verify(system.label(("all", 0)).is_empty())
    return e.limit
  }

  panic("it wasn't refused")
}

fn one_group(count: Size, are_assumed: Bool) -> Int {
  var system = Atms<Int>.new(usual_limit)
  group = numbers(1, count)
  if are_assumed {
    for fact in group { system.assume(fact) }
  }

  steps = system.at_most_one(group)
  verify(system.conflicts().size == if are_assumed { count * (count - 1) / 2 } else { 0 })
  verify(system.contradict([1, count]) == 0)
  steps
}

fn refused_group(count: Size) -> Int {
  var system = Atms<Int>.new(usual_limit)
  _ = system.at_most_one(numbers(1, count)) catch WorkLimitExceeded(e) { return e.limit }
  panic("it wasn't refused")
}

fn models(count: Size, feature_count: Size) -> Int {
  var system = Atms<Int>.new(usual_limit)
  for model in numbers(1, count) {
    system.assume(model)
    for feature in numbers(1, feature_count) { system.justify([model], -feature) }
  }

  steps = system.at_most_one(numbers(1, count))
  verify(system.conflicts().size == count * (count - 1) / 2 and system.label(-1).size == count)
  steps
}

fn reversed_pairs(count: Size) -> Int {
  var system = Atms<Int>.new(4 * count), steps = 0
  for fact in numbers(0, count) { system.assume(fact) }
  for low in reverse 0..count {
    for high in reverse low + 1..count { steps += system.contradict([low, high]) }
  }

  verify(system.conflicts().size == count * (count - 1) / 2)
  steps
}

// Steps wouldn't show a call that copies or walks the whole system, so this compares times. It
// takes the best of several turns, in case the machine is busy.
fn compare_groups_with_pairs() {
  var by_groups = 1h, by_pairs = 1h
  for _ in 0..5 {
    by_groups = min(by_groups, time_for_groups_of_ten(is_by_pairs: false))
    by_pairs = min(by_pairs, time_for_groups_of_ten(is_by_pairs: true))
  }

  Console.print("2,000 groups of ten: {by_groups.ms()} ms, or {by_pairs.ms()} ms pair by pair")
  if by_groups > by_pairs * 3 { panic("groups are much slower than their pairs") }
}

fn time_for_groups_of_ten(is_by_pairs: Bool) -> Duration {
  var system = Atms<Int>.new(usual_limit)
  for fact in numbers(1, 20_000) { system.assume(fact) }

  start = Clock.monotonic()
  for first in 1..20_000 by 10 {
    group = numbers(first, 10)
    if is_by_pairs {
      for at, high in group {
        for low in group[..at] { system.contradict([low, high]) }
      }
    } else {
      system.at_most_one(group)
    }
  }

  elapsed = Clock.monotonic() - start
  tens = numbers(1, 2000).map(n => n * 10)
  verify(system.conflicts().size == 90_000)
  verify(system.is_consistent(tens) and not system.is_consistent(tens + [1]))
  elapsed
}

fn compare_late_with_early() {
  var if_late = 1h, if_early = 1h
  for _ in 0..3 {
    if_late = min(if_late, time_to_rule_out_the_rest(numbers(1, 200_000) + [0]))
    if_early = min(if_early, time_to_rule_out_the_rest(numbers(0, 200_001)))
  }

  Console.print(
    "one option against 200,000: {if_late.ms()} ms, or {if_early.ms()} ms if it's first"
  )
  if if_late > if_early * 3 { panic("an assumption is much slower for being made late") }
}

// Option 0 rules out each of the others.
fn time_to_rule_out_the_rest(options: [Int]) -> Duration {
  start = Clock.monotonic()
  var system = Atms<Int>.new(1000)
  for option in options { system.assume(option) }
  for other in 1..options.size { system.contradict([0, other]) }
  system.justify([0], -1)

  elapsed = Clock.monotonic() - start
  verify(system.conflicts().size == options.size - 1 and system.label(-1) == [[0]])
  elapsed
}
