// Labels and conflicts are exactly the minimal sets.

import atms { Atms }
import random
import ./support/helpers { assuming, no_limit }
import ./support/large_systems { large_system, large_system_facts }
import ./support/model { Fact, Model, Updates, record }
import ./support/small_systems { apply, expect_agrees }

test "a label has each minimal way to support a fact, smallest first" {
  var system = assuming<Text>(["sprinkler", "rain", "power", "hose"], work_limit: 1000)
  system.justify(["sprinkler", "power"], "wet")
  system.justify(["rain", "power"], "wet")
  system.justify(["power", "hose"], "wet")
  system.justify(["rain"], "wet")
  expect system.label("wet") == [["rain"], ["hose", "power"], ["power", "sprinkler"]]
  expect system.label("rain") == [["rain"]]
  expect system.label("never mentioned") == []
}

test "a fact with no antecedents needs no assumptions, even if it's an assumption itself" {
  var system = assuming<Text>(["a", "b"], work_limit: 1000)
  system.justify(["a", "b"], "c")
  system.justify([], "a")
  expect system.label("a") == [[]] and system.label("c") == [["b"]]
}

test "circular reasoning supports nothing by itself" {
  var system = assuming<Text>(["a"], work_limit: 1000)
  system.justify(["p"], "q")
  system.justify(["q"], "p")
  system.justify(["r", "a"], "r")
  expect system.label("p") == [] and system.label("q") == [] and system.label("r") == []

  system.justify(["a"], "p")
  expect system.label("p") == [["a"]] and system.label("q") == [["a"]]
}

test "a contradiction removes the sets that contain it, now and later" {
  var system = assuming<Text>(["a", "b", "c"], work_limit: 1000)
  system.justify(["a"], "p")
  system.justify(["p", "b", "c"], "q")
  system.contradict(["p", "b"])
  expect system.conflicts() == [["a", "b"]]
  expect system.label("q") == [] and system.label("p") == [["a"]]

  system.justify(["a", "b"], "r")
  expect system.label("r") == []
}

test "a smaller conflict replaces a larger one, and can rule out an assumption" {
  var system = assuming<Text>(["a", "b", "c"], work_limit: 1000)
  system.contradict(["a", "b"])
  system.contradict(["b", "c"])
  system.contradict(["a"])
  expect system.conflicts() == [["a"], ["b", "c"]] and system.label("a") == []
}

test "if the contradiction needs no assumptions, nothing has a consistent set" {
  var system = assuming<Text>(["a"], work_limit: 1000)
  system.justify([], "p")
  system.contradict(["p"])
  system.assume("b")
  expect system.conflicts() == [[]]
  expect system.label("a") == [] and system.label("b") == [] and system.label("p") == []

  var other = assuming<Text>(["a"], work_limit: 1000)
  other.contradict([])
  expect other.conflicts() == [[]] and other.label("a") == []
}

test "after each update, the labels are those found by trying everything" (updates: Updates) {
  var system = Atms<Fact>.new(no_limit), model = Model<Fact> {}
  for update in updates {
    apply(edit system, update)
    record(edit model, update)
    expect_agrees(system, model)
  }
}

fn expect_listed_once_in_order(sets: [List<Text>]) {
  for set in sets { expect set == Set.of(set).keys().sorted() }
  expect sets == Set.of(sets).keys().sorted_by(set => (set.size, set))
}

test "a large system's sets are sorted, and none is listed twice" (seed: u64) {
  var rng = random.new(seed)
  (system, _) = large_system(edit rng)
  expect_listed_once_in_order(system.conflicts())
  for fact in large_system_facts() { expect_listed_once_in_order(system.label(fact)) }
}
