import atms { Atms }
import ./support/helpers { assuming }

test "a label has each minimal way to support a fact, smallest first" {
  var system = assuming<Text>(["sprinkler", "rain", "power", "hose"], work_limit: 1000)
  system.justify(["sprinkler", "power"], "wet")
  system.justify(["rain", "power"], "wet")
  system.justify(["power", "hose"], "wet")
  system.justify(["rain"], "wet")
  expect system.label("wet") == [["rain"], ["hose", "power"], ["power", "sprinkler"]]
  expect system.label("rain") == [["rain"]]
  expect system.label("never mentioned") == []
}

test "a fact with no antecedents needs no assumptions, even if it's an assumption itself" {
  var system = assuming<Text>(["a", "b"], work_limit: 1000)
  system.justify(["a", "b"], "c")
  system.justify([], "a")
  expect system.label("a") == [[]] and system.label("c") == [["b"]]
}

test "circular reasoning supports nothing by itself" {
  var system = assuming<Text>(["a"], work_limit: 1000)
  system.justify(["p"], "q")
  system.justify(["q"], "p")
  system.justify(["r", "a"], "r")
  expect system.label("p") == [] and system.label("q") == [] and system.label("r") == []

  system.justify(["a"], "p")
  expect system.label("p") == [["a"]] and system.label("q") == [["a"]]
}

test "a contradiction removes the sets that contain it, now and later" {
  var system = assuming<Text>(["a", "b", "c"], work_limit: 1000)
  system.justify(["a"], "p")
  system.justify(["p", "b", "c"], "q")
  system.contradict(["p", "b"])
  expect system.conflicts() == [["a", "b"]]
  expect system.label("q") == [] and system.label("p") == [["a"]]

  system.justify(["a", "b"], "r")
  expect system.label("r") == []
}

test "a smaller conflict replaces a larger one, and can rule out an assumption" {
  var system = assuming<Text>(["a", "b", "c"], work_limit: 1000)
  system.contradict(["a", "b"])
  system.contradict(["b", "c"])
  system.contradict(["a"])
  expect system.conflicts() == [["a"], ["b", "c"]] and system.label("a") == []
}

test "if the contradiction needs no assumptions, nothing has a consistent set" {
  var system = assuming<Text>(["a"], work_limit: 1000)
  system.justify([], "p")
  system.contradict(["p"])
  system.assume("b")
  expect system.conflicts() == [[]]
  expect system.label("a") == [] and system.label("b") == [] and system.label("p") == []

  var other = assuming<Text>(["a"], work_limit: 1000)
  other.contradict([])
  expect other.conflicts() == [[]] and other.label("a") == []
}

type Sign = sunny | warm | nice

fn later_case_first(a: Sign, b: Sign) -> Bool { Int(a) > Int(b) }

test "a variant can be the fact type, with an ordering of the caller's" {
  var system = Atms<Sign>.ordered_by(later_case_first, work_limit: 1000)
  system.assume(:sunny)
  system.assume(:warm)
  system.justify([:sunny, :warm], :nice)
  expect system.label(:nice) == [[:warm, :sunny]]
}

data Reading { wire: Text, volts: Int }

Reading is Ordered

test "an ordered record can be the fact type" {
  (high, low) = (Reading { wire: "a", volts: 5 }, Reading { wire: "a", volts: 0 })
  var system = Atms<Reading>.new(work_limit: 1000)
  system.assume(high)
  system.assume(low)
  system.contradict([high, low, high])
  expect system.conflicts() == [[low, high]]
}

fn none_first(a: Int?, b: Int?) -> Bool { (a else -1) < (b else -1) }

test "none can be a fact, and concluding it isn't a contradiction" {
  var system = Atms<Int?>.ordered_by(none_first, work_limit: 1000)
  system.assume(1)
  system.justify([1], none)
  expect system.label(none) == [[1]] and system.conflicts() == []
}
