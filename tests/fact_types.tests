// The types that facts can have, and the orderings that can be given for them.

import atms { Atms }
import ./support/helpers { assuming }

type Sign = sunny | warm | nice

fn later_case_first(a: Sign, b: Sign) -> Bool { Int(a) > Int(b) }

test "a variant can be the fact type, with an ordering of the caller's" {
  var system = Atms<Sign>.ordered_by(later_case_first, work_limit: 1000)
  system.assume(:sunny)
  system.assume(:warm)
  system.justify([:sunny, :warm], :nice)
  expect system.label(:nice) == [[:warm, :sunny]]
}

data Reading { wire: Text, volts: Int }

Reading is Ordered

test "an ordered record can be the fact type" {
  (high, low) = (Reading { wire: "a", volts: 5 }, Reading { wire: "a", volts: 0 })
  var system = Atms<Reading>.new(work_limit: 1000)
  system.assume(high)
  system.assume(low)
  system.contradict([high, low, high])
  expect system.conflicts() == [[low, high]]
}

fn none_first(a: Int?, b: Int?) -> Bool { (a else -1) < (b else -1) }

test "none can be a fact, and concluding it isn't a contradiction" {
  var system = Atms<Int?>.ordered_by(none_first, work_limit: 1000)
  system.assume(1)
  system.justify([1], none)
  expect system.label(none) == [[1]] and system.conflicts() == []
}

type Hundredths = Decimal(2)

test "decimals go by their value, however they're written" {
  amounts: List<Hundredths> = [10, 2.5, 0.5]
  var system = assuming(amounts)
  system.at_most_one(amounts)
  expect system.conflicts() == [[0.5, 2.5], [0.5, 10], [2.5, 10]]
  expect system.assume(2.50) == 0
}
