// Asks for the diagnoses of large problems of several shapes, checks the answers, and prints the
// time and the steps that each question took.

import atms { Atms, Cost, Count, Diagnosis, WorkLimitExceeded }
import random
import ./common { verify }

// A fact is a kind and a number.
type Fact = (Text, Int)

const limit = 10_000_000
const all = Int.max_value()

data Setup { system: Atms<Fact>, wanted: List<Fact>, costs: Map<Fact, Cost> = Map() }

fn main() {
  verify(answer("the best 3 of 2^40", runs(40, 2), 3).size == 3)
  verify(answer("the best 10 of 2^10,000", runs(10_000, 2), 10).size == 10)
  verify(answer("all 2^17", runs(17, 2), all).size == 1 << 17)
  verify(answer("the best 10 for a conflict of 10,000", runs(1, 10_000), 10).size == 10)
  verify(answer("all 1,000 for a conflict of 1,000", runs(1, 1000), all).size == 1000)
  verify(answer("the best 3 for a chain of 500 conflicts", chain(501, 1), 3)[0].cost == 250)
  verify(answer("the same, shuffled and with costs", uneven_chain(501), 3)[0].cost == 501)
  verify(answer("the best for such a chain of 100,000", uneven_chain(100_000), 1)[0].cost == 99_999)
  verify(answer("the best for 7 linked groups of ten", linked_groups(7, 10), 1)[0].cost == 63)
  verify(answer("the best 10 for the same", linked_groups(7, 10), 10).all(each => each.cost == 63))
  verify(answer("the best for 1,000 such groups", linked_groups(1000, 10), 1)[0].cost == 9000)
  refusal("the best 3 for a chain of 2,000 conflicts", chain(2001, 1), 3)
  refusal("all 2^40", runs(40, 2), all)
  refusal("all 300^3", runs(3, 300), all)
  refusal("the best for 200 options that each rule out the next 5", chain(200, 5), 1)
  adders(200)
}

fn answer(name: Str, setup: Setup, most: Count) -> List<Diagnosis<Fact>> {
  start = Clock.monotonic()
  found = setup.system.diagnoses(setup.wanted, costs: setup.costs, most: most)
  Console.print(
    "{name}: {found.steps.with_commas()} steps in {(Clock.monotonic() - start).ms()} ms"
  )
  for each in found.best.first_items(10) { verify(setup.is_resolved_by(each.give_up)) }
  found.best
}

fn refusal(name: Str, setup: Setup, most: Count) {
  start = Clock.monotonic()
  _ = setup.system.diagnoses(
    setup.wanted,
    costs: setup.costs,
    most: most,
  ) catch WorkLimitExceeded(_) {
    Console.print("{name}: refused in {(Clock.monotonic() - start).ms()} ms")
    return
  }

  panic("it wasn't refused")
}

fn Setup.new(wanted: [Fact]) -> Setup {
  var system = Atms<Fact>.new(limit)
  for fact in wanted { system.assume(fact) }
  Setup { system, wanted }
}

fn Setup.is_resolved_by(self, give_up: [Fact]) -> Bool {
  gone = Set.of(give_up)
  @system.is_consistent(@wanted.filter(fact => not gone.has(fact)))
}

// Each run of `width` options is a conflict.
fn runs(count: Size, width: Size) -> Setup {
  var setup = Setup.new(List.filled_by(count * width, n => ("option", n)))
  for run in 0..count {
    setup.system.contradict(setup.wanted[run * width..(run + 1) * width])
  }

  setup
}

// Each option rules out the next few.
fn chain(count: Size, reach: Size) -> Setup {
  var setup = Setup.new(List.filled_by(count, n => ("option", n)))
  for n in 0..count {
    for other in n + 1..min(n + 1 + reach, count) {
      setup.system.contradict([("option", n), ("option", other)])
    }
  }

  setup
}

// The options cost from 1 to 3, and are assumed in a random order.
fn uneven_chain(count: Size) -> Setup {
  var options: List<Fact> = List.filled_by(count, n => ("option", n + 1)), rng = random.new(0)
  rng.shuffle(edit options)
  var setup = Setup.new(options)
  for n in 1..=count {
    setup.costs[("option", n)] = 1 + n % 3
    if n < count { setup.system.contradict([("option", n), ("option", n + 1)]) }
  }

  setup
}

// Each group's last option rules out the next group's first.
fn linked_groups(count: Size, width: Size) -> Setup {
  var setup = Setup.new(List.filled_by(count * width, n => ("option", n)))
  for first in 0..count * width by width {
    setup.system.at_most_one(setup.wanted[first..first + width])
    if first > 0 { setup.system.contradict(setup.wanted[first - 1..first + 1]) }
  }

  setup
}

// Each adder has its own inputs and broken gates. In half of them, a carry goes a long way, so the
// conflicts are wide and overlap.
fn adders(count: Size) {
  var steps = List<Int>()
  for seed in 0..count {
    setup = broken_adder(u64(seed), has_long_carries: seed % 2 == 1)
    found = setup.system.diagnoses(setup.wanted, most: 10)
    verify(found.best[0].cost <= 4)
    for each in found.best {
      verify(setup.is_resolved_by(each.give_up))
      for gate in each.give_up {
        verify(not setup.is_resolved_by(each.give_up.filter(other => other != gate)))
      }
    }

    steps.push(found.steps)
  }

  steps.sort()
  (median, most) = (steps[count / 2].with_commas(), steps[count - 1].with_commas())
  Console.print(
    "the best 10 for {count} 64-bit adders: {median} steps typically, and at most {most}"
  )
}

// A wire has the name of the gate or the input that drives it.
data Wire { name: Text, bit: Int, level: Bool }

fn Wire.reads(self, level: Bool) -> Fact { ("{@name} is {level}", @bit) }

fn broken_adder(seed: u64, has_long_carries: Bool) -> Setup {
  names: List<Text> = ["xor1", "xor2", "and1", "and2", "or1"]
  var gates: List<Fact> = List.filled_by(64 * 5, n => (names[n % 5], n / 5)), rng = random.new(seed)
  var setup = Setup.new(gates), carry = Wire { name: "carry", bit: 0, level: true }
  rng.shuffle(edit gates)
  broken = gates[..4]
  setup.measure(carry)
  for bit in 0..64 {
    a = Wire { name: "a", bit, level: rng.below(2) == 0 }
    stops_carry = rng.below(if has_long_carries { 16 } else { 2 }) == 0
    b = Wire { name: "b", bit, level: a.level == stops_carry }
    half_sum = setup.gate("xor1", a, b, broken)
    sum = setup.gate("xor2", half_sum, carry, broken)
    carry_a = setup.gate("and1", a, b, broken)
    carry_b = setup.gate("and2", half_sum, carry, broken)
    carry = setup.gate("or1", carry_a, carry_b, broken)
    for wire in [a, b, sum] { setup.measure(wire) }
  }

  setup.measure(carry)
  setup
}

fn Setup.measure(edit self, wire: Wire) {
  @system.justify([], wire.reads(wire.level))
  @system.contradict([wire.reads(false), wire.reads(true)])
}

// Describes a gate, and returns its output, which is the wrong one if the gate is broken.
fn Setup.gate(edit self, name: Str, left: Wire, right: Wire, broken: [Fact]) -> Wire {
  works: Fact = (name, left.bit)
  level = output_of(name, left.level, right.level) != broken.has(works)
  output = Wire { name, bit: left.bit, level }
  for x in [false, true] {
    for y in [false, true] {
      @system.justify([works, left.reads(x), right.reads(y)], output.reads(output_of(name, x, y)))
    }

    if output_of(name, x, false) != output_of(name, x, true) { continue }
    for input in [left, right] {
      @system.justify([works, input.reads(x)], output.reads(output_of(name, x, x)))
    }
  }

  output
}

fn output_of(name: Str, x: Bool, y: Bool) -> Bool {
  if name.starts_with("xor") { x != y } else if name.starts_with("and") { x and y } else { x or y }
}
