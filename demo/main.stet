// Diagnoses a full adder that gives the wrong answer. That each gate works is an assumption, so a
// conflict is a set of gates that can't all be working.

import atms { Atms, Step }

type Wire = a | b | carry_in | half_sum | carry_a | carry_b | sum | carry_out
type Operation = exclusive_or | both | either

table Gate | operation: Operation | left: Wire | right: Wire | output: Wire {
  xor1     | :exclusive_or        | :a         | :b          | :half_sum
  xor2     | :exclusive_or        | :half_sum  | :carry_in   | :sum
  and1     | :both                | :a         | :b          | :carry_a
  and2     | :both                | :half_sum  | :carry_in   | :carry_b
  or1      | :either              | :carry_a   | :carry_b    | :carry_out
}

type Fact = works(Gate) | reads(Wire, Bool)

Fact is Shown {
  fn text(self) -> Text {
    match self {
      :works(gate) => "{gate.name} works"
      :reads(wire, level) => "{wire.name} is {Int(level)}"
    }
  }
}

fn alphabetical(first: Fact, second: Fact) -> Bool { "{first}" < "{second}" }

// Returns a working gate's output, if the inputs that are known settle it.
table output_of(operation: Operation, left: Bool?, right: Bool?) -> Bool? {
  :exclusive_or | some(x)     | some(y)     => x != y
  :both         | some(false) | _           => false
  :both         | _           | some(false) => false
  :both         | some(true)  | some(true)  => true
  :either       | some(true)  | _           => true
  :either       | _           | some(true)  => true
  :either       | some(false) | some(false) => false
  _             | _           | _           => none
}

fn describe_gate(edit circuit: Atms<Fact>, gate: Gate) {
  circuit.assume(:works(gate))
  levels: List<Bool?> = [none, false, true]
  for left in levels {
    for right in levels {
      output = output_of(gate.operation, left, right) else continue
      var antecedents: List<Fact> = [:works(gate)]
      if left is some(level) { antecedents.push(:reads(gate.left, level)) }
      if right is some(level) { antecedents.push(:reads(gate.right, level)) }
      circuit.justify(antecedents, :reads(gate.output, output))
    }
  }
}

// A measurement has no antecedents, since it's true whichever gates work.
fn measure(edit circuit: Atms<Fact>, wire: Wire, level: Bool) {
  circuit.justify([], :reads(wire, level))
}

fn describe_step(step: Step<Fact>) -> Text {
  match step.reason {
    :assumed => "suppose {step.fact}"
    :implied_by(facts) if facts.is_empty() => "we measured that {step.fact}"
    :implied_by(facts) => "so {step.fact}, from {facts}"
  }
}

fn main() {
  var circuit = Atms<Fact>.ordered_by(alphabetical, work_limit: 1_000_000)
  for gate in Gate.all { describe_gate(edit circuit, gate) }
  for wire in Wire.all {
    circuit.contradict([:reads(wire, false), :reads(wire, true)])
  }

  measure(edit circuit, :a, true)
  measure(edit circuit, :b, false)
  measure(edit circuit, :carry_in, true)
  Console.print("1 + 0 + 1 carries, given {circuit.label(:reads(:carry_out, true))}")

  measure(edit circuit, :sum, true)
  measure(edit circuit, :carry_out, false)
  Console.print("But the adder says 01. The conflicts are:")
  for conflict in circuit.conflicts() { Console.print("  {conflict}") }

  all_work = Gate.all.map(gate => Fact.works(gate))
  if circuit.explain_conflict(all_work) is some(contradiction) {
    Console.print("Here's why the first is one:")
    for step in contradiction.steps { Console.print("  {describe_step(step)}") }
    Console.print("  and {contradiction.facts} can't both be true")
  }

  Console.print("The diagnoses, best first, are:")
  for diagnosis in circuit.diagnoses(all_work).best {
    Console.print("  give up {diagnosis.give_up}, at cost {diagnosis.cost}")
  }
}
