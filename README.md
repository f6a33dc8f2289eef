# atms
An assumption-based truth maintenance system. You mark some facts as assumptions, and say which facts together imply another or are contradictory. The package labels every fact with the minimal consistent sets of assumptions that support it, and keeps those labels current. So you can compare many what-if scenarios without reasoning through each one.

Add it to your project with `stet add PATH_TO_THIS_FOLDER local/atms`, and then:

```stet
import local/atms { Atms }

fn main() {
  var car = Atms<Text>.new(work_limit: 10_000_000)
  for option in ["sunroof", "roof rack", "tow bar"] { car.assume(option) }
  car.justify(["roof rack"], "carries bikes")
  car.justify(["tow bar"], "carries bikes")
  car.justify(["sunroof", "carries bikes"], "holiday car")
  Console.print("{car.label("holiday car")}")  // [["roof rack", "sunroof"], ["sunroof", "tow bar"]]

  car.contradict(["sunroof", "roof rack"])
  Console.print("{car.label("holiday car")}")  // [["sunroof", "tow bar"]]
  Console.print("{car.conflicts()}")  // [["roof rack", "sunroof"]]

  scenario = car.scenario(["roof rack"])
  Console.print("{scenario.holds("carries bikes")}")  // true
  Console.print("{scenario.holds("holiday car")}")  // false
}
```

[demo/main.stet](demo/main.stet) is a longer program. It finds the faulty gate in an adder, with a variant as its fact type, and prints an explanation.

## The calls
| Call | What it does |
|-|-|
| `Atms<Fact>.new(work_limit)` | Starts a system for facts that have `<`, such as texts, tuples or `Ordered` records. |
| `Atms<Fact>.ordered_by(before, work_limit)` | Starts one for any facts that can be a Map's keys, such as a variant's cases, with your own ordering. |
| `assume(fact)` | Marks a fact as an assumption. |
| `justify(antecedents, conclusion)` | Says that the antecedents together imply the conclusion. With none, it's always true. |
| `contradict(facts)` | Says that these facts can't all be true. |
| `label(fact)` | Returns the fact's minimal consistent supporting sets: `[]` if there are none, and `[[]]` if it needs no assumptions. |
| `conflicts()` | Returns the minimal inconsistent sets of assumptions (the *nogoods*). |
| `is_consistent(assumptions)` | Says whether these assumptions can be made together. |
| `explain_conflict(assumptions)` | Returns the steps from these assumptions to a contradiction, or none. |
| `scenario(assumptions)` | Returns a `Scenario`, or fails with `Inconsistent`, which names a conflict. |
| `scenario.holds(fact)`, `scenario.facts()` | Say what's true in the scenario, by subset checks alone. |
| `scenario.explain(fact)` | Returns the steps that derive a fact, each of which is `:assumed` or `:implied_by` earlier ones, or none. |

Each set is sorted by your ordering, and the smallest sets come first. A call that takes assumptions fails with `NotAnAssumption` if it's given any other fact. A `Scenario` borrows its system, so the compiler won't let you use one after an update.

## The work limit
Labels can grow exponentially. If `assume`, `justify` or `contradict` would take more than `work_limit` steps, it fails with `WorkLimitExceeded` and changes nothing. You can then set `system.work_limit` higher and try again. An update that succeeds returns the steps that it took.

In our measurements a step took from 1 to about 100 ns, and up to about 16 bytes, so a limit of 10 million allows roughly a second and 160 MB at worst. An update's steps depend on the labels that it touches, and not on the size of the whole system, but building a label takes steps in proportion to the square of its size. These are from [test/large.stet](test/large.stet):

| Problem | Steps in all | Time |
|-|-:|-:|
| The 92 ways to place 8 queens | 2 million | 3 ms |
| 20,000 options with 100,000 conflicts | 6 million | 0.2 s |
| A ring of 500,000 facts | 5 million | 0.6 s |
| One label of 32,768 sets | 2 billion | 2 s |

## What's proved
The engine works on numbered facts. After any sequence of updates:
- A label has exactly the minimal consistent sets of assumptions from which its fact follows, and the conflicts are exactly the minimal inconsistent sets. A fact *follows* if it's in every collection of facts that has those assumptions, obeys every justification and has no contradiction.
- The order of the accepted updates makes no difference to which sets those are, and circular reasoning supports nothing by itself.
- `holds` is true exactly when the fact follows. `is_consistent` is false, and `scenario` refuses a set of assumptions, exactly when they lead to a contradiction.
- The engine's updates always end. One that's refused changes nothing at all, and one that's accepted has counted no more steps than the limit.

The first two are stated in [proved.stet](proved.stet). The claims on the public calls are checked with Int as the fact type, and the engine's don't depend on the type.

## What's only tested
These are compared with a model that tries every combination of assumptions and reasons forward ([tests/model.tests](tests/model.tests)):
- Translating your facts to the engine's numbers and back, and sorting the answers.
- Explanations, `scenario.facts()`, and which conflict `Inconsistent` names.

That an update within the limit is accepted is tested too. That the steps reflect its real time and memory is only measured. A few internal indexes are checked at run time, as is that a label's set can be explained.
