# atms
This package lets a program compare many what-if scenarios without reasoning through each one. You mark some facts as assumptions, and say which facts together imply another or are contradictory. The package gives every fact a *label*, which is the minimal consistent sets of assumptions that support it, and keeps the labels current. That's known as an assumption-based truth maintenance system. A product configurator can use it to find compatible options, and a circuit diagnoser to find which components can't all be working.

Add it to your project with `stet add PATH_TO_THIS_FOLDER local/atms`. Then save this as car.stet, and run `stet run car.stet`. The comments show what it prints.

```stet
import local/atms { Atms }

fn main() {
  var car = Atms<Text>.new(work_limit: 10_000_000)
  for option in ["sunroof", "roof rack", "tow bar"] { car.assume(option) }
  car.justify(["roof rack"], "carries bikes")
  car.justify(["tow bar"], "carries bikes")
  car.justify(["sunroof", "carries bikes"], "holiday car")
  Console.print("{car.label("holiday car")}")  // [["roof rack", "sunroof"], ["sunroof", "tow bar"]]

  car.contradict(["sunroof", "roof rack"])
  Console.print("{car.label("holiday car")}")  // [["sunroof", "tow bar"]]
  Console.print("{car.conflicts()}")  // [["roof rack", "sunroof"]]

  scenario = car.scenario(["roof rack"])
  Console.print("{scenario.holds("carries bikes")}")  // true
  Console.print("{scenario.holds("holiday car")}")  // false
}
```

## The calls
| Call | What it does |
|-|-|
| `Atms<Fact>.new(work_limit)` | Starts a system for facts that have `<`, such as texts, tuples or `Ordered` records. |
| `Atms<Fact>.ordered_by(before, work_limit)` | Starts one with your own ordering, for facts such as a variant's cases. |
| `assume(fact)` | Marks a fact as an assumption. |
| `justify(antecedents, conclusion)` | Says that the antecedents together imply the conclusion. With none, it's always true. |
| `contradict(facts)` | Says that these facts can't all be true. |
| `at_most_one(facts)` | Says that every two different facts among these are contradictory. |
| `label(fact)` | Returns the fact's label, which is `[]` if nothing supports it, and `[[]]` if it needs no assumptions. |
| `conflicts()` | Returns the minimal inconsistent sets of assumptions. |
| `is_consistent(assumptions)` | Says whether these assumptions can be made together. |
| `explain_conflict(assumptions)` | Returns the steps from these assumptions to a contradiction, or none. |
| `diagnoses(wanted, keep, costs, most)` | Returns the minimal sets of wanted assumptions to give up, cheapest first. Only `wanted` is required. |
| `scenario(assumptions)` | Returns a `Scenario`, or fails with `Inconsistent`, which names a conflict. |
| `scenario.holds(fact)`, `scenario.facts()` | Say what's true in the scenario, by subset checks alone. |
| `scenario.explain(fact)` | Returns the steps that derive a fact, each of which is `:assumed` or `:implied_by` earlier ones, or none. |

`assume`, `justify`, `contradict` and `at_most_one` are the *updates*. Each set in an answer is sorted by your ordering, and the smallest sets come first. A call that takes assumptions fails with `NotAnAssumption` if it's given any other fact. A `Scenario` borrows its system, so the compiler won't let you use one after an update.

### At most one
A car has one colour, and a component is in one mode. `at_most_one` says so in one update, and means the same as giving each pair of its facts to `contradict`. Those facts are called a *group*.

```stet
import local/atms { Atms }

fn main() {
  var car = Atms<Text>.new(work_limit: 10_000_000)
  for option in ["red", "green", "blue", "sport trim"] { car.assume(option) }
  car.at_most_one(["red", "green", "blue"])
  Console.print("{car.conflicts()}")  // [["blue", "green"], ["blue", "red"], ["green", "red"]]

  car.justify(["sport trim"], "red")
  Console.print("{car.is_consistent(["sport trim", "red"])}")  // true
  if car.explain_conflict(["sport trim", "blue"]) is some(clash) {
    Console.print("{clash.facts}")  // ["blue", "red"]
  }
}
```

The facts may be assumptions or conclusions, and needn't have been mentioned before. The call doesn't make them assumptions, and none of them has to be true. With fewer than two different facts, it says nothing.

### What to give up
A *diagnosis* is a set of wanted assumptions to give up, so that the rest are consistent and every fact to keep follows from them. It has no member that it could do without, even a free one.

```stet
import local/atms { Atms, Cost }

fn main() {
  var car = Atms<Text>.new(work_limit: 10_000_000)
  wanted: List<Text> = ["sunroof", "roof rack", "low garage"]
  for option in wanted { car.assume(option) }
  car.justify(["roof rack"], "carries bikes")
  car.contradict(["roof rack", "sunroof"])
  car.contradict(["roof rack", "low garage"])

  for each in car.diagnoses(wanted).best { Console.print("{each.give_up} at {each.cost}") }
  // ["roof rack"] at 1
  // ["low garage", "sunroof"] at 2

  for_cyclist = car.diagnoses(wanted, keep: ["carries bikes"])
  Console.print("{for_cyclist.best.map(each => each.give_up)}")  // [["low garage", "sunroof"]]

  var costs = Map<Text, Cost>()
  costs["roof rack"] = 5
  cheapest = car.diagnoses(wanted, costs: costs, most: 1)
  Console.print("{cheapest.best.map(each => each.give_up)}")  // [["low garage", "sunroof"]]
}
```

- `keep` may have assumptions or conclusions, and is empty by default. Only the wanted assumptions are made.
- An assumption that isn't in `costs` costs 1.
- `best` has the cheapest first. Equal costs go by size, and then by your ordering. With `most: n`, it's exactly the first n of the whole list.
- If nothing need be given up, the one diagnosis is the empty set. If nothing would help, there's none.

### The work limit
A label's sets, and the diagnoses, can be exponentially many, so each update and each call of `diagnoses` counts its steps. A step is the work on one member of one set, so a limit means the same on every machine. A call that needs more than `work_limit` steps fails with `WorkLimitExceeded`. It changes nothing and gives no partial answer, so you can raise `system.work_limit` and try again.

An update returns the steps that it took, and the answer of `diagnoses` has them in `steps`. An update that only repeats what you've said takes none. Nor does an `at_most_one` that has no pairs, or only pairs that either call has given.

## Limits and measurements
Where something here fits or is refused, the work limit is 10 million. That allows a call roughly a second and 400 MB, since a step took from 1 to 150 ns and up to 40 bytes. Steps on sets of thousands of members took up to 1 µs.

### What you can say
- Facts have to be usable as a Map's keys, so they can't hold a float. Use a Decimal for a measurement.
- Your ordering has to put one of any two different facts first, which isn't checked. If it ties two, their order, and which diagnosis wins a tie, may depend on the order of your calls.
- A `Cost` is a whole number from 0 to 1,000,000,000.
- Nothing can be retracted. To be able to withdraw a justification, give it an assumption of its own as an extra antecedent.

### What can get an update refused
An update's steps depend on the labels that it touches, and on some of the conflicts that share their assumptions. They don't depend on the size of the whole system.
- Building a label takes steps in proportion to the square of its number of sets. Changing all of a wide rule's antecedents takes at least the square of its width.
- An update can be refused though its labels would be small. Suppose that `go` and 30 two-way choices imply `all`, and so does `go` alone. If `assume("go")` comes last, it builds 2^30 sets on the way to a label of one. So make your assumptions first, and leave justifications with many alternatives until last.
- A group can have about 290 assumptions, or 2,200 facts that nothing supports yet, and fewer if their labels are large. What its facts already imply usually costs little.
- An assumption that comes after its group finds all of its conflicts at once. In a group of 2,000, the last few are refused.
- A group may be refused where its pairs fit, as when ten assumptions each imply the same 200 facts. It may also fit where `contradict` is refused, as when two facts each have 50 assumptions of their own that imply them.

These are from [test/large.stet](test/large.stet):

| Problem | Steps in all | Time |
|-|-:|-:|
| A justification with 10,000 antecedents | 170,000 | 9 ms |
| 20,000 options with 100,000 conflicts | 4 million | 0.25 s |
| An option that's assumed last, and rules out 200,000 others | at most 30 for a call | 0.5 s |
| At most one of 200 assumptions | 3 million | 15 ms |
| At most one of 2,000 facts that nothing supports | 8 million | 0.7 s |
| A ring of 500,000 facts | 5 million | 0.9 s |
| One label of 32,768 sets | 2 billion | 2 s |

### What can get `diagnoses` refused
It divides the conflicts into *clusters*, which share no assumption and no fact to keep, so many small clusters are cheap.
- The best diagnosis is cheap for a chain of conflicts, or for a row of groups with one contradiction between each and the next, whatever the costs and the order of your updates. Each further one can take about the square of the length.
- A large cluster of more tightly linked conflicts can be refused even for its best diagnosis.
- A group that's accepted may be too large to diagnose. The best diagnosis for a group of 200 fits, and the best two don't.
- A fact to keep joins all the clusters that support it, even if the best diagnoses keep it anyway. The best 10 for 1,000 separate pairs take 200,000 steps, but are refused if you keep a fact that one of each pair implies.

These are from [test/large_diagnoses.stet](test/large_diagnoses.stet), whose whole run took 160 MB:

| Question | Steps | Time |
|-|-:|-:|
| The best 10 for a 64-bit adder with four broken gates, in 200 trials | 7,000 typically, and at most 600,000 | |
| The best 10 for 10,000 separate pairs | 2.6 million | 30 ms |
| All 131,072 for 17 separate pairs | 5 million | 0.1 s |
| The best 10 for 7 linked groups of ten | 400,000 | 10 ms |
| The best one for 1,000 linked groups of ten | 670,000 | 35 ms |
| The best 3 for a chain of 500 conflicts | 1.5 million | 70 ms |
| The best one for a chain of 100,000, with costs | 3 million | 0.4 s |
| The best 3 for a chain of 2,000 conflicts | refused | 0.6 s |
| All 2^40 for 40 separate pairs | refused | 0.1 s |
| The best one for 200 options that each rule out the next 5 | refused | 0.4 s |

### What the work limit doesn't cover
- Questions other than `diagnoses` have no limit. Facts that are always true slow every explanation, however unrelated they are. With 10,000 of them, an explanation of three steps took about 1 ms.
- Reading and sorting the facts that you pass in isn't counted. Comparing or copying one of your facts is one step, however large it is.
- Finding out whether an `at_most_one` is a repeat isn't counted, and took 0.5 s for 2,000 facts.
- Growing the system's tables isn't counted, and one small update may do it on behalf of many earlier ones. After a million facts had been mentioned, the first assumption added 80 MB and the first conflict 110 MB. With 11,000 facts that each rested on 1,000 assumptions, an update of 4,000 steps took 0.1 s and added 260 MB.
- The order of a large group's pairs changes their time. Those of 1,000 assumptions took 2.5 s forward or in reverse, and 5 s shuffled.

### Releasing a program that uses it
Your first release proves many of the package's claims again, and some of those once for each of your fact types. That took about 100 seconds for a program with four types.

## What's proved
These hold for your own facts, after any sequence of updates, for every call that returns. A set of assumptions is *consistent* if some collection of facts has them, obeys every justification and has no contradiction. A fact *follows* if it's in every such collection. [claims/theory.stet](claims/theory.stet) has those definitions, and shares no code with the engine.

- An accepted update records just what you gave it, and different facts are never confused. A refused one changes nothing, and no update changes the limit.
- A repeat, with its facts in any order, is accepted at any limit, takes no steps and changes nothing.
- Once `at_most_one` is accepted, no consistent set of assumptions ever leads to two of its facts. The call rules out no set that led to fewer.
- `label` returns the minimal consistent sets from which the fact follows, all of them and no others. `conflicts` does the same for the minimal inconsistent sets.
- A question fails if you ask it to assume a fact that isn't an assumption, and `NotAnAssumption` always names such a fact.
- Otherwise, `is_consistent` is true exactly when the assumptions are consistent. If they are, `scenario` makes just those assumptions. If they aren't, it fails and names a minimal conflict among them.
- `holds` is true exactly when the fact follows, and allocates nothing. `facts` has exactly those that follow.
- `explain` has an answer exactly when the fact follows, and `explain_conflict` exactly when the assumptions are inconsistent. Each step is one of the scenario's assumptions, or one of your justifications whose antecedents are all earlier steps. The steps end with the fact, or reach all the facts of one of your contradictions.
- `diagnoses` returns only diagnoses, at most `most` of them, with their costs, in order of cost and then size. One is left out only if the list is full, and it beats none of those in it on cost and then size.
- The steps that a call reports are within the limit.

These are proved of the engine, which knows each of your facts by a number:
- The order of the accepted updates makes no difference to the labels and conflicts, and circular reasoning supports nothing by itself.
- Updates always end, and so does the search for diagnoses.
- Diagnoses that tie on cost and size go by their assumptions' numbers, also where `most` cuts the list off.
- Each use of a justification or a contradiction pays for the sets that it produces, even in an update that goes on to be refused.

## What's only tested
Answers are compared with a model that reasons forward, for every combination of assumptions in small generated systems and for sampled ones in large systems. Diagnoses for long chains and rows are compared with a model that walks along the row. These rest on tests alone:
- An answer's sets and facts are in order, and none is listed twice. Your ordering breaks the ties between diagnoses.
- `Inconsistent` names the first conflict in the scenario. An explanation assumes the first set that fits, and has no repeated or unused step.
- Giving a call's facts in another order, or one twice, changes no answer, explanation or count of steps, then or later.
- A call is accepted at a limit of its own steps, and refused below that. An update that says something new takes at least a step.
- The questions in the table of diagnoses fit the limit, unless they're marked as refused. So do the first few diagnoses for generated chains and rows of up to 120 assumptions.
- Steps stay low for wide rules, for assumptions that are made late, and for groups whose facts are already in use.
- The other parts of an update, such as comparing and storing sets, are charged what they should be.

It isn't proved that the steps count all of a call's work, or that a call is only refused when it has to be. Time and memory are only measured. A few internal indexes and sums are checked at run time.

## Working on the package
The public calls are in atms.stet, scenarios.stet, explanations.stet and diagnoses.stet. Beside them, numbering.stet and ordering.stet number and sort your facts.

| Folder | Its job |
|-|-|
| engine/ | It keeps the labels and conflicts current. |
| solver/ | It searches for diagnoses. |
| claims/ | It has the definitions that the claims use, and their proofs. None of it runs. |
| tests/ | It tests the public calls, with a file for each subject. The models and helpers are in tests/support/. |
| test/ | It has scripts that run the large problems, and this page's examples. |
| proofs/ | The prover saves its longer searches here. |

`stet run demo/main.stet` runs [the demo](demo/main.stet), which finds the gates that may be faulty in an adder and prints an explanation. `stet test --scripts` runs all the tests, and `stet prove` proves the claims.
