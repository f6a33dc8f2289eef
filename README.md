# atms
An assumption-based truth maintenance system. You mark some facts as assumptions, and say which facts together imply another or are contradictory. The package labels every fact with the minimal consistent sets of assumptions that support it, and keeps those labels current. So you can compare many what-if scenarios without reasoning through each one.

Add it to your project with `stet add PATH_TO_THIS_FOLDER local/atms`, and then:

```stet
import local/atms { Atms }

fn main() {
  var car = Atms<Text>.new(work_limit: 10_000_000)
  for option in ["sunroof", "roof rack", "tow bar"] { car.assume(option) }
  car.justify(["roof rack"], "carries bikes")
  car.justify(["tow bar"], "carries bikes")
  car.justify(["sunroof", "carries bikes"], "holiday car")
  Console.print("{car.label("holiday car")}")  // [["roof rack", "sunroof"], ["sunroof", "tow bar"]]

  car.contradict(["sunroof", "roof rack"])
  Console.print("{car.label("holiday car")}")  // [["sunroof", "tow bar"]]
  Console.print("{car.conflicts()}")  // [["roof rack", "sunroof"]]

  scenario = car.scenario(["roof rack"])
  Console.print("{scenario.holds("carries bikes")}")  // true
  Console.print("{scenario.holds("holiday car")}")  // false
}
```

[demo/main.stet](demo/main.stet) is a longer program. It lists the gates that may be faulty in an adder, with a variant as its fact type, and prints an explanation.

## The calls
| Call | What it does |
|-|-|
| `Atms<Fact>.new(work_limit)` | Starts a system for facts that have `<`, such as texts, tuples or `Ordered` records. |
| `Atms<Fact>.ordered_by(before, work_limit)` | Starts one for any facts that can be a Map's keys, such as a variant's cases, with your own ordering. |
| `assume(fact)` | Marks a fact as an assumption. |
| `justify(antecedents, conclusion)` | Says that the antecedents together imply the conclusion. With none, it's always true. |
| `contradict(facts)` | Says that these facts can't all be true. |
| `at_most_one(facts)` | Says that every two different facts among these are contradictory. |
| `label(fact)` | Returns the fact's minimal consistent supporting sets: `[]` if there are none, and `[[]]` if it needs no assumptions. |
| `conflicts()` | Returns the minimal inconsistent sets of assumptions (the *nogoods*). |
| `is_consistent(assumptions)` | Says whether these assumptions can be made together. |
| `explain_conflict(assumptions)` | Returns the steps from these assumptions to a contradiction, or none. |
| `diagnoses(wanted, keep, costs, most)` | Returns the minimal sets of wanted assumptions to give up, cheapest first. Only `wanted` is required. |
| `scenario(assumptions)` | Returns a `Scenario`, or fails with `Inconsistent`, which names a conflict. |
| `scenario.holds(fact)`, `scenario.facts()` | Say what's true in the scenario, by subset checks alone. |
| `scenario.explain(fact)` | Returns the steps that derive a fact, each of which is `:assumed` or `:implied_by` earlier ones, or none. |

Facts have to be usable as a Map's keys, so they can't hold a float: use a Decimal for a measurement. Each set is sorted by your ordering, and the smallest sets come first. Your ordering has to put one of any two different facts first. If it ties two, their order, and so which diagnosis wins a tie, may depend on the order of your calls. Otherwise, the order of the facts within an update changes no answer, explanation or count of steps, then or later.

A call that takes assumptions fails with `NotAnAssumption` if it's given any other fact. A `Scenario` borrows its system, so the compiler won't let you use one after an update.

## At most one
A car has one colour, and a component is in one mode. `at_most_one` says so in one call, and means the same as giving each pair of its facts to `contradict`.

```stet
import local/atms { Atms }

fn main() {
  var car = Atms<Text>.new(work_limit: 10_000_000)
  for option in ["red", "green", "blue", "sport trim"] { car.assume(option) }
  car.at_most_one(["red", "green", "blue"])
  Console.print("{car.conflicts()}")  // [["blue", "green"], ["blue", "red"], ["green", "red"]]

  car.justify(["sport trim"], "red")
  Console.print("{car.is_consistent(["sport trim", "red"])}")  // true
  if car.explain_conflict(["sport trim", "blue"]) is some(clash) {
    Console.print("{clash.facts}")  // ["blue", "red"]
  }
}
```

- The facts may be assumptions or conclusions, and needn't have been mentioned before. The call doesn't make them assumptions, and none of them has to be true.
- Their order makes no difference, and nor does giving one twice. With fewer than two different facts, it says nothing.
- It takes 0 steps if it says nothing, or if each of its pairs has been given before, by either call.
- It's one update, so all its pairs have to fit the work limit together, and a refusal keeps none of them. A limit of 10 million allows a group of about 290 assumptions, or 2,200 facts that nothing supports yet, and fewer if the facts have large labels.
- What the facts already imply usually costs little. Each label that may lose a set is read once, and each of its sets is compared with about half of its members' new conflicts. If all its sets are single assumptions, it isn't read at all.
- The call and its pairs may take very different steps, and either may be refused where the other fits. If ten assumptions each imply the same 200 facts, those facts' pairs take 30,000 steps in all, and the call is refused. If two facts each have 50 assumptions of their own that imply them, the call fits and `contradict` is refused.
- An assumption that comes after its group may be refused too, since it then finds all of its conflicts at once. In a group of 2,000, the last few are.
- A group that's accepted may be too large to diagnose. The best diagnosis for a group of 200 fits the limit, and the best two don't.

## What to give up
A *diagnosis* is a set of wanted assumptions to give up, so that the rest are consistent and every fact to keep follows from them. It has no member that it could do without, even a free one.

```stet
import local/atms { Atms, Cost }

fn main() {
  var car = Atms<Text>.new(work_limit: 10_000_000)
  wanted: List<Text> = ["sunroof", "roof rack", "low garage"]
  for option in wanted { car.assume(option) }
  car.justify(["roof rack"], "carries bikes")
  car.contradict(["roof rack", "sunroof"])
  car.contradict(["roof rack", "low garage"])

  for each in car.diagnoses(wanted).best { Console.print("{each.give_up} at {each.cost}") }
  // ["roof rack"] at 1
  // ["low garage", "sunroof"] at 2

  for_cyclist = car.diagnoses(wanted, keep: ["carries bikes"])
  Console.print("{for_cyclist.best.map(each => each.give_up)}")  // [["low garage", "sunroof"]]

  var costs = Map<Text, Cost>()
  costs["roof rack"] = 5
  cheapest = car.diagnoses(wanted, costs: costs, most: 1)
  Console.print("{cheapest.best.map(each => each.give_up)}")  // [["low garage", "sunroof"]]
}
```

- `keep` may have assumptions or conclusions, and is empty by default. Only the wanted assumptions are made.
- A `Cost` is a whole number from 0 to 1,000,000,000. An assumption that isn't in `costs` costs 1.
- `best` has the cheapest first. Equal costs go by size, and then by your ordering. With `most: n`, it's exactly the first n of the whole list.
- If nothing need be given up, the one diagnosis is the empty set. If nothing would help, there's none.

Diagnoses can be exponentially many, so this is the one question that comes under the work limit. If it needs more steps, it fails with `WorkLimitExceeded`, and never returns a shorter list. An answer's `steps` says how many it took. Reading and sorting the facts that you pass in isn't counted, and comparing or copying one of your facts is one step, however large it is.

Conflicts are searched in groups, which share no assumption and no fact to keep, so many small groups are cheap. Within a group, each choice that's tried reads the whole group. For a chain, or a row of `at_most_one` groups with one contradiction between each and the next, the best diagnosis takes one reading, whatever the costs and the order of your updates. Each further one can take about the square of the size. A large group of more tightly linked conflicts can be refused even for its best diagnosis.

A fact to keep may get a question refused, even if the best diagnoses keep it anyway, since it joins all the groups that support it. The best 10 for 1,000 separate pairs take 200,000 steps, but are refused if you keep a fact that one of each pair implies.

These are from [test/large_diagnoses.stet](test/large_diagnoses.stet), at a limit of 10 million, and the whole run took 160 MB:

| Question | Steps | Time |
|-|-:|-:|
| The best 10 for a 64-bit adder with four broken gates, in 200 trials | 7,000 typically, and at most 600,000 | |
| The best 10 for 10,000 separate pairs | 2.6 million | 30 ms |
| All 131,072 for 17 separate pairs | 5 million | 0.1 s |
| All 1,000 for one conflict of 1,000 | 2 million | 60 ms |
| The best one for 7 linked groups of ten | 4,200 | under 1 ms |
| The best 10 for the same | 400,000 | 10 ms |
| The best one for 1,000 linked groups of ten | 670,000 | 35 ms |
| The best 3 for a chain of 500 conflicts | 1.5 million | 70 ms |
| The same with costs, and assumed in a random order | 1.3 million | 90 ms |
| The best one for such a chain of 100,000 | 3 million | 0.4 s |
| The best 3 for a chain of 2,000 conflicts | refused | 0.6 s |
| All 2^40 for 40 separate pairs | refused | 0.1 s |
| The best one for 200 options that each rule out the next 5 | refused | 0.4 s |

## The work limit
Labels can grow exponentially. If `assume`, `justify`, `contradict` or `at_most_one` would take more than `work_limit` steps, it fails with `WorkLimitExceeded` and changes nothing. You can then set `system.work_limit` higher and try again. An update that succeeds returns the steps that it took. Repeating one takes none.

In our measurements a step took from 1 to about 150 ns, and up to about 40 bytes, so a limit of 10 million allows roughly a second and 400 MB. Steps that compared sets of thousands of members took up to about 1 µs. An update's steps depend on the labels that it touches, and on some of the conflicts that share their assumptions. They don't depend on the size of the whole system, and an assumption that's in many conflicts costs no more for being made late. But building a label takes steps in proportion to the square of its number of sets. And a rule is worked through again for each further set that an antecedent gets, so changing all of a wide rule's antecedents takes at least the square of its width. These are from [test/large.stet](test/large.stet):

| Problem | Steps in all | Time |
|-|-:|-:|
| The 92 ways to place 8 queens | 2 million | 4 ms |
| A justification with 10,000 antecedents | 170,000 | 9 ms |
| 20,000 options with 100,000 conflicts | 4 million | 0.25 s |
| An option that's assumed last, and rules out 200,000 others | at most 30 for a call | 0.5 s |
| At most one of 200 assumptions | 3 million | 15 ms |
| The same, once each implies the same 200 features | 3 million | 70 ms, with the features |
| The pairs of 500 assumptions, given in reverse | 65 million | 0.3 s |
| At most one of 2,000 facts that nothing supports | 8 million | 0.7 s |
| A ring of 500,000 facts | 5 million | 0.9 s |
| One label of 32,768 sets | 2 billion | 2 s |

An update can be refused even though its labels would be small, since a rule builds all its combinations before the same update's other results can rule them out. Suppose that `go` and 30 two-way choices imply `all`, and so does `go` alone. That label has one set, but if `assume("go")` comes last, it builds 2^30 others first. So make your assumptions first, then give your contradictions and simple justifications, and leave those with many alternatives until last.

The order in which a large group's pairs are given still changes their time a little. Those of 1,000 assumptions took 2.5 s forward or in reverse, and 5 s shuffled.

Facts that are always true slow every explanation, however unrelated they are, and no limit applies to that. With 10,000 of them, an explanation of three steps took about 1 ms.

Three costs aren't counted. One is reading and sorting the facts that you pass in. Another is finding out whether `at_most_one` is a repeat, which looks up its pairs until one is missing, and took 0.5 s for a repeat of 2,000 facts. The third is growing the system's tables, which one small update may do on behalf of many earlier ones. It evens out over a run, but it means that the limit doesn't cap any one update's time or memory in a large system. After a million facts had been mentioned, the first assumption added 80 MB and the first conflict 110 MB. With 11,000 facts that each rested on 1,000 assumptions, an update of 4,000 steps took 0.1 s, and grew the system from 600 MB to 860 MB.

## What's proved
These hold for your own facts, after any sequence of updates. A set of assumptions is *consistent* if some collection of facts has them, obeys every justification and has no contradiction. A fact *follows* if it's in every such collection. [claims/theory.stet](claims/theory.stet) has those definitions, and shares no code with the engine.

Updates:
- An accepted update records just what you gave it, and different facts are never confused. For `at_most_one`, that's a contradiction for every two different facts.
- A refused update changes nothing at all, and no update changes the limit.
- Repeating an update, with its facts in any order, is accepted at any limit, takes no steps and changes nothing. So is an `at_most_one` that has no pairs, or only pairs that either call has given.
- Once `at_most_one` is accepted, no consistent set of assumptions leads to two of its facts, whatever updates come later. The call rules out no set that led to fewer than two of them.

Questions:
- `label` returns the minimal consistent sets of assumptions from which the fact follows, all of them and no others. `conflicts` does the same for the minimal inconsistent sets.
- `scenario`, `is_consistent`, `explain_conflict` and `diagnoses` fail if you ask them to assume a fact that isn't an assumption. `NotAnAssumption` always names such a fact.
- Otherwise, `is_consistent` is true exactly when the assumptions are consistent. If they are, `scenario` makes just those assumptions. If they aren't, it fails and names a minimal conflict among them.
- `holds` is true exactly when the fact follows, and `facts` has exactly those that do. The compiler also checks that `holds` allocates nothing.
- `explain` has an answer exactly when the fact follows, and `explain_conflict` exactly when the assumptions are inconsistent. Each step is one of the scenario's assumptions, or one of your justifications whose antecedents are all earlier steps. The steps end with the fact, or reach all the facts of one of your contradictions.
- Each set that `diagnoses` returns is a [diagnosis](#what-to-give-up), and comes with the sum of its costs. There are at most `most`, in order of cost and then size.
- A diagnosis is left out only if the list already has `most` sets, and it beats none of them on cost and then size. That they're all different sets is only tested.

Of the work limit, it's proved that the steps which a call reports are within the limit. It isn't proved that they count all of its work, or that a call is only refused when it has to be. A call may be refused, or be slow, even when its answer is simple. The sections above have examples.

These are proved of the engine, which knows each of your facts by a number:
- The order of the accepted updates makes no difference to the labels and conflicts, and circular reasoning supports nothing by itself ([claims/proved.stet](claims/proved.stet)).
- Updates always end, and so does the search for diagnoses.
- Diagnoses that tie on cost and size go by their assumptions' numbers, also where `most` cuts the list off. That those numbers follow your ordering is only tested.
- Each use of a justification or a contradiction pays for the sets that it produces: a step for each set but the first, and one for each member. That holds even in an update that goes on to be refused. `at_most_one` produces sets too, and what it pays in all is only tested.

Each claim on a public call is proved with at least one of Int, a tuple and a variant as the fact type. Your own first release proves part of them again for yours, which took about 10 seconds for each type, on top of the engine's share.

## What's only tested
These are compared with a model that reasons forward ([tests/support/model.tests](tests/support/model.tests)), for every combination of assumptions among 7 facts, and for sampled ones among 150:
- The order of an answer's sets and facts, and that none is listed twice. For `diagnoses`, which is also tried with 9 assumptions, that's just the order within a set, how your ordering breaks ties of cost and size, and that no set is listed twice.
- Which conflict `Inconsistent` names, which set an explanation assumes, and that none of its steps is repeated or unused.

Giving an update's facts in another order, or one twice, is tested to change no later steps, refusal or explanation. The first few diagnoses for generated chains and rows of up to 120 assumptions are compared with a model that walks along the row ([tests/support/row_model.tests](tests/support/row_model.tests)).

Of the work limit, these are tested:
- Those chains and rows fit a limit of 10 million, with shuffled facts and updates, and with equal, free or lopsided costs.
- A stored set costs `at_most_one` at most a step for each of its members and each fact of the group.
- Assumptions that are in hundreds of conflicts keep each update under 150 steps, whenever they were made, and one that's in 200,000 takes at most three times as long for being last.
- An update within the limit is accepted, and one that says something new takes at least a step.
- `at_most_one` of 100 assumptions takes at most twice the steps of its pairs, and 2,000 groups of ten take at most three times as long as theirs.
- `diagnoses` is answered at a limit of its own steps, and refused below that. The order of its facts doesn't change its steps, and the questions in the table above fit the limit, apart from those marked as refused. That its steps account for its time and memory is only measured.
- What each part of an update is charged. That's the only check on the charges for comparing sets, storing the new ones and removing inconsistent ones.
- Small sets are followed first, so one that would be replaced isn't passed on to further rules.
- A rule whose antecedents each get just one set takes steps in proportion to its width, tried with 600 antecedents and shuffled updates.

The time and memory of a step are only measured. The claims are about calls that return, and a few internal indexes and sums are checked at run time.
