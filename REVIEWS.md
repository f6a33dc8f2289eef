# Reviews

## 2027-01-07, of 0b61282
I found no wrong answer and no panic. There are three bugs, all to do with how much work a call takes.

### What I tried
Everything ran in a separate project that had installed the package. Times are from `stet build`.
- 100,000 random systems of up to 10 assumptions, 20 facts and 70 updates, some of them refused. Labels, conflicts, scenarios, diagnoses and what explanations assume all matched a brute-force model of my own, order included. They had reversed orderings (`>` and `>=`), repeated facts, and tied, free and maximal costs.
- Texts (empty, with a NUL, accented), the extreme Ints, Decimals, lists, a record, a variant and an optional as the fact type. A program with all seven released.
- The empty contradiction, and using a `Scenario` after an update, which doesn't compile.
- Large inputs with known answers, changing one argument or the order of the calls to compare steps and times.

### Bugs
Facts are Ints, and the limit is 10 million, unless it says otherwise.

**1. The best diagnosis for a few linked `at_most_one` groups takes about as long as listing them all.**
- Input: assume 1 to 70. Say `at_most_one` of 1 to 10, of 11 to 20, and so on. Contradict 10 with 11, 20 with 21, and so on to 60 with 61. Ask for `diagnoses` of all 70, with `most: 1`. That's the ticket's case 8, for a car with seven choices and six rules between them.
- Right: give up all but 10, 20, …, 70, at cost 63, in a moment. Without the six contradictions, the same answer takes 23,511 steps. NOTES.md says that asking for at most N "mustn't take the work of listing them all". It lets a hard question be refused, and README.md warns of "a large group of tightly linked conflicts", but here each group has to lose nine, and the obvious choice breaks none of the six rules.
- Seen: it's refused, and so is the same question for just five groups. With the limit raised, the answer is right, but takes nearly three minutes and 5 GB:

  | Groups of ten | `most: 1` | Listing them all |
  |-|-|-|
  | 4 | 7 million steps | 11 million steps, for 9,701 |
  | 5 | 77 million steps, 1.7 s | 137 million steps, for 96,030 |
  | 6 | 825 million steps, 18 s, 520 MB | 1.6 billion steps, for 950,599 |
  | 7 | 8.6 billion steps, 170 s, 5.1 GB | not tried |

  Eight groups of five, and 18 groups of three, are refused too.

**2. An assumption that's added late, and conflicts with many others, makes every update that uses it slow.**
- Input: assume 1 to 200,000, and then 0. For each n from 1 to 200,000, `contradict([0, n])`. That's a new option which rules out much of an existing catalogue.
- Right: about 30 steps for each call, and 0.4 s in all, which is what it takes if 0 is assumed first. README.md says that "an update's steps depend on the labels that it touches, and not on the size of the whole system", and no label here has more than one set.
- Seen: up to 600,027 steps for a call, and 121 s in all. With 100,000 options it's 28 s. Later updates pay too: with 20,000 options, `justify([0], -1)` takes 20,010 steps, against 10 if 0 was assumed first.

**3. The order of the facts in one `justify` can get a later update refused, and changes explanations.**
- Input: `justify(facts, -1)`, where `facts` is 0 to 5,000. Assume 0 to 5,000. For each n from 1 to 5,000, `contradict([0, n])`. For each n from 10,001 to 13,000, `justify([10000], n)`. Last, `justify([0], 10000)`. Run it all again with only the first call's list reversed.
- Right: both runs do the same. NOTES.md says that "the order of an update's facts makes no difference".
- Seen: the last call takes 24,010 steps in the first run, and fails with `WorkLimitExceeded` in the second.
- A small case, with texts: `justify(["a", "b", "x"], "goal")`, assume a and b, and then let a imply x and b imply x. Explaining goal in the scenario {a, b} assumes a and then b, and derives x from a. With `["b", "a", "x"]` in the first call, it assumes b and then a, and derives x from b. Both are valid, but NOTES.md only lets the order of the updates change which is shown.

### For the owner to decide
README.md or NOTES.md allows each of these, but they could hurt a user.
- **Should `at_most_one` be accepted wherever its pairs easily are?** Let each of ten assumptions imply each of 200 facts. All the pairs of those facts take 44,023 steps in all, but `at_most_one` of them is refused, since it needs 19 million. With 50 facts and 100 assumptions, it's 1.6 million against 123 million. A program that swaps its double loop for the new call can start to fail.
- **Should any group that's accepted be one that can be diagnosed?** `at_most_one` of 150 assumptions is accepted, but wanting them all is refused, even with `most: 1`. For 100, the best one takes 2,985,951 steps, and all of them take 2,995,851.
- **Should it matter whether assumptions come before or after the call?** After `at_most_one` of 2,000 new facts, the first 1,489 can be assumed, and the next is refused. If they're assumed first, the group itself is refused, and nothing is left half built.
- **Is it acceptable that an update with a tiny result is refused?** README.md's own example, where `assume("go")` comes last and would give a label one set, is refused as it says.
- **Should a repeat be able to take real time at any limit?** Repeating `at_most_one` of 2,000 facts took 0.6 s at a limit of 0, as README.md warns.

## 2027-01-07, a second review, of 3ca1ea7
The code is the same as above, so this looks where that review didn't. I found no wrong answer and no panic either. There are four more bugs, all to do with how much work a call takes.

### What I tried
Everything ran in separate projects that had installed the package. Times are from `stet build`.
- 3,000 random systems with sets of up to several hundred assumptions, and shuffled and repeated updates. Labels and conflicts matched a model that reasons forward. So did 13,848 explanations, checked step by step: each used only given rules, in order, with no step repeated or unused.
- 5,000 random systems on this commit and on b6e650d, from before `at_most_one`. Their updates and diagnoses took the same steps, and gave the same answers, as the ticket asks.
- Ten more fact types, each of which ran and released: a recursive variant, a private record, a ranged Int, a limited Text, u8, i128, Char, an array, a Frozen and a Duration.
- An ordering that holds a Map, one with ties, changing a copy of a system, asking from eight tasks, and Int facts that differ only in their high bits.
- Diagnoses with costs and with facts to keep, on chains, groups and 100 adders of 64 bits. None of the adders was refused, with random costs or with free ones.
- Large inputs with known answers, changing one argument or the order of the calls.

### Bugs
Facts are Ints, and the limit is 10 million, unless it says otherwise.

**1. The best diagnosis for a short chain is refused if the options have costs, or were assumed in another order.**
- Input: assume 1 to 60, and contradict each with the next. Give option n the cost `1 + n % 3`. Ask for `diagnoses` of all 60, with `most: 1`. That's a row of time slots in which neighbours clash.
- Right: give up the odd ones, at cost 60, in a moment, since one pass along a chain finds its cheapest diagnosis. Without the costs, the same set takes 11,309 steps. README.md's table has the best 3 for a chain of 500 at 0.14 s, with no hint that this depends on the costs or the order. NOTES.md lets a hard question be refused, but this is the table's own question at an eighth of the size.
- Seen: it's refused. With the limit raised to 4 billion:

  | Options | Without costs | With them |
  |-|-|-|
  | 60 | 11,309 steps | 21 million steps, 1 s |
  | 70 | 15,364 steps | 74 million steps, 5 s |
  | 80 | 19,959 steps | 744 million steps, 57 s, 1.3 GB |
  | 90 | 25,154 steps | refused after 4 minutes and 6.7 GB |

- It happens without costs too. For a chain of 0 to 100, the best diagnosis is the odd ones, and takes 31,862 steps. If the options are assumed in the order 0, 7, 14, … (`7 * i % 101`), it's refused. So were all of 20 random orders, for that chain and for the table's.

**2. Giving the same contradictions in reverse takes minutes in place of seconds.**
- Input: assume 1 to 1,000. Call `contradict([i, j])` for every i below j, in reverse: [999, 1000], then [998, 1000], [998, 999] and so on. It's the ticket's double loop, which a group of this size still needs, since `at_most_one` only fits about 200.
- Right: about 3 s, which is what the forward loop takes, at up to 6,019 steps for a call. The assumptions come first, as README.md advises, and no label has more than one set.
- Seen: the same 499,500 conflicts after 206 s, at up to 500,527 steps for a call. With 700 options, it's 1.1 s forward, 45 s in reverse and 21 s shuffled. Unlike the first review's bug 2, it doesn't take a late assumption: only the order of the contradictions differs.

**3. Explanations get slower with every fact that's always true, however unrelated it is.**
- Input: for each n from 1 to 40,000, call `justify([], n)`, `assume(40_000 + n)` and `justify([n, 40_000 + n], 80_000 + n)`. Each is a measurement, as in the demo, a component that works, and what follows from those two. In the scenario with all the assumptions, explain each of the 40,000 conclusions.
- Right: well under a second, since each explanation has three steps. It takes 25 ms if the measurements are assumptions, and building the whole system takes 0.13 s.
- Seen: the right number of steps, after 113 s. With 20,000 it's 24 s, and with 10,000 it's 6 s. NOTES.md only promises polynomial time, but README.md doesn't warn of this, and no work limit applies.

**4. `at_most_one` of 50 assumptions is refused if they already imply some features.**
- Input: assume 1 to 50, and let each of them imply each of -1 to -200. Then say `at_most_one` of 1 to 50. That's 50 models of a car, with 200 standard features.
- Right: it's accepted, leaves 1,225 conflicts and changes no label. README.md says that this limit "allows a group of about 200 assumptions", and fewer only "if the facts have large labels". Each of these 50 has a label of one set. The same call takes 147,000 steps if it comes before the justifications.
- Seen: it's refused, since it needs 12.6 million steps. So is a group of 100 with 20 shared features. So is a group of 160 with no features, if each half of it was given as a group before, though all 160 at once take 4.3 million.

### For the owner to decide
The documentation allows each of these, but they could hurt a user.
- **Should an ordering that ties two different facts be allowed?** Only the comment on `ordered_by` rules it out. README.md just says "your own ordering", and NOTES.md that the order of the updates never changes the diagnoses. Order options by their price, and let red and blue cost the same and conflict. With no warning, the best diagnosis gives up whichever was assumed first.
- **Should keeping a fact be able to get a question refused, when the best diagnosis keeps it anyway?** Assume 1 to 45, say `at_most_one` of 1 to 3, of 4 to 6 and so on, and let each multiple of 3 imply 0. The best diagnosis takes 2,061 steps, and leaves the multiples of 3. With `keep: [0]` it's refused, and with 20 groups it needs 466 million steps. README.md does say that a fact to keep joins groups, so this may be the first review's bug 1 by another way.
- **Should `contradict([x, y])` be accepted wherever `at_most_one([x, y])` is?** They mean the same. Let 40 assumptions each imply x, and 40 others each imply y. `at_most_one` takes 253,604 steps, and `contradict` is refused. It's the reverse of the first review's first question, so neither call is always the safe one.
