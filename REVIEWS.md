# Reviews

## 2027-01-07, of 0b61282
I found no wrong answer and no panic. There are three bugs, all to do with how much work a call takes.

### What I tried
Everything ran in a separate project that had installed the package. Times are from `stet build`.
- 100,000 random systems of up to 10 assumptions, 20 facts and 70 updates, some of them refused. Labels, conflicts, scenarios, diagnoses and what explanations assume all matched a brute-force model of my own, order included. They had reversed orderings (`>` and `>=`), repeated facts, and tied, free and maximal costs.
- Texts (empty, with a NUL, accented), the extreme Ints, Decimals, lists, a record, a variant and an optional as the fact type. A program with all seven released.
- The empty contradiction, and using a `Scenario` after an update, which doesn't compile.
- Large inputs with known answers, changing one argument or the order of the calls to compare steps and times.

### Bugs
Facts are Ints, and the limit is 10 million, unless it says otherwise.

**1. The best diagnosis for a few linked `at_most_one` groups takes about as long as listing them all.**
- Input: assume 1 to 70. Say `at_most_one` of 1 to 10, of 11 to 20, and so on. Contradict 10 with 11, 20 with 21, and so on to 60 with 61. Ask for `diagnoses` of all 70, with `most: 1`. That's the ticket's case 8, for a car with seven choices and six rules between them.
- Right: give up all but 10, 20, …, 70, at cost 63, in a moment. Without the six contradictions, the same answer takes 23,511 steps. NOTES.md says that asking for at most N "mustn't take the work of listing them all". It lets a hard question be refused, and README.md warns of "a large group of tightly linked conflicts", but here each group has to lose nine, and the obvious choice breaks none of the six rules.
- Seen: it's refused, and so is the same question for just five groups. With the limit raised, the answer is right, but takes nearly three minutes and 5 GB:

  | Groups of ten | `most: 1` | Listing them all |
  |-|-|-|
  | 4 | 7 million steps | 11 million steps, for 9,701 |
  | 5 | 77 million steps, 1.7 s | 137 million steps, for 96,030 |
  | 6 | 825 million steps, 18 s, 520 MB | 1.6 billion steps, for 950,599 |
  | 7 | 8.6 billion steps, 170 s, 5.1 GB | not tried |

  Eight groups of five, and 18 groups of three, are refused too.

**2. An assumption that's added late, and conflicts with many others, makes every update that uses it slow.**
- Input: assume 1 to 200,000, and then 0. For each n from 1 to 200,000, `contradict([0, n])`. That's a new option which rules out much of an existing catalogue.
- Right: about 30 steps for each call, and 0.4 s in all, which is what it takes if 0 is assumed first. README.md says that "an update's steps depend on the labels that it touches, and not on the size of the whole system", and no label here has more than one set.
- Seen: up to 600,027 steps for a call, and 121 s in all. With 100,000 options it's 28 s. Later updates pay too: with 20,000 options, `justify([0], -1)` takes 20,010 steps, against 10 if 0 was assumed first.

**3. The order of the facts in one `justify` can get a later update refused, and changes explanations.**
- Input: `justify(facts, -1)`, where `facts` is 0 to 5,000. Assume 0 to 5,000. For each n from 1 to 5,000, `contradict([0, n])`. For each n from 10,001 to 13,000, `justify([10000], n)`. Last, `justify([0], 10000)`. Run it all again with only the first call's list reversed.
- Right: both runs do the same. NOTES.md says that "the order of an update's facts makes no difference".
- Seen: the last call takes 24,010 steps in the first run, and fails with `WorkLimitExceeded` in the second.
- A small case, with texts: `justify(["a", "b", "x"], "goal")`, assume a and b, and then let a imply x and b imply x. Explaining goal in the scenario {a, b} assumes a and then b, and derives x from a. With `["b", "a", "x"]` in the first call, it assumes b and then a, and derives x from b. Both are valid, but NOTES.md only lets the order of the updates change which is shown.

### For the owner to decide
README.md or NOTES.md allows each of these, but they could hurt a user.
- **Should `at_most_one` be accepted wherever its pairs easily are?** Let each of ten assumptions imply each of 200 facts. All the pairs of those facts take 44,023 steps in all, but `at_most_one` of them is refused, since it needs 19 million. With 50 facts and 100 assumptions, it's 1.6 million against 123 million. A program that swaps its double loop for the new call can start to fail.
- **Should any group that's accepted be one that can be diagnosed?** `at_most_one` of 150 assumptions is accepted, but wanting them all is refused, even with `most: 1`. For 100, the best one takes 2,985,951 steps, and all of them take 2,995,851.
- **Should it matter whether assumptions come before or after the call?** After `at_most_one` of 2,000 new facts, the first 1,489 can be assumed, and the next is refused. If they're assumed first, the group itself is refused, and nothing is left half built.
- **Is it acceptable that an update with a tiny result is refused?** README.md's own example, where `assume("go")` comes last and would give a label one set, is refused as it says.
- **Should a repeat be able to take real time at any limit?** Repeating `at_most_one` of 2,000 facts took 0.6 s at a limit of 0, as README.md warns.
