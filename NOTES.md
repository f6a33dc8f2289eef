# Notes

## Open questions
None.

## Rules that must always hold
1. Every set in a fact's label really does lead to that fact, so circular reasoning supports nothing
   by itself.
2. No way of supporting a fact is missed: every consistent scenario in which it follows contains a
   set from its label.
3. No set in a label is contradictory, or has an assumption that it could do without.
4. The same assumptions, justifications and contradictions give the same labels, conflicts and
   diagnoses in any order.
5. An update that needs more work than I allowed is refused, and changes nothing.
6. Asking whether a fact holds in a scenario gives the answer that reasoning forward would, by subset
   checks alone.
7. An explanation uses only my scenario's assumptions and my justifications, and never goes in a
   circle.
8. Giving up a diagnosis leaves a consistent scenario with everything that I asked to keep, and gives
   up nothing needlessly.
9. No diagnosis is missed: any that isn't listed comes after all those that are, and is left out only
   because I asked for no more.
10. A question that needs more work than I allowed is refused, and never answered in part. Only
    `diagnoses` counts its work.
11. Once I've said that at most one of some facts is true, no consistent scenario has two of them.
12. Saying so rules out no scenario in which fewer than two of them follow.
13. The order of the facts within an update changes no answer, explanation or count of steps, then or
    later. Nor does giving one of them twice.

## Other rules that a user would notice
- `==` decides when two facts are the same, and the ordering sorts the answers. Facts are hashed, and
  needn't be able to hold floats.
- Rules 4 and 13 rely on an ordering that puts one of any two different facts first. That isn't checked.
- An inconsistent scenario is refused, with a conflict that it contains, and gets neither a yes nor a no.
- A refusal's text begins "the call needs more", whether the call is an update or a question.
- The unit of work is a step on one member of one set, so a limit means the same on every machine.
- Growing the system's tables isn't charged to any update.
- An update may be refused though the labels that it would leave are small.
- Nothing can be retracted. To be able to withdraw a justification, give it an assumption of its own
  as an extra antecedent.
- An assumption can also be a conclusion, and `assume` can come before or after the rules that use it.
- `at_most_one` means a contradiction for every two different facts, and is one update: if it's refused,
  none of its pairs is kept. An explanation names the two facts that clash, and not the whole group.
- `at_most_one` takes no steps, at any limit, if it has fewer than two different facts, or if each of its
  pairs has been given before, by it or by `contradict`. Giving one of its pairs to `contradict` is a
  repeat too. A pair that merely follows from other updates hasn't been given.
- A fact that's only been given to `at_most_one` by itself still counts as never mentioned.
- If a contradiction follows from no assumptions, the only conflict is the empty set, every label is
  empty, and every scenario is refused. Updates are still accepted.
- An update's steps depend on what came before it, so the order of updates can decide which of them are
  refused, even under a generous limit.
- The limit is for each update, and each call of `diagnoses`. Other questions have none, and take time
  polynomial in what's stored.
- An explanation assumes the first set of the label, or the first conflict, that the scenario contains.
  If that set leads to the fact in several ways, which is shown can depend on the order of updates, and
  on the user's ordering.
- `explain` and `explain_conflict` do reason forward, from that one set. Other questions never do.
- Diagnoses go by cost, then by size, then by the user's ordering. Asking for at most N gives exactly
  the first N, and mustn't take the work of listing them all, though a hard question may be refused.
  A chain, or a row of groups with one rule between each and the next, isn't hard, whatever its costs.
- The order of the wanted and kept facts, and repeats among them, change neither the diagnoses nor their
  steps. The order of the updates can change the steps, but never the diagnoses.
- A cost for a fact that isn't wanted is ignored, even if that fact isn't an assumption.
- An assumption to keep has to follow from the wanted ones that remain. Keeping it doesn't make it wanted.
- A wanted fact that isn't an assumption is refused before anything else. After that, asking for at most
  0, or to keep a fact that was never mentioned, gives no diagnoses and takes no steps.
