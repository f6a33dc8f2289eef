# Notes

## Open questions
None.

## Rules that must always hold
1. Every set in a fact's label really does lead to that fact, so circular reasoning supports nothing
   by itself.
2. No way of supporting a fact is missed: every consistent scenario in which it follows contains a
   set from its label.
3. No set in a label is contradictory, or has an assumption that it could do without.
4. The same updates give the same labels, conflicts and diagnoses in any order.
5. The order of the facts within an update, or of the wanted and kept ones in `diagnoses`, changes no
   answer, explanation or count of steps, then or later. Nor does giving one of them twice. This rule
   and the one before rely on an ordering that puts one of any two different facts first.
6. An update or a call of `diagnoses` that needs more work than I allowed is refused. It changes
   nothing, and is never answered in part.
7. Asking whether a fact holds in a scenario gives the answer that reasoning forward would, by subset
   checks alone.
8. An explanation uses only my scenario's assumptions and my justifications, and never goes in a
   circle.
9. Giving up a diagnosis leaves a consistent scenario with everything that I asked to keep, and gives
   up nothing needlessly.
10. No diagnosis is missed: any that isn't listed comes after all those that are, and is left out only
    because I asked for no more.
11. Saying that at most one of some facts is true rules out every scenario in which two of them
    follow, and no other.

## Other rules that a user would notice
- `==` decides when two facts are the same, so the decimals 2.5 and 2.50 are one fact.
- An assumption can also be a conclusion, and `assume` can come before or after the rules that use it.
- If a contradiction follows from no assumptions, the only conflict is the empty set, every label is
  empty, and every scenario is refused. Updates are still accepted.
- A pair that's been given to `at_most_one` is a repeat for `contradict` too. A pair that merely follows
  from other updates hasn't been given.
- A fact that's only been given to `at_most_one` by itself still counts as never mentioned.
- An explanation assumes the first set of the label, or the first conflict, that the scenario contains.
  If that set leads to the fact in several ways, which is shown can depend on the order of updates, and
  on the user's ordering.
- The explanation of a clash in an `at_most_one` names the two facts, and not the whole group.
- `explain` and `explain_conflict` do reason forward, from that one set. Other questions never do.
- Questions other than `diagnoses` take time polynomial in what's stored.
- A refusal's text begins "the call needs more", whether the call is an update or a question.
- A call's steps depend on the updates before it, so their order can decide which calls are refused,
  even under a generous limit.
- Asking for at most N diagnoses mustn't take the work of listing them all, though a hard question may be
  refused. Asking for just the best one isn't hard for a chain, or for a row of groups with one rule
  between each and the next, whatever the costs.
- A cost for a fact that isn't wanted is ignored, even if that fact isn't an assumption.
- An assumption to keep has to follow from the wanted ones that remain. Keeping it doesn't make it wanted.
- A wanted fact that isn't an assumption is refused before anything else. After that, asking for at most
  0, or to keep a fact that was never mentioned, gives no diagnoses and takes no steps.
