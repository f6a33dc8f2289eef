# Notes

## Open questions
- **Does the ordering decide when two facts are the same?** Here it doesn't: `==` does, and the
  ordering only sorts the answers. Facts are hashed, so a type that holds a float can't be used, even
  if it's ordered. A variant can't have `<` in Stet, so an ordering can also be given as a function.
- **What holds in an inconsistent scenario?** The spec only asks about consistent ones. Here such a
  scenario is refused, with the conflict that it contains, and gets neither a yes nor a no.
- **What is a unit of work?** Here it's a step on one member of one set, so that a limit bounds an
  update's time and memory, and means the same on every machine.
- **Should the limit cover growing the system's tables?** Here it doesn't, so now and then a small
  update adds half as much memory again as the system has. Charging for that would refuse a small
  update because of the size of the whole system, and go on refusing it until the limit was raised.
- **May an update be refused when the labels that it would leave are small?** Here it may, at any
  practical limit. README has an example, and an order of updates that avoids it. Putting off the rules
  that multiply would accept that example, but not every such update, and would make others cost more.

## Rules that must always hold
1. Every set in a fact's label really does lead to that fact, so circular reasoning supports nothing
   by itself.
2. No way of supporting a fact is missed: every consistent scenario in which it follows contains a
   set from its label.
3. No set in a label is contradictory, or has an assumption that it could do without.
4. The same assumptions, justifications and contradictions give the same labels in any order.
5. An update that needs more work than I allowed is refused, and changes nothing.
6. Asking whether a fact holds in a scenario gives the answer that reasoning forward would, by subset
   checks alone.
7. An explanation uses only my scenario's assumptions and my justifications, and never goes in a
   circle.

## Other rules that a user would notice
- Nothing can be retracted. To be able to withdraw a justification, give it an assumption of its own
  as an extra antecedent.
- An assumption can also be a conclusion, and `assume` can come before or after the rules that use it.
- The order of an update's facts makes no difference, and nor does giving one of them twice.
- If a contradiction follows from no assumptions, the only conflict is the empty set, every label is
  empty, and every scenario is refused. Updates are still accepted.
- An update's steps depend on what came before it, so the order of updates can decide which of them are
  refused, even under a generous limit.
- The limit is for each update. Questions have none, and take time polynomial in what's stored.
- An explanation assumes the first set of the label, or the first conflict, that the scenario contains.
  If that set leads to the fact in several ways, which is shown can depend on the order of updates.
- `explain` and `explain_conflict` do reason forward, from that one set. Other questions never do.
