// What follows from what: every fact's label, and the conflicts.

import ./conflicts { Conflicts, contradiction }
import ./fact_set { FactId, FactSet, World }
import ./label { Label, no_sets }
import ./label_table { LabelTable }
import ./work { Work }

// The sets that an update adds to each fact's label. New conflicts are under `contradiction`.
pub type Findings = Map<FactId, Label>

pub fn found_for(found: Findings, fact: FactId) -> read Label { found.get(fact) else no_sets }

pub type Beliefs { pub readonly labels: LabelTable, pub readonly conflicts: Conflicts }
  claim is_consistent(@labels, @conflicts)
  claim every world: World { not @labels.get(contradiction).holds_in(world) }

pub fn Beliefs.new() -> Beliefs {
  claim every fact: FactId {
    every world: World { not result.reaches(fact, world) }
  }

  Beliefs { labels: LabelTable.new(), conflicts: Conflicts.new() }
}

// This can't be stopped partway, so an update calls `pay_to_accept` first.
pub fn Beliefs.accept(edit self, take found: Findings) {
  proved require @allows(found)
  claim every fact: FactId {
    every world: World {
      @reaches(fact, world) == (old self).would_reach(old found, fact, world)
    }
  }

  new_conflicts = found.swap_remove(contradiction) else Label.empty()
  @conflicts.add(new_conflicts)
  @labels.remove_covered_by(new_conflicts)
  spec pruned = @labels
  spec remaining = found
  spec var merged = 0
  for fact, label in take found {
    invariant 0 <= merged <= remaining.size
    invariant is_consistent(@labels, @conflicts)
    invariant every other: FactId {
      every world: World {
        new_conflicts.holds_in(world)
          or @labels.get(other).holds_in(world)
            == (pruned.get(other).holds_in(world)
              or (remaining.entry_list()[..merged].any(entry => entry.key == other)
                and found_for(remaining, other).holds_in(world)))
      }
    }

    invariant identical(@labels.get(contradiction), pruned.get(contradiction))

    // A set may have been found before the conflict that rules it out.
    var consistent = label
    consistent.remove_covered_by(new_conflicts)
    @labels.merge(fact, consistent)
    spec merged += 1
  }
}

pub fn Beliefs.pay_to_accept(self, found: Findings, edit work: Work) {
  new_conflicts = found_for(found, contradiction)
  @conflicts.pay_to_add(new_conflicts, edit work)
  @labels.pay_to_remove_covered_by(new_conflicts, edit work)
  for fact, label in found {
    if fact == contradiction { continue }
    @labels.pay_to_merge(fact, label, edit work)
    for set in label.sets { work.spend(new_conflicts.cost_to_compare(set)) }
  }
}

// Adds the conflicts of an update that has found nothing else. It pays before it changes anything.
pub fn Beliefs.rule_out(edit self, new_conflicts: Label, edit work: Work) {
  proved require every set in new_conflicts.sets { not @conflicts.holds_in(set.world()) }
  claim if fails { identical(self, old self) }
  claim if succeeds {
    every fact: FactId {
      every world: World {
        @reaches(fact, world) == ((old self).reaches(fact, world) or new_conflicts.holds_in(world))
      }
    }
  }

  @conflicts.pay_to_add(new_conflicts, edit work)
  @labels.pay_to_remove_covered_by(new_conflicts, edit work)
  @conflicts.add(new_conflicts)
  @labels.remove_covered_by(new_conflicts)
}

// The rest is only for proofs.

// Whether a fact is believed in a world. Every fact is in one that has a conflict, and only then is
// `contradiction`. So removing a label's inconsistent sets makes no difference to this.
pub spec fn Beliefs.reaches(self, fact: FactId, world: World) -> Bool {
  @conflicts.holds_in(world) or @labels.get(fact).holds_in(world)
}

pub spec fn Beliefs.would_reach(self, found: Findings, fact: FactId, world: World) -> Bool {
  @reaches(fact, world)
    or found_for(found, contradiction).holds_in(world)
    or found_for(found, fact).holds_in(world)
}

// No set that was found contains a conflict that's already known.
pub spec fn Beliefs.allows(self, found: Findings) -> Bool {
  every fact: FactId {
    every set in found_for(found, fact).sets { not @conflicts.holds_in(set.world()) }
  }
}

spec fn is_consistent(labels: LabelTable, conflicts: Conflicts) -> Bool {
  every fact: FactId {
    every set in labels.get(fact).sets { not conflicts.holds_in(set.world()) }
  }
}

pub proof fn known_for_a_subset(
  beliefs: Beliefs,
  found: Findings,
  fact: FactId,
  set: FactSet,
  world: World,
) {
  about beliefs.would_reach(found, fact, set.world()), set.is_in(world)
  claim if beliefs.would_reach(found, fact, set.world()) and set.is_in(world) {
    beliefs.would_reach(found, fact, world)
  }
}
