// Translates between the engine's numbers for the suspects and a problem's.

import ../engine/fact_set { FactId, FactSet, World, any_is_in }
import ../engine/label { Label }
import ../engine/label_table { LabelTable }
import ../engine/work { Work }
import ./priced { Suspect, fits }
import ./problem { Goal, Problem, all_fit, hits, hits_all, spares_all }

pub type Suspects { pub readonly ids: List<FactId>, numbers: Map<FactId, Suspect> }
  claim every at, id in @ids { @numbers.get(id) is some(suspect) and suspect == at }
  claim every id, suspect in @numbers { suspect < @ids.size and @ids[suspect] == id }

// Numbers these facts from 0, in the order that they first appear.
pub fn Suspects.new(facts: [FactId]) -> Suspects {
  claim result.ids.size <= facts.size
  claim if facts.all_distinct(id => id) { result.ids == facts }

  var ids = List<FactId>(), numbers = Map<FactId, Suspect>()
  for id in facts {
    if numbers.has(id) { continue }
    numbers[id] = ids.size
    ids.push(id)
  }

  Suspects { ids, numbers }
}

// Returns the suspects among a set of facts.
pub fn Suspects.among(self, set: FactSet) -> FactSet {
  claim every suspect: Suspect {
    result.members.has(suspect) == (suspect < @ids.size and set.members.has(@ids[suspect]))
  }

  FactSet.of(set.members.filter_map(id => @numbers.get(id)))
}

// Returns the problem of resolving these conflicts, which are all those among the wanted
// assumptions.
pub fn Suspects.problem(
  self,
  conflicts: [FactSet],
  labels: LabelTable,
  wanted: FactSet,
  kept: FactSet,
  edit work: Work,
) -> Problem {
  claim work.continues(old work)
  claim if succeeds { result.fits(@ids.size) }
  claim if succeeds and @cover(conflicts) { @poses(result, conflicts, labels, wanted, kept) }

  var goals = List<Goal>()
  for at, fact in kept.members {
    invariant every choice: Choice {
      if @leaves(choice, wanted) {
        spares_all(choice.given_up, goals) == all_hold(labels, kept.members[..at], choice.rest)
      }
    }

    if @goal(labels.get(fact), wanted, edit work) is some(goal) { goals.push(goal) }
  }

  numbered = conflicts.map(conflict => @among(conflict))
  prove every choice: Choice {
    every at, conflict in conflicts {
      if @cover(conflicts) and @divides(choice) {
        hits(choice.given_up, numbered[at]) != conflict.is_in(choice.rest)
      }
    }
  }

  Problem { conflicts: numbered, goals }
}

// Returns what it takes to keep the fact that has this label, or none if no diagnosis could lose
// it.
fn Suspects.goal(self, label: Label, wanted: FactSet, edit work: Work) -> Goal? {
  claim work.continues(old work)
  claim if succeeds and result is some(goal) { all_fit(goal.supports, @ids.size) }
  claim if succeeds {
    every choice: Choice {
      if @leaves(choice, wanted) {
        label.holds_in(choice.rest)
          != (result is some(goal) and hits_all(choice.given_up, goal.supports))
      }
    }
  }

  work.spend(1)
  var supports = List<FactSet>()
  for at, set in label.sets {
    invariant every choice: Choice {
      if @leaves(choice, wanted) {
        any_is_in(label.sets[..at], choice.rest) != hits_all(choice.given_up, supports)
      }
    }

    work.spend(1 + set.size())
    if not set.is_subset_of(wanted) { continue }
    support = @among(set)
    prove every choice: Choice {
      if @leaves(choice, wanted) { set.is_in(choice.rest) != hits(choice.given_up, support) }
    }

    if support.size() == 0 { return none }
    supports.push(support)
  }

  Goal { supports }
}

// The rest is only for proofs.

// Some suspects to give up, and the engine's numbers for the assumptions that remain.
pub spec data Choice { given_up: World, rest: World }

pub spec fn Suspects.cover(self, conflicts: [FactSet]) -> Bool {
  every conflict in conflicts {
    every id in conflict.members { @ids.has(id) }
  }
}

// Each suspect either is given up or remains.
pub spec fn Suspects.divides(self, choice: Choice) -> Bool {
  every suspect, id in @ids { choice.given_up.has(suspect) != choice.rest.has(id) }
}

// And besides those suspects, just the other wanted assumptions remain.
pub spec fn Suspects.leaves(self, choice: Choice, wanted: FactSet) -> Bool {
  @divides(choice)
    and (every id: FactId {
      if choice.rest.has(id) { wanted.members.has(id) }
    })
    and every id in wanted.members { @ids.has(id) or choice.rest.has(id) }
}

pub spec fn all_hold(labels: LabelTable, facts: [FactId], world: World) -> Bool {
  every fact in facts { labels.get(fact).holds_in(world) }
}

// The problem asks for the rest to have none of these conflicts, and to support all that's kept.
pub spec fn Suspects.poses(
  self,
  problem: Problem,
  conflicts: [FactSet],
  labels: LabelTable,
  wanted: FactSet,
  kept: FactSet,
) -> Bool {
  every choice: Choice {
    (if @divides(choice) {
      hits_all(choice.given_up, problem.conflicts) != any_is_in(conflicts, choice.rest)
    })
      and if @leaves(choice, wanted) {
        spares_all(choice.given_up, problem.goals) == all_hold(labels, kept.members, choice.rest)
      }
  }
}
