// Ways to choose the suspect on which a branch is divided. The choice can't change the answer, but
// it decides how soon a bound that's too hopeful is found out. The picks are the suspects that the
// bound gives up, beyond those that the branch does.

import ../engine/fact_set { FactSet }
import ./priced { Cost, Suspect }
import ./problem { Goal, is_in_any, only_loss }

// Returns a pick that's one of several which would together lose a goal.
pub fn harmful_pick(goals: [Goal], given_up: FactSet, picks: FactSet) -> Suspect? {
  claim if result is some(suspect) { picks.members.has(suspect) }

  for goal in goals {
    if goal.supports.all(support => support.overlaps(given_up) or support.overlaps(picks)) {
      intact = try goal.supports.first_where(support => not support.overlaps(given_up))
      return intact.members.first_where(suspect => picks.has(suspect))
    }
  }

  none
}

// Returns a pick that would help to make it needless to have given up another suspect.
pub fn wasteful_pick(conflicts: [FactSet], given_up: FactSet, picks: FactSet) -> Suspect? {
  claim if result is some(suspect) { picks.members.has(suspect) }

  var needed = Set<Suspect>()
  for conflict in conflicts {
    if not conflict.overlaps(picks) and only_loss(conflict, given_up) is some(suspect) {
      needed.add(suspect)
    }
  }

  excuse = try conflicts.first_where(conflict => {
    only_loss(conflict, given_up) is some(suspect) and not needed.has(suspect)
  })

  excuse.members.first_where(suspect => picks.has(suspect))
}

// Returns the suspect that's in the most conflicts, or the best of those that tie. Giving it up
// resolves them all, and sparing it narrows them all, so either way the next bound has less to
// miss.
pub fn commonest(open: [FactSet], costs: [Cost]) -> Suspect? {
  claim if result is some(suspect) {
    is_in_any(suspect, open)
  } else {
    every conflict in open { conflict.members.is_empty() }
  }

  suspects = open.flat_map(conflict => conflict.members)
  var counts = Map<Suspect, Int>()
  for suspect in suspects { counts.increment(suspect) }
  suspects.min_by(suspect => (-counts[suspect], costs[suspect], suspect))
}
