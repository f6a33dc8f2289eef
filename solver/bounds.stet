// Two ways to bound what it takes to resolve some conflicts. One picks from conflicts that share no
// suspects, and the other finds the best set in a forest of their pairs.

import ../engine/fact_set { FactSet, World }
import ../engine/work { Work }
import ./folding { best_in_forest }
import ./forest { forest_of }
import ./priced {
  Cost, Priced, Suspect, best_member_is_no_worse, fits, inside, is_union, outside, part_is_no_worse,
  score, scores_add_up,
}
import ./problem { all_fit, hits, hits_all, is_in_any, resolves }

// Returns a set that no way of resolving these conflicts beats. The nearer it is to the best way,
// the fewer branches are tried, and for a chain or a row of linked groups it is the best.
pub fn best_picks(open: [FactSet], costs: [Cost], edit work: Work) -> FactSet {
  proved require all_fit(open, costs.size)
  claim work.continues(old work)
  claim if succeeds {
    every suspect in result.members { is_in_any(suspect, open) }
  }

  claim if succeeds {
    every world: World {
      if hits_all(world, open) { not score(costs, world).beats(score(costs, result.world())) }
    }
  }

  separate = Priced.of(cheapest_picks(open, costs), costs)
  if resolves(separate.set, open) { return separate.set }

  linked = Priced.of(best_in_forest(forest_of(open, edit work), costs), costs)
  if separate.goes_before(linked) { linked.set } else { separate.set }
}

// Takes some conflicts that share no suspects, and returns the best member of each. Those conflicts
// each have to lose a different suspect, so no diagnosis can do better, even in a tie.
fn cheapest_picks(open: [FactSet], costs: [Cost]) -> FactSet {
  proved require all_fit(open, costs.size)
  claim every suspect in result.members { is_in_any(suspect, open) }
  claim every world: World {
    if hits_all(world, open) { not score(costs, world).beats(score(costs, result.world())) }
  }

  // Small conflicts go first, since more of those can be taken.
  by_size = open.sorted_by(conflict => conflict.size())
  var picks = List<Suspect>(), taken = Set<Suspect>()
  spec var side = World { facts: [] }

  for conflict in by_size {
    invariant every suspect: Suspect { side.has(suspect) == taken.has(suspect) }
    invariant every suspect in picks { side.has(suspect) and is_in_any(suspect, open) }
    invariant every world: World {
      if hits_all(world, open) { is_bound(costs, picks, side, world) }
    }

    if conflict.members.any(suspect => taken.has(suspect)) { continue }
    pick = cheapest(conflict, costs)
    spec wider = World { facts: side.facts + conflict.world().facts }
    prove every world: World {
      if hits_all(world, open) { is_bound(costs, picks + [pick], wider, world) }
    } by {
      one_more_pick(costs, picks, side, conflict, pick, world)
    }

    spec side = wider
    taken.extend(conflict.members)
    picks.push(pick)
  }

  set = FactSet.of(picks)
  proof part_is_no_worse(costs, set.world(), World { facts: picks })
  prove every world: World {
    if hits_all(world, open) { not score(costs, world).beats(score(costs, set.world())) }
  } by {
    part_is_no_worse(costs, inside(world, side), world)
  }

  set
}

fn cheapest(conflict: FactSet, costs: [Cost]) -> Suspect {
  proved require fits(conflict, costs.size)
  claim is_best_of(result, conflict, costs)

  conflict.members.min_by(suspect => costs[suspect]) else panic("an open conflict is empty")
}

// The rest is only for proofs.

spec fn is_best_of(best: Suspect, conflict: FactSet, costs: [Cost]) -> Bool {
  fits(conflict, costs.size) and conflict.members.has(best) and every other in conflict.members {
    costs[best] < costs[other] or (costs[best] == costs[other] and best <= other)
  }
}

// The part of a world that's on this side doesn't beat the picks.
spec fn is_bound(costs: [Cost], picks: [Int], side: World, world: World) -> Bool {
  not score(costs, inside(world, side)).beats(score(costs, World { facts: picks }))
}

proof fn one_more_pick(
  costs: [Cost],
  picks: [Suspect],
  side: World,
  conflict: FactSet,
  pick: Suspect,
  world: World,
) {
  require is_bound(costs, picks, side, world),
    hits(world, conflict),
    is_best_of(pick, conflict, costs)
  require not hits(side, conflict), every suspect in picks { side.has(suspect) }

  spec wider = World { facts: side.facts + conflict.world().facts }
  claim is_bound(costs, picks + [pick], wider, world)

  lost = inside(world, conflict.world())
  if conflict.members.first_where(suspect => world.has(suspect)) is some(other) {
    best_member_is_no_worse(costs, pick, other, lost)
  }

  scores_add_up(costs, inside(world, wider), inside(world, side), lost)
  scores_add_up(
    costs,
    World { facts: picks + [pick] },
    World { facts: picks },
    World { facts: [pick] },
  )
}

pub proof fn picks_make_a_bound(
  costs: [Cost],
  open: [FactSet],
  given_up: FactSet,
  picks: FactSet,
  both: FactSet,
) {
  require is_union(both.world(), given_up.world(), picks.world())
  require every conflict in open { not hits(given_up.world(), conflict) }
  require every suspect in picks.members { is_in_any(suspect, open) }
  require every world: World {
    if hits_all(world, open) { not score(costs, world).beats(score(costs, picks.world())) }
  }

  claim every world: World {
    if hits_all(world, open) and given_up.is_in(world) {
      not score(costs, world).beats(score(costs, both.world()))
    }
  } by {
    rest = outside(world, given_up.world())
    scores_add_up(costs, world, given_up.world(), rest)
    scores_add_up(costs, both.world(), given_up.world(), picks.world())
  }
}
