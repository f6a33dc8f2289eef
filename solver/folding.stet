// Finds the best suspects to give up in a forest of cliques, by folding it from the leaves up.

import ../engine/fact_set { FactSet, World }
import ./forest { Clique, has_child, is_obeyed }
import ./priced {
  Cost, Score, Suspect, are_apart, first_difference_decides, inside, is_union, is_within,
  part_is_no_worse, score, score_of_list, scores_add_up,
}

// Two sets that share no suspects go in the order of these: by cost, by size, and then by which has
// the first suspect.
data Weight { cost: Int, size: Int, first: Int }

Weight is Ordered

fn Weight.plus(self, other: Weight) -> Weight {
  Weight { cost: @cost + other.cost, size: @size + other.size, first: min(@first, other.first) }
}

type Tally { weight: Weight, suspects: List<Suspect> }

fn Tally.empty() -> Tally {
  Tally { weight: Weight { cost: 0, size: 0, first: Int.max_value() }, suspects: [] }
}

fn Tally.of(suspect: Suspect, costs: [Cost]) -> Tally {
  Tally { weight: Weight { cost: costs[suspect], size: 1, first: suspect }, suspects: [suspect] }
}

// The shorter list is the one that's copied, or a long chain would take the square of its length.
fn Tally.add(edit self, take other: Tally, costs: [Cost]) {
  proved require @is_right(costs), other.is_right(costs), are_apart(@world(), other.world())
  claim @is_right(costs) and is_union(@world(), (old self).world(), (old other).world())
  claim @score(costs) == (old self).score(costs).plus((old other).score(costs))

  @weight = @weight.plus(other.weight)
  if @suspects.size < other.suspects.size { swap(edit @suspects, edit other.suspects) }
  @suspects.extend(other.suspects)
  proof scores_add_up(costs, @world(), (old self).world(), (old other).world())
}

// The best suspects to give up in part of a tree. Some depend on whether the suspect at its top is
// spared. No suspect is in two of the tallies.
type Subtree {
  always: Tally,
  if_spared: Tally,
  if_given_up: Tally,
  region: ProofOnly<World>,  // All the suspects in this part.
  tops: ProofOnly<World>,    // It has several once siblings are joined.
}

fn Subtree.new(top: Suspect?, costs: [Cost]) -> Subtree {
  claim result.is_right(costs) and is_just(result.region, top) and is_just(result.tops, top)
  claim every world: World { result.bounds(world, costs) } by {
    part_is_no_worse(
      costs,
      if result.spares(world) { result.if_spared.world() } else { result.region },
      inside(world, result.region),
    )
  }

  if_given_up = if top is some(suspect) { Tally.of(suspect, costs) } else { Tally.empty() }
  spec region = if_given_up.world()
  proof score_of_list(costs, if_given_up.suspects)
  proof scores_add_up(costs, World { facts: [] }, World { facts: [] }, World { facts: [] })
  Subtree {
    always: Tally.empty(),
    if_spared: Tally.empty(),
    if_given_up,
    region: proof_only(region),
    tops: proof_only(region),
  }
}

// Adds a subtree whose top clashes with this one's, and is otherwise free to be spared.
fn Subtree.add_child(edit self, take child: Subtree, costs: [Cost]) {
  proved require @is_right(costs), child.is_right(costs), are_apart(@region, child.region)
  claim @is_right(costs) and is_union(@region, old @region, old child.region) and @tops == old @tops
  claim every world: World {
    if both_bound(old self, old child, world, costs) { @bounds(world, costs) }
  } by {
    scores_add_up(
      costs,
      inside(world, @region),
      inside(world, old @region),
      inside(world, old child.region),
    )
  }

  proof weights_decide(
    costs,
    child.if_spared.weight,
    child.if_spared.world(),
    child.if_given_up.weight,
    child.if_given_up.world(),
  )
  @region = proof_only(joined(@region, child.region))
  @always.add(take child.always, costs)
  if child.if_spared.weight < child.if_given_up.weight {
    @if_given_up.add(take child.if_spared, costs)
    @if_spared.add(take child.if_given_up, costs)
  } else {
    @always.add(take child.if_given_up, costs)
  }
}

// Adds another child of the same clique. Only the one that gains more by it is ever worth sparing,
// so the other is always given up.
fn Subtree.add_sibling(edit self, take sibling: Subtree, costs: [Cost]) {
  proved require @is_right(costs), sibling.is_right(costs), are_apart(@region, sibling.region)
  claim @is_right(costs) and is_union(@region, old @region, old sibling.region)
  claim is_union(@tops, old @tops, old sibling.tops)
  claim every world: World {
    if both_bound(old self, old sibling, world, costs) { @bounds(world, costs) }
  } by {
    scores_add_up(
      costs,
      inside(world, @region),
      inside(world, old @region),
      inside(world, old sibling.region),
    )
  }

  if sibling.gains_more_than(self, costs) { swap(edit self, edit sibling) }
  @region = proof_only(joined(@region, sibling.region))
  @tops = proof_only(joined(@tops, sibling.tops))
  @always.add(take sibling.always, costs)
  @always.add(take sibling.if_given_up, costs)
}

// Whether it's better to spare this subtree's top than the other's.
fn Subtree.gains_more_than(self, other: Subtree, costs: [Cost]) -> Bool {
  proved require @is_right(costs), other.is_right(costs), are_apart(@region, other.region)

  spec sparing_mine = @if_spared.score(costs).plus(other.if_given_up.score(costs))
  spec sparing_theirs = other.if_spared.score(costs).plus(@if_given_up.score(costs))
  claim not if result {
    sparing_theirs.beats(sparing_mine)
  } else {
    sparing_mine.beats(sparing_theirs)
  }

  mine = @if_spared.weight.plus(other.if_given_up.weight)
  theirs = other.if_spared.weight.plus(@if_given_up.weight)
  spec a = joined(@if_spared.world(), other.if_given_up.world())
  spec b = joined(other.if_spared.world(), @if_given_up.world())
  proof scores_add_up(costs, a, @if_spared.world(), other.if_given_up.world())
  proof scores_add_up(costs, b, other.if_spared.world(), @if_given_up.world())
  proof weights_decide(costs, mine, a, theirs, b)
  mine < theirs
}

// The subtrees that haven't been added to another yet, by their tops. The roots go under none.
type Subtrees = Map<Suspect?, Subtree>

// Returns the best set that spares at most one suspect of each clique.
pub fn best_in_forest(forest: [Clique], costs: [Cost]) -> FactSet {
  claim every suspect in result.members { has_child(forest, suspect) }
  claim every world: World {
    if is_obeyed(forest, world) { not score(costs, world).beats(score(costs, result.world())) }
  }

  var subtrees = leaves(forest, costs)
  for clique in reverse forest {
    invariant are_sound(subtrees, forest, costs)

    fold(edit subtrees, clique, forest, costs)
  }

  whole = subtrees[none]
  prove whole.is_sound(forest, costs) and is_just(whole.tops, none)
  best = FactSet.of(whole.always.suspects + whole.if_given_up.suspects)

  // So each of its members is a child in the forest.
  prove best.is_in(whole.region)
  proof scores_add_up(costs, best.world(), whole.always.world(), whole.if_given_up.world())
  prove every world: World {
    if is_obeyed(forest, world) { not score(costs, world).beats(score(costs, best.world())) }
  } by {
    part_is_no_worse(costs, inside(world, whole.region), world)
  }

  best
}

// Returns a subtree for each suspect by itself.
fn leaves(forest: [Clique], costs: [Cost]) -> Subtrees {
  claim are_sound(result, forest, costs)

  var subtrees = Subtrees()
  subtrees[none] = Subtree.new(none, costs)
  for child in forest.flat_map(clique => clique.children) {
    invariant every top, subtree in subtrees {
      subtree.is_sound(forest, costs)
        and is_just(subtree.tops, top)
        and is_just(subtree.region, top)
    }

    subtrees[child] = Subtree.new(child, costs)
  }

  subtrees
}

// Adds a clique's children to their parent.
fn fold(edit subtrees: Subtrees, clique: Clique, forest: [Clique], costs: [Cost]) {
  proved require are_sound(subtrees, forest, costs), forest.has(clique)
  claim are_sound(subtrees, forest, costs)

  children = detach_children(edit subtrees, clique, forest, costs)
  spec before = subtrees
  spec added = children
  subtrees[clique.parent].add_child(children, costs)
  spec parent = subtrees[clique.parent]
  prove before[clique.parent].is_sound(forest, costs)
  prove every world: World {
    if is_obeyed(forest, world) { both_bound(before[clique.parent], added, world, costs) }
  }

  prove parent.is_sound(forest, costs)
  prove every top, other in before {
    top == clique.parent or are_apart(parent.region, other.region)
  }
}

// Takes out the subtrees of a clique's children, and returns them as one.
fn detach_children(
  edit subtrees: Subtrees,
  clique: Clique,
  forest: [Clique],
  costs: [Cost],
) -> Subtree {
  proved require are_sound(subtrees, forest, costs), forest.has(clique)
  claim are_sound(subtrees, forest, costs) and result.is_sound(forest, costs)
  claim result.is_apart_from(subtrees) and is_within(result.tops, World { facts: clique.children })

  var children = detach(edit subtrees, clique.children[0], forest, costs)
  for at in 1..clique.children.size {
    invariant are_sound(subtrees, forest, costs) and children.is_sound(forest, costs)
    invariant children.is_apart_from(subtrees)
    invariant every top in children.tops.facts {
      any earlier in 0..at { clique.children[earlier] == top }
    }

    sibling = detach(edit subtrees, clique.children[at], forest, costs)
    prove every world: World {
      if is_obeyed(forest, world) { both_bound(children, sibling, world, costs) }
    }

    children.add_sibling(sibling, costs)
  }

  children
}

fn detach(edit subtrees: Subtrees, top: Suspect, forest: [Clique], costs: [Cost]) -> Subtree {
  proved require are_sound(subtrees, forest, costs)
  claim are_sound(subtrees, forest, costs) and result.is_sound(forest, costs)
  claim result.is_apart_from(subtrees) and is_just(result.tops, top)

  subtrees.swap_remove(top) else panic("a suspect is a child in only one clique")
}

// The rest is only for proofs.

spec fn Weight.is_of(self, world: World, costs: [Cost]) -> Bool {
  @cost == score(costs, world).cost
    and @size == score(costs, world).size
    and (world.has(@first) or (world.facts.is_empty() and @first == Int.max_value()))
    and every suspect in world.facts { 0 <= @first <= suspect < costs.size }
}

spec fn Tally.world(self) -> World { World { facts: @suspects } }

spec fn Tally.score(self, costs: [Cost]) -> Score { score(costs, @world()) }

spec fn Tally.is_right(self, costs: [Cost]) -> Bool { @weight.is_of(@world(), costs) }

spec fn Subtree.is_right(self, costs: [Cost]) -> Bool {
  opaque
  @always.is_right(costs)
    and @if_spared.is_right(costs)
    and @if_given_up.is_right(costs)
    and is_within(@always.world(), @region)
    and is_within(@if_spared.world(), @region)
    and is_within(@if_given_up.world(), @region)
    and are_apart(@always.world(), @if_spared.world())
    and are_apart(@always.world(), @if_given_up.world())
    and are_apart(@if_spared.world(), @if_given_up.world())
}

spec fn Subtree.spares(self, world: World) -> Bool { not is_within(@tops, world) }

// What a world gives up in this subtree doesn't beat the tallies.
spec fn Subtree.bounds(self, world: World, costs: [Cost]) -> Bool {
  opaque
  rest = if @spares(world) { @if_spared.score(costs) } else { @if_given_up.score(costs) }
  not score(costs, inside(world, @region)).beats(@always.score(costs).plus(rest))
}

// Both subtrees bound the world, and it spares the top of at most one.
spec fn both_bound(a: Subtree, b: Subtree, world: World, costs: [Cost]) -> Bool {
  a.bounds(world, costs) and b.bounds(world, costs) and not (a.spares(world) and b.spares(world))
}

spec fn Subtree.is_sound(self, forest: [Clique], costs: [Cost]) -> Bool {
  @is_right(costs)
    and (every suspect in @region.facts { has_child(forest, suspect) })
    and every world: World {
      if is_obeyed(forest, world) { @bounds(world, costs) }
    }
}

spec fn Subtree.is_apart_from(self, subtrees: Subtrees) -> Bool {
  every _, other in subtrees { are_apart(other.region, @region) }
}

spec fn are_sound(subtrees: Subtrees, forest: [Clique], costs: [Cost]) -> Bool {
  every top, subtree in subtrees {
    subtree.is_sound(forest, costs)
      and is_just(subtree.tops, top)
      and every other_top, other in subtrees {
        top == other_top or are_apart(subtree.region, other.region)
      }
  }
}

spec fn is_just(world: World, suspect: Suspect?) -> Bool {
  if suspect is some(only) { world.facts == [only] } else { world.facts.is_empty() }
}

spec fn joined(a: World, b: World) -> World {
  claim is_union(result, a, b)

  World { facts: a.facts + b.facts }
}

proof fn weights_decide(costs: [Cost], mine: Weight, a: World, theirs: Weight, b: World) {
  require mine.is_of(a, costs), theirs.is_of(b, costs), are_apart(a, b)
  require costs.size <= Int.max_value()  // So no suspect is the first of an empty set.
  claim not if mine < theirs {
    score(costs, b).beats(score(costs, a))
  } else {
    score(costs, a).beats(score(costs, b))
  }

  if mine.first < theirs.first {
    first_difference_decides(costs, a, b, mine.first)
  } else if theirs.first < mine.first {
    first_difference_decides(costs, b, a, theirs.first)
  } else {
    // The sets share no suspect, so they only have the same first if both are empty.
    part_is_no_worse(costs, a, b)
  }
}
