// Finds the best suspects to give up in a forest of cliques, by folding it from the leaves up.

import ../engine/fact_set { FactSet }
import ./forest { Clique }
import ./priced { Cost, Suspect }

// Two sets that share no suspects go in the order of these: by cost, by size, and then by which has
// the first suspect.
data Weight { cost: Int, size: Int, first: Int }

Weight is Ordered

fn Weight.plus(self, other: Weight) -> Weight {
  Weight { cost: @cost + other.cost, size: @size + other.size, first: min(@first, other.first) }
}

type Tally { weight: Weight, suspects: List<Suspect> }

fn Tally.empty() -> Tally {
  Tally { weight: Weight { cost: 0, size: 0, first: Int.max_value() }, suspects: [] }
}

fn Tally.of(suspect: Suspect, costs: [Cost]) -> Tally {
  Tally { weight: Weight { cost: costs[suspect], size: 1, first: suspect }, suspects: [suspect] }
}

// The shorter list is the one that's copied, or a long chain would take the square of its length.
fn Tally.add(edit self, take other: Tally) {
  @weight = @weight.plus(other.weight)
  if @suspects.size < other.suspects.size { swap(edit @suspects, edit other.suspects) }
  @suspects.extend(other.suspects)
}

// The best suspects to give up in part of a tree. Some depend on whether the suspect at its top is
// spared. No suspect is in two of the tallies.
type Subtree { always: Tally, if_spared: Tally, if_given_up: Tally }

fn Subtree.new(take top: Tally) -> Subtree {
  Subtree { always: Tally.empty(), if_spared: Tally.empty(), if_given_up: top }
}

// Adds a subtree whose top clashes with this one's, and is otherwise free to be spared.
fn Subtree.add_child(edit self, take child: Subtree) {
  Subtree { always, if_spared, if_given_up } = take child
  @always.add(always)
  if if_spared.weight < if_given_up.weight {
    @if_given_up.add(if_spared)
    @if_spared.add(if_given_up)
  } else {
    @always.add(if_given_up)
  }
}

// Adds another child of the same clique. Only the one that gains more by it is ever worth sparing,
// and that becomes the top.
fn Subtree.add_sibling(edit self, take sibling: Subtree) {
  if sibling.if_spared.weight.plus(@if_given_up.weight)
      < @if_spared.weight.plus(sibling.if_given_up.weight) {
    swap(edit self, edit sibling)
  }

  @always.add(take sibling.always)
  @always.add(take sibling.if_given_up)
}

// Returns the best set that leaves at most one suspect of each clique.
pub fn best_in_forest(forest: [Clique], costs: [Cost]) -> FactSet {
  var subtrees = Map<Suspect?, Subtree>()
  subtrees[none] = Subtree.new(Tally.empty())
  for clique in forest {
    for child in clique.children { subtrees[child] = Subtree.new(Tally.of(child, costs)) }
  }

  for clique in reverse forest {
    var children = detach(edit subtrees, clique.children[0])
    for child in clique.children[1..] { children.add_sibling(detach(edit subtrees, child)) }
    subtrees[clique.parent].add_child(children)
  }

  whole = subtrees[none]
  FactSet.of(whole.always.suspects + whole.if_given_up.suspects)
}

fn detach(edit subtrees: Map<Suspect?, Subtree>, top: Suspect) -> Subtree {
  subtrees.swap_remove(top) else panic("a suspect is a child in only one clique")
}
