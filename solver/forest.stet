// Arranges the conflicts that have two members as a forest of cliques. For a chain, or a row of
// linked groups, the forest has them all. Otherwise it leaves out those that would close a cycle.

import ../engine/fact_set { FactSet, World }
import ../engine/work { Work }
import ./priced { Suspect }
import ./problem { hits_all, is_in_any }

// Every two of these suspects are a conflict, so at most one is spared. A tree's root is the one
// child of a clique that has no parent.
pub data Clique { parent: Suspect?, children: List<Suspect> }

type Clashes { pairs: Set<(Suspect, Suspect)>, rivals: Map<Suspect, List<Suspect>> }

fn Clashes.among(conflicts: [FactSet]) -> Clashes {
  claim result.are_among(conflicts)

  var clashes = Clashes { pairs: Set(), rivals: Map() }
  for conflict in conflicts {
    invariant clashes.are_among(conflicts)

    [low, high] = conflict.members else continue
    clashes.pairs.add((low, high))
    clashes.rivals.get_or_insert(low, []).push(high)
    clashes.rivals.get_or_insert(high, []).push(low)
  }

  clashes
}

fn Clashes.has(self, a: Suspect, b: Suspect) -> Bool { @pairs.has((min(a, b), max(a, b))) }

// Each suspect that's in a pair is a child in just one clique, which comes before those in which
// it's the parent.
pub fn forest_of(conflicts: [FactSet], edit work: Work) -> List<Clique> {
  claim work.continues(old work)
  claim if succeeds {
    every suspect: Suspect {
      if has_child(result, suspect) { is_in_any(suspect, conflicts) }
    }
  }

  claim if succeeds {
    every world: World {
      if hits_all(world, conflicts) { is_obeyed(result, world) }
    }
  }

  clashes = Clashes.among(conflicts)
  var forest = List<Clique>(), placed = Set<Suspect>(), parents = List<Suspect>()
  for root, _ in clashes.rivals {
    invariant every clique in forest { clique.is_among(conflicts) }

    if not placed.add(root) { continue }
    forest.push(Clique { parent: none, children: [root] })
    parents.push(root)

    // The newest goes first, so that a group takes its own members before a neighbour can.
    while parents.pop() is some(parent) {
      decreases work.left()

      rivals = clashes.rivals[parent]
      work.spend(1 + rivals.size)
      for rival in rivals {
        if not placed.add(rival) { continue }
        clique = clashes.grow(parent, rival, edit placed)
        prove clash(conflicts, parent, rival)
        prove every a: Suspect {
          every b: Suspect {
            if clashes.has(a, b) { clash(conflicts, a, b) }
          }
        }

        prove clique.is_among(conflicts)
        parents.extend(clique.children)
        forest.push(clique)
      }
    }
  }

  forest
}

// Starts from one pair, and adds each suspect without a place that clashes with all of them so far.
fn Clashes.grow(self, parent: Suspect, first: Suspect, edit placed: Set<Suspect>) -> Clique {
  claim result.parent == parent
  claim every at, child in result.children {
    (child == first or @has(parent, child))
      and every earlier in 0..at { @has(result.children[earlier], child) }
  }

  var children: List<Suspect> = [first]
  for other in @rivals[first] {
    if placed.has(other) or not @has(parent, other) { continue }
    if children.all(child => @has(child, other)) {
      placed.add(other)
      children.push(other)
    }
  }

  Clique { parent, children }
}

// The rest is only for proofs.

pub spec fn has_child(forest: [Clique], suspect: Int) -> Bool {
  any clique in forest {
    any child in clique.children { child == suspect }
  }
}

// The world spares at most one suspect of each clique.
pub spec fn is_obeyed(forest: [Clique], world: World) -> Bool {
  every clique in forest {
    every at, child in clique.children {
      world.has(child)
        or ((if clique.parent is some(parent) { world.has(parent) })
          and every earlier in 0..at { world.has(clique.children[earlier]) })
    }
  }
}

spec fn clash(conflicts: [FactSet], a: Suspect, b: Suspect) -> Bool {
  any conflict in conflicts {
    conflict.members.has(a)
      and conflict.members.has(b)
      and every suspect in conflict.members { suspect == a or suspect == b }
  }
}

spec fn Clashes.are_among(self, conflicts: [FactSet]) -> Bool {
  (every pair in @pairs { clash(conflicts, pair.0, pair.1) }) and every suspect, rivals in @rivals {
    is_in_any(suspect, conflicts) and every rival in rivals { clash(conflicts, suspect, rival) }
  }
}

spec fn Clique.is_among(self, conflicts: [FactSet]) -> Bool {
  every at, child in @children {
    is_in_any(child, conflicts)
      and (if @parent is some(parent) { clash(conflicts, parent, child) })
      and every earlier in 0..at { clash(conflicts, @children[earlier], child) }
  }
}
