import random

type SmallCost = Int where 0 <= it <= 2

fn leaves_at_most_one(given_up: [Suspect], clique: Clique) -> Bool {
  spared = clique.children.count(child => not given_up.has(child))
  spared <= if clique.parent is some(parent) and not given_up.has(parent) { 0 } else { 1 }
}

test "the best set in a forest is the first of those found by trying everything" (
  prices: [SmallCost; 8],
  seed: u64,
) {
  costs = prices.map(price => Cost(price))
  var rng = random.new(seed), unplaced = List.filled_by(costs.size, n => Suspect(n))
  var forest = List<Clique>(), parents: List<Suspect?> = [none]
  rng.shuffle(edit unplaced)
  while not unplaced.is_empty() {
    children = unplaced.split_off(max(0, unplaced.size - 1 - rng.below(3)))
    forest.push(Clique { parent: parents[rng.below(parents.size)], children })
    for child in children { parents.push(child) }
  }

  var sets: List<List<Suspect>> = [[]]
  for suspect in 0..costs.size { sets += sets.map(set => set + [suspect]) }
  best = sets
    .filter(set => forest.all(clique => leaves_at_most_one(set, clique)))
    .min_by(set => (set.sum(suspect => Int(costs[suspect])), set.size, set))
  expect best_in_forest(forest, costs).members == best
}
