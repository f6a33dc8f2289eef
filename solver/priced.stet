// Sets of suspects with their costs, and the order in which diagnoses are listed.

import ../engine/fact_set { FactId, FactSet, World }

pub type Cost = Int where 0 <= it <= 1_000_000_000

// A suspect is a wanted assumption that's in a conflict. Suspects are numbered from 0 in the user's
// ordering, so comparing their numbers breaks a tie as comparing the facts would.
pub type Suspect = FactId

pub data Priced { cost: Int, set: FactSet }

pub fn Priced.of(take set: FactSet, costs: [Cost]) -> Priced {
  proved require fits(set, costs.size)
  claim result.set == old set and result.is_right(costs)

  proof score_of_list(costs, set.members)
  Priced { cost: set.members.sum(suspect => Int(costs[suspect])), set }
}

// Orders sets by their cost, then by their size, and then by the first member in which they differ.
pub fn Priced.goes_before(self, other: Priced) -> Bool {
  claim result == @precedes(other)

  if @cost != other.cost { return @cost < other.cost }
  if @set.size() != other.set.size() { return @set.size() < other.set.size() }
  for at, suspect in @set.members {
    if suspect != other.set.members[at] { return suspect < other.set.members[at] }
  }

  false
}

// The rest is only for proofs.

pub spec fn fits(set: FactSet, suspect_count: Int) -> Bool {
  every suspect in set.members { suspect < suspect_count }
}

// A set's place in the order, as three numbers that each add up over its members. `bits` has a
// binary digit for each suspect, with the first suspect's highest, so the set with more goes first
// in a tie.
pub spec data Score { cost: Int, size: Int, bits: Int }

pub spec fn Score.plus(self, other: Score) -> Score {
  Score { cost: @cost + other.cost, size: @size + other.size, bits: @bits + other.bits }
}

pub spec fn Score.beats(self, other: Score) -> Bool {
  if @cost != other.cost { return @cost < other.cost }
  if @size != other.size { return @size < other.size }
  @bits > other.bits
}

pub spec fn score(costs: [Cost], world: World) -> Score {
  opaque
  score_up_to(costs, world, costs.size)
}

spec fn score_up_to(costs: [Cost], world: World, end: Int) -> Score {
  if end <= 0 or end > costs.size { return Score { cost: 0, size: 0, bits: 0 } }
  rest = score_up_to(costs, world, end - 1)
  if not world.has(end - 1) { return Score { ..rest, bits: 2 * rest.bits } }
  Score { cost: rest.cost + costs[end - 1], size: rest.size + 1, bits: 2 * rest.bits + 1 }
}

pub spec fn Priced.score(self, costs: [Cost]) -> Score { score(costs, @set.world()) }

pub spec fn Priced.is_right(self, costs: [Cost]) -> Bool {
  fits(@set, costs.size) and @cost == @score(costs).cost and @set.members.size == @score(costs).size
}

pub spec fn Priced.precedes(self, other: Priced) -> Bool {
  opaque
  if @cost != other.cost { return @cost < other.cost }
  if @set.members.size != other.set.members.size {
    return @set.members.size < other.set.members.size
  }

  any at in 0..@set.members.size { first_is_less_at(@set.members, other.set.members, at) }
}

spec fn first_is_less_at(a: [Int], b: [Int], at: Int) -> Bool {
  0 <= at < a.size and at < b.size and a[at] < b[at] and every i in 0..at { a[i] == b[i] }
}

pub spec fn is_within(part: World, whole: World) -> Bool {
  every suspect in part.facts { whole.has(suspect) }
}

pub spec fn are_alike(a: World, b: World) -> Bool { is_within(a, b) and is_within(b, a) }

pub spec fn are_apart(a: World, b: World) -> Bool {
  every suspect in a.facts { not b.has(suspect) }
}

pub spec fn is_union(whole: World, a: World, b: World) -> Bool {
  is_within(a, whole)
    and is_within(b, whole)
    and every suspect in whole.facts { a.has(suspect) or b.has(suspect) }
}

pub spec fn inside(world: World, side: World) -> World {
  claim is_within(result, world) and is_within(result, side)
  claim every suspect in world.facts { result.has(suspect) == side.has(suspect) }

  World { facts: world.facts.filter(suspect => side.has(suspect)) }
}

pub spec fn outside(world: World, side: World) -> World {
  claim is_within(result, world) and are_apart(result, side)
  claim every suspect in world.facts { result.has(suspect) != side.has(suspect) }

  World { facts: world.facts.filter(suspect => not side.has(suspect)) }
}

pub proof fn scores_add_up(costs: [Cost], whole: World, a: World, b: World) {
  require is_union(whole, a, b), are_apart(a, b)
  claim score(costs, whole) == score(costs, a).plus(score(costs, b))

  prove every end in 0..=costs.size {
    score_up_to(costs, whole, end) == score_up_to(costs, a, end).plus(score_up_to(costs, b, end))
  }
}

pub proof fn part_is_no_worse(costs: [Cost], part: World, whole: World) {
  require is_within(part, whole)
  claim not score(costs, whole).beats(score(costs, part))

  prove every end in 0..=costs.size {
    is_no_more(score_up_to(costs, part, end), score_up_to(costs, whole, end))
  }
}

spec fn is_no_more(a: Score, b: Score) -> Bool { a == b or (a.cost <= b.cost and a.size < b.size) }

proof fn score_of_one(costs: [Cost], suspect: Int) {
  require 0 <= suspect < costs.size

  spec one = World { facts: [suspect] }
  claim score(costs, one).cost == costs[suspect] and score(costs, one).size == 1

  prove every end in 0..=costs.size {
    score_up_to(costs, one, end).cost == (if end > suspect { costs[suspect] } else { 0 })
      and score_up_to(costs, one, end).size == (if end > suspect { 1 } else { 0 })
  }
}

pub proof fn score_of_list(costs: [Cost], list: [Int]) {
  require list.all_distinct(suspect => suspect), every suspect in list { 0 <= suspect < costs.size }

  spec all = World { facts: list }
  claim score(costs, all).cost == list.sum(suspect => Int(costs[suspect]))
  claim score(costs, all).size == list.size

  if list.last() is some(last) {
    rest = list[..list.size - 1]
    score_of_list(costs, rest)
    score_of_one(costs, last)
    scores_add_up(costs, all, World { facts: rest }, World { facts: [last] })
  } else {
    scores_add_up(costs, all, all, all)
  }
}

pub proof fn first_difference_decides(costs: [Cost], a: World, b: World, first: Int) {
  require 0 <= first < costs.size, a.has(first), not b.has(first)
  require every suspect in 0..first { a.has(suspect) == b.has(suspect) }
  claim score(costs, a).bits > score(costs, b).bits

  prove every end in 0..=costs.size {
    if end <= first {
      score_up_to(costs, a, end).bits == score_up_to(costs, b, end).bits
    } else {
      score_up_to(costs, a, end).bits > score_up_to(costs, b, end).bits
    }
  }
}

// One suspect is no worse than a set that has a dearer one, or a later one at the same cost.
pub proof fn best_member_is_no_worse(costs: [Cost], best: Int, other: Int, world: World) {
  require 0 <= best < costs.size, 0 <= other < costs.size, world.has(other)
  require costs[best] < costs[other] or (costs[best] == costs[other] and best <= other)
  claim not score(costs, world).beats(score(costs, World { facts: [best] }))

  score_of_one(costs, best)
  part_is_no_worse(costs, World { facts: [other] }, world)
  if best < other {
    first_difference_decides(costs, World { facts: [best] }, World { facts: [other] }, best)
  }
}

proof fn lesser_list_has_more_bits(costs: [Cost], a: FactSet, b: FactSet, at: Int) {
  require fits(a, costs.size), first_is_less_at(a.members, b.members, at)
  claim score(costs, a.world()).bits > score(costs, b.world()).bits

  first_difference_decides(costs, a.world(), b.world(), a.members[at])
}

pub proof fn order_is_by_score(costs: [Cost], a: Priced, b: Priced) {
  about a.precedes(b), a.is_right(costs)
  claim if a.is_right(costs) and b.is_right(costs) {
    a.precedes(b) == a.score(costs).beats(b.score(costs))
  }

  mine = a.set.members
  theirs = b.set.members
  if a.is_right(costs) and b.is_right(costs) and mine.size == theirs.size {
    if range_list(0, mine.size).find_where(at => mine[at] != theirs[at]) is some(at) {
      if mine[at] < theirs[at] {
        lesser_list_has_more_bits(costs, a.set, b.set, at)
      } else {
        lesser_list_has_more_bits(costs, b.set, a.set, at)
      }
    }
  }
}

// The list has at most `most` sets, with the right costs, and none beats an earlier one.
pub spec fn is_ranking(list: [Priced], costs: [Cost], most: Int) -> Bool {
  list.size <= most and (every each in list { each.is_right(costs) }) and every j in 0..list.size {
    every i in 0..j { not list[j].score(costs).beats(list[i].score(costs)) }
  }
}

pub spec fn includes(list: [Priced], world: World) -> Bool {
  any each in list { are_alike(each.set.world(), world) }
}

pub spec fn ends_by(list: [Priced], costs: [Cost], end: Score) -> Bool {
  every each in list { not end.beats(each.score(costs)) }
}

// The list has this set, or else it's full and the set doesn't beat any in it.
pub spec fn accounts_for(list: [Priced], costs: [Cost], most: Int, world: World) -> Bool {
  includes(list, world) or (list.size == most and ends_by(list, costs, score(costs, world)))
}
