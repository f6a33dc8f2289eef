// Combines the diagnoses of two problems that share no suspects.

import ../engine/fact_set { World, members_per_step }
import ../engine/work { Work }
import ./priced {
  Cost, Priced, Score, accounts_for, are_alike, are_apart, ends_by, includes, is_ranking, is_union,
  part_is_no_worse, score, scores_add_up,
}

// It has a row for each set on the left, and a column for each on the right.
pub data Grid { left: List<Priced>, right: List<Priced> }

// The union of the left list's set at `row` and the right list's at `column`.
type Cell { row: Size, column: Size, union: Priced }

fn goes_before(a: Cell, b: Cell) -> Bool { a.union.goes_before(b.union) }

// Returns the first `most` unions of a set from each list. Both lists are in order, so a cell
// needn't be built until the one before it in its row is listed, or for a row's first, the one
// above it.
pub fn Grid.combine(self, costs: [Cost], most: Int, edit work: Work) -> List<Priced> {
  proved require most >= 1, @is_valid(costs, most)
  claim work.continues(old work)
  claim if succeeds { @is_combined_in(result, costs, most) }

  if @left.is_empty() or @right.is_empty() { return [] }

  cost_to_compare = 1 + (largest_size(@left) + largest_size(@right)) / members_per_step
  var found = List<Priced>(), queue = Heap<Cell>()
  @propose(edit queue, costs, 0, 0, edit work)
  while found.size < most {
    decreases most - found.size

    // What's found is in order, and nothing that the queue still leads to goes before it.
    invariant @has_progress(found, queue, costs, most)

    work.spend(cost_to_compare)
    spec earlier = queue
    cell = @advance(edit queue, costs, edit work) else break
    proof progress_lasts(self, found, earlier, cell, queue, costs, most)
    found.push(cell.union)
  }

  found
}

// Takes the best cell from the queue, and puts in those that it was standing for.
fn Grid.advance(self, edit queue: Heap<Cell>, costs: [Cost], edit work: Work) -> Cell? {
  proved require @has_parts_apart(costs), @is_sound(queue, costs)
  claim work.continues(old work)
  claim if succeeds { @is_sound(queue, costs) }
  claim if succeeds {
    every turns: Size {
      if is_near(old queue, turns) { is_near(queue, turns + 1) }
    }
  }

  claim if succeeds and result is none { identical(queue, old queue) and queue.size == 0 }
  claim if succeeds and result is some(cell) { @advanced(old queue, cell, queue, costs) }

  proof order_is_valid(queue.items(), costs)
  cell = try queue.pop(goes_before)
  prove @has_cell(cell, costs) and @is_sound(queue, costs)
  prove every at: Position {
    awaits(old queue, at) == (leads(cell.row, cell.column, at) or awaits(queue, at))
  }

  if cell.column + 1 < @right.size {
    @propose(edit queue, costs, cell.row, cell.column + 1, edit work)
  }

  if cell.column == 0 and cell.row + 1 < @left.size {
    @propose(edit queue, costs, cell.row + 1, 0, edit work)
  }

  cell
}

fn Grid.propose(
  self,
  edit queue: Heap<Cell>,
  costs: [Cost],
  row: Size,
  column: Size,
  edit work: Work,
) {
  proved require @has_parts_apart(costs),
    @is_sound(queue, costs),
    row < @left.size,
    column < @right.size
  claim work.continues(old work)
  claim if succeeds { @is_sound(queue, costs) }
  claim if succeeds {
    every cell in queue.items() {
      (old queue).items().has(cell) or (cell.row == row and cell.column == column)
    }
  }

  claim if succeeds {
    every at: Position {
      awaits(queue, at) == (awaits(old queue, at) or leads(row, column, at))
    }
  }

  work.spend(1 + @left[row].set.size() + @right[column].set.size())
  cell = Cell { row, column, union: Priced.of(@left[row].set.union(@right[column].set), costs) }
  proof scores_add_up(
    costs,
    cell.union.set.world(),
    @left[row].set.world(),
    @right[column].set.world(),
  )
  proof order_is_valid(queue.items() + [cell], costs)
  queue.push(cell, goes_before)
}

fn largest_size(sets: [Priced]) -> Size { sets.map(each => each.set.size()).max() else 0 }

// The rest is only for proofs.

pub spec data Position { row: Int, column: Int }

spec fn Grid.has(self, at: Position) -> Bool {
  0 <= at.row < @left.size and 0 <= at.column < @right.size
}

pub spec fn Grid.has_union(self, at: Position, world: World) -> Bool {
  @has(at) and is_union(world, @left[at.row].set.world(), @right[at.column].set.world())
}

spec fn Grid.score_at(self, at: Position, costs: [Cost]) -> Score {
  if not @has(at) { return Score { cost: 0, size: 0, bits: 0 } }
  @left[at.row].score(costs).plus(@right[at.column].score(costs))
}

spec fn Grid.has_parts_apart(self, costs: [Cost]) -> Bool {
  every a in @left {
    every b in @right {
      a.is_right(costs) and b.is_right(costs) and are_apart(a.set.world(), b.set.world())
    }
  }
}

pub spec fn Grid.is_valid(self, costs: [Cost], most: Int) -> Bool {
  @has_parts_apart(costs) and is_ranking(@left, costs, most) and is_ranking(@right, costs, most)
}

spec fn Cell.position(self) -> Position { Position { row: @row, column: @column } }

spec fn Grid.has_cell(self, cell: Cell, costs: [Cost]) -> Bool {
  @has_union(cell.position(), cell.union.set.world())
    and cell.union.is_right(costs)
    and cell.union.score(costs) == @score_at(cell.position(), costs)
}

spec fn Grid.is_sound(self, queue: Heap<Cell>, costs: [Cost]) -> Bool {
  is_heap(queue.items(), goes_before) and every cell in queue.items() { @has_cell(cell, costs) }
}

// A cell stands for the rest of its row, and the first in a row also for all the rows below.
spec fn leads(row: Int, column: Int, at: Position) -> Bool {
  (row == at.row and column <= at.column) or (column == 0 and row < at.row)
}

spec fn awaits(queue: Heap<Cell>, at: Position) -> Bool {
  any cell in queue.items() { leads(cell.row, cell.column, at) }
}

// It takes a turn for each row and each column to reach a cell.
spec fn is_near(queue: Heap<Cell>, turns: Int) -> Bool {
  every cell in queue.items() { cell.row + cell.column <= turns }
}

spec fn Grid.advanced(
  self,
  earlier: Heap<Cell>,
  cell: Cell,
  queue: Heap<Cell>,
  costs: [Cost],
) -> Bool {
  @has_cell(cell, costs)
    and earlier.items().has(cell)
    and (every other in earlier.items() {
      not other.union.score(costs).beats(cell.union.score(costs))
    })
    and every at: Position {
      if @has(at) and at != cell.position() { awaits(queue, at) == awaits(earlier, at) }
    }
}

spec fn Grid.is_listed(self, at: Position, found: [Priced]) -> Bool {
  any each in found { @has_union(at, each.set.world()) }
}

pub spec fn Grid.has_all(self, found: [Priced]) -> Bool {
  every each in found {
    any at: Position { @has_union(at, each.set.world()) }
  }
}

// No cell that's still to come beats one that's found.
spec fn Grid.has_progress(
  self,
  found: [Priced],
  queue: Heap<Cell>,
  costs: [Cost],
  most: Int,
) -> Bool {
  opaque
  is_ranking(found, costs, most) and @has_all(found) and every at: Position {
    if @has(at) {
      if awaits(queue, at) {
        ends_by(found, costs, @score_at(at, costs))
      } else {
        @is_settled(at, found, costs, most)
      }
    }
  }
}

// The cell was found before the last turn, or else it beats nothing in a full list.
spec fn Grid.is_settled(self, at: Position, found: [Priced], costs: [Cost], most: Int) -> Bool {
  (@is_listed(at, found) and at.row + at.column + 1 < most)
    or (found.size == most and ends_by(found, costs, @score_at(at, costs)))
}

pub spec fn Grid.is_combined_in(self, found: [Priced], costs: [Cost], most: Int) -> Bool {
  is_ranking(found, costs, most) and @has_all(found) and every at: Position {
    if @has(at) { @is_settled(at, found, costs, most) }
  }
}

proof fn order_is_valid(cells: [Cell], costs: [Cost]) {
  require every cell in cells { cell.union.is_right(costs) }
  claim is_strict_weak_order(cells, goes_before)
}

proof fn progress_lasts(
  grid: Grid,
  found: [Priced],
  earlier: Heap<Cell>,
  cell: Cell,
  queue: Heap<Cell>,
  costs: [Cost],
  most: Int,
) {
  require grid.is_valid(costs, most),
    grid.is_sound(earlier, costs),
    found.size < most,
    is_near(earlier, found.size)
  require grid.has_progress(found, earlier, costs, most), grid.advanced(earlier, cell, queue, costs)
  claim grid.has_progress(found + [cell.union], queue, costs, most)

  // The popped cell beats nothing that's found, and nothing that's still to come beats it.
  prove ends_by(found, costs, cell.union.score(costs))
  prove every at: Position {
    if grid.has(at) and awaits(earlier, at) {
      ends_by(found + [cell.union], costs, grid.score_at(at, costs))
    }
  }
}

// Where a list has this set, or else its last position.
spec fn place_of(list: [Priced], world: World) -> Int {
  list.find_where(each => are_alike(each.set.world(), world)) else (list.size - 1)
}

proof fn place_is_no_worse(list: [Priced], costs: [Cost], most: Int, world: World) {
  require most >= 1, accounts_for(list, costs, most, world)

  spec at = place_of(list, world)
  claim 0 <= at < list.size
    and not score(costs, world).beats(list[at].score(costs))
    and (at == most - 1 or are_alike(list[at].set.world(), world))
}

// Cutting each list off at `most` loses none of the first `most` unions.
pub proof fn unions_are_accounted_for(
  grid: Grid,
  found: [Priced],
  costs: [Cost],
  most: Int,
  whole: World,
  a: World,
  b: World,
) {
  require most >= 1, grid.is_combined_in(found, costs, most), is_union(whole, a, b), are_apart(a, b)
  require accounts_for(grid.left, costs, most, a), accounts_for(grid.right, costs, most, b)
  claim accounts_for(found, costs, most, whole)

  place_is_no_worse(grid.left, costs, most, a)
  place_is_no_worse(grid.right, costs, most, b)
  scores_add_up(costs, whole, a, b)
  at = Position { row: place_of(grid.left, a), column: place_of(grid.right, b) }
  prove grid.has(at) and not score(costs, whole).beats(grid.score_at(at, costs))
  if grid.is_listed(at, found) and at.row + at.column + 1 < most {
    prove grid.has_union(at, whole)
    prove includes(found, whole)
  }
}
