// Combines the diagnoses of two problems that share no suspects.

import /engine/label { members_per_step }
import /engine/work { Work }
import ./priced { Priced }

// The union of the left list's set at `row` and the right list's at `column`.
type Cell { row: Size, column: Size, union: Priced }

fn goes_before(a: Cell, b: Cell) -> Bool { a.union.goes_before(b.union) }

// Returns the first `most` unions of a set from each list. Both lists are in order, so a cell
// needn't be built until the one before it in its row is listed, or for a row's first, the one
// above it.
pub fn combine(left: [Priced], right: [Priced], most: Int, edit work: Work) -> List<Priced> {
  if left.is_empty() or right.is_empty() { return [] }

  cost_to_compare = 1 + (largest_size(left) + largest_size(right)) / members_per_step
  var found = List<Priced>(), queue = Heap<Cell>()
  propose(edit queue, left, right, 0, 0, edit work)
  while found.size < most {
    work.spend(cost_to_compare)
    Cell { row, column, union } = queue.pop(goes_before) else break
    found.push(union)
    if column + 1 < right.size { propose(edit queue, left, right, row, column + 1, edit work) }
    if column == 0 and row + 1 < left.size {
      propose(edit queue, left, right, row + 1, 0, edit work)
    }
  }

  found
}

fn propose(
  edit queue: Heap<Cell>,
  left: [Priced],
  right: [Priced],
  row: Size,
  column: Size,
  edit work: Work,
) {
  a = left[row]
  b = right[column]
  work.spend(1 + a.set.size() + b.set.size())
  union = Priced { cost: a.cost + b.cost, set: a.set.union(b.set) }
  queue.push(Cell { row, column, union }, goes_before)
}

fn largest_size(sets: [Priced]) -> Size { sets.map(each => each.set.size()).max() else 0 }
