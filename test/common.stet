// What the scripts in this folder share. They can't import a .tests file, so the other tests get
// `numbers` from here too.

// Returns `count` numbers in a row.
pub fn numbers(first: Int, count: Size) -> List<Int> { List.filled_by(count, n => first + n) }

pub fn verify(is_right: Bool) {
  if not is_right { panic("a wrong answer") }
}
