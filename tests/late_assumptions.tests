// An update's steps depend on the labels that it touches, and not on when their assumptions were
// made.

import atms { Atms }

test "an option that's assumed last can rule out each of the older ones" {
  var system = Atms<Int>.new(work_limit: 1000)
  for n in 1..=2000 { system.assume(n) }
  system.assume(0)
  for n in 1..=2000 { system.contradict([0, n]) }
  system.justify([0], -1)
  expect system.conflicts().size == 2000 and system.label(-1) == [[0]]
}
