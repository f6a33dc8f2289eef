test "a conflict only visits the labels that include its rarest assumption" {
  var table = LabelTable.new()
  for fact in 100..200 { table.merge(fact, Label.of(FactSet.of([1, fact - 90]))) }
  table.merge(200, Label.of(FactSet.of([50])))

  conflict = FactSet.of([1, 50])
  expect table.suspects(conflict) == [140, 200]
  table.remove_supersets(conflict)
  expect table.get(140).is_empty() and table.all_sets().size == 100
}

test "the empty conflict clears every label, even one that has no assumptions" {
  var table = LabelTable.new()
  table.merge(1, Label.of(FactSet.empty()))
  table.merge(2, Label.of(FactSet.of([2])))
  table.remove_supersets(FactSet.empty())
  expect table.all_sets().is_empty()
}
