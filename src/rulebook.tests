import ./grammar

test "a rule that's shouted again keeps its first wording, author and age" {
  var book = Rulebook()
  first = book.record(grammar.parse("anyone on the grass is safe"), 1)
  second = book.record(grammar.parse("anyone on the grass is not safe"), 2)
  again = each("anyone on the grass is safe", "everybody is safe when on the grass")
  expect book.record(grammar.parse(again), 3) == first
  expect book.rules.map(each => (each.number, each.wording, each.author))
    == [(1, "anyone on the grass is safe", 1), (2, "anyone on the grass is not safe", 2)]
  expect second.number == 2
}
