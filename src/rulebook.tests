import ./grammar
import ./rule { Question, list_shoutable_terms }

test "a rule that's shouted again keeps its first wording, author and age" {
  var book = Rulebook()
  first = book.record(grammar.parse("anyone on the grass is safe"), 1)
  second = book.record(grammar.parse("anyone on the grass is not safe"), 2)
  again = each("anyone on the grass is safe", "everybody is safe when on the grass")
  expect book.record(grammar.parse(again), 3) == first
  expect book.rules.map(each => (each.number, each.wording, each.author))
    == [(1, "anyone on the grass is safe", 1), (2, "anyone on the grass is not safe", 2)]
  expect second.number == 2
}

test "a rule that covers the same children by other conditions is the same rule" {
  (short, long) = each(
    ("anyone standing still is safe", "anyone is safe unless running or hopping"),
    (
      "anyone on the sand can tag",
      "anyone can tag unless on the grass or on the tarmac or on the climbing frame",
    ),
    (
      "nobody hopping and out of breath keeps the ball",
      "anyone not running must hand over the ball if out of breath unless standing still",
    ),
  )
  (earlier, later) = each((short, long), (long, short))
  var book = Rulebook()
  first = book.record(grammar.parse(earlier), 1)
  expect book.record(grammar.parse(later), 2) == first
  expect book.rules == [first] and first.wording == earlier
}

// Makes every rule that can be shouted with one effect.
test "there's one rule for each group of children that the vocabulary can pick out" {
  set_time_limit(120s)

  // A rule covers any of the 15 groups of surfaces, and any of the 7 of gaits. It's about children
  // with a ball, without one or both, and likewise for breath. Whoever keeps a ball has one.
  (question, groups) = each((Question.is_safe, 15 * 7 * 3 * 3), (Question.keeps_ball, 15 * 7 * 3))
  var book = Rulebook()
  for terms in list_shoutable_terms(question) { _ = book.record(grammar.utter(terms), none) }
  expect book.rules.size == groups
}
