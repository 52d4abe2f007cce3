import ./grammar

const on_the_grass = Situation {
  surface: :grass,
  gait: :running,
  has_ball: false,
  is_out_of_breath: false,
}

// Shouts the rules in order, and asks whether a child running on the grass is safe. Returns that,
// and the numbers of the rules that won and lost.
fn ask(shouts: [Str], heard: [Number], other_heard: [Number]) -> (Bool, Number?, Number?) {
  var book = Rulebook()
  for text in shouts { _ = book.record(grammar.parse(text), 1) }
  ruling = decide(book, Dispute {
    question: :is_safe,
    situation: on_the_grass,
    heard: Set.of(heard),
    other_heard: Set.of(other_heard),
  })

  (ruling.answer(), ruling.winner?.number, ruling.loser?.number)
}

test "a rule counts only if both children have heard it" {
  expect ask(["anyone is safe"], [1], [1]) == (true, 1, none)
  expect ask(["anyone is safe"], [1], []) == (false, none, none)
  expect ask(["anyone is safe"], [], [1]) == (false, none, none)
  expect ask(["anyone is safe", "nobody running is safe"], [1, 2], [1]) == (true, 1, none)
}

test "more conditions beat a newer rule, and an exception counts as a condition" {
  shouts = ["anyone on the grass is safe unless holding a ball", "nobody running is safe"]
  expect ask(shouts, [1, 2], [1, 2]) == (true, 1, 2)
}

test "of two rules with as many conditions the newer wins, in whatever order they were heard" {
  shouts = ["anyone on the grass is safe", "nobody running is safe"]
  expect ask(shouts, [1, 2], [2, 1]) == (false, 2, 1)
  expect ask(shouts.reversed(), [2, 1], [2, 1]) == (true, 2, 1)
}

test "shouting the losing rule again doesn't make it win" {
  shouts = ["anyone is safe", "nobody is safe", "anyone is safe"]
  expect ask(shouts, [1, 2, 3], [1, 2, 3]) == (false, 2, 1)
}

test "a rule about somebody else, or something else, has no say" {
  shouts = ["anyone is safe", "nobody on the sand is safe", "nobody running can tag"]
  expect ask(shouts, [1, 2, 3], [1, 2, 3]) == (true, 1, none)
}

test "of several rules on each side, the strongest of each is named" {
  shouts = [
    "anyone running on the grass is safe",
    "nobody running is safe",
    "nobody on the grass is safe",
    "nobody is safe",
    "anyone is safe",
    "anyone running is safe unless out of breath",
    "anyone running is safe",
  ]
  all = [1, 2, 3, 4, 5, 6, 7]
  expect ask(shouts, all, all) == (true, 6, 3)
  expect ask(shouts, all, [1, 2, 4, 5, 7]) == (true, 1, 2)
}
