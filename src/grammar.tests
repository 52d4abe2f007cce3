import ./rule { Situation }

test "the spec's rule covers the grass, but not a child there with a ball" {
  terms = parse("anyone on the grass is safe unless holding a ball").terms
  expect terms.question == :is_safe and terms.answer and terms.conditions.size == 2
  for situation in rule.situations_for(:is_safe) {
    expect terms.applies_to(situation) == (situation.surface == :grass and not situation.has_ball)
  }
}

test "each condition asks about its own part of a situation" (situation: Situation) {
  for (words, is_met) in [
    ("on the tarmac", situation.surface == :tarmac),
    ("on the grass", situation.surface == :grass),
    ("on the sand", situation.surface == :sand),
    ("on the climbing frame", situation.surface == :climbing_frame),
    ("standing still", situation.gait == :still),
    ("running", situation.gait == :running),
    ("hopping", situation.gait == :hopping),
    ("holding a ball", situation.has_ball),
    ("out of breath", situation.is_out_of_breath),
  ] {
    expect parse("anyone {words} is safe").terms.applies_to(situation) == is_met
    expect parse("anyone is safe unless {words}").terms.applies_to(situation) != is_met
  }
}

test "each effect answers its own question" {
  for (text, question, answer) in [
    ("anyone is safe", Question.is_safe, true),
    ("anyone is not safe", Question.is_safe, false),
    ("anyone isn't safe", Question.is_safe, false),
    ("nobody is safe", Question.is_safe, false),
    ("anyone can tag", Question.can_tag, true),
    ("anyone cannot tag", Question.can_tag, false),
    ("anyone can't tag", Question.can_tag, false),
    ("anyone keeps the ball", Question.keeps_ball, true),
    ("anyone must hand over the ball", Question.keeps_ball, false),
    ("nobody must hand over the ball", Question.keeps_ball, true),
  ] {
    expect parse(text).terms == Terms { question, answer, conditions: [] }
  }
}

test "other wordings of a rule mean the same" {
  text = each(
    "everybody who is not holding a ball and on the grass is safe",
    "anybody is safe if on the grass not holding a ball",
    "everyone is safe while not holding a ball unless not on the grass",
  )
  expect parse(text).wording == text
  expect parse(text).terms == parse("anyone on the grass is safe unless holding a ball").terms
}

expect parse("\"ANYONE  hopping,\ris safe !\"").wording == "anyone hopping is safe"

test "nonsense is refused, with the part that was understood" {
  (text, understood) = each(
    ("", ""),
    ("ann is safe", ""),
    ("anyone", "anyone"),
    ("anyone on the moon is safe", "anyone"),
    ("anyone hopping or running is safe", "anyone hopping"),
    ("anyone hopping and is safe", "anyone hopping and"),
    ("anyone is safe unless", "anyone is safe unless"),
    ("anyone is safe unless hopping and on the sand", "anyone is safe unless hopping"),
    ("anyone is safe \x1b[2J", "anyone is safe"),
  )
  expect parse(text) fails :unexpected(prefix, _) and prefix == understood
}

expect parse("anyone on the grass and on the sand is safe") fails :flawed(:never_applies)
expect parse("anyone hopping is safe unless hopping") fails :flawed(:never_applies)
expect parse("anyone keeps the ball unless holding a ball") fails :flawed(:never_applies)
expect parse("anyone hopping and hopping is safe") fails :flawed(:padded(:hopping))
expect parse("anyone on the grass is safe unless on the sand") fails :flawed(:padded(:on_sand))
expect parse("anyone holding a ball keeps the ball") fails :flawed(:padded(:holding_ball))

test "a rule that's put into words reads back" (
  question: Question,
  answer: Bool,
  conditions: List<Condition>,
) {
  terms = Terms(question, answer, conditions.first_items(4))
  match terms.flaw() {
    none => expect parse(utter(terms).wording) == utter(terms)
    some(flaw) => expect parse(utter(terms).wording) fails :flawed(found) and found == flaw
  }
}
