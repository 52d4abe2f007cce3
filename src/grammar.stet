// The small language that rules are shouted in:
//
//     anyone [who is] [CONDITIONS] EFFECT [if CONDITIONS] [unless CONDITION or CONDITION …]
import ./rule { Condition, Fact, Flaw, Question, Terms }

// A rule as somebody put it. The wording has only the vocabulary's words, so it's safe to pass on.
pub data Utterance { wording: Text, terms: Terms }

// `expected` says what should have come after the words in `understood`.
pub type Nonsense = unexpected(understood: Text, expected: Text) | flawed(Flaw)

const punctuation = ascii_set(",.!\"")

type Reader { words: List<Text>, at: Size = 0 }

// Moves past a phrase, if it comes next.
fn Reader.accept(edit self, phrase: Str) -> Bool {
  var end = @at
  for word in phrase.words() {
    if not (@words.get(end) is some(next) and next == word) { return false }
    end += 1
  }

  @at = end
  true
}

fn Reader.accept_any(edit self, phrases: [Str]) -> Bool {
  for phrase in phrases {
    if @accept(phrase) { return true }
  }

  false
}

fn Reader.unexpected(self, expected: Str) -> Nonsense {
  :unexpected(@words[..@at].join(" "), expected)
}

fn Reader.fact(edit self) -> Fact? {
  for fact in Fact.all {
    if @accept(fact.words) { return fact }
  }

  none
}

fn Reader.condition(edit self) -> Condition {
  is_true = not @accept("not")
  fact = @fact() else fail @unexpected("a condition, such as \"on the grass\"")
  Condition { fact, is_true }
}

fn Reader.is_at_condition(self) -> Bool {
  var ahead = copy self
  ahead.accept("not") or ahead.fact() is not none
}

// Reads one or more conditions, with or without "and" between them.
fn Reader.conditions(edit self) -> List<Condition> {
  var conditions: List<Condition> = [@condition()]
  while @accept("and") or @is_at_condition() { conditions.push(@condition()) }

  conditions
}

fn Reader.effect(edit self) -> (Question, Bool) {
  for question in Question.all {
    if @accept(question.yes_words) { return (question, true) }
    if @accept(question.no_words) { return (question, false) }
  }

  if @accept("can't tag") { return (:can_tag, false) }
  if @accept("isn't safe") { return (:is_safe, false) }
  fail @unexpected("what happens to them, such as \"is safe\"")
}

pub fn parse(text: Str) -> Utterance fails Nonsense {
  words = text.words().map(word => word.trim_chars(punctuation).lower_ascii())
  var reader = Reader { words: words.filter(word => word != "") }
  is_nobody = reader.accept("nobody")
  if not is_nobody and not reader.accept_any(["anyone", "anybody", "everyone", "everybody"]) {
    fail reader.unexpected("\"anyone\" or \"nobody\"")
  }

  var conditions = List<Condition>()
  if reader.accept("who is") or reader.is_at_condition() { conditions = reader.conditions() }
  (question, answer) = reader.effect()
  if reader.accept_any(["if", "when", "while"]) { conditions.append(reader.conditions()) }

  var could_follow = "\"unless\", or nothing more"
  if reader.accept("unless") {
    could_follow = "\"or\", or nothing more"
    loop {
      exception = reader.condition()
      conditions.push(Condition { ..exception, is_true: not exception.is_true })
      if not reader.accept("or") { break }
    }
  }

  if reader.at < reader.words.size { fail reader.unexpected(could_follow) }
  terms = Terms(question, answer != is_nobody, conditions)
  if terms.flaw() is some(flaw) { fail Nonsense.flawed(flaw) }
  Utterance { wording: reader.words.join(" "), terms }
}

// Puts a rule into words.
pub fn utter(terms: Terms) -> Utterance {
  needed = terms.conditions.filter(each => each.is_true).map(each => each.fact.words)
  exceptions = terms.conditions.filter(each => not each.is_true).map(each => each.fact.words)
  var wording: Text = "anyone "
  if not needed.is_empty() { wording.add("{needed.join(" and ")} ") }
  wording.add(if terms.answer { terms.question.yes_words } else { terms.question.no_words })
  if not exceptions.is_empty() { wording.add(" unless {exceptions.join(" or ")}") }
  Utterance { wording, terms }
}
