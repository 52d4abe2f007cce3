// Every rule that answers yes to a question and has no flaw. It tries every set of conditions, as a
// number in base 3: each fact is left out, has to be true, or has to be false.
pub fn list_shoutable_terms(question: Question) -> List<Terms> {
  var shoutable = List<Terms>()
  for code in 0..3.pow(Fact.all.size) {
    conditions = Fact.all.filter_map(fact => match code / 3.pow(Int(fact)) % 3 {
      0 => none
      digit => Condition { fact, is_true: digit == 1 }
    })

    terms = Terms(question, true, conditions)
    if terms.flaw() is none { shoutable.push(terms) }
  }

  shoutable
}
