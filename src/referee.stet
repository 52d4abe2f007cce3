// Decides which rule prevails between two children.
import ./rule { Question, Situation }
import ./rulebook { Number, Rule, Rulebook }

// A question about a child in `situation`, who has met another.
pub data Dispute {
  question: Question,
  situation: Situation,
  heard: read Set<Number>,
  other_heard: read Set<Number>,
}

// `winner` is none if no shared rule applied. `loser` is the strongest one that said the opposite.
pub data Ruling { question: Question, winner: Rule?, loser: Rule? }

pub fn Ruling.answer(self) -> Bool { @winner?.terms.answer else @question.usual_answer }

// Both children have heard the rule, it answers the question, and its conditions are met.
pub spec fn binds(each: Rule, dispute: Dispute) -> Bool {
  dispute.heard.has(each.number)
    and dispute.other_heard.has(each.number)
    and each.terms.question == dispute.question
    and rule.covers(each.terms, dispute.situation)
}

// The one with more conditions wins, and then the newer one.
pub spec fn beats(a: Rule, b: Rule) -> Bool {
  a.terms.conditions.size > b.terms.conditions.size
    or (a.terms.conditions.size == b.terms.conditions.size and a.number > b.number)
}

// The rule binds the two children, and beats every conflicting rule that does.
pub spec fn prevails(winner: Rule, book: Rulebook, dispute: Dispute) -> Bool {
  binds(winner, dispute) and every rival in book.rules {
    if binds(rival, dispute) and rival.terms.answer != winner.terms.answer { beats(winner, rival) }
  }
}

// The rule binds the two children, and no other that does and gives the same answer beats it.
pub spec fn leads_its_side(leader: Rule, book: Rulebook, dispute: Dispute) -> Bool {
  book.rules.has(leader) and binds(leader, dispute) and every ally in book.rules {
    if binds(ally, dispute) and ally.terms.answer == leader.terms.answer { not beats(ally, leader) }
  }
}

// The ruling names the strongest rule on each side, and overlooks none that both have heard.
pub spec fn is_right(ruling: Ruling, book: Rulebook, dispute: Dispute) -> Bool {
  ruling.question == dispute.question
    and match ruling.winner {
      some(winner) => leads_its_side(winner, book, dispute) and prevails(winner, book, dispute)
      none => every each in book.rules { not binds(each, dispute) }
    }
    and match ruling.loser {
      some(loser) => leads_its_side(loser, book, dispute) and loser.terms.answer != ruling.answer()
      none => every each in book.rules {
        if binds(each, dispute) { each.terms.answer == ruling.answer() }
      }
    }
}

// Rules compare by this, and the greater wins.
pub fn strength(each: Rule) -> (Int, Number) { (each.terms.conditions.size, each.number) }

fn strongest(book: Rulebook, dispute: Dispute, answer: Bool) -> Rule? {
  claim if result is some(best) {
    book.rules.has(best) and binds(best, dispute) and best.terms.answer == answer
  }

  claim every each in book.rules {
    if binds(each, dispute) and each.terms.answer == answer {
      result is some(best) and not beats(each, best)
    }
  }

  book.rules
    .filter(
      each => each.terms.question == dispute.question
        and each.terms.answer == answer
        and dispute.heard.has(each.number)
        and dispute.other_heard.has(each.number)
        and each.terms.applies_to(dispute.situation)
    )
    .max_by(strength)
}

pub fn decide(book: Rulebook, dispute: Dispute) -> Ruling {
  claim is_right(result, book, dispute)

  question = dispute.question
  match (strongest(book, dispute, true), strongest(book, dispute, false)) {
    (some(yes), some(no)) if strength(yes) > strength(no) => Ruling {
      question,
      winner: yes,
      loser: no,
    }
    (yes, some(no)) => Ruling { question, winner: no, loser: yes }
    (yes, none) => Ruling { question, winner: yes, loser: none }
  }
}

// What the answer would be if the two children shared one more rule. `situation` is the one that
// was ruled on.
pub fn Ruling.answer_with(self, added: Rule, situation: Situation) -> Bool {
  if added.terms.question != @question or not added.terms.applies_to(situation) { return @answer() }
  if @winner is some(winner) and strength(winner) > strength(added) { return @answer() }
  added.terms.answer
}

// `answer_with` gives what deciding the dispute again would.
pub proof fn one_more_shared_rule(book: Rulebook, before: Dispute, after: Dispute, added: Rule) {
  require book.rules.has(added)
  require before.question == after.question and before.situation == after.situation
  require every each in book.rules {
    (after.heard.has(each.number) and after.other_heard.has(each.number))
      == ((before.heard.has(each.number) and before.other_heard.has(each.number))
        or each.number == added.number)
  }

  claim decide(book, after).answer() == decide(book, before).answer_with(added, before.situation)
}

// Whatever one child has heard and the other hasn't, it makes no difference to the answer.
pub proof fn unshared_rules_change_nothing(book: Rulebook, a: Dispute, b: Dispute) {
  require a.question == b.question and a.situation == b.situation
  require every each in book.rules {
    (a.heard.has(each.number) and a.other_heard.has(each.number))
      == (b.heard.has(each.number) and b.other_heard.has(each.number))
  }

  claim decide(book, a).answer() == decide(book, b).answer()
}
