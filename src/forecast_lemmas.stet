// Why `advise` can go by hurdles, in place of settling the meeting again for each rule. None of
// this runs.
part of forecast

// The hurdles foresee the meeting that follows any repeat, with up to 3 breath back.
proof fn hurdles_stand_in_for_meetings(book: Rulebook, me: Child, other: Child) {
  require is_in_earshot(other.spot, me.spot) and (challenges(me, other) or challenges(other, me))

  spec with_breath = list_hurdles(book, me, other, false)
  spec without_breath = list_hurdles(book, me, other, true)

  claim every paid: Child {
    every told: Child {
      every each in book.rules {
        every regained in 0..=3 {
          if repeat_leaves(each, me, other, paid, told, regained) {
            hurdles = if paid.breath < 30 { without_breath } else { with_breath }
            would_win(book, paid, told)
              == (challenger_wins_after(each, hurdles) == challenges(me, other))
          }
        }
      }
    }
  } by {
    outcome_is_foreseen(book, each, me, other, paid, told, regained)
  }
}

// The same, for one repeat.
proof fn outcome_is_foreseen(
  book: Rulebook,
  repeated: Rule,
  me: Child,
  other: Child,
  paid: Child,
  told: Child,
  regained: Int,
) {
  require is_in_earshot(other.spot, me.spot) and (challenges(me, other) or challenges(other, me))
  require book.rules.has(repeated) and repeat_leaves(repeated, me, other, paid, told, regained)

  spec hurdles = list_hurdles(book, me, other, paid.breath < 30)

  claim would_win(book, paid, told)
    == (challenger_wins_after(repeated, hurdles) == challenges(me, other))

  if me.is_it() or other.is_it() {
    one_ruling_is_foreseen(book, repeated, me, other, paid, told, regained, :can_tag, me.is_it())
    one_ruling_is_foreseen(book, repeated, me, other, paid, told, regained, :is_safe, other.is_it())
  } else {
    has_ball = me.ball is not none
    one_ruling_is_foreseen(book, repeated, me, other, paid, told, regained, :keeps_ball, has_ball)
  }
}

// A hurdle foresees how its own question would be ruled after a repeat.
proof fn one_ruling_is_foreseen(
  book: Rulebook,
  repeated: Rule,
  me: Child,
  other: Child,
  paid: Child,
  told: Child,
  regained: Int,
  question: Question,
  is_about_me: Bool,
) {
  require is_in_earshot(other.spot, me.spot)
  require book.rules.has(repeated) and repeat_leaves(repeated, me, other, paid, told, regained)

  spec about = if is_about_me { paid } else { told }
  spec rest = if is_about_me { told } else { paid }

  claim Hurdle(book, question, about.situation(), me, other).is_cleared_after(repeated)
    == not encounter.is_ruled(book, question, not question.usual_answer, about, rest)

  before = Dispute {
    question,
    situation: about.situation(),
    heard: me.heard.value,
    other_heard: other.heard.value,
  }

  after = encounter.dispute(question, about, rest)
  referee.one_more_shared_rule(book, before, after, repeated)
  prove (referee.decide(book, after).answer() != question.usual_answer)
    == encounter.is_ruled(book, question, not question.usual_answer, about, rest)
}
