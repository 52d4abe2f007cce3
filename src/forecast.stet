// The meeting that two children would have now, if they were within a step and neither had to wait.
part forecast_lemmas

import ./child { Child }
import ./encounter { Verdict }
import ./referee { Dispute, Ruling }
import ./rule { Question, Situation }
import ./rulebook { Number, Rule, Rulebook }
import ./voice { breath_needed, is_in_earshot, price }

// `is_challenger` says whether the child whom it's for is the one who wants something.
pub data Forecast { verdict: Verdict, is_challenger: Bool }

fn Forecast.goes_my_way(self) -> Bool { @verdict.outcome.favors_challenger() == @is_challenger }

spec fn challenges(a: Child, b: Child) -> Bool {
  not b.is_it() and (a.is_it() or (a.ball is none and b.ball is not none))
}

// Something is at stake, and the meeting would go my way.
pub spec fn would_win(book: Rulebook, me: Child, other: Child) -> Bool {
  (challenges(me, other) and encounter.would_succeed(book, me, other))
    or (challenges(other, me) and not encounter.would_succeed(book, other, me))
}

pub fn has_stake(a: Child, b: Child) -> Bool {
  encounter.wants_something(a, b) or encounter.wants_something(b, a)
}

// Returns none if nothing is at stake.
pub fn between(book: Rulebook, me: Child, other: Child) -> Forecast? {
  // `Playground.meet` claims the same of the verdict that it carries out.
  claim match result {
    some(ahead) => if ahead.is_challenger {
      challenges(me, other) and encounter.settles(ahead.verdict, book, me, other)
    } else {
      challenges(other, me) and encounter.settles(ahead.verdict, book, other, me)
    }
    none => not challenges(me, other) and not challenges(other, me)
  }

  claim if result is some(ahead) { ahead.goes_my_way() == would_win(book, me, other) }
  claim if result is some(ahead) { encounter.cites_only_shared_rules(ahead.verdict, me, other) }

  if encounter.wants_something(me, other) {
    Forecast { verdict: encounter.settle(book, me, other), is_challenger: true }
  } else if encounter.wants_something(other, me) {
    Forecast { verdict: encounter.settle(book, other, me), is_challenger: false }
  } else {
    none
  }
}

pub type Advice = nothing_at_stake | not_needed | repeat(Rule) | hopeless

// The other child has to be in earshot, since advice supposes that they'd hear the repeat.
pub fn advise(book: Rulebook, me: Child, other: Child) -> Advice {
  proved require is_in_earshot(other.spot, me.spot)
  claim (result is :nothing_at_stake) == not (challenges(me, other) or challenges(other, me))
  claim (result is :not_needed) == would_win(book, me, other)
  claim if result is :repeat(best) { can_repeat(best, book, me) }
  claim if result is :repeat(best) { is_sure_to_work(best, book, me, other) }
  claim overlooks_no_better_repeat(result, book, me, other)

  ahead = between(book, me, other) else return :nothing_at_stake
  if ahead.goes_my_way() { return :not_needed }
  proof hurdles_stand_in_for_meetings(book, me, other)
  turning = list_turning_rules(book, me, other, ahead.is_challenger)
  best = turning.min_by(each => (breath_needed(each.terms), -each.number)) else return :hopeless
  :repeat(best)
}

// The rules whose repeat I can afford, and that would make the meeting go my way. Even one that we
// both know may do it, by leaving me out of breath. I get a tick's breath back before any real
// meeting, so it has to work with that too.
fn list_turning_rules(book: Rulebook, me: Child, other: Child, is_challenger: Bool) -> List<Rule> {
  // There can be thousands of rules, so the meeting isn't settled afresh for each.
  with_breath = list_hurdles(book, me, other, false)
  without_breath = list_hurdles(book, me, other, true)
  book.rules.filter(each => {
    left = me.breath - breath_needed(each.terms)
    me.knows(each.number) and left >= 0 and [left, left + child.breath_at_rest].all(breath => {
      hurdles = if breath < child.out_of_breath_below { without_breath } else { with_breath }
      challenger_wins_after(each, hurdles) == is_challenger
    })
  })
}

// A question that the challenger has to get past, such as whether they can tag. `ruling` is how it
// stands before any repeat, and `situation` is that of the child whom it's about.
data Hurdle { situation: Situation, ruling: Ruling }

fn Hurdle.new(
  book: Rulebook,
  question: Question,
  situation: Situation,
  me: Child,
  other: Child,
) -> Hurdle {
  dispute = Dispute { question, situation, heard: me.heard.value, other_heard: other.heard.value }
  Hurdle { situation, ruling: referee.decide(book, dispute) }
}

// Every question's usual answer is the one that suits the challenger.
fn Hurdle.is_cleared_after(self, repeated: Rule) -> Bool {
  @ruling.answer_with(repeated, @situation) == @ruling.question.usual_answer
}

// Every question that the meeting could ask, since a repeat may bring on one that it doesn't yet.
// `is_out_of_breath` says how the repeat would leave me.
fn list_hurdles(book: Rulebook, me: Child, other: Child, is_out_of_breath: Bool) -> List<Hurdle> {
  mine = Situation { ..me.situation(), is_out_of_breath }
  theirs = other.situation()
  if me.is_it() {
    [Hurdle(book, :can_tag, mine, me, other), Hurdle(book, :is_safe, theirs, me, other)]
  } else if other.is_it() {
    [Hurdle(book, :can_tag, theirs, me, other), Hurdle(book, :is_safe, mine, me, other)]
  } else {
    [Hurdle(book, :keeps_ball, if mine.has_ball { mine } else { theirs }, me, other)]
  }
}

fn challenger_wins_after(repeated: Rule, hurdles: [Hurdle]) -> Bool {
  hurdles.all(hurdle => hurdle.is_cleared_after(repeated))
}

// The rest of this file says what the claims of `advise` mean.

// All that a meeting looks at is the same, apart from breath and what the child has heard.
spec fn stands_like(now: Child, was: Child) -> Bool {
  now.spot == was.spot
    and now.is_moving == was.is_moving
    and now.is_hopping == was.is_hopping
    and now.ball == was.ball
    and now.it_since == was.it_since
}

// I've heard the rule and can afford it, and repeating it leaves the two of us as `paid` and
// `told`, once I've got `regained` breath back.
pub spec fn repeat_leaves(
  repeated: Rule,
  me: Child,
  other: Child,
  paid: Child,
  told: Child,
  regained: Int,
) -> Bool {
  me.knows(repeated.number)
    and price(repeated.terms) <= me.breath
    and stands_like(paid, me)
    and stands_like(told, other)
    and paid.breath == me.breath - price(repeated.terms) + regained
    and told.breath == other.breath
    and every number: Number {
      paid.knows(number) == me.knows(number)
        and told.knows(number)
          == (other.knows(number)
            or (number == repeated.number and other.spot.steps_to(me.spot) <= 7))
    }
}

spec fn can_repeat(known: Rule, book: Rulebook, me: Child) -> Bool {
  book.rules.has(known) and me.knows(known.number) and price(known.terms) <= me.breath
}

// The repeat turns the meeting, and goes on doing so whatever breath the next tick gives me.
spec fn is_sure_to_work(repeated: Rule, book: Rulebook, me: Child, other: Child) -> Bool {
  every paid: Child {
    every told: Child {
      every regained in 0..=3 {
        if repeat_leaves(repeated, me, other, paid, told, regained) { would_win(book, paid, told) }
      }
    }
  }
}

// If any repeat would turn the meeting, both at once and with 3 more breath, the cheapest is
// advised, and then the newest.
spec fn overlooks_no_better_repeat(
  advice: Advice,
  book: Rulebook,
  me: Child,
  other: Child,
) -> Bool {
  every paid: Child {
    every rested: Child {
      every told: Child {
        every each in book.rules {
          if repeat_leaves(each, me, other, paid, told, 0)
              and would_win(book, paid, told)
              and repeat_leaves(each, me, other, rested, told, 3)
              and would_win(book, rested, told) {
            advice is not :hopeless
              and if advice is :repeat(best) {
                (price(best.terms), each.number) <= (price(each.terms), best.number)
              }
          }
        }
      }
    }
  }
}
