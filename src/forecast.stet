// The meeting that two children would have now, if they were within a step and neither had to wait.
import ./child { Child }
import ./encounter { Verdict }
import ./referee { Dispute, Ruling }
import ./rule { Question, Situation }
import ./rulebook { Number, Rule, Rulebook }
import ./voice { breath_needed, is_in_earshot, price }

// `is_challenger` says whether the child whom it's for is the one who wants something.
pub data Forecast { verdict: Verdict, is_challenger: Bool }

fn Forecast.goes_my_way(self) -> Bool { @verdict.outcome.favors_challenger() == @is_challenger }

spec fn challenges(a: Child, b: Child) -> Bool {
  not b.is_it() and (a.is_it() or (a.ball is none and b.ball is not none))
}

// Something is at stake, and the meeting would go my way.
pub spec fn would_win(book: Rulebook, me: Child, other: Child) -> Bool {
  (challenges(me, other) and encounter.would_succeed(book, me, other))
    or (challenges(other, me) and not encounter.would_succeed(book, other, me))
}

pub fn has_stake(a: Child, b: Child) -> Bool {
  encounter.wants_something(a, b) or encounter.wants_something(b, a)
}

// Returns none if nothing is at stake.
pub fn between(book: Rulebook, me: Child, other: Child) -> Forecast? {
  // `Playground.meet` claims the same of the verdict that it carries out.
  claim match result {
    some(ahead) => if ahead.is_challenger {
      challenges(me, other) and encounter.settles(ahead.verdict, book, me, other)
    } else {
      challenges(other, me) and encounter.settles(ahead.verdict, book, other, me)
    }
    none => not challenges(me, other) and not challenges(other, me)
  }

  claim if result is some(ahead) { ahead.goes_my_way() == would_win(book, me, other) }
  claim if result is some(ahead) { encounter.cites_only_shared_rules(ahead.verdict, me, other) }

  if encounter.wants_something(me, other) {
    Forecast { verdict: encounter.settle(book, me, other), is_challenger: true }
  } else if encounter.wants_something(other, me) {
    Forecast { verdict: encounter.settle(book, other, me), is_challenger: false }
  } else {
    none
  }
}

// How a question stands between two children. `situation` is that of the one whom it's about.
data Point { situation: Situation, ruling: Ruling }

fn Point.new(
  book: Rulebook,
  question: Question,
  situation: Situation,
  me: Child,
  other: Child,
) -> Point {
  dispute = Dispute { question, situation, heard: me.heard.value, other_heard: other.heard.value }
  Point { situation, ruling: referee.decide(book, dispute) }
}

// The challenger gets their way only if every question has its usual answer.
fn Point.favors_challenger(self, repeated: Rule) -> Bool {
  @ruling.answer_with(repeated, @situation) == @ruling.question.usual_answer
}

// Every question that the meeting could ask, since a repeat may bring on one that it doesn't yet.
fn list_points(book: Rulebook, me: Child, other: Child, is_out_of_breath: Bool) -> List<Point> {
  mine = Situation { ..me.situation(), is_out_of_breath }
  theirs = other.situation()
  if me.is_it() {
    [Point(book, :can_tag, mine, me, other), Point(book, :is_safe, theirs, me, other)]
  } else if other.is_it() {
    [Point(book, :can_tag, theirs, me, other), Point(book, :is_safe, mine, me, other)]
  } else {
    [Point(book, :keeps_ball, if mine.has_ball { mine } else { theirs }, me, other)]
  }
}

fn favor_challenger(points: [Point], repeated: Rule) -> Bool {
  points.all(point => point.favors_challenger(repeated))
}

pub type Advice = nothing_at_stake | not_needed | repeat(Rule) | hopeless

// All that a meeting looks at is the same, apart from breath and what the child has heard.
spec fn stands_like(now: Child, was: Child) -> Bool {
  now.spot == was.spot
    and now.is_moving == was.is_moving
    and now.is_hopping == was.is_hopping
    and now.ball == was.ball
    and now.it_since == was.it_since
}

// I've heard the rule and can afford it, and repeating it leaves the two of us as `paid` and
// `told`, once I've got `regained` breath back.
pub spec fn repeat_leaves(
  repeated: Rule,
  me: Child,
  other: Child,
  paid: Child,
  told: Child,
  regained: Int,
) -> Bool {
  me.knows(repeated.number)
    and price(repeated.terms) <= me.breath
    and stands_like(paid, me)
    and stands_like(told, other)
    and paid.breath == me.breath - price(repeated.terms) + regained
    and told.breath == other.breath
    and every number: Number {
      paid.knows(number) == me.knows(number)
        and told.knows(number)
          == (other.knows(number)
            or (number == repeated.number and other.spot.steps_to(me.spot) <= 7))
    }
}

// The other child has to be in earshot, since advice supposes that they'd hear the repeat.
pub fn advise(book: Rulebook, me: Child, other: Child) -> Advice {
  proved require is_in_earshot(other.spot, me.spot)
  claim (result is :nothing_at_stake) == not (challenges(me, other) or challenges(other, me))
  claim (result is :not_needed) == would_win(book, me, other)

  // The advised repeat is one that I can make.
  claim if result is :repeat(best) {
    book.rules.has(best) and me.knows(best.number) and price(best.terms) <= me.breath
  }

  // It works, and goes on working whatever breath the next tick gives me.
  claim every paid: Child {
    every told: Child {
      every regained in 0..=3 {
        if result is :repeat(best) and repeat_leaves(best, me, other, paid, told, regained) {
          would_win(book, paid, told)
        }
      }
    }
  }

  // If any repeat would turn the meeting, both at once and with 3 more breath, the cheapest is
  // advised, and then the newest.
  claim every paid: Child {
    every rested: Child {
      every told: Child {
        every each in book.rules {
          if repeat_leaves(each, me, other, paid, told, 0)
              and would_win(book, paid, told)
              and repeat_leaves(each, me, other, rested, told, 3)
              and would_win(book, rested, told) {
            result is not :hopeless
              and if result is :repeat(best) {
                (price(best.terms), each.number) <= (price(each.terms), best.number)
              }
          }
        }
      }
    }
  }

  ahead = between(book, me, other) else return :nothing_at_stake
  if ahead.goes_my_way() { return :not_needed }

  // There can be thousands of rules, so the meeting isn't settled afresh for each. Even one that
  // they both know may turn it, by leaving me out of breath. I get a tick's breath back before any
  // real meeting, so it has to work with that too.
  with_breath = list_points(book, me, other, false)
  without_breath = list_points(book, me, other, true)
  turning = book.rules.filter(each => {
    left = me.breath - breath_needed(each.terms)
    me.knows(each.number) and left >= 0 and [left, left + child.breath_at_rest].all(breath => {
      points = if breath < child.out_of_breath_below { without_breath } else { with_breath }
      favor_challenger(points, each) == ahead.is_challenger
    })
  })

  prove every paid: Child {
    every told: Child {
      every each in book.rules {
        every regained in 0..=3 {
          if repeat_leaves(each, me, other, paid, told, regained) {
            would_win(book, paid, told)
              == (favor_challenger(
                if paid.breath < 30 { without_breath } else { with_breath },
                each,
              ) == ahead.is_challenger)
          }
        }
      }
    }
  } by {
    points_foresee(book, each, me, other, paid, told, regained)
  }

  best = turning.min_by(each => (breath_needed(each.terms), -each.number)) else return :hopeless
  :repeat(best)
}

// A point foresees how its question would be ruled after a repeat.
proof fn point_foresees(
  book: Rulebook,
  repeated: Rule,
  me: Child,
  other: Child,
  paid: Child,
  told: Child,
  regained: Int,
  question: Question,
  is_about_me: Bool,
) {
  require is_in_earshot(other.spot, me.spot)
  require book.rules.has(repeated) and repeat_leaves(repeated, me, other, paid, told, regained)

  spec about = if is_about_me { paid } else { told }
  spec rest = if is_about_me { told } else { paid }

  claim Point(book, question, about.situation(), me, other).favors_challenger(repeated)
    == not encounter.is_ruled(book, question, not question.usual_answer, about, rest)

  before = Dispute {
    question,
    situation: about.situation(),
    heard: me.heard.value,
    other_heard: other.heard.value,
  }

  after = encounter.dispute(question, about, rest)
  referee.one_more_shared_rule(book, before, after, repeated)
  prove (referee.decide(book, after).answer() != question.usual_answer)
    == encounter.is_ruled(book, question, not question.usual_answer, about, rest)
}

proof fn points_foresee(
  book: Rulebook,
  repeated: Rule,
  me: Child,
  other: Child,
  paid: Child,
  told: Child,
  regained: Int,
) {
  require is_in_earshot(other.spot, me.spot)
  require book.rules.has(repeated) and repeat_leaves(repeated, me, other, paid, told, regained)
  require challenges(me, other) or challenges(other, me)

  claim would_win(book, paid, told)
    == (favor_challenger(list_points(book, me, other, paid.breath < 30), repeated)
      == challenges(me, other))

  if me.is_it() or other.is_it() {
    point_foresees(book, repeated, me, other, paid, told, regained, :can_tag, me.is_it())
    point_foresees(book, repeated, me, other, paid, told, regained, :is_safe, other.is_it())
  } else {
    point_foresees(
      book,
      repeated,
      me,
      other,
      paid,
      told,
      regained,
      :keeps_ball,
      me.ball is not none,
    )
  }
}
