// The meeting that two children would have now, if they were within a step and neither had to wait.
import ./child { Child }
import ./encounter { Verdict }
import ./playground { breath_needed, is_in_earshot }
import ./referee { Dispute, Ruling }
import ./rule { Question, Situation }
import ./rulebook { Rule, Rulebook }

// `is_challenger` says whether the child whom it's for is the one who wants something.
pub data Forecast { verdict: Verdict, is_challenger: Bool }

fn Forecast.goes_my_way(self) -> Bool { @verdict.outcome.favors_challenger() == @is_challenger }

pub fn has_stake(a: Child, b: Child) -> Bool {
  encounter.wants_something(a, b) or encounter.wants_something(b, a)
}

// Returns none if nothing is at stake.
pub fn between(book: Rulebook, me: Child, other: Child) -> Forecast? {
  if encounter.wants_something(me, other) {
    Forecast { verdict: encounter.settle(book, me, other), is_challenger: true }
  } else if encounter.wants_something(other, me) {
    Forecast { verdict: encounter.settle(book, other, me), is_challenger: false }
  } else {
    none
  }
}

// How a question stands between two children. `situation` is that of the one whom it's about.
data Point { situation: Situation, ruling: Ruling }

// Every question that the meeting could ask, since a repeat may bring on one that it doesn't yet.
fn list_points(book: Rulebook, me: Child, other: Child, is_out_of_breath: Bool) -> List<Point> {
  mine = Situation { ..me.situation(), is_out_of_breath }
  theirs = other.situation()
  about: List<(Question, Situation)> = if me.is_it() {
    [(:can_tag, mine), (:is_safe, theirs)]
  } else if other.is_it() {
    [(:can_tag, theirs), (:is_safe, mine)]
  } else {
    [(:keeps_ball, if mine.has_ball { mine } else { theirs })]
  }

  about.map(((question, situation)) => {
    dispute = Dispute { question, situation, heard: me.heard.value, other_heard: other.heard.value }
    Point { situation, ruling: referee.decide(book, dispute) }
  })
}

// The challenger gets their way only if every question has its usual answer.
fn favor_challenger(points: [Point], repeated: Rule, is_heard: Bool) -> Bool {
  points.all(point => {
    ruling = point.ruling
    answer = if is_heard { ruling.answer_with(repeated, point.situation) } else { ruling.answer() }
    answer == ruling.question.usual_answer
  })
}

pub type Advice = nothing_at_stake | not_needed | repeat(Rule) | hopeless

pub fn advise(book: Rulebook, me: Child, other: Child) -> Advice {
  ahead = between(book, me, other) else return :nothing_at_stake
  if ahead.goes_my_way() { return :not_needed }

  // There can be thousands of rules, so the meeting isn't settled afresh for each. Even one that
  // they both know may turn it, by leaving me out of breath.
  with_breath = list_points(book, me, other, false)
  without_breath = list_points(book, me, other, true)
  is_heard = is_in_earshot(me.spot, other.spot)
  turning = book.rules.filter(each => {
    left = me.breath - breath_needed(each.terms)
    points = if left < child.out_of_breath_below { without_breath } else { with_breath }
    me.knows(each.number)
      and left >= 0
      and favor_challenger(points, each, is_heard) == ahead.is_challenger
  })

  best = turning.min_by(each => (breath_needed(each.terms), -each.number)) else return :hopeless
  :repeat(best)
}
