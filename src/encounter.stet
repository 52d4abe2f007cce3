// What happens when two children meet.
import ./child { Child }
import ./referee { Dispute, Ruling }
import ./rule { Question, Situation }
import ./rulebook { Number, Rulebook }
import ./ticks { second }

// A child who loses a ball can't move for this long.
const snatcher_head_start = 2 * second

pub type Outcome = tagged | cannot_tag | safe | ball_taken | ball_kept

pub fn Outcome.favors_challenger(self) -> Bool { self is :tagged | :ball_taken }

// `rulings` has each question that had to be asked, in order.
pub data Verdict { outcome: Outcome, rulings: List<Ruling> }

pub fn Verdict.deciding_ruling(self) -> read Ruling {
  @rulings.last() else panic("every meeting asks a question")
}

// It wants to tag anyone who isn't It. Any other child with empty hands wants their ball.
pub fn wants_something(challenger: Child, defender: Child) -> Bool {
  not defender.is_it()
    and (challenger.is_it() or (challenger.ball is none and defender.ball is not none))
}

pub fn dispute(question: Question, about: Child, other: Child) -> Dispute {
  claim result.question == question and result.situation == about.situation()
  claim every number: Number {
    (result.heard.has(number) and result.other_heard.has(number))
      == (about.knows(number) and other.knows(number))
  }

  Dispute {
    question,
    situation: about.situation(),
    heard: about.heard.value,
    other_heard: other.heard.value,
  }
}

// What a child expects the answer to be, since they can't tell what anyone else has heard.
pub fn expected_by(
  book: Rulebook,
  believer: Child,
  question: Question,
  situation: Situation,
) -> Ruling {
  heard = believer.heard.value
  referee.decide(book, Dispute { question, situation, heard, other_heard: heard })
}

// A rule that gives this answer prevails between the two children.
pub spec fn is_ruled(
  book: Rulebook,
  question: Question,
  answer: Bool,
  about: Child,
  other: Child,
) -> Bool {
  any each in book.rules {
    each.terms.answer == answer and referee.prevails(each, book, dispute(question, about, other))
  }
}

spec fn share_no_rule(book: Rulebook, a: Child, b: Child) -> Bool {
  every each in book.rules { not (a.knows(each.number) and b.knows(each.number)) }
}

pub spec fn cites_only_shared_rules(verdict: Verdict, a: Child, b: Child) -> Bool {
  every ruling in verdict.rulings {
    (if ruling.winner is some(each) { a.knows(each.number) and b.knows(each.number) })
      and (if ruling.loser is some(each) { a.knows(each.number) and b.knows(each.number) })
  }
}

// The verdict has the right outcome, and the right ruling on each question that led to it.
spec fn settles_tag(verdict: Verdict, book: Rulebook, chaser: Child, runner: Child) -> Bool {
  verdict.rulings.size >= 1
    and referee.is_right(verdict.rulings[0], book, dispute(:can_tag, chaser, runner))
    and if is_ruled(book, :can_tag, false, chaser, runner) {
      verdict.outcome == :cannot_tag and verdict.rulings.size == 1
    } else {
      verdict.outcome
          == (if is_ruled(book, :is_safe, true, runner, chaser) { :safe } else { :tagged })
        and verdict.rulings.size == 2
        and referee.is_right(verdict.rulings[1], book, dispute(:is_safe, runner, chaser))
    }
}

spec fn settles_snatch(verdict: Verdict, book: Rulebook, snatcher: Child, holder: Child) -> Bool {
  verdict.outcome
      == (if is_ruled(book, :keeps_ball, true, holder, snatcher) {
        :ball_kept
      } else {
        :ball_taken
      })
    and verdict.rulings.size == 1
    and referee.is_right(verdict.rulings[0], book, dispute(:keeps_ball, holder, snatcher))
}

// It tries for a tag, and anyone else for the ball.
pub spec fn settles(verdict: Verdict, book: Rulebook, challenger: Child, defender: Child) -> Bool {
  if challenger.is_it() {
    settles_tag(verdict, book, challenger, defender)
  } else {
    settles_snatch(verdict, book, challenger, defender)
  }
}

// The rules that both children know let the challenger have the tag, or the ball.
pub spec fn would_succeed(book: Rulebook, challenger: Child, defender: Child) -> Bool {
  if challenger.is_it() {
    not is_ruled(book, :can_tag, false, challenger, defender)
      and not is_ruled(book, :is_safe, true, defender, challenger)
  } else {
    not is_ruled(book, :keeps_ball, true, defender, challenger)
  }
}

// Decides a meeting, without carrying it out.
pub fn settle(book: Rulebook, challenger: Child, defender: Child) -> Verdict {
  claim settles(result, book, challenger, defender)

  if not challenger.is_it() {
    keeps_ball = referee.decide(book, dispute(:keeps_ball, defender, challenger))
    outcome: Outcome = if keeps_ball.answer() { :ball_kept } else { :ball_taken }
    return Verdict { outcome, rulings: [keeps_ball] }
  }

  can_tag = referee.decide(book, dispute(:can_tag, challenger, defender))
  if not can_tag.answer() { return Verdict { outcome: :cannot_tag, rulings: [can_tag] } }
  is_safe = referee.decide(book, dispute(:is_safe, defender, challenger))
  Verdict { outcome: if is_safe.answer() { :safe } else { :tagged }, rulings: [can_tag, is_safe] }
}

pub fn try_tag(book: Rulebook, edit chaser: Child, edit runner: Child, now: Int) -> Verdict {
  require chaser.is_it() and not runner.is_it()
  claim settles_tag(result, book, old chaser, old runner)
  claim runner.is_it() == (result.outcome == :tagged) and chaser.is_it() != runner.is_it()
  claim if runner.is_it() { now < runner.stuck_until }

  // Nobody loses a tag to a rule that they haven't heard, or has one quoted at them.
  claim if share_no_rule(book, old chaser, old runner) { runner.is_it() }
  claim cites_only_shared_rules(result, old chaser, old runner)

  verdict = settle(book, chaser, runner)
  if verdict.outcome == :tagged {
    chaser.it_since = none
    runner.become_it(now)
  }

  verdict
}

pub fn try_snatch(book: Rulebook, edit snatcher: Child, edit holder: Child, now: Int) -> Verdict {
  require not snatcher.is_it() and snatcher.ball is none and holder.ball is not none
  claim settles_snatch(result, book, old snatcher, old holder)
  claim if result.outcome == :ball_kept {
    holder.ball == old holder.ball and snatcher.ball is none
  } else {
    snatcher.ball == old holder.ball and holder.ball is none
  }

  // Nobody is denied a ball by a rule that they haven't heard, or has one quoted at them.
  claim if share_no_rule(book, old snatcher, old holder) { snatcher.ball is not none }
  claim cites_only_shared_rules(result, old snatcher, old holder)

  verdict = settle(book, snatcher, holder)
  if verdict.outcome == :ball_taken {
    snatcher.ball = holder.ball.take()
    holder.stuck_until = now + snatcher_head_start
  }

  verdict
}
