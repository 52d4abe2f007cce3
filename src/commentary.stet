// Puts a meeting into words.
import ./child { Child }
import ./encounter { Outcome, Verdict }
import ./forecast { Advice, Forecast }
import ./referee { Ruling }
import ./rulebook { Rule, Rulebook }
import ./voice

const no_rule = "No rule that you both know applies."
pub const nothing_at_stake = "Nothing is at stake."
pub const no_repeat = "No repeat would turn it now."

table to_challenger(outcome: Outcome, other: Str) -> Text {
  :tagged     | _ => "You tag {other}! You're not It any more, and you run for it."
  :cannot_tag | _ => "You catch {other}, but you cannot tag."
  :safe       | _ => "You catch {other}, who is safe."
  :ball_taken | _ => "You take {other}'s ball!"
  :ball_kept  | _ => "You grab for {other}'s ball, but {other} keeps it."
}

table to_defender(outcome: Outcome, other: Str) -> Text {
  :tagged     | _ => "{other} tags you. You're It! Count to three, then `chase` somebody."
  :cannot_tag | _ => "{other} catches you, but cannot tag."
  :safe       | _ => "{other} catches you, but you're safe."
  :ball_taken | _ => "{other} takes your ball!"
  :ball_kept  | _ => "{other} grabs for your ball, but you keep it."
}

table prediction(is_challenger: Bool, outcome: Outcome, other: Str) -> Text {
  true  | :tagged     | _ => "You would tag {other}."
  true  | :cannot_tag | _ => "You could not tag {other}."
  true  | :safe       | _ => "{other} would be safe."
  true  | :ball_taken | _ => "You would take the ball."
  true  | :ball_kept  | _ => "{other} would keep the ball."
  false | :tagged     | _ => "{other} would tag you."
  false | :cannot_tag | _ => "{other} could not tag you."
  false | :safe       | _ => "You would be safe."
  false | :ball_taken | _ => "{other} would take the ball."
  false | :ball_kept  | _ => "You would keep the ball."
}

pub fn predict(ahead: Forecast, other: Str) -> Text {
  prediction(ahead.is_challenger, ahead.verdict.outcome, other)
}

// Only a forecast that goes against its reader is followed by advice.
pub fn recommend(advice: Advice) -> Text? {
  match advice {
    :repeat(best) => "To turn it: repeat {best.number} ({voice.breath_needed(best.terms)} breath)."
    :hopeless => no_repeat
    :nothing_at_stake | :not_needed => none
  }
}

// The forecast and any advice, each on an indented line.
pub fn outlook(book: Rulebook, reader: Child, other: Child) -> Text {
  proved require voice.is_in_earshot(other.spot, reader.spot)

  ahead = forecast.between(book, reader, other) else return ""
  var text = "\n  {predict(ahead, other.name)}"
  if recommend(forecast.advise(book, reader, other)) is some(line) { text.add("\n  {line}") }
  text
}

// Onlookers see what changes hands. Only a shout teaches them a rule.
pub fn to_onlooker(outcome: Outcome, challenger: Str, defender: Str) -> Text? {
  match outcome {
    :tagged => "{challenger} tags {defender}, who is now It."
    :ball_taken => "{challenger} takes {defender}'s ball."
    :cannot_tag | :safe | :ball_kept => none
  }
}

fn why(winner: Rule, loser: Rule?) -> Text {
  claim result.starts_with("What prevails is {winner.quoted()}")
  claim if loser is some(rival) { result.ends_with("it beats {rival.quoted()}.") }

  rival = loser else return "What prevails is {winner.quoted()}, which you both know."
  (more, fewer) = (winner.terms.conditions.size, rival.terms.conditions.size)
  reason: Text = if more > fewer { "has more conditions ({more} to {fewer})" } else { "is newer" }
  "What prevails is {winner.quoted()}. It {reason}, so it beats {rival.quoted()}."
}

// A line for each rule that prevailed. A tag asks two questions, so it may have two.
fn reasons(verdict: Verdict) -> List<Text> {
  claim every ruling in verdict.rulings {
    if ruling.winner is some(winner) { result.has(why(winner, ruling.loser)) }
  }

  // No other rule is said to have prevailed.
  claim if every ruling in verdict.rulings { ruling.winner is none } {
    result == [no_rule]
  } else {
    every line in result {
      any ruling in verdict.rulings {
        ruling.winner is some(winner) and line == why(winner, ruling.loser)
      }
    }
  }

  lines = verdict.rulings.filter_map(ruling => why(try ruling.winner, ruling.loser))
  if lines.is_empty() { [no_rule] } else { lines }
}

// The rule that would have turned a ruling, if only the other child had heard it too.
fn unshared_rule(book: Rulebook, ruling: Ruling, about: Child, reader: Child) -> Rule? {
  claim if result is some(unshared) { reader.knows(unshared.number) }

  expected = encounter.expected_by(book, reader, ruling.question, about.situation())
  if expected.answer() != ruling.answer() { expected.winner } else { none }
}

// The indented lines that follow a meeting's headline, or its forecast. They quote only rules that
// the reader has heard.
pub fn details(
  book: Rulebook,
  verdict: Verdict,
  reader: Child,
  other: Child,
  is_challenger: Bool,
) -> Text {
  claim every line in reasons(verdict) { result.contains(line) }

  var text = ""
  for line in reasons(verdict) { text.add("\n  {line}") }
  for ruling in verdict.rulings {
    about = if ruling.question.is_about_challenger() == is_challenger { reader } else { other }
    if unshared_rule(book, ruling, about, reader) is some(unshared) {
      text.add("\n  {other.name} hasn't heard {unshared.quoted()}.")
    }
  }

  text
}

// Explains a meeting to one of the two children, given as they were when they met.
pub fn explain(
  book: Rulebook,
  verdict: Verdict,
  challenger: Child,
  defender: Child,
  is_for_challenger: Bool,
) -> Text {
  claim every line in reasons(verdict) { result.contains(line) }

  (reader, other) = if is_for_challenger { (challenger, defender) } else { (defender, challenger) }
  headline = if is_for_challenger {
    to_challenger(verdict.outcome, other.name)
  } else {
    to_defender(verdict.outcome, other.name)
  }

  headline + details(book, verdict, reader, other, is_for_challenger)
}
