// Puts a meeting into words.
import ./child { Child }
import ./encounter { Outcome, Verdict }
import ./referee { Ruling }
import ./rulebook { Rule, Rulebook }

table to_challenger(outcome: Outcome, other: Str) -> Text {
  :tagged     | _ => "You tag {other}! You're not It any more, and you run for it."
  :cannot_tag | _ => "You catch {other}, but you cannot tag."
  :safe       | _ => "You catch {other}, who is safe."
  :ball_taken | _ => "You take {other}'s ball!"
  :ball_kept  | _ => "You grab for {other}'s ball, but {other} keeps it."
}

table to_defender(outcome: Outcome, other: Str) -> Text {
  :tagged     | _ => "{other} tags you. You're It! Count to three, then `chase` somebody."
  :cannot_tag | _ => "{other} catches you, but cannot tag."
  :safe       | _ => "{other} catches you, but you're safe."
  :ball_taken | _ => "{other} takes your ball!"
  :ball_kept  | _ => "{other} grabs for your ball, but you keep it."
}

// Onlookers see what changes hands. Only a shout teaches them a rule.
pub fn to_onlooker(outcome: Outcome, challenger: Str, defender: Str) -> Text? {
  match outcome {
    :tagged => "{challenger} tags {defender}, who is now It."
    :ball_taken => "{challenger} takes {defender}'s ball."
    :cannot_tag | :safe | :ball_kept => none
  }
}

fn why(winner: Rule, loser: Rule?) -> Text {
  rival = loser else return "What prevails is {winner.quoted()}, which you both know."
  (more, fewer) = (winner.terms.conditions.size, rival.terms.conditions.size)
  reason: Text = if more > fewer { "has more conditions ({more} to {fewer})" } else { "is newer" }
  "What prevails is {winner.quoted()}. It {reason}, so it beats {rival.quoted()}."
}

// Explains a meeting to one of the two children, given as they were when they met. It quotes only
// rules that the reader has heard.
pub fn explain(
  book: Rulebook,
  verdict: Verdict,
  challenger: Child,
  defender: Child,
  is_for_challenger: Bool,
) -> Text {
  (reader, other) = if is_for_challenger { (challenger, defender) } else { (defender, challenger) }
  var lines: List<Text> = [
    if is_for_challenger {
      to_challenger(verdict.outcome, other.name)
    } else {
      to_defender(verdict.outcome, other.name)
    },
  ]

  for ruling in verdict.rulings {
    if ruling.winner is some(winner) { lines.push(why(winner, ruling.loser)) }
  }

  if lines.size == 1 { lines.push("No rule that you both know applies.") }
  for ruling in verdict.rulings {
    about = if ruling.question.is_about_challenger() { challenger } else { defender }
    expected = encounter.expected_by(book, reader, ruling.question, about.situation())
    if expected.answer() != ruling.answer() and expected.winner is some(unshared) {
      lines.push("{other.name} hasn't heard {unshared.quoted()}.")
    }
  }

  lines.join("\n  ")
}
