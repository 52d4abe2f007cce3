// The rules that are going round. Children remember only a rule's number, so its wording and age
// are kept in just one place.
import ./child { Id }
import ./grammar { Utterance }
import ./rule { Terms, mean_the_same }

// Numbers count up and are never used again, so the newer of two rules has the greater number.
pub type Number = Int

pub type Rule {
  pub readonly number: Number,
  pub readonly wording: Text,
  pub readonly terms: Terms,
  pub readonly author: Id?,  // the player who made it up, if one did
}

pub fn Rule.quoted(self) -> Text { "rule {@number}, \"{@wording}\"" }

pub fn Rule.utterance(self) -> Utterance { Utterance { wording: @wording, terms: @terms } }

pub type Rulebook { pub readonly rules: List<Rule> = [], pub readonly next_number: Number = 1 }
  // No two rules are the same age, or mean the same.
  claim every i in 0..@rules.size { @rules[i].number < @next_number }
  claim every i in 0..@rules.size {
    every j in 0..i {
      @rules[j].number < @rules[i].number and not mean_the_same(@rules[j].terms, @rules[i].terms)
    }
  }

// Each rule is exactly as it was in the earlier book, or is newer than all that ever were in it.
pub spec fn Rulebook.follows(self, earlier: Rulebook) -> Bool {
  @next_number >= earlier.next_number and every each in @rules {
    earlier.rules.has(each) or each.number >= earlier.next_number
  }
}

pub fn Rulebook.new() -> Rulebook { Rulebook {} }

// The rule going round that means the same, however it was put.
pub fn Rulebook.equivalent_of(self, terms: Terms) -> read Rule? {
  @rules.first_where(each => each.terms.means_the_same_as(terms))
}

// Returns the rule that a shout amounts to, which is a new one only if none means the same.
pub fn Rulebook.record(edit self, said: Utterance, author: Id?) -> Rule {
  claim mean_the_same(result.terms, said.terms) and @rules.has(result)

  // Repeating a rule never changes its wording or makes it newer.
  claim every earlier in old @rules {
    if mean_the_same(earlier.terms, said.terms) { result == earlier and self == old self }
  }

  // Any other shout makes the newest rule, in the shouter's words, and leaves the rest alone.
  claim if every earlier in old @rules { not mean_the_same(earlier.terms, said.terms) } {
    result.utterance() == said
      and result.author == author
      and result.number == old @next_number
      and @rules == old @rules + [result]
  }

  if @equivalent_of(said.terms) is some(earlier) { return earlier }
  made = Rule { number: @next_number, wording: said.wording, terms: said.terms, author }
  @next_number += 1
  @rules.push(made)
  made
}

// Takes out rules, which doesn't change the others or free any number.
pub fn Rulebook.retain(edit self, keep: fn(Rule) -> Bool) {
  claim @rules == (old @rules).filter(keep) and @next_number == old @next_number

  @rules.retain(keep)
}
