// How far a shout carries, and how much breath it takes.
import ./ground { Spot }
import ./rule { Terms }

pub const earshot = 7  // in steps

pub fn is_in_earshot(a: Spot, b: Spot) -> Bool {
  claim result == (a.steps_to(b) <= 7)

  a.steps_to(b) <= earshot
}

// A rule can't have more than seven conditions without padding, so a full breath is enough for any.
pub fn breath_needed(terms: Terms) -> Size { 30 + 10 * terms.conditions.size }

// Claims use this in place of `breath_needed`, so that a slip there can't change them too.
pub spec fn price(terms: Terms) -> Int { 30 + 10 * terms.conditions.size }
