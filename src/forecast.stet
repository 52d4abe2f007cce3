// The meeting that two children would have now, if they were within a step and neither had to wait.
import ./child { Child }
import ./encounter { Verdict }
import ./rulebook { Rulebook }

// `is_challenger` says whether the child whom it's for is the one who wants something.
pub data Forecast { verdict: Verdict, is_challenger: Bool }

pub fn has_stake(a: Child, b: Child) -> Bool {
  encounter.wants_something(a, b) or encounter.wants_something(b, a)
}

// Returns none if nothing is at stake.
pub fn between(book: Rulebook, me: Child, other: Child) -> Forecast? {
  if encounter.wants_something(me, other) {
    Forecast { verdict: encounter.settle(book, me, other), is_challenger: true }
  } else if encounter.wants_something(other, me) {
    Forecast { verdict: encounter.settle(book, other, me), is_challenger: false }
  } else {
    none
  }
}
