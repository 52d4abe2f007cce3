// How rules get from one child to another.
part of playground

// The children who would hear a shout from this spot, including any who is standing on it.
pub fn Playground.children_in_earshot(self, spot: Spot) -> List<read Child> {
  var near = List<read Child>()
  near.reserve(@children.size)
  for each in @children {
    if is_in_earshot(each.spot, spot) { near.push(each) }
  }

  near
}

// Looks among those same children, without making a list of them.
pub fn Playground.any_in_earshot(self, spot: Spot, is_wanted: fn(Child) -> Bool) -> Bool {
  @children.any(each => is_in_earshot(each.spot, spot) and is_wanted(each))
}

// Every tick asks this many times, and it's quicker to rule a child out by their mind first.
fn Playground.has_player_in_earshot(self, spot: Spot) -> Bool {
  @children.any(each => each.mind == :player and is_in_earshot(each.spot, spot))
}

fn Playground.ids_in_earshot(self, spot: Spot) -> List<Id> {
  @children_in_earshot(spot).map(each => each.id)
}

pub data TooLittleBreath { needed: Int, left: Int }

// `listeners` were in earshot, and `learners` hadn't heard the rule. Only `learners` can include
// the shouter.
pub data Shout { rule: Rule, is_new: Bool, listeners: List<Id>, learners: List<Id> }

spec fn Playground.has_heard(self, id: Id, number: Number) -> Bool {
  any one in @children { one.id == id and one.knows(number) }
}

// Whatever a child knows, that same child knew earlier.
spec fn Playground.knows_no_more_than(self, earlier: Playground) -> Bool {
  every id: Id {
    every number: Number {
      if @has_heard(id, number) { earlier.has_heard(id, number) }
    }
  }
}

// Each child has come in since, or knows all that they did.
spec fn Playground.forgets_nothing_of(self, earlier: Playground) -> Bool {
  @next_id >= earlier.next_id and every one in @children {
    one.id >= earlier.next_id or any before in earlier.children {
      before.id == one.id and every number in before.heard.value { one.knows(number) }
    }
  }
}

// Nobody has learned a rule that the teller didn't know, and there's no new one.
pub spec fn Playground.has_only_retold(self, earlier: Playground, teller: Child) -> Bool {
  @book.value == earlier.book.value
    and @children.size == earlier.children.size
    and every i in 0..@children.size {
      every number in @children[i].heard.value {
        earlier.children[i].knows(number) or teller.knows(number)
      }
    }
}

// Every shout and every repeat comes through here, whoever makes it.
fn Playground.spread(edit self, at: Int, said: Utterance) -> Shout fails TooLittleBreath {
  require 0 <= at < @children.size
  spec shouter = (old @children)[at]
  spec is_repeat = any earlier in (old self).book.rules { mean_the_same(earlier.terms, said.terms) }

  // The price is that of the rule which comes out, so other words don't make a repeat cheaper.
  claim if not is_repeat { fails == (shouter.breath < price(said.terms)) }
  claim every earlier in (old self).book.rules {
    if mean_the_same(earlier.terms, said.terms) { fails == (shouter.breath < price(earlier.terms)) }
  }

  claim if fails { identical(self, old self) }
  claim if succeeds {
    @children[at].breath == shouter.breath - price(result.rule.terms)
  }

  claim if succeeds {
    mean_the_same(result.rule.terms, said.terms) and @book.rules.has(result.rule)
  }

  // Repeating a rule never changes its wording or makes it newer.
  claim if succeeds {
    every earlier in (old self).book.rules {
      if mean_the_same(earlier.terms, said.terms) {
        result.rule == earlier and @book.value == (old self).book.value
      }
    }
  }

  // Any other shout makes the newest rule, and leaves the others as they were.
  claim if succeeds and not is_repeat {
    result.rule.utterance() == said and @book.rules == (old self).book.rules + [result.rule]
  }

  claim @stands_as(old self)

  // Those in earshot adopt the rule. Nobody learns anything else, or forgets anything.
  claim if succeeds {
    every i in 0..@children.size {
      every number: Number {
        @children[i].knows(number)
          == ((old @children)[i].knows(number)
            or (number == result.rule.number
              and (old @children)[i].spot.steps_to(shouter.spot) <= earshot))
      }
    }
  }

  claim if succeeds {
    every i, one in @children {
      if one.knows(result.rule.number) and not (old @children)[i].knows(result.rule.number) {
        result.learners.has(one.id)
      }
    }
  }

  // A repeat leaves the shouter and each other child as advice supposes that it will.
  claim if succeeds and shouter.knows(result.rule.number) {
    every i, was in old @children {
      i == at or forecast.repeat_leaves(result.rule, shouter, was, @children[at], @children[i], 0)
    }
  }

  Child { id, mind, spot, breath, .. } = @children[at]
  needed = breath_needed(@book.equivalent_of(said.terms)?.terms else said.terms)
  if breath < needed { fail TooLittleBreath { needed, left: breath } }
  @children[at].spend_breath(needed)

  newest = @book.next_number
  author: Id? = if mind == :player { id } else { none }
  shouted = @book.edit_value(book => book.record(said, author))
  var listeners = List<Id>(), learners = List<Id>()
  for edit each in @children {
    if not is_in_earshot(each.spot, spot) { continue }
    if each.id != id { listeners.push(each.id) }
    if not each.knows(shouted.number) { learners.push(each.id) }
    each.hear(shouted.number)
  }

  Shout { rule: shouted, is_new: shouted.number == newest, listeners, learners }
}

// If the child is a player, a notice after the first `since` gives them the rule's words.
spec fn Playground.has_shown(self, reader: Child, shown: Rule, since: Int) -> Bool {
  reader.mind != :player or any i in 0..@notices.size {
    i >= since and @notices[i].to == reader.id and @notices[i].line.contains(shown.quoted())
  }
}

// Those who knew the rule already aren't told, or repeats would drown out everything else.
pub fn Playground.shout(edit self, id: Id, said: Utterance) -> Shout fails TooLittleBreath {
  // It's this child who shouts, once, and in these words.
  claim before Playground.spread(game, at, words) {
    0 <= at < game.children.size and game.children[at].id == id and words == said
  }

  claim Playground.spread.calls.size == 1

  // No player comes to be bound by a rule without being shown it.
  claim if succeeds {
    every i, one in @children {
      if one.id != id
          and one.knows(result.rule.number)
          and not (old @children)[i].knows(result.rule.number) {
        @has_shown(one, result.rule, old @notices.size)
      }
    }
  }

  // Repeating a rule that the child knows teaches nothing else.
  claim every teller in old @children {
    every known in (old self).book.rules {
      if teller.id == id and teller.knows(known.number) and known.utterance() == said {
        @has_only_retold(old self, teller)
      }
    }
  }

  shout = @spread(@position_of(id), said)
  line =
    "{@child(id).name} {if shout.is_new { "shouts" } else { "repeats" }} {shout.rule.quoted()}."
  prove line.contains(shout.rule.quoted())
  for done, learner in shout.learners {
    invariant (old @notices).is_prefix_of(@notices)
    invariant every one in @children {
      if one.id != id and shout.learners[..done].has(one.id) {
        @has_told(one, line, old @notices.size)
      }
    }

    if learner != id { @tell(learner, line) }
  }

  shout
}

// `ask` would advise this repeat.
fn Playground.is_advised(self, me: Child, known: Rule) -> Bool {
  claim result == any other in @children {
    other.spot.steps_to(me.spot) <= 7
      and forecast.advise(@book.value, me, other) is :repeat(best)
      and best.number == known.number
  }

  @any_in_earshot(me.spot, other => {
    forecast.advise(@book.value, me, other) is :repeat(best) and best.number == known.number
  })
}

// The rule is going round, and everyone within 7 steps has heard it, including the shouter.
pub spec fn Playground.is_old_news(self, me: Child, terms: Terms) -> Bool {
  any known in @book.rules {
    mean_the_same(known.terms, terms) and every one in @children {
      if one.spot.steps_to(me.spot) <= 7 { one.knows(known.number) }
    }
  }
}

// Repeating that rule is the advice against a child within 7 steps.
pub spec fn Playground.advises(self, me: Child, terms: Terms) -> Bool {
  any other in @children {
    other.spot.steps_to(me.spot) <= 7
      and forecast.advise(@book.value, me, other) is :repeat(best)
      and mean_the_same(best.terms, terms)
  }
}

// Returns the rule that a player's shout would repeat, if they should save their breath instead.
// Advice has to work, so its repeat is made even if it only serves to leave them out of breath.
pub fn Playground.needless_repeat(self, me: Child, terms: Terms) -> Rule? {
  claim (result is not none) == (@is_old_news(me, terms) and not @advises(me, terms))
  claim if result is some(known) { @book.rules.has(known) and mean_the_same(known.terms, terms) }

  known = try @book.equivalent_of(terms)
  prove every each in @book.rules {
    mean_the_same(each.terms, terms) == (each.number == known.number)
  }

  // The player is in their own earshot, so it's news if they haven't heard it themselves.
  is_news = @any_in_earshot(me.spot, each => not each.knows(known.number))
  if is_news or @is_advised(me, known) { none } else { known }
}

// A rule dies out when the last child who knows it goes home.
fn Playground.drop_forgotten_rules(edit self) {
  children = @children
  @book.edit_value(book => book.retain(each => children.any(one => one.knows(each.number))))
}
