// What each line from a player does. The words of the answers are in replies.stet and views.stet.
import ./child { Child, Id }
import ./commentary
import ./forecast
import ./grammar { Utterance }
import ./ground { Direction, Place }
import ./playground { Playground }
import ./replies
import ./rule { mean_the_same }
import ./rulebook { Rule }
import ./views
import ./voice

// Does what a line asks, and tells the player how that went. The line is in lower case.
pub fn run(edit game: Playground, id: Id, line: Str) {
  claim if line.words().list() is ["ask" | "look" | "l" | "trace", ..] {
    game.has_only_told(old game, id)
  }

  words = line.words().list()
  reply: Text = match words {
    [] => return
    ["help"] => views.help
    ["words"] => views.words()
    ["look"] | ["l"] => views.look(game, game.child(id))
    ["map"] => views.map(game, game.child(id))
    ["who"] => views.scores(game)
    ["rules"] => views.rules(game, game.child(id), 1)
    ["rules", word] if word.to_int() is some(page) => views.rules(game, game.child(id), page)
    ["go", .., a, b] if is_direction(a) and is_direction(b) => go(edit game, id, "{a}{b}")
    ["go", .., way] => go(edit game, id, way)
    [word] if is_direction(word) => go(edit game, id, word)
    ["chase", name] => chase_by_name(edit game, id, name)
    ["chase"] => chase_nearest(edit game, id)
    ["flee"] if game.child(id).is_it() => replies.it_cannot_flee
    ["flee"] => {
      game.give_order(id, :flee)
      replies.fleeing
    }
    ["fetch"] => fetch(edit game, id)
    ["drop"] => if game.drop_ball(id) { replies.ball_dropped } else { replies.no_ball_to_drop }
    ["shout", ..] => parse_and_shout(edit game, id, words[1..].join(" "))
    ["repeat", number] => repeat_by_number(edit game, id, number)
    ["ask"] | ["ask", _] => ask(game, id, words.get(1))
    ["insist"] | ["insist", _] => insist(edit game, id, words.get(1))
    ["trace", ..] => trace_rule(game, id, words[1..].join(" "))
    ["stop"] => {
      game.give_order(id, :stay)
      game.set_hopping(id, false)
      replies.standing_still
    }
    ["hop"] => {
      game.set_hopping(id, true)
      replies.hopping
    }
    ["run"] => {
      game.set_hopping(id, false)
      replies.not_hopping
    }
    else => replies.unknown_command
  }

  game.tell(id, reply)
}

fn parse_direction(word: Str) -> Direction? {
  Direction.all.first_where(each => word == each.name or word == each.short)
}

fn is_direction(word: Str) -> Bool { parse_direction(word) is not none }

fn go(edit game: Playground, id: Id, word: Str) -> Text {
  if parse_direction(word) is some(direction) {
    game.give_order(id, :head(direction))
    return replies.heading(direction)
  }

  place = Place.from_name(word) else return replies.unknown_way()
  game.give_order(id, :go_to(place.middle()))
  replies.setting_off(game.child(id), place)
}

fn find_other(game: Playground, id: Id, name: Str) -> read Child? {
  from game

  game.children.first_where(each => each.name.equals_no_case_ascii(name) and each.id != id)
}

fn chase_by_name(edit game: Playground, id: Id, name: Str) -> Text {
  quarry = find_other(game, id, name)?.id else return replies.unknown_name
  chase(edit game, id, quarry)
}

fn chase_nearest(edit game: Playground, id: Id) -> Text {
  me = game.child(id)
  quarry = game.quarries(me).min_by(each => each.spot.steps_to(me.spot))?.id
    else return replies.nobody_to_chase
  chase(edit game, id, quarry)
}

fn chase(edit game: Playground, id: Id, quarry: Id) -> Text {
  game.give_order(id, :chase(quarry))
  replies.chasing(game.child(quarry))
}

fn fetch(edit game: Playground, id: Id) -> Text {
  goal = game.errand(game.child(id)) else return playground.no_loose_ball
  game.give_order(id, :fetch)
  replies.fetching(game.child(id), goal)
}

fn parse_and_shout(edit game: Playground, id: Id, text: Str) -> Text {
  said = grammar.parse(text) catch nonsense { return replies.not_a_rule(nonsense) }
  shout_or_hold_back(edit game, id, said)
}

fn find_heard_rule(game: Playground, id: Id, word: Str) -> Rule? {
  game.book.rules.first_where(
    each => word.to_int() == each.number and game.child(id).knows(each.number)
  )
}

fn repeat_by_number(edit game: Playground, id: Id, word: Str) -> Text {
  claim every player in (old game).children {
    if player.id == id { game.has_only_retold(old game, player) }
  }

  known = find_heard_rule(game, id, word) else return replies.unheard_rule
  repeat_known_rule(edit game, id, known)
}

fn repeat_known_rule(edit game: Playground, id: Id, known: Rule) -> Text {
  proved require game.book.rules.has(known)
  claim every player in (old game).children {
    if player.id == id and player.knows(known.number) { game.has_only_retold(old game, player) }
  }

  shout_or_hold_back(edit game, id, known.utterance())
}

// Every shout and repeat of a player's comes through here.
fn shout_or_hold_back(edit game: Playground, id: Id, said: Utterance) -> Text {
  // A repeat that's held back changes nothing. Anything else goes on to be shouted as it was said.
  claim every player in (old game).children {
    if player.id == id {
      if (old game).is_old_news(player, said.terms) and not (old game).advises(player, said.terms) {
        identical(game, old game)
      } else {
        Playground.shout called
      }
    }
  }

  claim before Playground.shout(_, shouter, words) { shouter == id and words == said }
  claim Playground.shout.calls.size <= 1

  // Nobody in earshot misses out on a rule, not even the player, unless it's for want of breath.
  claim every player in (old game).children {
    every known in (old game).book.rules {
      if player.id == id
          and mean_the_same(known.terms, said.terms)
          and player.breath >= voice.price(known.terms) {
        every i, was in (old game).children {
          if was.spot.steps_to(player.spot) <= 7 { game.children[i].knows(known.number) }
        }
      }
    }
  }

  if game.needless_repeat(game.child(id), said.terms) is some(known) {
    return replies.held_back(game, game.child(id), known)
  }

  made = game.shout(id, said) catch shortage { return replies.too_little_breath(shortage) }
  replies.shouted(game, id, made)
}

type Refusal { line: Text }

// The child whom a player names, or else the nearest It who is chasing them, or else the nearest
// child with something at stake.
fn pick_in_earshot(game: Playground, me: Child, name: Str?) -> Child fails Refusal {
  claim if succeeds { result.spot.steps_to(me.spot) <= 7 }

  if name is some(word) {
    named = find_other(game, me.id, word) else fail Refusal { line: replies.unknown_name }
    if voice.is_in_earshot(named.spot, me.spot) { return named }
    fail Refusal { line: replies.too_far_off(named) }
  }

  game.children_in_earshot(me.spot)
      .filter(each => forecast.has_stake(me, each))
      .min_by(each => (not each.is_hunting(me), each.spot.steps_to(me.spot), each.name[..]))
    else fail Refusal { line: replies.nobody_to_ask_about }
}

fn ask(game: Playground, id: Id, name: Str?) -> Text {
  other = pick_in_earshot(game, game.child(id), name) catch refusal { return refusal.line }
  views.ask(game, game.child(id), other)
}

fn insist(edit game: Playground, id: Id, name: Str?) -> Text {
  claim every player in (old game).children {
    if player.id == id { game.has_only_retold(old game, player) }
  }

  other = pick_in_earshot(game, game.child(id), name) catch refusal { return refusal.line }
  match forecast.advise(game.book.value, game.child(id), other) {
    :repeat(best) => repeat_known_rule(edit game, id, best)
    :not_needed => replies.no_need_to_insist
    :nothing_at_stake => commentary.nothing_at_stake
    :hopeless => commentary.no_repeat
  }
}

fn trace_rule(game: Playground, id: Id, word: Str) -> Text {
  known = find_heard_rule(game, id, word) else return replies.unheard_rule
  views.trace_rule(game, game.child(id), known)
}
