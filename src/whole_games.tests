// Plays whole games of generated commands, and checks NOTES.md's rules from the outside: by what
// players are told, and what they could see.
import ./child { Child, Id }
import ./commands
import ./ground { Place }
import ./playground { Playground }
import ./rule { Fact }

type Seat = Int where 0 <= it < 3
type Ticks = Int where 1 <= it <= 40

type Step =
  | come_or_go(Seat)
  | shout(Seat, subject: Fact?, effect: Effect, exception: Fact?)
  | repeat(Seat, u8)
  | trace_rule(Seat, u8)
  | chase_neighbor(Seat)
  | walk(Seat, Place)
  | simple(Seat, Verb)
  | type_anything(Seat, Text)
  | wait(Ticks)

type Verb = chase | flee | fetch | drop | hop | run | stop | look | rules | who | ask | insist

table Effect | words: Str {
  safe       | "is safe"
  unsafe     | "isn't safe"
  tags       | "can tag"
  cannot_tag | "can't tag"
  keeps      | "keeps the ball"
  gives      | "must hand over the ball"
}

const names = ["ann", "bob", "cat"]

// `wordings` has how each rule was first quoted to anyone, and `earlier` has the children as they
// were at the last check.
type Game {
  ground: Playground,
  seats: [Id?; 3],
  wordings: Map<Int, Text> = Map(),
  earlier: List<Child> = [],
}

fn Game.enter(edit self, seat: Seat, line: Str) {
  id = @seats[seat] else return
  before = copy @ground
  commands.run(edit @ground, id, line)
  if line.words().first() is some("ask" | "look" | "trace") {
    var after = copy @ground
    expect after.take_notices().map(notice => notice.to) == [id]
    expect after.children == before.children and after.book == before.book
    expect after.loose_balls == before.loose_balls
  }
}

fn Game.play(edit self, step: Step) {
  match step {
    :come_or_go(seat) => if @seats[seat].take() is some(id) {
      @ground.leave(id)
    } else {
      @seats[seat] = @ground.join(names[seat])
    }
    :shout(seat, subject, effect, exception) => {
      unless = exception.map(fact => "unless {fact.words}") else ""
      @enter(seat, "shout anyone {subject?.words else ""} {effect.words} {unless}")
    }
    :repeat(seat, number) => @enter(seat, "repeat {number % 8}")
    :trace_rule(seat, number) => @enter(seat, "trace {number % 8}")
    :chase_neighbor(seat) => @enter(seat, "chase {names[(seat + 1) % 3]}")
    :walk(seat, place) => @enter(seat, "go {place.name}")
    :simple(seat, verb) => @enter(seat, verb.name)
    :type_anything(seat, line) => @enter(seat, line.lower_ascii())
    :wait(ticks) => for _ in 0..ticks {
      @ground.tick()
      @check()
    }
  }

  @check()
}

// Finds each `rule 7, "wording"` in a line.
fn quotations(line: Str) -> List<(Int, Text)> {
  line.split_text("rule ").filter_map(rest => {
    (number, quoted) = rest.cut_text(", \"")
    (try number.to_int(), copy (try quoted).cut('"').0)
  })
}

// A child who wasn't there at the last check has come in at the gate, having heard nothing.
fn Game.as_earlier(self, one: Child) -> Child {
  @earlier.first_where(each => each.id == one.id)
    else Child(one.id, one.name, one.mind, Place.gate.middle())
}

// In a tick, a child may shout before or after they move, and so may the listener have moved.
fn Game.could_have_heard(self, listener: Child, number: Int) -> Bool {
  @ground.children.any(shouter => {
    (shouter_was, listener_was) = (@as_earlier(shouter), @as_earlier(listener))
    shouter.knows(number)
      and shouter.breath < shouter_was.breath
      and [
        shouter_was.spot.steps_to(listener_was.spot),
        shouter_was.spot.steps_to(listener.spot),
        shouter.spot.steps_to(listener.spot),
      ].any(steps => steps <= 7)
  })
}

fn Game.check(edit self) {
  children = copy @ground.children
  expect children.count(each => each.is_it()) == 3
  expect @ground.loose_balls.size + children.count(each => each.ball is not none) == 8

  var shown = Set<(Id, Int)>()
  for notice in @ground.take_notices() {
    reader = @ground.child(notice.to)
    expect reader.mind == :player
    expect notice.line.bytes.all(byte => byte is '\n' | ' '..='~')
    if notice.line.cut_text("To turn it: repeat ").1 is some(advice) {
      expect advice.cut(' ').0.to_int() is some(advised) and reader.knows(advised)
    }

    for (number, wording) in quotations(notice.line) {
      expect reader.knows(number)
      shown.add((reader.id, number))
      expect @wordings.get_or_insert(number, wording) == wording
    }
  }

  for each in @ground.book.rules {
    expect @wordings.get_or_insert(each.number, each.wording) == each.wording
  }

  for one in children {
    for number in one.heard.value { expect @ground.book.rules.any(each => each.number == number) }
    was = @as_earlier(one)
    expect one.heard.value.has_all(was.heard.value)
    for number in one.heard.value {
      if was.knows(number) { continue }
      expect @could_have_heard(one, number)
      expect one.mind != :player or shown.has((one.id, number))
    }
  }

  @earlier = children
}

// The three players start with all their breath.
fn new_game(seed: Int) -> Game {
  var game = Game { ground: Playground(seed), seats: [none; 3] }
  game.earlier = game.ground.children
  for seat in 0..3 { game.play(:come_or_go(seat)) }
  game.play(:wait(34))
  game
}

test "whatever players do, there are three Its and eight balls, and rules spread by shouts, unchanged" (
  seed: u8,
  steps: List<Step>,
) {
  set_time_limit(120s)
  var game = new_game(seed)
  for step in steps { game.play(step) }
}

test "the same holds through a long game, and nobody stays It" {
  set_time_limit(120s)
  var game = new_game(each(1, 2))
  game.enter(0, "shout anyone is safe")
  game.enter(1, "shout nobody can tag")
  game.enter(2, "shout anyone keeps the ball")
  expect game.ground.book.rules.count(each => each.author is not none) == 3
  for _ in 0..10 {
    before = game.ground.children.filter(each => each.is_it()).map(each => each.it_since)
    for seat in 0..3 { game.enter(seat, "fetch") }
    for _ in 0..6 { game.play(:wait(40)) }
    expect game.ground.children.all(each => not before.has(each.it_since))
  }

  expect game.wordings.size > 3
}
