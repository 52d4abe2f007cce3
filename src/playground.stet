// The whole game, as one plain value. Nothing here waits or reaches a socket: what players should
// be told is left in `notices`.
part moving, shouting, meeting, warning, being_it, balls, computer

import random
import ./child { Ball, Child, Id, Mind, Name, Order }
import ./commentary
import ./encounter { Outcome, Verdict }
import ./forecast
import ./grammar { Utterance }
import ./ground { Direction, Place, Spot }
import ./referee { Ruling }
import ./rule { Condition, Fact, Gait, Question, Situation, Surface, Terms, mean_the_same }
import ./rulebook { Number, Rule, Rulebook }
import ./ticks { minute, second }
import ./voice { breath_needed, earshot, is_in_earshot, price }

pub data Notice { to: Id, line: Text }

pub type Playground {
  pub readonly children: List<Child> = [],
  pub readonly book: Frozen<Rulebook>,
  pub readonly loose_balls: List<LooseBall> = [],
  rng: random.Rng,
  now: Int = 0,  // in ticks
  next_id: Id = 1,
  meetings: List<Meeting> = [],  // the recent ones
  warnings: List<Warning> = [],  // the recent ones
  notices: List<Notice> = [],
}
  // No two children have the same id, and none is used again.
  claim every i in 0..@children.size {
    @children[i].id < @next_id and every j in 0..i { @children[j].id != @children[i].id }
  }

  // A rule stays in play while anybody knows it.
  claim every one in @children {
    every number in one.heard.value {
      any each in @book.rules { each.number == number }
    }
  }

  // Whatever happens, a rule's number never comes to stand for other words, or another meaning.
  claim every method { @book.value.follows((old self).book.value) }

  // Nobody learns a rule, or comes in knowing one, or forgets one. The exceptions are the methods
  // that lead to a shout, and main.stet claims that they teach by that shout alone.
  claim every method except [
    spread,
    shout,
    repeat_at_random,
    protest,
    let_loser_protest,
    think,
    meet,
    hold_meetings,
    tick,
  ] { @knows_no_more_than(old self) }
  claim every method { @forgets_nothing_of(old self) }

  // A player gets breath only as time passes. `tick` says how much.
  claim every method except [tick] { @has_breath_within(old self, 0) }

  // No ball is ever lost, and none appears from nowhere.
  claim every method except [throw_in_ball] { @balls_in_play() == (old self).balls_in_play() }

  // A player comes to hold a ball only while fetching or chasing, and never starts on those
  // unasked.
  claim every method { @forces_no_ball_since(old self) }
  claim every method except [give_order] { @starts_no_pursuit_since(old self) }

  // A warning is put on record only when it's given.
  claim every pub method { @has_sent_warnings_since(old self) }

  // The game never stops. `leave` has a claim of its own, since it also sees computer-run children
  // out.
  claim every pub method except [leave] {
    if (old self).is_going() { @is_going() }
  }

  // What a player has been told waits until it's taken to be sent.
  claim every method except [take_notices] { (old @notices).is_prefix_of(@notices) }

// No player has gained more than `gain` breath. A newcomer counts as having had none.
spec fn Playground.has_breath_within(self, earlier: Playground, gain: Int) -> Bool {
  every one in @children {
    one.mind != :player or one.breath <= gain or any before in earlier.children {
      before.id == one.id and before.mind == :player and one.breath <= before.breath + gain
    }
  }
}

fn Playground.empty(seed: Int) -> Playground {
  Playground { book: Frozen.of(Rulebook()), rng: random.new(seed) }
}

// A playground with a game already going. The same seed and commands give the same game.
pub fn Playground.new(seed: Int) -> Playground {
  claim result.is_going() and result.balls_in_play() == 8

  var game = Playground.empty(seed)
  for added in 0..computer_children {
    invariant game.it_count() == 0 and game.computer_count() == added and game.balls_in_play() == 0

    spot = game.random_spot()
    game.add_computer_child(spot)
  }

  for thrown in 0..ball_count {
    invariant game.it_count() == 0
      and game.computer_count() == 24
      and game.balls_in_play() == thrown

    game.throw_in_ball()
  }

  game.fill_vacancies()
  game
}

fn Playground.random_spot(edit self) -> Spot {
  Spot { x: @rng.below(ground.width), y: @rng.below(ground.height) }
}

fn Playground.find(self, id: Id) -> Int? { @children.find_where(each => each.id == id) }

fn Playground.position_of(self, id: Id) -> Int {
  @find(id) else panic("that child isn't on the playground")
}

pub fn Playground.child(self, id: Id) -> read Child { @children[@position_of(id)] }

pub fn Playground.take_notices(edit self) -> List<Notice> { replace(edit @notices, []) }

pub fn Playground.tell(edit self, id: Id, line: Str) {
  if @child(id).mind == :player { @notices.push(Notice { to: id, line }) }
}

// Nothing has changed, except that this child may have more to read.
pub spec fn Playground.has_only_told(self, earlier: Playground, id: Id) -> Bool {
  identical(self, Playground { ..earlier, notices: @notices })
    and every i in earlier.notices.size..@notices.size { @notices[i].to == id }
}

fn Playground.has_name(self, name: Str) -> Bool { @children.any(each => each.name == name) }

fn Playground.admit(edit self, name: Name, mind: Mind, spot: Spot) -> Id {
  id = @next_id
  @next_id += 1
  @children.push(Child(id, name, mind, spot))
  id
}

// Lets a player in. Returns none if the name is taken.
pub fn Playground.join(edit self, name: Name) -> Id? {
  if @has_name(name) { none } else { @admit(name, :player, Place.gate.middle()) }
}

pub fn Playground.leave(edit self, id: Id) {
  claim if (old self).is_going() { @it_count() == 3 }
  claim every leaver in old @children {
    if leaver.id == id {
      @computer_count() == (old self).computer_count() - Int(leaver.mind != :player)
    }
  }

  _ = @drop_ball(id)
  _ = @children.remove(@position_of(id))
  @drop_forgotten_rules()
  @fill_vacancies()
}

pub fn Playground.tick(edit self) {
  // A computer-run child shouts only to pass on a rule that they know, or to make one up.
  claim never uses Playground.spread except [Playground.repeat_at_random, Playground.protest]

  // Whatever a player does, they get no more breath than standing still would give them.
  claim @has_breath_within(old self, 3)

  // Nobody meets until the warnings are out.
  claim before Playground.hold_meetings(game) { game.has_warned_everyone() }
  claim never uses Playground.meet except [Playground.hold_meetings]

  @now += 1
  @call_a_child_home()
  @relieve_tired_its()
  earlier_chases = @list_chases()  // This is only for spotting an It who sets off in this tick.
  spec start = self
  for at in 0..@children.size {
    invariant @forgets_nothing_of(old self)
    invariant @forces_no_ball_since(old self) and @starts_no_pursuit_since(old self)
    invariant @children.size == start.children.size and every i, was in start.children {
      @children[i].id == was.id
        and @children[i].mind == was.mind
        and @children[i].breath <= was.breath + if i < at { 3 } else { 0 }
    }

    if @children[at].mind is :computer(_) { @think(at) }

    // Going a step at a time keeps the invariant's proof short.
    prove @forgets_nothing_of(old self)
    spec thought = self
    @move(at)
    @pick_up_ball(at)
    @deliver_ball(at)
    @children[at].breathe()
    prove @forgets_nothing_of(thought)
  }

  @give_warnings(earlier_chases)
  @hold_meetings()
}
