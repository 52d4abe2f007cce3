// The computer-run children. They give orders and shout just as players do.
part of playground

const computer_children = 24
const protest_chance = 0.025  // for each meeting that a child loses

const computer_names: List<Name> = """
  Abe Ada Alf Bea Bo Cleo Dev Dot Edie Eli Fern Finn Gus Hal Hana Ida Ivo Jo Jude Kit Lev Lulu Mo Mina
  Ned Nia Olu Otis Pia Pip Quin Raj Rosa Sid Suki Tam Teo Uma Vic Wren Xan Yara Yuri Zed
  """.words()
  .map(word => Name(word))

fn Playground.add_computer_child(edit self, spot: Spot) {
  free = computer_names.filter(name => not @has_name(name))
  name = @rng.choice(free) else panic("a newcomer can always have the name of the child who left")
  home_time = @now + @rng.between(3 * minute, 15 * minute)
  _ = @admit(name, :computer(home_time), spot)
}

// Newcomers have heard nothing, so there's always somebody to tell, and old rules can die out.
fn Playground.call_a_child_home(edit self) {
  claim if (old self).is_going() { @is_going() }

  due = @children.first_where(each => each.mind is :computer(home_time) and home_time <= @now)?.id
  @leave(due else return)
  @add_computer_child(Place.gate.middle())
}

// The same children are there, in the same order, and none has gained any breath.
spec fn Playground.is_no_fresher_than(self, earlier: Playground) -> Bool {
  @children.size == earlier.children.size and every i, was in earlier.children {
    @children[i].id == was.id
      and @children[i].mind == was.mind
      and @children[i].breath <= was.breath
  }
}

// This sets the child's order directly, since they move straight afterward, and that sets their
// gait.
fn Playground.think(edit self, at: Int) {
  proved require 0 <= at < @children.size and @children[at].mind != :player
  claim @is_no_fresher_than(old self)

  @children[at].is_hopping = false
  if @children[at].is_it() {
    @hunt(at)
  } else if @threat_to(@children[at]) is some(it) and it.spot.steps_to(@children[at].spot) <= 4 {
    @seek_safety(at)
  } else {
    @play(at)
  }

  if @children[at].breath >= 80 and @rng.chance(@urge_to_repeat(@children[at])) {
    @repeat_at_random(at)
  }
}

// The chance in each tick. A rule takes a minute or two to get round, which leaves time to meet
// children who haven't heard it. Players are told sooner, so that they can join in.
fn Playground.urge_to_repeat(self, teller: Child) -> F64 {
  if @has_player_in_earshot(teller.spot) { 0.04 } else { 0.015 }
}

// Children go by the rules that they've heard, and find out too late who else hasn't.
fn Playground.expects_yes(self, believer: Child, question: Question, situation: Situation) -> Bool {
  encounter.expected_by(@book.value, believer, question, situation).answer()
}

// The fastest gait at which a child expects a yes, on this surface.
fn Playground.gait_for(self, me: Child, question: Question, surface: Surface) -> Gait? {
  situation = me.situation()
  [Gait.running, Gait.hopping, Gait.still].first_where(
    gait => @expects_yes(me, question, Situation { ..situation, surface, gait })
  )
}

// A child runs for a place's middle, so it's the nearest middle that counts, unless they're in one.
fn refuge_from(spot: Spot) -> Place {
  Place.all.min_by(place => (not place.covers(spot), spot.steps_to(place.middle())))
    else panic("there are places")
}

fn Playground.seek_safety(edit self, at: Int) {
  proved require 0 <= at < @children.size and @children[at].mind != :player
  claim @is_no_fresher_than(old self)

  me = copy @children[at]
  match @gait_for(me, :is_safe, me.spot.surface()) {
    some(:still) => @children[at].order = :stay
    some(gait) => {
      @play(at)
      if @children[at].order == :stay { @wander(at) }
      @children[at].is_hopping = gait == :hopping
    }
    none => {
      place = refuge_from(me.spot)
      is_haven = me.spot.steps_to(place.middle()) <= 12
        and @gait_for(me, :is_safe, place.surface) is not none
      @children[at].order = if is_haven { :go_to(place.middle()) } else { :flee }
    }
  }
}

// Keeps after one child, unless another is much nearer or this one looks safe.
fn Playground.hunt(edit self, at: Int) {
  proved require 0 <= at < @children.size and @children[at].mind != :player

  hunter = copy @children[at]
  @children[at].is_hopping = @gait_for(hunter, :can_tag, hunter.spot.surface()) == :hopping
  quarry = @quarries(hunter).min_by(each => {
    hunter.spot.steps_to(each.spot)
      + (if hunter.order == :chase(each.id) { 0 } else { 3 })
      + (if @expects_yes(hunter, :is_safe, each.situation()) { 8 } else { 0 })
  }) else return

  @children[at].order = :chase(quarry.id)
}

fn Playground.play(edit self, at: Int) {
  proved require 0 <= at < @children.size and @children[at].mind != :player
  claim @is_no_fresher_than(old self)

  me = copy @children[at]
  if me.ball is not none and @quarries(me).any(each => each.spot.steps_to(me.spot) <= 3) {
    @children[at].is_hopping = @gait_for(me, :keeps_ball, me.spot.surface()) == :hopping
  }

  if me.ball is not none or @loose_balls.any(each => each.spot.steps_to(me.spot) <= earshot) {
    @children[at].order = :fetch
    return
  }

  holder = @quarries(me)
    .first_where(each => each.ball is not none and each.spot.steps_to(me.spot) <= 3)?.id
  if holder is some(id) {
    if @rng.chance(0.15) { @children[at].order = :chase(id) }
  } else if me.order is :chase(_) | :flee or (me.order == :stay and @rng.chance(0.15)) {
    if @rng.chance(0.2) { @children[at].order = :fetch } else { @wander(at) }
  }
}

fn Playground.wander(edit self, at: Int) {
  place = Place.all[@rng.below(Place.all.size)]
  loop {
    spot = @random_spot()
    if place.covers(spot) {
      @children[at].order = :go_to(spot)
      return
    }
  }
}

// Repeats a rule that would be news to somebody in earshot. New rules and players' rules are the
// likeliest, but any has a chance, or an older one would stop short of the far corners.
fn Playground.repeat_at_random(edit self, at: Int) {
  claim @has_only_retold(old self, (old @children)[at])
  claim @is_no_fresher_than(old self)

  teller = @children[at]
  nearby = @children_in_earshot(teller.spot)
  news = @book.rules.filter(each => {
    teller.knows(each.number)
      and breath_needed(each.terms) <= teller.breath
      and nearby.any(listener => not listener.knows(each.number))
  })

  appeal = List.filled_by(
    news.size,
    i => (if news[i].author is none { 1.0 } else { 8.0 }) / F64(news.size - i),
  )
  chosen = @rng.weighted(appeal) else return
  _ = @shout(teller.id, news[chosen].utterance()) catch _ { panic("the teller has the breath") }
}

// A computer-run child who comes off worse may make up a rule that would have turned that ruling.
// `situation` is that of the child whom the ruling was about.
fn Playground.protest(edit self, loser: Id, ruling: Ruling, situation: Situation) {
  claim @stands_as(old self)

  if @child(loser).mind == :player or not @rng.chance(protest_chance) { return }
  count = max(ruling.winner?.terms.conditions.size else 0, @rng.between(1, 2))
  var facts = Fact.all.filter(fact => situation.shows(fact))
  @rng.shuffle(edit facts)

  // One condition may be an exception, and so may any that there aren't enough true facts for.
  facts.truncate(if count > 1 and @rng.chance(0.4) { count - 1 } else { count })
  facts.append(@rng.sample(Fact.all.filter(fact => not situation.shows(fact)), count - facts.size))
  conditions = facts.map(fact => Condition { fact, is_true: situation.shows(fact) })
  terms = Terms(ruling.question, not ruling.answer(), conditions)
  if terms.flaw() is not none { return }

  // The rule may be going round already in costlier words, so only the shout knows its price. A
  // child who hasn't the breath keeps quiet.
  _ = @shout(loser, grammar.utter(terms)) catch TooLittleBreath(_) {}
}
