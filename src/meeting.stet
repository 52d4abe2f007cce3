// Who meets whom, and who is told about it.
part of playground

// The same two children don't meet again this soon, which also rules out tag-backs.
const ticks_between_meetings = 6 * second
const points_for_conquest = 3

data Meeting { a: Id, b: Id, tick: Int }

fn Playground.have_just_met(self, a: Id, b: Id) -> Bool {
  @meetings.any(each => (each.a == a and each.b == b) or (each.a == b and each.b == a))
}

// The children who are worth running after.
pub fn Playground.quarries(self, chaser: Child) -> List<Child> {
  @children.filter(each => {
    each.id != chaser.id and not each.is_it() and not @have_just_met(chaser.id, each.id)
  })
}

// A player has to be after a ball to grab one, since holding it can cost them a rule's protection.
fn is_willing(challenger: Child) -> Bool {
  challenger.is_it() or challenger.mind != :player or challenger.order is :fetch | :chase(_)
}

fn Playground.can_meet(self, challenger: Child, defender: Child) -> Bool {
  challenger.spot.steps_to(defender.spot) <= 1
    and is_willing(challenger)
    and not challenger.is_stuck(@now)
    and not @have_just_met(challenger.id, defender.id)
}

// They're within a step, something is at stake, and the challenger isn't being made to wait. A
// player grabs only while fetching or chasing.
spec fn Playground.are_due_to_meet(self, challenger: Child, defender: Child) -> Bool {
  challenger.spot.steps_to(defender.spot) <= 1
    and not defender.is_it()
    and (challenger.is_it() or (challenger.ball is none and defender.ball is not none))
    and (challenger.is_it() or challenger.mind != :player or is_in_pursuit(challenger))
    and @now >= challenger.stuck_until
    and not @have_just_met(challenger.id, defender.id)
}

// Finds whom a child challenges. In a crowd, it's the one that they were chasing.
fn Playground.find_defender(self, challenger: Child) -> Int? {
  claim match result {
    some(at) => 0 <= at < @children.size and @are_due_to_meet(challenger, @children[at])
    none => every each in @children { not @are_due_to_meet(challenger, each) }
  }

  within_reach = @children.filter(each => {
    encounter.wants_something(challenger, each) and @can_meet(challenger, each)
  })

  @find((try within_reach.min_by(each => challenger.order != :chase(each.id))).id)
}

// Nobody has moved or started a chase, and anybody who has become It is still counting to three.
spec fn Playground.has_no_new_hunter(self, earlier: Playground) -> Bool {
  @now == earlier.now
    and @children.size == earlier.children.size
    and every i, was in earlier.children {
      one = @children[i]
      one.id == was.id
        and one.mind == was.mind
        and one.spot == was.spot
        and (one.order is not :chase(_) or one.order == was.order)
        and if one.is_it() and @now >= one.stuck_until { was.is_it() and @now >= was.stuck_until }
    }
}

fn Playground.hold_meetings(edit self) {
  claim if (old self).is_going() { @is_going() }

  // No It reaches the player whom they're chasing unwarned, unless the player was It a moment ago.
  claim before Playground.meet(game, at, other) {
    if (old self).has_warned_everyone()
        and is_closing_in(game.children[at], game.children[other])
        and not (old @children)[other].is_it() {
      game.has_warned(game.children[other].id, game.children[at].id)
    }
  }

  now = @now
  @meetings.retain(each => now - each.tick < ticks_between_meetings)
  for at in 0..@children.size {
    invariant @has_no_new_hunter(old self) and identical(@warnings, old @warnings)

    if @find_defender(@children[at]) is some(other) { @meet(at, other) }
  }
}

// The same children are It, and every ball is where it was.
spec fn Playground.stands_as(self, earlier: Playground) -> Bool {
  @loose_balls == earlier.loose_balls
    and @children.size == earlier.children.size
    and every i in 0..@children.size {
      @children[i].is_it() == earlier.children[i].is_it()
        and @children[i].ball == earlier.children[i].ball
        and @children[i].mind == earlier.children[i].mind
    }
}

// Who is It and who has a ball are as the outcome says, and as they were for everybody else.
spec fn Playground.shows_outcome(
  self,
  outcome: Outcome,
  earlier: Playground,
  at: Int,
  other: Int,
) -> Bool {
  @children.size == earlier.children.size and every i in 0..@children.size {
    swapped = if i == at { other } else if i == other { at } else { i }
    @children[i].is_it() == earlier.children[if outcome == :tagged { swapped } else { i }].is_it()
      and @children[i].ball
        == earlier.children[if outcome == :ball_taken { swapped } else { i }].ball
  }
}

// If the child is a player, the line is among the notices after the first `since`.
spec fn Playground.has_told(self, reader: Child, line: Text, since: Int) -> Bool {
  reader.mind != :player or any i in 0..@notices.size {
    i >= since and @notices[i].to == reader.id and @notices[i].line == line
  }
}

// The verdict follows from the rules that both knew, is what has happened, and is what both have
// been told.
spec fn Playground.has_met_with(
  self,
  verdict: Verdict,
  earlier: Playground,
  at: Int,
  other: Int,
) -> Bool {
  (book, a, b) = (earlier.book.value, earlier.children[at], earlier.children[other])
  encounter.settles(verdict, book, a, b)
    and @shows_outcome(verdict.outcome, earlier, at, other)
    and @has_told(a, commentary.explain(book, verdict, a, b, true), earlier.notices.size)
    and @has_told(b, commentary.explain(book, verdict, a, b, false), earlier.notices.size)
}

fn Playground.meet(edit self, at: Int, other: Int) {
  proved require 0 <= at < @children.size and 0 <= other < @children.size
  proved require @are_due_to_meet(@children[at], @children[other])

  // The order of these claims matters to the prover. Keep `has_no_new_hunter` last, since the
  // search is longer when it comes earlier, and may then reach its limit.
  claim @it_count() == (old self).it_count() and @computer_count() == (old self).computer_count()
  claim any settled: Verdict { @has_met_with(settled, old self, at, other) }
  claim @has_no_new_hunter(old self)

  // All that's said and scored goes by the two children as they were when they met.
  (challenger, defender) = (copy @children[at], copy @children[other])
  verdict = @settle_meeting(at, other)
  @announce(verdict, challenger, defender)

  // The claim holds here, and scoring and protesting leave it so.
  prove @has_met_with(verdict, old self, at, other)
  @credit_authors(verdict, challenger, defender)
  @let_loser_protest(verdict, challenger, defender)
  prove @has_met_with(verdict, old self, at, other)
}

// Carries out the tag or the grab, and starts the pause before the two can meet again.
fn Playground.settle_meeting(edit self, at: Int, other: Int) -> Verdict {
  proved require 0 <= at < @children.size and 0 <= other < @children.size
  proved require @are_due_to_meet(@children[at], @children[other])

  @meetings.push(Meeting { a: @children[at].id, b: @children[other].id, tick: @now })
  @children.edit_two(at, other, (challenger, defender) => {
    verdict = if challenger.is_it() {
      encounter.try_tag(@book.value, edit challenger, edit defender, @now)
    } else {
      encounter.try_snatch(@book.value, edit challenger, edit defender, @now)
    }

    challenger.change_order_after_move(next_order(challenger.order, verdict.outcome, defender.id))
    verdict
  })
}

// A tagger runs for it, and a child who gets the ball that they were chasing carries it to its
// goal.
fn next_order(order: Order, outcome: Outcome, defender: Id) -> Order {
  match outcome {
    :tagged => :flee
    :ball_taken if order == :chase(defender) => :fetch
    :ball_taken | :ball_kept | :cannot_tag | :safe => order
  }
}

fn Playground.announce(edit self, verdict: Verdict, challenger: Child, defender: Child) {
  claim identical(self, Playground { ..old self, notices: @notices })
  claim every (reader, is_challenger) in [(challenger, true), (defender, false)] {
    if any one in @children { one.id == reader.id and one.mind == reader.mind } {
      @has_told(
        reader,
        commentary.explain(@book.value, verdict, challenger, defender, is_challenger),
        old @notices.size,
      )
    }
  }

  @tell(challenger.id, commentary.explain(@book.value, verdict, challenger, defender, true))
  @tell(defender.id, commentary.explain(@book.value, verdict, challenger, defender, false))

  if verdict.outcome == :ball_taken and defender.ball is some(ball) {
    way = challenger.spot.bearing_of(ball.goal.middle())
    @tell(challenger.id, "The ball is for the {ball.goal.name}, {way}.")
  }

  line = commentary.to_onlooker(verdict.outcome, challenger.name, defender.name) else return
  for id in @ids_in_earshot(defender.spot) {
    if id != challenger.id and id != defender.id { @tell(id, line) }
  }
}

fn Playground.credit_authors(edit self, verdict: Verdict, challenger: Child, defender: Child) {
  claim @stands_as(old self)

  for ruling in verdict.rulings { @credit_author(ruling, challenger, defender) }
}

// A player scores when their rule overturns the usual outcome of other children's meeting, or beats
// another rule there. It scores once at each place, so it pays to get a rule carried far.
fn Playground.credit_author(edit self, ruling: Ruling, challenger: Child, defender: Child) {
  claim @stands_as(old self)

  winner = ruling.winner else return
  made_a_difference = ruling.loser is not none or ruling.answer() != ruling.question.usual_answer
  id = winner.author else return
  if not made_a_difference or id == challenger.id or id == defender.id { return }

  place = defender.spot.nearest_place()
  edit author = @children[@find(id) else return]
  if author.conquests.value.has((winner.number, place)) { return }
  _ = author.conquests.edit_value(conquests => conquests.add((winner.number, place)))
  author.score += points_for_conquest
  score = author.score
  @tell(
    id,
    "Word has reached the {place.name}: your rule {winner.number} prevails between {challenger.name} and {defender.name}. +{points_for_conquest}, for a score of {score}.",
  )
}

fn Playground.let_loser_protest(edit self, verdict: Verdict, challenger: Child, defender: Child) {
  claim @stands_as(old self)

  deciding = verdict.deciding_ruling()
  about = if deciding.question.is_about_challenger() { challenger } else { defender }
  loser = if verdict.outcome.favors_challenger() { defender } else { challenger }
  @protest(loser.id, deciding, about.situation())
}
