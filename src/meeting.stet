// Who meets whom, and who is told about it.
part of playground

// The same two children don't meet again this soon, which also rules out tag-backs.
const ticks_between_meetings = 12
const points_for_conquest = 3

data Meeting { a: Id, b: Id, tick: Int }

fn Playground.have_just_met(self, a: Id, b: Id) -> Bool {
  @meetings.any(each => (each.a == a and each.b == b) or (each.a == b and each.b == a))
}

// The children who are worth running after.
pub fn Playground.quarries(self, chaser: Child) -> List<Child> {
  @children.filter(each => {
    each.id != chaser.id and not each.is_it() and not @have_just_met(chaser.id, each.id)
  })
}

fn Playground.can_meet(self, challenger: Child, defender: Child) -> Bool {
  challenger.spot.steps_to(defender.spot) <= 1
    and not challenger.is_stuck(@now)
    and not @have_just_met(challenger.id, defender.id)
}

// It wants to tag anyone who isn't It. Any other child with empty hands wants their ball.
fn wants_something(challenger: Child, defender: Child) -> Bool {
  not defender.is_it()
    and (challenger.is_it() or (challenger.ball is none and defender.ball is not none))
}

// Finds whom a child challenges. In a crowd, it's the one that they were chasing.
fn Playground.find_defender(self, challenger: Child) -> Int? {
  within_reach =
    @children.filter(each => wants_something(challenger, each) and @can_meet(challenger, each))
  @find((try within_reach.min_by(each => challenger.order != :chase(each.id))).id)
}

fn Playground.hold_meetings(edit self) {
  now = @now
  @meetings.retain(each => now - each.tick < ticks_between_meetings)
  for at in 0..@children.size {
    if @find_defender(@children[at]) is some(other) { @meet(at, other) }
  }
}

fn Playground.meet(edit self, at: Int, other: Int) {
  (challenger, defender) = (copy @children[at], copy @children[other])
  verdict = @children.edit_two(at, other, (a, b) => {
    if a.is_it() {
      encounter.try_tag(@book.value, edit a, edit b, @now)
    } else {
      encounter.try_snatch(@book.value, edit a, edit b, @now)
    }
  })

  match verdict.outcome {
    :tagged => @children[at].order = :flee
    :ball_taken if challenger.order == :chase(defender.id) => @children[at].order = :fetch
    :ball_taken | :ball_kept | :cannot_tag | :safe => {}
  }

  @meetings.push(Meeting { a: challenger.id, b: defender.id, tick: @now })
  @announce(verdict, challenger, defender)

  for ruling in verdict.rulings { @credit_author(ruling, challenger, defender) }

  deciding = verdict.deciding_ruling()
  about = if deciding.question.is_about_challenger() { challenger } else { defender }
  loser = if verdict.outcome is :tagged | :ball_taken { defender } else { challenger }
  @protest(loser.id, deciding, about.situation())
}

fn Playground.announce(edit self, verdict: Verdict, challenger: Child, defender: Child) {
  for (reader, is_challenger) in [(challenger.id, true), (defender.id, false)] {
    @tell(reader, commentary.explain(@book.value, verdict, challenger, defender, is_challenger))
  }

  if verdict.outcome == :ball_taken and defender.ball is some(ball) {
    way = challenger.spot.bearing_of(ball.goal.middle())
    @tell(challenger.id, "The ball is for the {ball.goal.name}, {way}.")
  }

  line = commentary.to_onlooker(verdict.outcome, challenger.name, defender.name) else return
  for id in @ids_in_earshot(defender.spot) {
    if id != challenger.id and id != defender.id { @tell(id, line) }
  }
}

// A player scores the first time that their rule decides other children's meeting at each place,
// so it pays to get a rule carried far.
fn Playground.credit_author(edit self, ruling: Ruling, challenger: Child, defender: Child) {
  winner = ruling.winner else return
  made_a_difference = ruling.loser is not none or ruling.answer() != ruling.question.usual_answer
  id = winner.author else return
  if not made_a_difference or id == challenger.id or id == defender.id { return }

  place = defender.spot.nearest_place()
  edit author = @children[@find(id) else return]
  if author.conquests.value.has((winner.number, place)) { return }
  _ = author.conquests.edit_value(conquests => conquests.add((winner.number, place)))
  author.score += points_for_conquest
  score = author.score
  @tell(
    id,
    "Word has reached the {place.name}: your rule {winner.number} prevails between {challenger.name} and {defender.name}. +{points_for_conquest}, for a score of {score}.",
  )
}

fn Playground.ids_in_earshot(self, spot: Spot) -> List<Id> {
  @children.filter(each => is_in_earshot(each.spot, spot)).map(each => each.id)
}
