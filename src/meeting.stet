// Who meets whom, and who is told about it.
part of playground

// The same two children don't meet again this soon, which also rules out tag-backs.
const ticks_between_meetings = 12

data Meeting { a: Id, b: Id, tick: Int }

fn Playground.have_just_met(self, a: Id, b: Id) -> Bool {
  @meetings.any(each => (each.a == a and each.b == b) or (each.a == b and each.b == a))
}

// The children who are worth running after.
pub fn Playground.quarries(self, chaser: Child) -> List<Child> {
  @children.filter(each => {
    each.id != chaser.id and not each.is_it() and not @have_just_met(chaser.id, each.id)
  })
}

fn Playground.can_meet(self, challenger: Child, defender: Child) -> Bool {
  challenger.spot.steps_to(defender.spot) <= 1
    and not challenger.is_stuck(@now)
    and not @have_just_met(challenger.id, defender.id)
}

// Finds whom a child tries to tag. In a crowd, it's the one that they were chasing.
fn Playground.find_defender(self, challenger: Child) -> Int? {
  if not challenger.is_it() { return none }
  within_reach = @children.filter(each => not each.is_it() and @can_meet(challenger, each))
  @find((try within_reach.min_by(each => challenger.order != :chase(each.id))).id)
}

fn Playground.hold_meetings(edit self) {
  now = @now
  @meetings.retain(each => now - each.tick < ticks_between_meetings)
  for at in 0..@children.size {
    if @find_defender(@children[at]) is some(other) { @meet(at, other) }
  }
}

fn Playground.meet(edit self, at: Int, other: Int) {
  (challenger, defender) = (copy @children[at], copy @children[other])
  verdict =
    @children.edit_two(at, other, (a, b) => encounter.try_tag(@book.value, edit a, edit b, @now))
  if verdict.outcome == :tagged { @children[at].order = :flee }
  @meetings.push(Meeting { a: challenger.id, b: defender.id, tick: @now })

  for (reader, is_challenger) in [(challenger.id, true), (defender.id, false)] {
    @tell(reader, commentary.explain(@book.value, verdict, challenger, defender, is_challenger))
  }

  line = commentary.to_onlooker(verdict.outcome, challenger.name, defender.name) else return
  for id in @ids_in_earshot(defender.spot) {
    if id != challenger.id and id != defender.id { @tell(id, line) }
  }
}

fn Playground.ids_in_earshot(self, spot: Spot) -> List<Id> {
  @children.filter(each => is_in_earshot(each.spot, spot)).map(each => each.id)
}
