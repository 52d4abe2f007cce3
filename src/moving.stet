// How children carry out their orders.
part of playground

// This is for a command, which comes between ticks. The gait follows at once, so that a forecast
// goes by what the player has just asked for.
pub fn Playground.give_order(edit self, id: Id, order: Order) {
  at = @position_of(id)
  @children[at].order = order
  @take_up_gait(at, @now + 1)
}

pub fn Playground.set_hopping(edit self, id: Id, is_hopping: Bool) {
  at = @position_of(id)
  @children[at].is_hopping = is_hopping
  @take_up_gait(at, @now + 1)
}

// A child is on the move if their order has a step for them in that tick. A command looks to the
// next one.
fn Playground.take_up_gait(edit self, at: Int, tick: Int) {
  @children[at].is_moving = @next_step(@children[at], tick) is not none
}

// Where a child's order takes them in that tick, or none if it keeps them where they are.
fn Playground.next_step(self, mover: Child, tick: Int) -> Spot? {
  if mover.is_stuck(tick) { return none }
  match mover.order {
    :stay => none
    :head(direction) => mover.spot.step(direction)
    :go_to(goal) => mover.spot.step_toward(goal)
    :chase(id) => mover.spot.step_toward(@children[try @find(id)].spot)
    :fetch => mover.spot.step_toward(try @errand(mover))
    :flee => step_away(mover.spot, (try @threat_to(mover)).spot)
  }
}

// The nearest It, if one is in earshot.
fn Playground.threat_to(self, runner: Child) -> read Child? {
  nearest = try @children.min_by(each => (not each.is_it(), each.spot.steps_to(runner.spot)))
  is_threat = nearest.is_it() and not runner.is_it() and is_in_earshot(nearest.spot, runner.spot)
  if is_threat { nearest } else { none }
}

// Runs from danger, but veers off before the fence, where it's easy to be cornered.
fn step_away(spot: Spot, danger: Spot) -> Spot? {
  Direction.all.filter_map(direction => spot.step(direction)).max_by(next => {
    F64(next.gap_squared(danger)).sqrt() + 0.6 * F64(min(next.steps_to_fence(), 3))
  })
}

// If a child's order has come to an end, returns what to tell them.
fn Playground.ending(self, mover: Child) -> Text? {
  match mover.order {
    :head(direction) if mover.spot.step(direction) is none => "You stop at the fence."
    :go_to(goal) if goal == mover.spot => "You reach the {goal.nearest_place().name}."
    :chase(id) if @find(id) is none => "The child you were chasing has gone home."
    :fetch if @errand(mover) is none => no_loose_ball
    else => none
  }
}

fn Playground.move(edit self, at: Int) {
  @take_up_gait(at, @now)
  for _ in 0..@children[at].pace(@now) {
    if @next_step(@children[at], @now) is some(spot) { @children[at].spot = spot }
  }

  if @ending(@children[at]) is some(line) {
    @children[at].change_order_after_move(:stay)
    @tell(@children[at].id, line)
  }
}
