// How children carry out their orders.
part of playground

pub fn Playground.give_order(edit self, id: Id, order: Order) {
  @children[@position_of(id)].order = order
}

pub fn Playground.set_hopping(edit self, id: Id, is_hopping: Bool) {
  @children[@position_of(id)].is_hopping = is_hopping
}

// Where a child's order takes them next, or none if it keeps them where they are.
fn Playground.next_step(self, mover: Child) -> Spot? {
  if mover.is_stuck(@now) { return none }
  match mover.order {
    :stay => none
    :head(direction) => mover.spot.step(direction)
    :go_to(goal) => mover.spot.step_toward(goal)
    :chase(id) => mover.spot.step_toward(@children[try @find(id)].spot)
  }
}

// If a child's order has come to an end, returns what to tell them.
fn Playground.ending(self, mover: Child) -> Text? {
  match mover.order {
    :head(direction) if mover.spot.step(direction) is none => "You stop at the fence."
    :go_to(goal) if goal == mover.spot => "You reach the {goal.nearest_place().name}."
    :chase(id) if @find(id) is none => "The child you were chasing has gone home."
    else => none
  }
}

fn Playground.move(edit self, at: Int) {
  @children[at].is_moving = @next_step(@children[at]) is not none
  for _ in 0..@children[at].pace(@now) {
    if @next_step(@children[at]) is some(spot) { @children[at].spot = spot }
  }

  if @ending(@children[at]) is some(line) {
    @children[at].order = :stay
    @tell(@children[at].id, line)
  }
}
