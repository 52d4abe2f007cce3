// Fetching balls, and carrying them to their goals.
part of playground

const ball_count = 8
const points_for_ball = 5
const shortest_carry = 20  // in steps
pub const no_loose_ball = "Every ball is taken. Chase a child who has one."

pub data LooseBall { ball: Ball, spot: Spot }

spec fn Playground.balls_in_play(self) -> Int {
  @loose_balls.size + @children.count(each => each.ball is not none)
}

spec fn is_in_pursuit(one: Child) -> Bool { one.order is :fetch | :chase(_) }

// Each player with a ball had it earlier, or was fetching or chasing then.
spec fn Playground.forces_no_ball_since(self, earlier: Playground) -> Bool {
  every one in @children {
    one.mind != :player or one.ball is none or any before in earlier.children {
      before.id == one.id
        and before.mind == :player
        and (before.ball == one.ball or is_in_pursuit(before))
    }
  }
}

// Each player who is fetching or chasing was doing one or the other earlier.
spec fn Playground.starts_no_pursuit_since(self, earlier: Playground) -> Bool {
  every one in @children {
    one.mind != :player or not is_in_pursuit(one) or any before in earlier.children {
      before.id == one.id and before.mind == :player and is_in_pursuit(before)
    }
  }
}

fn Playground.throw_in_ball(edit self) {
  claim @balls_in_play() == (old self).balls_in_play() + 1

  spot = @random_spot()
  goals = Place.all.filter(place => place.middle().steps_to(spot) >= shortest_carry)
  goal = @rng.choice(goals) else panic("some place is far from any spot")
  @loose_balls.push(LooseBall { ball: Ball { goal }, spot })
}

// Where a child who is fetching has to get to next.
pub fn Playground.errand(self, fetcher: Child) -> Spot? {
  if fetcher.ball is some(ball) { return ball.goal.middle() }
  @loose_balls.min_by(each => each.spot.steps_to(fetcher.spot))?.spot
}

// Only a child who is fetching picks a ball up, since holding one can cost them a rule's
// protection.
fn Playground.pick_up_ball(edit self, at: Int) {
  Child { id, spot, order, ball, .. } = @children[at]
  if order != :fetch or ball is not none or @children[at].is_stuck(@now) { return }
  found = @loose_balls.find_where(each => each.spot.steps_to(spot) <= 1) else return
  picked = @loose_balls.remove(found).ball
  @children[at].ball = picked
  @tell(
    id,
    "You pick up a ball for the {picked.goal.name}, {spot.bearing_of(picked.goal.middle())}.",
  )
}

fn Playground.deliver_ball(edit self, at: Int) {
  edit carrier = @children[at]
  goal = carrier.ball?.goal else return
  if carrier.is_it() or not goal.covers(carrier.spot) { return }
  carrier.ball = none
  carrier.score += points_for_ball
  if carrier.order == :fetch { carrier.change_order_after_move(:stay) }
  (id, score) = (carrier.id, carrier.score)
  @tell(id, "You get the ball to the {goal.name}! +{points_for_ball}, for a score of {score}.")
  @throw_in_ball()
}

// Returns false if the child had none.
pub fn Playground.drop_ball(edit self, id: Id) -> Bool {
  edit carrier = @children[@position_of(id)]
  ball = carrier.ball.take() else return false
  @loose_balls.push(LooseBall { ball, spot: carrier.spot })
  if carrier.order == :fetch { @give_order(id, :stay) }
  true
}
