// Fetching, carrying, dropping and grabbing balls.
import ./scenes { ann_alone, face_off, pair_apart, stand_off }

// Ann is at the gate, 4 steps south of a ball for the yard.
fn ann_near_a_ball() -> Scene {
  var scene = ann_alone(Place.gate.middle())
  scene.put_loose_ball(Spot { x: 39, y: 33 })
  scene
}

// Ann has a ball. Bob is chasing her, and grabs for it in the next tick.
fn bob_after_the_ball() -> Scene {
  var scene = pair_apart(2)
  scene.give_ball("Ann")
  _ = scene.say("Bob", "chase ann")
  scene
}

test "a child fetches a ball and carries it to its goal, and another is thrown in" {
  var scene = ann_near_a_ball()
  expect scene.say("Ann", "fetch") == "You run for the nearest ball, 4 steps north."
  scene.wait(3)
  expect scene.read("Ann") == "You pick up a ball for the yard, 14 steps north."
  expect scene.child("Ann").situation().has_ball and scene.game.loose_balls.is_empty()
  scene.wait(20)
  expect scene.read("Ann") == "You get the ball to the yard! +5, for a score of 5."
  expect scene.child("Ann").ball is none and scene.game.loose_balls.size == 1
}

test "a player who carries a ball to its goal goes to the top of who" {
  var scene = ann_alone()
  scene.make_it("Ann")
  scene.put("Bob", Spot { x: 11, y: 28 })
  scene.give_ball("Bob", :castle)
  expect scene.say("Bob", "fetch") == "You carry your ball to the castle, 5 steps south."
  scene.wait(2)
  expect scene.read("Bob") == "You get the ball to the castle! +5, for a score of 5."
  expect scene.say("Bob", "who") == "    5  Bob (castle, player)\n    0  Ann (meadow, player, It)"
}

test "a child who can't move can't pick up a ball" {
  var scene = ann_near_a_ball()
  scene.child("Ann").spot = scene.game.loose_balls[0].spot
  scene.child("Ann").become_it(0)
  _ = scene.say("Ann", "fetch")
  scene.wait(5)
  expect scene.child("Ann").ball is none
  scene.wait(1)
  expect scene.child("Ann").ball is not none
}

test "It can't score with a ball" {
  var scene = ann_near_a_ball()
  scene.make_it("Ann")
  expect scene.say("Ann", "fetch").ends_with("It can't score with a ball.")
  scene.wait(30)
  expect scene.child("Ann").spot == Place.yard.middle()
  expect scene.child("Ann").score == 0 and scene.child("Ann").ball is not none
}

test "a ball that's dropped or left behind stays there" {
  var scene = ann_near_a_ball()
  scene.put("Bob", Spot { x: 39, y: 34 })
  expect scene.say("Ann", "drop") == "You haven't got a ball."
  scene.wait(1)
  scene.child("Bob").spot = Spot { x: 0, y: 0 }
  _ = scene.say("Ann", "fetch")
  scene.wait(5)
  expect scene.say("Bob", "fetch") == "Every ball is taken. Chase a child who has one."
  if each(true, false) { scene.leave("Ann") } else { _ = scene.say("Ann", "drop") }
  scene.wait(5)
  expect scene.game.loose_balls.map(each => each.spot) == [Spot { x: 39, y: 32 }]
}

test "a player who drops the ball that they were fetching stands still at once" {
  var scene = ann_near_a_ball()
  _ = scene.say("Ann", "fetch")
  scene.wait(4)
  expect scene.say("Ann", "drop").ends_with("You drop the ball.")
  expect scene.say("Ann", "look").contains("on the tarmac, standing still. Breath")
}

test "a ball in hand undoes the safety of the spec's rule, until it's dropped" {
  var scene = face_off()
  scene.teach(["Ann", "Bob"], "anyone on the grass is safe unless holding a ball")
  scene.give_ball("Ann")
  is_dropped = each(true, false)
  if is_dropped { _ = scene.say("Ann", "drop") }
  scene.wait(1)
  expect scene.child("Ann").is_it() != is_dropped
}

test "a ball changes hands unless a rule that both know says otherwise" {
  var scene = bob_after_the_ball()
  scene.teach([each("Ann", "Bob")], "anyone on the grass keeps the ball")
  scene.wait(1)
  reason = "No rule that you both know applies."
  expect scene.read("Bob").starts_with("You take Ann's ball!\n  {reason}")
  expect scene.read("Ann").starts_with("Bob takes your ball!\n  {reason}")
  scene.wait(30)
  expect scene.child("Bob").score == 5 and scene.child("Ann").ball is none
}

test "a rule that both know lets a child keep the ball" {
  var scene = bob_after_the_ball()
  scene.teach(["Ann", "Bob"], "anyone on the grass keeps the ball")
  scene.wait(1)
  reason = `What prevails is rule 1, "anyone on the grass keeps the ball", which you both know.`
  expect scene.read("Bob") == "You grab for Ann's ball, but Ann keeps it.\n  {reason}"
  expect scene.read("Ann") == "Bob grabs for your ball, but you keep it.\n  {reason}"
  expect scene.child("Ann").ball is not none and scene.child("Bob").ball is none
}

test "a player who takes a ball is told where it's for" {
  var scene = ann_alone()
  scene.put("Cat", scene.by_ann(east: 2))
  scene.give_ball("Cat", :castle)
  _ = scene.say("Ann", "chase cat")
  scene.wait(1)
  expect scene.read("Ann") == """
    You take Cat's ball!
      No rule that you both know applies.
    The ball is for the castle, 26 steps south.
    """
}

test "an onlooker sees a ball change hands, and isn't told why" {
  var scene = bob_after_the_ball()
  scene.teach(["Ann", "Bob"], "nobody keeps the ball")
  scene.put("Cat", scene.by_ann(west: 7))
  scene.wait(1)
  expect scene.read("Cat") == "Bob takes Ann's ball."
}

test "a child who loses a ball can't move for two seconds" {
  var scene = bob_after_the_ball()
  scene.wait(1)
  _ = scene.say("Ann", "north")
  scene.wait(3)
  expect scene.child("Ann").spot.y == 7
  scene.wait(1)
  expect scene.child("Ann").spot.y == 6
}

test "a player who stands safe on the grass isn't handed a ball, and stays safe" {
  var scene = stand_off(2)
  scene.put("Cat", scene.by_ann(west: 1))
  scene.give_ball("Cat")
  scene.teach(["Ann", "Bob", "Cat"], "anyone on the grass is safe unless holding a ball")
  _ = scene.say("Ann", "stop")
  _ = scene.say("Bob", "chase ann")
  scene.wait(1)
  expect scene.read("Ann") == """
    Bob is It, and is after you! (1 step east)
      You would be safe.
    Bob catches you, but you're safe.
      What prevails is rule 1, "anyone on the grass is safe unless holding a ball", which you both know.
    """
  expect scene.child("Cat").ball is not none
}

test "a player who isn't after a ball has no meeting over it, and no pause to wait out" {
  var scene = pair_apart(1)
  scene.give_ball("Bob")
  _ = scene.say("Ann", each("stop", "flee", "go east"))
  scene.wait(2)
  expect scene.read("Ann") == "" and scene.read("Bob") == ""
  expect scene.say("Ann", "ask bob").lines()[1] == "You would take the ball."
  expect scene.child("Ann").spot.steps_to(scene.child("Bob").spot) == 1
  _ = scene.say("Ann", "chase bob")
  scene.wait(1)
  expect scene.read("Ann").starts_with("You take Bob's ball!")
}

test "a player grabs a ball in passing, while fetching another or chasing somebody else" {
  var scene = pair_apart(1)
  scene.give_ball("Bob")
  scene.put_loose_ball(scene.by_ann(south: 23), :gate)
  scene.put("Cat", scene.by_ann(south: 23))
  _ = scene.say("Ann", each("fetch", "chase cat"))
  scene.wait(1)
  expect scene.read("Ann").starts_with("You take Bob's ball!")
}

test "a computer-run child grabs a ball whatever they're doing" {
  var scene = pair_apart(1, computer)
  scene.give_ball("Ann")
  scene.child("Bob").order = each(Order.stay, Order.flee, Order.head(:west))
  scene.game.hold_meetings()
  expect scene.child("Bob").ball is not none
}
