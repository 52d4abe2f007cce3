// Carrying out orders, and the gait that goes with them.
import ./scenes { ann_alone, face_off, stand_off }

table Steer | line: Str {
  stop      | "stop"
  hop       | "hop"
  run       | "run"
  north     | "go north"
  east      | "go east"
  meadow    | "go meadow"
  chase     | "chase bob"
  flee      | "flee"
  fetch     | "fetch"
  drop      | "drop"
}

type Pause = Int where 0 <= it <= 8
type Leg { steer: Steer, is_stunned: Bool, ticks: Pause }

test "a child runs a step a tick until the fence stops them" {
  var scene = ann_alone(Spot { x: 5, y: 3 })
  expect scene.say("Ann", each("go northwest", "nw")) == "You head northwest."
  scene.wait(2)
  expect scene.child("Ann").spot == Spot { x: 3, y: 1 } and scene.child("Ann").gait() == :running
  scene.wait(5)
  expect scene.child("Ann").spot == Spot { x: 2, y: 0 } and scene.child("Ann").gait() == :still
  expect scene.read("Ann") == "You stop at the fence."
}

test "a diagonal can be said in two words" {
  var scene = ann_alone()
  expect scene.say("Ann", "go north west") == "You head northwest."
}

test "a player who names two directions goes both ways at once, or stays put" {
  (a, b) = (each(Direction.all), each(Direction.all))
  var scene = ann_alone(Spot { x: 10, y: 10 })
  reply = scene.say("Ann", each("go {a.name} {b.name}", "go to the {a.short} {b.short}"))
  scene.wait(1)
  moved = (scene.child("Ann").spot.x - 10, scene.child("Ann").spot.y - 10)
  both = ((a.dx + b.dx).sign(), (a.dy + b.dy).sign())
  expect moved == if reply.starts_with("You head") { both } else { (0, 0) }
}

test "a child finds the way to a place" {
  var scene = ann_alone(Place.yard.middle())
  expect scene.say("Ann", "go to the sandpit") == "You set off for the sandpit, 26 steps away."
  scene.wait(26)
  expect scene.read("Ann") == "You reach the sandpit."
  expect scene.child("Ann").spot.surface() == :sand
  expect scene.say("Ann", "go home").contains("meadow, lawn, sandpit")
}

test "hopping is half as fast as running" {
  var scene = ann_alone(Spot { x: 0, y: 0 })
  for line in ["hop", "east"] { _ = scene.say("Ann", line) }
  scene.wait(10)
  expect scene.child("Ann").spot.x == 5 and scene.child("Ann").gait() == :hopping
  _ = scene.say("Ann", "stop")
  scene.wait(1)
  expect scene.child("Ann").spot.x == 5 and scene.child("Ann").gait() == :still
}

test "a chase ends when the other child goes home, even if their name is taken again" {
  var scene = ann_alone(Spot { x: 0, y: 0 })
  scene.put("Bob", Spot { x: 9, y: 9 })
  expect scene.say("Ann", "chase ann") == "Nobody else here is called that."
  expect scene.say("Ann", "chase bob") == "You run after Bob."
  scene.wait(3)
  scene.leave("Bob")
  scene.put("Bob", Spot { x: 9, y: 9 })
  scene.wait(3)
  expect scene.child("Ann").spot == Spot { x: 3, y: 3 }
  expect scene.read("Ann") == "The child you were chasing has gone home."
}

test "a child who flees keeps away from It, and otherwise rests" {
  var scene = face_off()
  _ = scene.say("Bob", "stop")
  expect scene.say("Bob", "flee") == "You're It! Say `chase` to run after somebody."
  _ = scene.say("Ann", "flee")
  scene.wait(20)
  expect scene.child("Ann").spot.steps_to(scene.child("Bob").spot) == earshot + 1
  expect scene.child("Ann").gait() == :still
}

test "a player who has just reached a place is still running until the next tick" {
  var scene = ann_alone(Spot { x: 14, y: 7 })
  expect scene.say("Ann", "go meadow") == "You set off for the meadow, 1 step away."
  scene.wait(1)
  expect scene.read("Ann") == "You reach the meadow."
  expect scene.say("Ann", "l").contains("on the grass, running.")
  scene.wait(1)
  expect scene.say("Ann", "l").contains("on the grass, standing still.")
}

test "a forecast goes by the gait that I've just asked for" {
  var scene = stand_off()
  scene.teach(["Ann", "Bob"], "anyone running is safe")
  scene.child("Ann").is_moving = true
  _ = scene.say("Ann", "stop")
  expect scene.say("Ann", "ask bob").lines()[1] == "Bob would tag you."
  expect scene.say("Ann", "look").contains("on the grass, standing still. Breath")
  _ = scene.say("Ann", "go west")
  expect scene.say("Ann", "ask bob").lines()[1] == "You would be safe."
}

test "a command leaves a player in the gait that the next tick's meetings would find them in" (
  legs: [Leg; 16],
) {
  var scene = stand_off(6)
  scene.teach(["Ann", "Bob"], "anyone is safe")
  for west in [2, 4] { scene.put_loose_ball(scene.by_ann(west: west, south: 2)) }
  for Leg { steer, is_stunned, ticks } in legs {
    if is_stunned { scene.child("Ann").stuck_until = scene.game.now + 2 * second }
    scene.wait(ticks)
    order = scene.child("Ann").order
    _ = scene.say("Ann", steer.line)
    if steer == :drop and scene.child("Ann").order == order { continue }  // It didn't steer her.
    var next = copy scene
    next.wait(1)
    expect scene.child("Ann").gait() == next.child("Ann").gait()
  }
}
