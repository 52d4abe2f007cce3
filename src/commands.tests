// Which child a command picks, what insist does, and the replies that cost nothing.
import ./ground { Spot }
import ./playground { Role, Scene }
import ./scenes { ann_alone, stand_off, uneven_stand_off }

// Only Ann has heard "anyone is safe". Bob is It, 5 steps off, and Cat has a ball, 3 steps off.
fn stand_off_near_a_ball() -> Scene {
  var scene = stand_off()
  scene.put("Cat", scene.by_ann(west: 3))
  scene.give_ball("Cat")
  scene.teach(["Ann"], "anyone is safe")
  scene
}

type Distance = Int where 0 <= it <= 9
type Neighbor { role: Role, is_chasing_ann: Bool, steps: Distance }

test "a bare chase picks the nearest child who isn't It, with or without a ball" {
  var scene = ann_alone()
  scene.put("Bob", scene.by_ann(east: 2))
  scene.make_it("Bob")
  scene.put("Cat", scene.by_ann(west: 4))
  scene.put("Dan", scene.by_ann(east: 6))
  scene.give_ball("Dan")
  expect scene.say("Ann", "chase") == "You run after Cat."
  expect scene.child("Ann").order == :chase(scene.id("Cat"))
  for name in ["Cat", "Dan"] { scene.leave(name) }
  expect scene.say("Ann", "chase") == "There's nobody to chase."
}

test "a player who has heard nothing gets these replies for free" {
  var scene = ann_alone()
  for (line, reply) in [
    ("rules", "You haven't heard any rules yet. `words` says how to shout one."),
    (
      "shout anyone on the grass and on the sand is safe",
      "That could never apply to anyone, so you save your breath.",
    ),
    ("flee", "You'll run from It whenever It is in earshot."),
    ("hop", "You hop, at half speed, until you say `run` or `stop`."),
    ("run", "You're on both feet."),
    ("stop", "You stand still."),
  ] {
    expect scene.say("Ann", line) == reply
  }

  expect scene.child("Ann").breath == 100
}

test "nonsense is explained, and costs nothing" {
  var scene = ann_alone()
  expect scene.say("Ann", "shout") == "A rule starts with \"anyone\" or \"nobody\". Try `words`."
  expect scene.say("Ann", "shout anyone hopping wins")
    .starts_with(`After "anyone hopping" should come`)
  expect scene.say("Ann", "shout anyone hopping hopping is safe")
    == `No padding! The rule means the same without "hopping".`
  expect scene.child("Ann").breath == 100 and scene.game.book.rules.is_empty()
}

test "insist makes the advised repeat, and then has no more to do" {
  var scene = uneven_stand_off()
  expect scene.say("Ann", each("insist", "insist bob"))
    == `You repeat rule 4, "nobody running can tag". It's news to Bob. Breath: 60.`
  expect scene.read("Bob") == `Ann repeats rule 4, "nobody running can tag".`
  expect scene.say("Ann", "look").lines().last()
    == "  Bob, 5 steps east: It, on the tarmac, running. Bob could not tag you."
  expect scene.say("Ann", "insist") == "That would go your way already."
  expect scene.child("Ann").breath == 60
}

test "with no repeat to make, insist costs nothing and teaches nothing" {
  var scene = stand_off()
  scene.teach(["Ann", "Bob"], "anyone out of breath is not safe unless hopping")
  scene.teach(["Ann"], "anyone on the grass is safe")
  breath = each(69, 39)
  scene.set_breath("Ann", breath)
  expect scene.say("Ann", "insist") == "No repeat would turn it now."
  scene.child("Bob").it_since = none
  expect scene.say("Ann", "insist bob") == "Nothing is at stake."
  expect scene.child("Ann").breath == breath and not scene.child("Bob").knows(2)
}

test "ask and insist reach another child at the edge of earshot, and nobody else" {
  var scene = stand_off(7)
  expect scene.say("Ann", each("ask bob", "ask")).lines()[1] == "Bob would tag you."
  expect scene.say("Ann", each("insist bob", "insist")) == "No repeat would turn it now."
  scene.child("Bob").spot = scene.by_ann(east: 8)
  verb = each("ask", "insist")
  expect scene.say("Ann", "{verb} bob") == "Bob is too far off."
  expect scene.say("Ann", verb) == "Nothing is at stake with anyone in earshot."
  expect scene.say("Ann", "{verb} {each("ann", "zorro")}") == "Nobody else here is called that."
}

test "a bare ask picks the nearest child with something at stake, and then goes by name" {
  var scene = ann_alone(Spot { x: 30, y: 14 })
  for (name, east) in [("Eve", 1), ("Abe", 3), ("Dan", 2), ("Cat", -2)] {
    scene.put(name, scene.by_ann(east))
  }

  for name in ["Ann", "Eve"] { scene.give_ball(name) }
  expect scene.say("Ann", "ask") == """
    Rules you've both heard: 0. Only you: 0. Only Cat: 0.
    Cat would take the ball.
      No rule that you both know applies.
    No repeat would turn it now.
    """
  expect scene.say("Ann", "ask eve")
    == "Rules you've both heard: 0. Only you: 0. Only Eve: 0.\nNothing is at stake."
  expect scene.say("Ann", "look")
    .lines()
    .has("  Eve, 1 step east: on the tarmac, standing still, holding a ball")
}

test "a bare ask or insist is about the It who is chasing me, though another child is nearer" {
  var scene = stand_off_near_a_ball()
  _ = scene.say("Bob", "chase ann")
  expect scene.say("Ann", "ask").lines()[1] == "Bob would tag you."
  expect scene.say("Ann", "insist")
    == `You repeat rule 1, "anyone is safe". It's news to Bob, Cat. Breath: 70.`
}

test "a bare ask or insist passes over an It who isn't chasing me, for a nearer child" {
  var scene = stand_off_near_a_ball()
  _ = scene.say("Bob", each("stop", "chase cat"))
  expect scene.say("Ann", "ask").lines()[1] == "You would take the ball."
  expect scene.say("Ann", "insist") == "That would go your way already."
}

test "a bare ask or insist goes by danger, then distance and then name, whoever is around" (
  role: Role,
  neighbors: [Neighbor; 4],
) {
  var scene = ann_alone()
  scene.teach(["Ann"], "anyone is safe")
  scene.cast("Ann", role)
  for at, name in ["Dan", "Bob", "Eve", "Cat"] {
    scene.put(name, scene.by_ann(east: neighbors[at].steps))
    scene.cast(name, neighbors[at].role)
    if neighbors[at].is_chasing_ann { _ = scene.say(name, "chase ann") }
  }

  others = scene.game.children.filter(one => one.name != "Ann")
  var at_stake = List<Child>()
  for one in others.sorted_by(one => (one.spot.x, one.name[..])) {
    if scene.say("Ann", "ask {one.name.lower_ascii()}").contains("ould ") { at_stake.push(one) }
  }

  danger = at_stake.first_where(one => one.is_it() and one.order == :chase(scene.id("Ann")))
  for verb in ["ask", "insist"] {
    var named = copy scene
    expect scene.say("Ann", verb) == match danger else at_stake.first() {
      some(one) => named.say("Ann", "{verb} {one.name.lower_ascii()}")
      none => "Nothing is at stake with anyone in earshot."
    }
  }
}
