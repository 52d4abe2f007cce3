// What look, map, rules, ask and trace show.
import ./child { Ball }
import ./playground { Scene }
import ./scenes { ann_alone, pair_apart, stand_off, uneven_stand_off }
import ./ticks { second }

test "look shows the ground nearby, and all that rules can ask about those in earshot" {
  var scene = ann_alone()
  scene.give_ball("Ann")
  scene.put("Bob", scene.by_ann(west: 2))
  scene.make_it("Bob")
  _ = scene.say("Bob", "chase ann")
  scene.put("Cat", scene.by_ann(east: 8))
  view = scene.say("Ann", "look")
  expect view.lines()[7] == `..""""""""m!a@ow"""""C""".........`
  expect view.lines()[16..] == [
    "You're at the meadow: on the grass, standing still, holding a ball. Breath 100, score 0.",
    "Your ball is for the yard, 26 steps southeast.",
    "In earshot:",
    "  Bob, 2 steps west: It, on the grass, running. Bob would tag you.",
  ]
}

test "a player can look around from anywhere" (spot: Spot) {
  var scene = Scene.from_seed(1)
  scene.put("Ann", spot)
  expect scene.say("Ann", "map").lines()[spot.y][spot.x] == '@'
  expect scene.say("Ann", "look").count("@") == 2  // The other is in the legend.
}

test "between two places, look names the nearer, or else the one that go lists first" {
  (x, place) = each((27, "meadow"), (29, "meadow"), (30, "lawn"))
  var scene = ann_alone(Spot { x, y: 5 })
  expect scene.say("Ann", "look").contains("You're near the {place}:")
}

test "look gives each of two children their side of the forecast" {
  (is_tag, text, for_ann, for_bob) = each(
    (true, "nobody running can tag", "Bob could not tag you.", "You could not tag Ann."),
    (true, "anyone on the grass is safe", "You would be safe.", "Ann would be safe."),
    (true, "anyone running is safe", "Bob would tag you.", "You would tag Ann."),
    (false, "anyone keeps the ball", "You would keep the ball.", "Ann would keep the ball."),
    (false, "anyone is safe", "Bob would take the ball.", "You would take the ball."),
  )
  var scene = stand_off()
  scene.teach(["Ann", "Bob"], text)
  scene.give_ball("Ann")
  if not is_tag { scene.child("Bob").it_since = none }
  expect scene.say("Ann", "look").ends_with("on the tarmac, running. {for_ann}")
  expect scene.say("Bob", "look")
    .ends_with("on the grass, standing still, holding a ball. {for_bob}")
}

test "look has no forecast where nothing is at stake" {
  var scene = stand_off()
  are_it = each(true, false)
  ball: Ball? = each(none, Ball { goal: :yard })
  for name in ["Ann", "Bob"] {
    scene.child(name).it_since = if are_it { 0 } else { none }
    scene.child(name).ball = ball
  }

  expect scene.say("Ann", "look").ends_with(if ball is none { "running" } else { "holding a ball" })
}

test "ask counts who has heard what, and explains the forecast by the asker's own rules" {
  var scene = uneven_stand_off()
  reason = `What prevails is rule 2, "anyone standing still is not safe". It is newer, so it beats rule 1, "anyone on the grass is safe".`
  expect scene.say("Ann", each("ask bob", "ask BOB", "ask")) == """
    Rules you've both heard: 2. Only you: 2. Only Bob: 1.
    Bob would tag you.
      {reason}
      Bob hasn't heard rule 4, "nobody running can tag".
      Bob hasn't heard rule 3, "anyone on the grass and standing still is safe".
    To turn it: repeat 4 (40 breath).
    """
  expect scene.read("Bob") == ""
  expect scene.say("Bob", "ask") == """
    Rules you've both heard: 2. Only you: 1. Only Ann: 2.
    You would tag Ann.
      {reason}
    """
}

test "rules lists just what the player has heard, strongest first" {
  var scene = pair_apart(2)
  scene.teach(["Ann", "Bob"], "anyone hopping is safe")
  scene.teach(["Bob"], "anyone can tag")
  scene.teach(["Ann", "Bob"], "nobody is safe")
  _ = scene.say("Ann", "shout nobody running can tag")
  expect scene.say("Ann", "rules") == """
    The rules you've heard, strongest first (page 1 of 1):
      4. nobody running can tag (yours)
      1. anyone hopping is safe
      3. nobody is safe
    """
  page = each("0", "2", "-1", "9223372036854775807")
  expect scene.say("Bob", "rules {page}").ends_with("You've heard 1 page of rules.")
}

test "the pages of rules list each one once" {
  var scene = ann_alone()
  for fact in Fact.all {
    for effect in ["is safe", "is not safe", "can tag", "cannot tag"] {
      scene.teach(["Ann"], "anyone {fact.words} {effect}")
    }
  }

  var listed = List<Int>()
  for page in 1..=3 {
    listed += scene.say("Ann", "rules {page}")
      .lines()
      .filter_map(line => line.trim().cut('.').0.to_int())
  }

  expect listed == List.filled_by(36, i => 36 - i)
}

test "trace shows who has heard a rule at each place, and shows its author where it has scored" {
  var scene = ann_alone()
  _ = scene.say("Ann", "shout anyone is safe")
  for name in ["Bob", "Dan"] { scene.put(name, Place.lawn.middle()) }
  scene.teach(["Bob", "Dan"], "anyone is safe")
  scene.make_it("Bob")
  for place in [Place.lawn, Place.meadow] {
    for name in ["Bob", "Dan"] { scene.child(name).spot = place.middle() }
    scene.wait(6 * second)  // They can then meet again.
  }

  scene.child("Dan").spot = Place.gate.middle()
  scene.put("Cat", Place.meadow.middle())
  scene.put("Eve", Spot { x: 39, y: 30 })  // She's only near the gate.
  _ = scene.game.take_notices()
  expected = """
    Heard by 3 of 5 children: rule 1, "anyone is safe".
      meadow: 2 of 3 (scored)
      lawn: 0 of 0 (scored)
      sandpit: 0 of 0
      dunes: 0 of 0
      yard: 0 of 0
      slide: 0 of 0
      castle: 0 of 0
      gate: 1 of 2
      orchard: 0 of 0
    """
  expect scene.say("Ann", "trace 1") == expected
  expect scene.say("Bob", "trace 1") == expected.replace(" (scored)", "")
  for (name, line) in [
    ("Cat", "trace 1"),
    ("Ann", "trace 99"),
    ("Ann", "trace x"),
    ("Ann", "trace"),
  ] {
    expect scene.say(name, line) == "You haven't heard a rule with that number. Try `rules`."
  }

  _ = scene.say("Ann", "shout anyone can tag")
  expect not scene.say("Ann", "trace 2").contains("scored")
}
