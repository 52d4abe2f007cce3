// Who meets whom, what comes of it, and who scores by it.
import ./scenes { face_off, pair_apart, stand_off }

// Adds a player who shouts a rule in earshot of Ann and Bob, and who stays out of their way.
fn Scene.put_author(edit self, name: Str, text: Str) {
  @put(name, @by_ann(south: 7))
  _ = @say(name, "shout {text}")
}

test "with no rules a tag is a tag, and there are no tag-backs" {
  var scene = face_off()
  scene.put("Cat", scene.by_ann(west: 7))
  scene.put("Dan", scene.by_ann(west: 8))
  scene.wait(1)
  expect scene.read("Bob")
    == "You tag Ann! You're not It any more, and you run for it.\n  No rule that you both know applies."
  expect scene.read("Ann").starts_with("Bob tags you. You're It!")
  expect scene.child("Bob").order == :flee
  _ = scene.say("Bob", "stop")
  expect scene.read("Cat") == "Bob tags Ann, who is now It." and scene.read("Dan") == ""
  scene.wait(11)
  expect scene.child("Ann").is_it() and not scene.child("Bob").is_it()
  scene.wait(1)
  expect scene.child("Bob").is_it() and not scene.child("Ann").is_it()
}

test "children meet within a step, in any direction, and no further" {
  (across, down) = (each(-2..=2), each(-2..=2))
  var scene = pair_apart(0)
  scene.child("Bob").spot = scene.by_ann(east: across, south: down)
  is_for_ball = each(true, false)
  if is_for_ball {
    scene.give_ball("Ann")

    // He has to be chasing her. He hops, and the next tick is the one between two hops.
    for line in ["hop", "chase ann"] { _ = scene.say("Bob", line) }
    scene.game.now = 1
  } else {
    scene.make_it("Bob")
  }

  scene.wait(1)
  has_met = if is_for_ball { scene.child("Ann").ball is none } else { scene.child("Ann").is_it() }
  expect has_met == (across.abs() <= 1 and down.abs() <= 1)
  expect (scene.read("Ann") != "") == has_met
}

test "a meeting needs something at stake, and a challenger who is free to move" {
  var scene = pair_apart(1)
  match each("two Its", "no balls", "two balls", "It has the ball", "It is counting") {
    "two Its" => for name in ["Ann", "Bob"] { scene.make_it(name) }
    "no balls" => {}
    "two balls" => for name in ["Ann", "Bob"] { scene.give_ball(name) }
    "It has the ball" => {
      scene.child("Bob").become_it(0)
      scene.give_ball("Bob")
    }
    else => scene.child("Bob").become_it(0)
  }

  for (name, other) in [("Ann", "Bob"), ("Bob", "Ann")] {
    if not scene.child(name).is_it() { scene.child(name).order = :chase(scene.id(other)) }
  }

  scene.wait(5)
  expect scene.read("Ann") == "" and scene.read("Bob") == ""
}

test "in a crowd, each It meets one child a tick, and the same one only every six seconds" {
  runners = ["Ann", "Cat", "Dan", "Eve"][..each(1..=4)]
  chasers = ["Bob", "Yara", "Zed"][..each(1..=3)]
  var scene = Scene()
  for name in runners + chasers { scene.put(name, Place.yard.middle()) }
  for name in chasers { scene.make_it(name) }
  _ = scene.say("Ann", "shout anyone is safe")
  for (ticks, meetings) in [(runners.size, 1), (12 - runners.size, 0), (runners.size, 1)] {
    scene.wait(ticks)
    for runner in runners {
      lines = scene.read(runner)
      for chaser in chasers { expect lines.count("{chaser} catches you") == meetings }
    }
  }
}

test "in a crowd, It tags the child that it was chasing" {
  var scene = stand_off(2)
  scene.put("Cat", scene.child("Ann").spot)
  chased = each("Ann", "Cat")
  _ = scene.say("Bob", "chase {chased.lower_ascii()}")
  scene.wait(1)
  expect scene.game.children.filter(one => one.is_it()).map(one => one.id) == [scene.id(chased)]
}

test "a rule about tagging looks at It, and one about being safe looks at the runner" {
  (text, headline) = each(
    ("anyone running cannot tag", "You catch Ann, but you cannot tag."),
    ("anyone standing still cannot tag", "You tag Ann!"),
    ("anyone standing still is safe", "You catch Ann, who is safe."),
    ("anyone running is safe", "You tag Ann!"),
  )
  var scene = face_off()
  scene.teach(["Ann", "Bob"], text)
  scene.wait(1)
  expect scene.read("Bob").starts_with(headline)
}

test "a meeting teaches nothing, to the two who meet or to onlookers" {
  var scene = stand_off(1)
  scene.teach(["Ann", "Bob"], each("anyone is safe", "nobody is safe"))
  scene.teach(["Bob"], "nobody can tag")
  scene.put("Cat", scene.by_ann(south: 1))
  scene.put("Mo", scene.by_ann(west: 1), computer)
  before = scene.game.children.map(one => one.heard.value.keys())
  scene.game.meet(scene.position("Bob"), scene.position("Ann"))
  expect scene.game.children.map(one => one.heard.value.keys()) == before
}

test "a rule scores for its author once at each place where it makes a difference to others" {
  var scene = face_off()
  scene.put_author("Cat", "anyone is safe")
  scene.put_author("Dan", "anyone can tag")
  scene.wait(30)
  expect scene.read("Cat").ends_with(
    "Word has reached the meadow: your rule 1 prevails between Bob and Ann. +3, for a score of 3."
  )
  for name in ["Ann", "Bob"] { scene.child(name).spot = Place.yard.middle() }
  scene.wait(30)
  expect scene.child("Cat").score == 6 and scene.child("Dan").score == 0
}

test "a rule scores nothing in its author's own meeting, and outlives its author" {
  var scene = face_off()
  scene.put_author("Cat", "anyone running cannot tag")
  scene.leave("Cat")
  _ = scene.say("Ann", "shout anyone is safe")
  scene.wait(30)
  expect scene.read("Ann").contains("cannot tag")
  expect scene.game.children.all(each => each.score == 0)
}

test "a rule scores nothing when its author is the challenger" {
  var scene = face_off()
  _ = scene.say("Bob", "shout anyone is safe")
  scene.wait(1)
  expect scene.read("Ann").contains("you're safe") and scene.child("Bob").score == 0
}

test "a rule that keeps the usual outcome scores if it had to beat another" {
  var scene = face_off()
  scene.put_author("Cat", "anyone is safe")
  scene.put_author("Dan", "nobody is safe")
  scene.wait(1)
  expect ["Ann", "Bob", "Cat", "Dan"].map(name => scene.child(name).score) == [0, 0, 0, 3]
}

test "a step from the orchard is near the orchard, for look, who, trace and scores" {
  var scene = face_off()
  scene.put_author("Cat", "anyone is safe")
  scene.child("Ann").spot = Spot { x: 54, y: 30 }
  scene.child("Bob").spot = scene.by_ann(west: 2)
  expect scene.say("Ann", "look").contains("You're near the orchard:")
  expect scene.say("Ann", "who").contains("Ann (orchard, player)")
  expect scene.say("Bob", "trace 1").lines().has("  orchard: 2 of 2")
  scene.wait(1)
  expect scene.read("Cat").starts_with("Word has reached the orchard:")
}
