// What takes a child's breath, how it comes back, and what it's like to be without it.
import ./child
import ./ground { Place, Spot }
import ./playground { Scene }
import ./rule { Fact, list_shoutable_terms }
import ./scenes { ann_alone }
import ./voice { breath_needed }

test "a child without the breath can't shout until they've got it back, and is slow" {
  var scene = ann_alone(Spot { x: 0, y: 0 })
  expect scene.say("Ann", "shout anyone on the grass is safe unless holding a ball")
    .ends_with("50.")
  scene.put("Bob", scene.by_ann(south: 7))
  expect scene.say("Ann", "repeat 1").ends_with("Breath: 0.")
  expect scene.say("Ann", "shout anyone is safe")
    .starts_with("That takes 30 breath, and you have 0.")
  _ = scene.say("Ann", "east")
  scene.wait(6)
  expect scene.child("Ann").spot.x == 3 and scene.child("Ann").breath == 6
  _ = scene.say("Ann", "stop")
  scene.wait(8)
  expect scene.say("Ann", "shout anyone is safe").starts_with("You shout rule 2")
}

test "a player arrives with no breath, and a computer-run child with all of it" {
  var scene = Scene()
  scene.join("Ann")
  expect scene.say("Ann", "look").contains(
    "You're at the gate: on the tarmac, standing still, out of breath. Breath 0, score 0."
  )
  expect scene.say("Ann", "shout anyone is safe")
    == "That takes 30 breath, and you have 0. Stand still to get it back sooner."
  expect scene.game.book.rules.is_empty()

  newcomer = scene.add_newcomer()
  expect scene.child(newcomer).breath == 100
}

test "a new player who stands still gets their breath at the usual rate" {
  var scene = Scene()
  scene.join("Ann")
  scene.wait(9)
  expect scene.say("Ann", "look").contains("standing still, out of breath. Breath 27,")
  scene.wait(1)
  expect scene.say("Ann", "look").contains("standing still. Breath 30,")
  scene.wait(3)
  expect scene.say("Ann", "shout anyone holding a ball is safe")
    .starts_with("That takes 40 breath, and you have 39.")
  scene.wait(1)
  expect scene.say("Ann", "shout anyone holding a ball is safe")
    == `You shout rule 1, "anyone holding a ball is safe". Nobody is in earshot. Breath: 2.`
}

test "a new player who runs off at once is slow" {
  var scene = Scene()
  scene.join("Ann")
  _ = scene.say("Ann", "go north")
  scene.wait(10)
  ann = scene.child("Ann")
  expect ann.spot.steps_to(Place.gate.middle()) == 5 and ann.breath == 10
}

test "a player who keeps leaving and coming back never has the breath to shout" {
  var scene = ann_alone(Place.gate.middle())
  effects = ["is safe", "is not safe", "can tag", "cannot tag"]
  rules = ["", "not "].flat_map(turn => Fact.all.flat_map(fact => {
    effects.map(effect => "anyone {turn}{fact.words} {effect}")
  }))

  for visit, text in rules[..50] {
    scene.join("Bob")
    scene.wait(visit % 3)
    expect scene.say("Bob", "shout {text}")
      .starts_with("That takes 40 breath, and you have {3 * (visit % 3)}.")
    scene.leave("Bob")
  }

  expect scene.read("Ann") == "" and scene.game.book.next_number == 1
}

test "a child is out of breath under 30, for the rules and for their speed" {
  (breath, is_out) = each((29, true), (30, false))
  var scene = ann_alone()
  scene.set_breath("Ann", breath)
  expect scene.say("Ann", "look").contains("out of breath") == is_out
  expect scene.child("Ann").pace(0) + scene.child("Ann").pace(1) == if is_out { 1 } else { 2 }
}

test "a full breath is enough for any rule without padding" {
  expect list_shoutable_terms(:is_safe).map(breath_needed).max() == child.full_breath
}
