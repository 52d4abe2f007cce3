// How rules get from one child to another, and how they die out.
import ./scenes { ann_alone, pair_apart }

test "a shout reaches the edge of earshot, and no further" {
  var scene = ann_alone(Spot { x: 10, y: 10 })
  scene.put("Bob", Spot { x: 17, y: 3 })
  scene.put("Cat", Spot { x: 10, y: 18 })
  expect scene.say("Ann", "shout anyone hopping is safe")
    == `You shout rule 1, "anyone hopping is safe". It's news to Bob. Breath: 60.`
  expect scene.read("Bob") == `Ann shouts rule 1, "anyone hopping is safe".`
  expect scene.read("Cat") == "" and not scene.child("Cat").knows(1)
  expect scene.say("Cat", "repeat 1").starts_with("You haven't heard a rule with that number.")
}

test "a repeat carries a rule on as it was, however it's put" {
  var scene = pair_apart(7)
  scene.put("Cat", scene.by_ann(east: 14))
  _ = scene.say("Ann", "shout anyone hopping is safe")
  _ = scene.read("Bob")
  expect scene.say("Bob", each("repeat 1", "shout everybody is safe if hopping"))
    == `You repeat rule 1, "anyone hopping is safe". It's news to Cat. Breath: 60.`
  expect scene.read("Cat") == `Bob repeats rule 1, "anyone hopping is safe".`
  expect scene.read("Ann") == ""
}

test "repeat passes on the rule with that number, if the player has heard it, and no other" {
  var scene = pair_apart(2)
  scene.teach(["Ann"], "anyone is safe")
  scene.teach(["Bob"], "nobody is safe")
  scene.teach(["Ann"], "anyone can tag")
  scene.put("Cat", scene.child("Ann").spot)
  asked = each(0..=4)
  _ = scene.say("Ann", "repeat {asked}")
  for number in 1..=3 {
    expect scene.child("Cat").knows(number) == (number == asked and number != 2)
  }
}

test "other conditions for the same children make a rule no newer, no stronger and no cheaper" {
  (short, long) = ("anyone standing still is safe", "anyone is safe unless running or hopping")
  (first, again, breath) = each((short, long, 60), (long, short, 50))
  var scene = pair_apart(0)
  _ = scene.say("Ann", "shout {first}")
  _ = scene.read("Bob")
  scene.put("Cat", scene.child("Ann").spot)
  expect scene.say("Bob", "shout {again}")
    == "You repeat rule 1, \"{first}\". It's news to Cat. Breath: {breath}."
  expect scene.game.book.rules.size == 1
}

test "a rule that two children think of is one rule, until all who know it have gone" {
  var scene = pair_apart(50)
  _ = scene.say("Ann", "shout anyone hopping is safe")
  expect scene.say("Bob", "shout anybody is safe if hopping")
    .starts_with(`Somebody thought of that first. You repeat rule 1, "anyone hopping is safe".`)
  scene.leave("Ann")
  expect scene.game.book.rules.size == 1
  scene.leave("Bob")
  scene.put("Cat", Place.meadow.middle())
  expect scene.say("Cat", "shout anybody is safe if hopping")
    == `You shout rule 2, "anybody is safe if hopping". Nobody is in earshot. Breath: 60.`
}

test "when a rule dies out, the others keep their words and their ages" {
  var scene = Scene()
  names = ["Ann", "Bob", "Cat"]
  for index, text in ["anyone is safe", "nobody hopping can tag", "nobody is safe"] {
    scene.put(names[index], Spot { x: 20 * index, y: 0 })
    _ = scene.say(names[index], "shout {text}")
  }

  var expected = copy scene.game.book.rules
  gone = each(0..3)
  _ = expected.remove(gone)
  scene.leave(names[gone])
  expect scene.game.book.rules == expected and scene.game.book.next_number == 4
}

test "a newcomer has heard nothing" {
  var scene = ann_alone(Place.gate.middle())
  _ = scene.say("Ann", "shout anyone is safe")
  scene.join("Bob")
  for name in ["Bob", scene.add_newcomer()] { expect scene.child(name).heard.value.is_empty() }
}
