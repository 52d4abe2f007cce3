import ./scenes { ann_alone }

test "a bare chase picks the nearest child who isn't It, with or without a ball" {
  var scene = ann_alone()
  scene.put("Bob", scene.by_ann(east: 2))
  scene.make_it("Bob")
  scene.put("Cat", scene.by_ann(west: 4))
  scene.put("Dan", scene.by_ann(east: 6))
  scene.give_ball("Dan")
  expect scene.say("Ann", "chase") == "You run after Cat."
  expect scene.child("Ann").order == :chase(scene.id("Cat"))
  for name in ["Cat", "Dan"] { scene.leave(name) }
  expect scene.say("Ann", "chase") == "There's nobody to chase."
}

test "a player who has heard nothing gets these replies for free" {
  var scene = ann_alone()
  for (line, reply) in [
    ("rules", "You haven't heard any rules yet. `words` says how to shout one."),
    (
      "shout anyone on the grass and on the sand is safe",
      "That could never apply to anyone, so you save your breath.",
    ),
    ("flee", "You'll run from It whenever It is in earshot."),
    ("hop", "You hop, at half speed, until you say `run` or `stop`."),
    ("run", "You're on both feet."),
    ("stop", "You stand still."),
  ] {
    expect scene.say("Ann", line) == reply
  }

  expect scene.child("Ann").breath == 100
}
