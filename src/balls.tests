import ./scenes { ann_alone }

test "a player who carries a ball to its goal goes to the top of who" {
  var scene = ann_alone()
  scene.make_it("Ann")
  scene.put("Bob", Spot { x: 11, y: 28 })
  scene.give_ball("Bob", :castle)
  expect scene.say("Bob", "fetch") == "You carry your ball to the castle, 5 steps south."
  scene.wait(2)
  expect scene.read("Bob") == "You get the ball to the castle! +5, for a score of 5."
  expect scene.say("Bob", "who") == "    5  Bob (castle, player)\n    0  Ann (meadow, player, It)"
}

test "a player who takes a ball is told where it's for" {
  var scene = ann_alone()
  scene.put("Cat", scene.by_ann(east: 2))
  scene.give_ball("Cat", :castle)
  _ = scene.say("Ann", "chase cat")
  scene.wait(1)
  expect scene.read("Ann") == """
    You take Cat's ball!
      No rule that you both know applies.
    The ball is for the castle, 26 steps south.
    """
}
