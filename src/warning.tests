import ./scenes { ann_alone }

test "a warning isn't given again when a meeting outdates its advice" {
  var scene = ann_alone()
  scene.give_ball("Ann")
  scene.teach(["Ann"], "anyone holding a ball is safe")
  scene.put("Bob", scene.by_ann(east: 6))
  scene.make_it("Bob")
  scene.put("Cat", scene.by_ann(west: 2))
  for name in ["Bob", "Cat"] { _ = scene.say(name, "chase ann") }
  scene.wait(1)
  expect scene.read("Ann") == """
    Bob is It, and is after you! (5 steps east)
      Bob would tag you.
      To turn it: repeat 1 (40 breath).
    Cat takes your ball!
      No rule that you both know applies.
    """
  expect scene.say("Ann", "insist") == "No repeat would turn it now."
  _ = scene.say("Cat", "stop")
  scene.wait(1)
  expect scene.read("Ann") == ""
}
