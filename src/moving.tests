import ./scenes { ann_alone }

test "a player who has just reached a place is still running until the next tick" {
  var scene = ann_alone(Spot { x: 14, y: 7 })
  expect scene.say("Ann", "go meadow") == "You set off for the meadow, 1 step away."
  scene.wait(1)
  expect scene.read("Ann") == "You reach the meadow."
  expect scene.say("Ann", "l").contains("on the grass, running.")
  scene.wait(1)
  expect scene.say("Ann", "l").contains("on the grass, standing still.")
}
