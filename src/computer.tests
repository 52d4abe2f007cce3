import ./scenes { ann_alone }

// Ann is It. So are two players far away, or the game would give a computer-run child a turn.
fn ann_is_it(spot: Spot) -> Scene {
  var scene = ann_alone(spot)
  for name in ["Yara", "Zed"] { scene.put(name, Spot { x: 77, y: 0 }) }
  for name in ["Ann", "Yara", "Zed"] { scene.make_it(name) }
  scene
}

test "a computer-run child runs for the nearest middle, though another place's edge is nearer" {
  var scene = ann_is_it(Spot { x: 50, y: 30 })
  scene.put("Bob", Spot { x: 54, y: 29 }, computer)
  scene.teach(["Bob"], "anyone on the climbing frame is safe")
  expect scene.child("Bob").spot.nearest_place() == :orchard
  scene.wait(2)
  expect scene.child("Bob").order == :go_to(Place.slide.middle())
  expect scene.child("Bob").spot == Spot { x: 54, y: 27 }
}
