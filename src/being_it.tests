import ./scenes { ann_alone }

test "just those in earshot are told that a child takes a turn as It" {
  var scene = ann_alone()
  scene.put("Bob", Place.orchard.middle())
  scene.make_it("Bob")
  scene.put("Cat", scene.by_ann(east: 7), computer)
  scene.put("Dan", scene.by_ann(east: 7 + 8))
  scene.leave("Bob")
  expect scene.child("Cat").is_it()
  expect scene.read("Ann") == "Cat takes a turn as It." and scene.read("Dan") == ""
}
