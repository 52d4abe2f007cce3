// How a turn as It begins and ends.
import ./scenes { ann_alone, face_off }

test "a new It counts to three before moving, and is then faster than the others" {
  var scene = face_off()
  scene.wait(1)
  _ = scene.say("Ann", "south")
  scene.wait(5)
  expect scene.child("Ann").spot.y == 7
  scene.wait(6)
  expect scene.child("Ann").spot.y == 15
}

test "another child becomes It when one goes home or won't run" {
  var scene = Scene.from_seed(1)
  scene.put("Ann", Place.gate.middle())

  // Ann takes the place of one of the three Its, and can't tag anybody.
  if edit scene.game.children.first_where(each => each.is_it()) is some(one) { one.it_since = none }
  scene.make_it("Ann")
  scene.child("Ann").stuck_until = 2 * minute
  if each(true, false) {
    scene.leave("Ann")
  } else {
    scene.wait(179)
    expect scene.child("Ann").is_it()
    scene.wait(1)
    expect scene.read("Ann").contains("You've been It long enough")
  }

  expect scene.game.children.count(each => each.is_it() and each.name != "Ann") == 3
}

test "a computer-run child whose turn as It is over isn't picked to take over from themselves" {
  var scene = Scene.from_seed(each(1..=10))
  first = scene.game.children.filter(one => one.is_it()).map(one => one.name)
  for name in first { scene.child(name).stuck_until = 2 * minute }
  scene.wait(180)
  expect first.all(name => not scene.child(name).is_it())
}

test "just those in earshot are told that a child takes a turn as It" {
  var scene = ann_alone()
  scene.put("Bob", Place.orchard.middle())
  scene.make_it("Bob")
  scene.put("Cat", scene.by_ann(east: 7), computer)
  scene.put("Dan", scene.by_ann(east: 7 + 8))
  scene.leave("Bob")
  expect scene.child("Cat").is_it()
  expect scene.read("Ann") == "Cat takes a turn as It." and scene.read("Dan") == ""
}
