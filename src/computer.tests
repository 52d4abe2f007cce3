// How computer-run children play, carry rules round, make them up, and come and go.
import ./scenes { ann_alone }

// Ann is It. So are two players far away, or the game would give a computer-run child a turn.
fn ann_is_it(spot: Spot) -> Scene {
  var scene = ann_alone(spot)
  for name in ["Yara", "Zed"] { scene.put(name, Spot { x: 77, y: 0 }) }
  for name in ["Ann", "Yara", "Zed"] { scene.make_it(name) }
  scene
}

// Gives a child one chance to make up a rule, as if they'd been tagged and no rule had applied.
fn Scene.protest_a_tag(edit self, name: Str) {
  lost = Ruling { question: :is_safe, winner: none, loser: none }
  @game.protest(@id(name), lost, @child(name).situation())
}

test "a computer-run child does what it takes to be safe, by the rules that they've heard" {
  (text, surface, gait) = each(
    ("anyone hopping is safe", Surface.tarmac, Gait.hopping),
    ("anyone standing still is safe", Surface.tarmac, Gait.still),
    ("anyone on the sand is safe", Surface.sand, Gait.running),
    ("anyone hopping keeps the ball", Surface.tarmac, Gait.running),
  )
  var scene = ann_is_it(Spot { x: 22, y: 19 })  // Fleeing from her leads away from the sand.
  scene.child("Ann").stuck_until = minute
  scene.put("Mo", Spot { x: 20, y: 17 }, computer)
  _ = scene.say("Ann", "shout {text}")
  scene.wait(2)
  expect (scene.child("Mo").spot.surface(), scene.child("Mo").gait()) == (surface, gait)
}

test "a computer-run child runs for the nearest middle, though another place's edge is nearer" {
  var scene = ann_is_it(Spot { x: 50, y: 30 })
  scene.put("Bob", Spot { x: 54, y: 29 }, computer)
  scene.teach(["Bob"], "anyone on the climbing frame is safe")
  expect scene.child("Bob").spot.nearest_place() == :orchard
  scene.wait(2)
  expect scene.child("Bob").order == :go_to(Place.slide.middle())
  expect scene.child("Bob").spot == Spot { x: 54, y: 27 }
}

test "computer-run children carry a rule to the far corners, in the same words" {
  var scene = Scene.from_seed(each(1..=5))
  scene.put("Ann", scene.game.children[0].spot)  // Any computer-run child will do to hear her.
  far = [Place.meadow, Place.sandpit, Place.castle, Place.orchard].filter(
    place => not is_in_earshot(place.middle(), scene.child("Ann").spot)
  )
  for place in far { scene.put(place.name, place.middle()) }
  _ = scene.say("Ann", "shout everybody on the sand is safe while hopping")
  scene.leave("Ann")
  scene.wait(5 * minute)
  for place in far {
    expect scene.read(place.name)
      .contains(`repeats rule 1, "everybody on the sand is safe while hopping".`)
  }
}

test "a computer-run child passes on the rule that they know, and no other" {
  var scene = ann_alone(Spot { x: 70, y: 0 })
  _ = scene.say("Ann", "shout anyone is safe")
  scene.put("Mo", Spot { x: 0, y: 0 }, computer)
  scene.put("Bob", Spot { x: 0, y: 7 })
  _ = scene.say("Bob", "shout anyone can tag")
  scene.put("Cat", Spot { x: 7, y: 0 })
  for _ in 0..20 { scene.game.repeat_at_random(scene.position("Mo")) }
  expect scene.read("Cat") == `Mo repeats rule 2, "anyone can tag".`
  expect not scene.child("Mo").knows(1) and scene.child("Mo").breath == 70
}

test "left alone, the children make up rules that a player could have shouted, and score" {
  var scene = Scene.from_seed(each(1..=3))
  scene.wait(10 * minute)
  expect scene.game.book.rules.size >= 3 and scene.game.children.any(each => each.score > 0)
  for made in scene.game.book.rules { expect grammar.parse(made.wording) == made.utterance() }
}

test "only a computer-run child who comes off worse makes up a rule, and it's one to suit them" {
  (ann_mind, bob_mind) = (each(Mind.player, computer), each(Mind.player, computer))
  var scene = Scene()
  scene.put("Ann", Spot { x: 1, y: 0 }, ann_mind)
  scene.put("Bob", Spot { x: 0, y: 0 }, bob_mind)

  // Bob tags Ann over and over, with no pause.
  for _ in 0..500 {
    if not scene.game.book.rules.is_empty() { break }
    scene.make_it("Bob")
    scene.child("Ann").it_since = none
    scene.game.meetings.clear()
    scene.game.meet(scene.position("Bob"), scene.position("Ann"))
  }

  ann = scene.child("Ann")
  has_protested = ann_mind != :player
  expect scene.child("Bob").breath == 100 and (ann.breath < 100) == has_protested
  expect scene.game.expects_yes(ann, :is_safe, ann.situation()) == has_protested
}

test "a player is shown a rule that a computer-run child makes up in earshot" {
  var scene = ann_alone(Spot { x: 7, y: 0 })
  scene.put("Mo", scene.by_ann(west: 7), computer)
  while scene.game.book.rules.is_empty() { scene.protest_a_tag("Mo") }
  expect scene.read("Ann") == "Mo shouts rule 1, \"{scene.game.book.rules[0].wording}\"."
}

test "a computer-run child keeps quiet if their idea is going round in words that cost too much" {
  var scene = ann_alone(Spot { x: 70, y: 0 })
  for unless in ["running or hopping", "on the grass or on the sand or on the climbing frame"] {
    scene.teach(["Ann"], "anyone is safe unless {unless}")
  }

  // Mo can afford one condition. All that's true of Mo is "standing still" and "on the tarmac".
  scene.put("Mo", Spot { x: 0, y: 0 }, computer)
  scene.set_breath("Mo", 40)
  for _ in 0..1000 { scene.protest_a_tag("Mo") }
  expect scene.child("Mo").breath == 40 and scene.game.book.rules.size == 2
}

test "a computer-run child stays for at least three minutes" {
  var scene = Scene.from_seed(each(1..=3))
  first = scene.game.children.map(each => each.id)
  scene.wait(3 * minute - 1)
  expect scene.game.children.map(each => each.id) == first
}

test "children who go home are replaced, even if players have taken every other name" {
  var scene = Scene.from_seed(1)
  for name in computer_names { _ = scene.game.join(name) }
  first = scene.game.children.filter(each => each.mind != :player).map(each => each.id)
  scene.wait(16 * minute)
  children = scene.game.children
  expect children.all(each => not first.has(each.id))
  expect children.count(each => each.mind != :player) == 24
  expect Set.of(children.map(each => each.name)).size == children.size
}
