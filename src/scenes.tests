// The scenes that tests start from. Each builds on one above it, and if anybody is It, it's Bob.
import ./child { Breath, Mind }
import ./ground { Place, Spot }
import ./playground { Scene }

pub fn ann_alone(spot: Spot = Place.meadow.middle()) -> Scene {
  var scene = Scene()
  scene.put("Ann", spot)
  scene
}

// Ann stands on the meadow's grass, and Bob stands east of her. The tarmac begins 3 steps that way.
pub fn pair_apart(steps: Int, bob_mind: Mind = :player) -> Scene {
  var scene = ann_alone(Spot { x: 22, y: 7 })
  scene.put("Bob", scene.by_ann(east: steps), bob_mind)
  scene
}

// Bob is It, and is running.
pub fn stand_off(steps: Int = 5, bob_mind: Mind = :player) -> Scene {
  var scene = pair_apart(steps, bob_mind)
  scene.make_it("Bob")
  scene.child("Bob").is_moving = true
  scene
}

// Bob is It, and is chasing Ann, who has read her warning. He's 2 steps from her, on the grass, and
// catches her in the next tick.
pub fn face_off() -> Scene {
  var scene = stand_off(3)
  _ = scene.say("Bob", "chase ann")
  scene.wait(1)
  _ = scene.read("Ann")
  scene
}

// Ann and Bob have each heard rules that the other hasn't. He'd tag her, unless she repeats rule 4.
pub fn uneven_stand_off(steps: Int = 5, bob_mind: Mind = :player) -> Scene {
  var scene = stand_off(steps, bob_mind)
  scene.teach(["Ann", "Bob"], "anyone on the grass is safe")
  scene.teach(["Ann", "Bob"], "anyone standing still is not safe")
  scene.teach(["Ann"], "anyone on the grass and standing still is safe")
  scene.teach(["Ann"], "nobody running can tag")
  scene.teach(["Bob"], "anyone hopping is safe")
  scene
}

// Ann and Bob have heard the same two rules, by which she's safe only while out of breath. Rule 1
// takes 40 breath to repeat, and rule 2 takes 30.
pub fn breathless_stand_off(ann_breath: Breath, steps: Int = 5, bob_mind: Mind = :player) -> Scene {
  var scene = stand_off(steps, bob_mind)
  scene.teach(["Ann", "Bob"], "anyone out of breath is safe")
  scene.teach(["Ann", "Bob"], "anyone keeps the ball")
  scene.set_breath("Ann", ann_breath)
  scene
}
