// The scenes that tests start from. Unless a scene is generated, the only child who may be It is
// Bob.
import ./child { Breath, Mind }
import ./grammar
import ./ground { Place, Spot }
import ./playground { Role, Scene }
import ./rule { Condition, Fact, Gait, Question, Terms }

pub fn ann_alone(spot: Spot = Place.meadow.middle()) -> Scene {
  var scene = Scene()
  scene.put("Ann", spot)
  scene
}

// Ann stands on the meadow's grass, and Bob stands east of her. The tarmac begins 3 steps that way.
pub fn pair_apart(steps: Int, bob_mind: Mind = :player) -> Scene {
  var scene = ann_alone(Spot { x: 22, y: 7 })
  scene.put("Bob", scene.by_ann(east: steps), bob_mind)
  scene
}

// Bob is It, and is running.
pub fn stand_off(steps: Int = 5, bob_mind: Mind = :player) -> Scene {
  var scene = pair_apart(steps, bob_mind)
  scene.make_it("Bob")
  scene.child("Bob").is_moving = true
  scene
}

// Bob is It, and is chasing Ann, who has read her warning. He's 2 steps from her, on the grass, and
// catches her in the next tick.
pub fn face_off() -> Scene {
  var scene = stand_off(3)
  _ = scene.say("Bob", "chase ann")
  scene.wait(1)
  _ = scene.read("Ann")
  scene
}

// Ann and Bob have each heard rules that the other hasn't. He'd tag her, unless she repeats rule 4.
pub fn uneven_stand_off(steps: Int = 5, bob_mind: Mind = :player) -> Scene {
  var scene = stand_off(steps, bob_mind)
  scene.teach(["Ann", "Bob"], "anyone on the grass is safe")
  scene.teach(["Ann", "Bob"], "anyone standing still is not safe")
  scene.teach(["Ann"], "anyone on the grass and standing still is safe")
  scene.teach(["Ann"], "nobody running can tag")
  scene.teach(["Bob"], "anyone hopping is safe")
  scene
}

// Ann and Bob have heard the same two rules, by which she's safe only while out of breath. Rule 1
// takes 40 breath to repeat, and rule 2 takes 30.
pub fn breathless_stand_off(ann_breath: Breath, steps: Int = 5, bob_mind: Mind = :player) -> Scene {
  var scene = stand_off(steps, bob_mind)
  scene.teach(["Ann", "Bob"], "anyone out of breath is safe")
  scene.teach(["Ann", "Bob"], "anyone keeps the ball")
  scene.set_breath("Ann", ann_breath)
  scene
}

pub data Stance { role: Role, is_on_grass: Bool, gait: Gait, breath: Breath }
pub type Audience = ann | bob | both

// A rule is drawn to fit one of the two children, or few would apply. Its condition on breath may
// go either way, since a repeat can change that.
pub data Lesson {
  audience: Audience,
  question: Question,
  answer: Bool,
  is_about_ann: Bool,
  asks_surface: Bool,
  asks_gait: Bool,
  when_out_of_breath: Bool?,
}

fn Lesson.wording(self, scene: Scene) -> Text {
  situation = scene.child(if @is_about_ann { "Ann" } else { "Bob" }).situation()
  shown = Fact.all.filter(fact => situation.shows(fact))
  var conditions = List<Condition>()
  if @asks_surface { conditions.push(Condition { fact: shown[0], is_true: true }) }
  if @asks_gait { conditions.push(Condition { fact: shown[1], is_true: true }) }
  if @when_out_of_breath is some(is_true) {
    conditions.push(Condition { fact: :out_of_breath, is_true })
  }

  grammar.utter(Terms(@question, @answer, conditions)).wording
}

// Ann and Bob are within a step of each other, at the edge of the meadow.
pub fn generated_scene(stances: [Stance; 2], lessons: [Lesson]) -> Scene {
  var scene = Scene()
  for (name, stance) in [("Ann", stances[0]), ("Bob", stances[1])] {
    scene.put(name, Spot { x: if stance.is_on_grass { 24 } else { 25 }, y: 7 })
    scene.cast(name, stance.role)
    scene.child(name).is_moving = stance.gait == :running
    scene.child(name).is_hopping = stance.gait == :hopping
    scene.set_breath(name, stance.breath)
  }

  for lesson in lessons {
    hearers: List<Str> = match lesson.audience {
      :ann => ["Ann"]
      :bob => ["Bob"]
      :both => ["Ann", "Bob"]
    }

    scene.teach(hearers, lesson.wording(scene))
  }

  scene
}
