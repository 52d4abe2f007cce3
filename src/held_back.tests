// Which of a player's repeats are held back to save their breath, and which are made.
import ./playground { Scene, TooLittleBreath }
import ./scenes { Lesson, Stance, breathless_stand_off, generated_scene, pair_apart }

const grass_rule = "anyone on the grass is safe"

const all_have_heard =
  "Everyone in earshot has heard rule 1, \"{grass_rule}\", so you save your breath."

const nobody_is_near = "Nobody is in earshot, so you save your breath."

// Ann types a line that has to get this reply, and to do nothing else.
fn Scene.expect_only_reply(edit self, line: Str, reply: Str) {
  before = @state()
  expect @say("Ann", line) == reply
  expect @state() == before
}

test "a repeat that everyone in earshot has heard is held back, in whatever words" {
  var scene = pair_apart(3)
  scene.teach(["Ann", "Bob"], grass_rule)
  line = each("repeat 1", "shout everybody is safe if on the grass!")
  scene.expect_only_reply(line, all_have_heard)
  expect scene.child("Ann").breath == 100 and scene.read("Bob") == ""
}

test "a repeat is held back with nobody in earshot, and again once it's no longer news" {
  var scene = pair_apart(8)
  scene.teach(["Ann"], grass_rule)
  scene.expect_only_reply(each("repeat 1", "shout {grass_rule}"), nobody_is_near)
  scene.child("Bob").spot = scene.by_ann(east: 7)
  expect scene.say("Ann", "repeat 1")
    == `You repeat rule 1, "anyone on the grass is safe". It's news to Bob. Breath: 60.`
  scene.expect_only_reply("repeat 1", all_have_heard)
  expect scene.child("Ann").breath == 60
}

test "one child in earshot who hasn't heard a rule is enough, and only then does breath matter" {
  (breath, reply) = each(
    (100, `You repeat rule 1, "anyone on the grass is safe". It's news to Cat. Breath: 60.`),
    (10, "That takes 40 breath, and you have 10. Stand still to get it back sooner."),
  )
  var scene = pair_apart(3)
  scene.teach(["Ann", "Bob"], grass_rule)
  scene.set_breath("Ann", breath)
  scene.put("Cat", scene.by_ann(south: 8))
  scene.expect_only_reply("repeat 1", all_have_heard)
  scene.child("Cat").spot = scene.by_ann(south: 7)
  expect scene.say("Ann", "repeat 1") == reply
}

test "a shout of a rule that the player hasn't heard is made, even with nobody in earshot" {
  var scene = pair_apart(20)
  scene.teach(["Bob"], grass_rule)
  expect scene.say("Ann", "repeat 1") == "You haven't heard a rule with that number. Try `rules`."
  expect scene.say("Ann", "shout anyone on the grass is safe")
    == `Somebody thought of that first. You repeat rule 1, "anyone on the grass is safe". Nobody is in earshot. Breath: 60.`
  expect scene.say("Ann", "shout anyone hopping is safe")
    == `You shout rule 2, "anyone hopping is safe". Nobody is in earshot. Breath: 20.`
}

test "a shout that's news only to the shouter is made" {
  var scene = pair_apart(3)
  scene.teach(["Bob"], grass_rule)
  expect scene.say("Ann", "shout {grass_rule}")
    == `Somebody thought of that first. You repeat rule 1, "anyone on the grass is safe". Everyone in earshot knew it. Breath: 60.`
}

test "an advised repeat is made though it's news to nobody, and no other is" {
  var scene = breathless_stand_off(50)
  expect scene.say("Ann", "ask").ends_with("To turn it: repeat 2 (30 breath).")
  scene.expect_only_reply(
    "repeat 1",
    `Everyone in earshot has heard rule 1, "anyone out of breath is safe", so you save your breath.`,
  )
  expect scene.say("Ann", each("repeat 2", "shout everybody keeps the ball", "insist"))
    == `You repeat rule 2, "anyone keeps the ball". Everyone in earshot knew it. Breath: 20.`
  expect scene.say("Ann", "ask").lines()[1] == "You would be safe."
  expect scene.say("Ann", "repeat 2").ends_with("so you save your breath.")
}

test "advice about a child who isn't the nearest can be taken too" {
  var scene = breathless_stand_off(50)
  scene.put("Cat", scene.child("Ann").spot)
  scene.give_ball("Cat")
  for number in 1..=2 { scene.child("Cat").hear(number) }
  expect scene.say("Ann", "ask").ends_with("No repeat would turn it now.")
  expect scene.say("Ann", "ask bob").ends_with("To turn it: repeat 2 (30 breath).")
  expect scene.say("Ann", "repeat 2").ends_with("Everyone in earshot knew it. Breath: 20.")
}

test "a repeat that one tick's breath would undo isn't advised, and so is held back" {
  var scene = breathless_stand_off(67, steps: 2)
  _ = scene.say("Bob", "chase ann")
  expect scene.say("Ann", "ask").lines().last() == "No repeat would turn it now."
  scene.set_breath("Ann", 57)
  scene.expect_only_reply(
    "repeat 2",
    `Everyone in earshot has heard rule 2, "anyone keeps the ball", so you save your breath.`,
  )
}

test "a shout is held back just when really making it would teach nobody, unless it's advised" (
  stances: [Stance; 2],
  lessons: [Lesson; 12],
  is_bob_far: Bool,
) {
  var scene = generated_scene(stances, lessons)
  ann = scene.id("Ann")
  scene.child("Bob").spot.y += if is_bob_far { 8 } else { 7 }
  answer = scene.say("Ann", "ask bob")
  for going_round in scene.game.book.rules {
    var trial = copy scene
    trial.set_breath("Ann", 100)
    would_teach = not trial.game.shout(ann, going_round.utterance()).learners.is_empty()

    var expected = copy scene
    if would_teach or answer.contains("To turn it: repeat {going_round.number} ") {
      _ = expected.game.shout(ann, going_round.utterance()) catch TooLittleBreath(_) {}
    }

    var actual = copy scene
    _ = actual.say("Ann", "shout {going_round.wording}")
    expect actual.state() == expected.state()
  }
}
