// Forecasts and advice, by examples and against really meeting.
import ./commands
import ./grammar
import ./playground { Scene, TooLittleBreath }
import ./rule { Condition, Fact, Terms }
import ./scenes { Lesson, Stance, breathless_stand_off, generated_scene, pair_apart, stand_off }

// How the meeting went for Ann: whether it went her way, and the lines that she was given.
type Played { went_her_way: Bool, lines: List<Text> }

// Has Ann and Bob really meet, each after the other. Returns none if nothing comes of it.
fn play_out(take scene: Scene) -> Played? {
  for (name, other) in [("Ann", "Bob"), ("Bob", "Ann")] {
    scene.child(name).order = :chase(scene.id(other))
  }

  _ = scene.game.take_notices()
  scene.hold_meetings()
  lines = scene.read("Ann").lines().map(line => "{line}")
  if lines.is_empty() { return none }
  ann = scene.child("Ann")
  is_tag = scene.game.children.any(one => one.is_it())
  Played { went_her_way: if is_tag { not ann.is_it() } else { ann.ball is not none }, lines }
}

table foretold(headline: Str) -> Str {
  "You tag Bob! You're not It any more, and you run for it." => "You would tag Bob."
  "You catch Bob, but you cannot tag."         => "You could not tag Bob."
  "You catch Bob, who is safe."                => "Bob would be safe."
  "You take Bob's ball!"                       => "You would take the ball."
  "You grab for Bob's ball, but Bob keeps it." => "Bob would keep the ball."
  "Bob tags you. You're It! Count to three, then `chase` somebody." => "Bob would tag you."
  "Bob catches you, but cannot tag."           => "Bob could not tag you."
  "Bob catches you, but you're safe."          => "You would be safe."
  "Bob takes your ball!"                       => "Bob would take the ball."
  "Bob grabs for your ball, but you keep it."  => "You would keep the ball."
  else                                         => "That's no headline."
}

// Gives Ann 3 more breath, and changes nothing else.
fn after_a_breath(take scene: Scene) -> Scene {
  scene.set_breath("Ann", min(scene.child("Ann").breath + 3, 100))
  scene
}

// Really repeats each rule and then meets, both at once and with 3 more breath. Returns the number
// and cost of the best that worked. It shouts directly, so that what it finds doesn't depend on
// which repeats a command lets through.
fn best_repeat(scene: Scene) -> (Number, Int)? {
  ann = scene.child("Ann")
  var best: (Number, Int)? = none
  for known in scene.game.book.rules.filter(each => ann.knows(each.number)) {
    var trial = copy scene
    _ = trial.game.shout(ann.id, known.utterance()) catch TooLittleBreath(_) { continue }
    cost = ann.breath - trial.child("Ann").breath
    works = [trial, after_a_breath(trial)].all(each => play_out(each)?.went_her_way == true)
    if works and cost <= (best?.1 else cost) { best = (known.number, cost) }
  }

  best
}

test "advice allows for what the repeat costs, and for being left out of breath" {
  (breath, advice) = each(
    (70, "To turn it: repeat 2 (40 breath)."),
    (69, "No repeat would turn it now."),
    (39, "No repeat would turn it now."),
  )
  var scene = stand_off()
  scene.teach(["Ann", "Bob"], "anyone out of breath is not safe unless hopping")
  scene.teach(["Ann"], "anyone on the grass is safe")
  scene.set_breath("Ann", breath)
  expect scene.say("Ann", "ask bob").lines().last() == advice
}

test "a repeat may turn a meeting just by using up breath, down to the last of it" {
  (breath, advice) = each(
    (70, "No repeat would turn it now."),
    (60, "To turn it: repeat 1 (40 breath)."),
    (59, "To turn it: repeat 1 (40 breath)."),
    (56, "To turn it: repeat 2 (30 breath)."),
    (30, "To turn it: repeat 2 (30 breath)."),
  )
  var scene = breathless_stand_off(breath)
  expect scene.say("Ann", "ask bob").lines().last() == advice
}

test "advice to get out of breath still works when the next tick has given some back" {
  (breath, advice) = each(
    (56, "To turn it: repeat 2 (30 breath)."),
    (57, "To turn it: repeat 1 (40 breath)."),
    (59, "To turn it: repeat 1 (40 breath)."),
    (66, "To turn it: repeat 1 (40 breath)."),
  )
  var scene = breathless_stand_off(breath, steps: 2)
  _ = scene.say("Bob", "chase ann")
  expect scene.say("Ann", "ask").lines().last() == advice
  _ = scene.say("Ann", "insist")
  scene.wait(1)
  expect scene.read("Ann").lines().has("Bob catches you, but you're safe.")
}

test "advice names the cheapest rule that would do, and then the newest" {
  var scene = stand_off()
  for text in [
    "anyone on the grass is safe",
    "nobody running can tag",
    "anyone standing still on the grass is safe",
    "anyone hopping is safe",
  ] {
    scene.teach(["Ann"], text)
  }

  scene.teach(["Bob"], "anyone is safe")
  expect scene.say("Ann", "ask bob").ends_with("To turn it: repeat 2 (40 breath).")
}

test "a tag that two rules stop can't be turned by one repeat" {
  var scene = pair_apart(3)
  scene.make_it("Bob")
  for text in ["nobody can tag", "anyone is safe"] { scene.teach(["Ann", "Bob"], text) }
  for text in ["anyone standing still can tag", "anyone on the grass is not safe"] {
    scene.teach(["Bob"], text)
  }

  before = scene.say("Bob", "ask ann").lines()
  expect before[1] == "You could not tag Ann." and before.last() == "No repeat would turn it now."
  _ = scene.say("Bob", "repeat 3")
  after = scene.say("Bob", "ask ann").lines()
  expect after[1] == "Ann would be safe." and after.last() == "To turn it: repeat 4 (40 breath)."
}

test "ask and insist agree with really meeting, and with really trying every repeat" (
  stances: [Stance; 2],
  lessons: [Lesson; 12],
) {
  var scene = generated_scene(stances, lessons)
  ann = scene.id("Ann")
  answer = scene.say("Ann", "ask bob").lines()[1..].join("\n")
  played = play_out(scene) else {
    expect answer == "Nothing is at stake."
    return
  }

  var expected: List<Text> = [foretold(played.lines[0])]
  expected += played.lines.filter(line => line.starts_with("  "))
  var advised = copy scene
  if not played.went_her_way {
    if best_repeat(scene) is some((number, cost)) {
      expected.push("To turn it: repeat {number} ({cost} breath).")
      commands.run(edit advised.game, ann, "repeat {number}")
    } else {
      expected.push("No repeat would turn it now.")
      advised.game.tell(ann, "No repeat would turn it now.")
    }
  } else {
    advised.game.tell(ann, "That would go your way already.")
  }

  expect answer == expected.join("\n")
  commands.run(edit scene.game, ann, "insist")
  expect scene.state() == advised.state()
}

test "a rule that only the other child has heard changes nothing but ask's count of them" (
  stances: [Stance; 2],
  lessons: [Lesson; 12],
) {
  var scene = generated_scene(stances, lessons.filter(lesson => lesson.audience != :bob))
  var secretive = copy scene
  situation = scene.child(if stances[0].breath % 2 == 0 { "Ann" } else { "Bob" }).situation()
  conditions = Fact.all.filter(fact => situation.shows(fact))
  for question in Question.all {
    for answer in [true, false] {
      terms = Terms(question, answer, conditions.map(fact => Condition { fact, is_true: true }))
      if terms.flaw() is none and scene.game.book.equivalent_of(terms) is none {
        secretive.teach(["Bob"], grammar.utter(terms).wording)
      }
    }
  }

  secret = scene.game.book.next_number
  for line in ["ask bob", "look", "trace {secret}", "insist bob"] {
    (plain, seen) = (scene.say("Ann", line), secretive.say("Ann", line))
    expect seen.lines().map(each => each.cut_text("Only Bob: ").0)
      == plain.lines().map(each => each.cut_text("Only Bob: ").0)
  }
}
