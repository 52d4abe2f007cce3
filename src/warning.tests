// When a player is warned of It, and in what words.
import ./scenes { ann_alone, breathless_stand_off, pair_apart, stand_off, uneven_stand_off }

const tag_and_advice = "would tag you.\n  To turn it: repeat 1 (30 breath)."

// Waits until Bob has come into Ann's earshot, and returns how many steps off he is.
fn Scene.await_bob(edit self) -> Int {
  loop {
    expect @read("Ann") == ""
    @wait(1)
    steps = @child("Ann").spot.steps_to(@child("Bob").spot)
    if steps <= 7 { return steps }
  }
}

type Seat = Int where 0 <= it < 5
type Column = Int where 0 <= it < 30
type Ticks = Int where 1 <= it <= 20
type Entrant { is_player: Bool, is_it: Bool, x: Column }
type Move = chase(Seat) | stop | head(Direction) | toggle_it
type Turn { seat: Seat, move: Move, ticks: Ticks }

// When each player was last warned: of each It in earshot, and of any that was further off.
type WarningLog { near: Map<(Id, Id), Int> = Map(), far: Map<Id, Int> = Map() }

// The warnings that a tick owes a player, if nobody is tagged in it and they'd be safe.
fn WarningLog.due(edit self, before: Playground, game: Playground, me: Child) -> List<Text> {
  var lines = List<Text>()
  for other in game.children {
    if me.is_it() or not other.is_it() or other.order != :chase(me.id) { continue }
    line = "{other.name} is It, and is after you! ({me.spot.bearing_of(other.spot)})"
    if other.spot.steps_to(me.spot) <= 7 {
      if @near.get((me.id, other.id)) is some(last) and game.now - last < 30 { continue }
      @near[(me.id, other.id)] = game.now
      lines.push("{line}\n  You would be safe.")
    } else if other.mind != :player and before.child(other.id).order != other.order {
      if @far.get(me.id) is some(last) and game.now - last < 30 { continue }
      @far[me.id] = game.now
      lines.push(line)
    }
  }

  lines
}

test "a computer-run It warns a player, and catches one who only stands there" {
  var scene = pair_apart(10, computer)
  scene.wait(1)  // Bob is given a turn as It, and counts to three.
  expect scene.read("Ann") == "Bob is It, and is after you! (10 steps east)"
  scene.wait(8)
  expect scene.read("Ann").starts_with("Bob is It, and is after you! (6 steps east)\n")
  scene.wait(7)
  expect scene.read("Ann").starts_with("Bob tags you.")
}

test "a player is warned when It sets off, and once more, with advice, when It is in earshot" {
  (start, far, near) = each((0, 19, 7), (1, 19, 7), (2, 18, 6))
  var scene = stand_off(20, computer)
  scene.teach(["Ann"], "anyone is safe")
  scene.game.now = start  // It takes two steps in every third tick.
  scene.wait(1)
  expect scene.read("Ann") == "Bob is It, and is after you! ({far} steps east)"
  expect scene.await_bob() == near
  expect scene.read("Ann")
    == "Bob is It, and is after you! ({near} steps east)\n  Bob {tag_and_advice}"
  expect scene.say("Ann", "insist").starts_with("You repeat rule 1,")
  scene.wait(6)
  expect scene.read("Ann").starts_with("Bob catches you, but you're safe.")
}

test "a warning of one It doesn't hold back a warning of another, who may be a player" {
  var scene = stand_off(20, computer)
  scene.teach(["Ann"], "anyone is safe")
  scene.put("Cat", scene.by_ann(west: 6))
  scene.make_it("Cat")
  scene.wait(1)
  expect scene.read("Ann") == "Bob is It, and is after you! (19 steps east)"
  _ = scene.say("Cat", "chase ann")
  scene.wait(1)
  expect scene.read("Ann") == "Cat is It, and is after you! (5 steps west)\n  Cat {tag_and_advice}"
  for line in ["stop", "chase ann"] {
    _ = scene.say("Cat", line)
    scene.wait(1)
  }

  _ = scene.say("Cat", "stop")
  expect scene.await_bob() == 7
  expect scene.read("Ann") == "Bob is It, and is after you! (7 steps east)\n  Bob {tag_and_advice}"
}

test "the warning has the forecast and the advice, if It has got within earshot" {
  outlook = "\n  Bob would tag you.\n  To turn it: repeat 4 (40 breath)."
  (steps, rest_of_it) = each((5, outlook), (7, outlook), (8, ""))
  var scene = uneven_stand_off(steps + 1, computer)
  scene.wait(1)
  expect scene.read("Ann") == "Bob is It, and is after you! ({steps} steps east){rest_of_it}"
}

test "the warning's forecast goes by the gait that It takes up, and not the one that It had" {
  (text, forecast_line) = each(
    ("nobody standing still can tag", "Bob would tag you.\n  No repeat would turn it now."),
    ("nobody can tag unless hopping", "Bob would tag you.\n  No repeat would turn it now."),
    ("nobody can tag unless standing still", "Bob could not tag you."),
  )
  var scene = stand_off(5, computer)
  scene.teach(["Ann", "Bob"], text)
  scene.child("Bob").is_moving = false
  scene.wait(1)
  expect scene.read("Ann") == "Bob is It, and is after you! (4 steps east)\n  {forecast_line}"
}

test "the warning comes before a meeting in the same tick, and agrees with it" {
  var scene = stand_off(3, computer)
  scene.teach(["Ann", "Bob"], "anyone standing still is safe")
  scene.let_move_first("Bob")  // A warning given on his move would miss hers.
  _ = scene.say("Ann", "east")
  scene.wait(1)
  lines = scene.read("Ann").lines()
  expect lines[..2] == ["Bob is It, and is after you! (1 step east)", "  Bob would tag you."]
  expect lines[3].starts_with("Bob tags you.")
}

test "the warning doesn't advise a repeat that It has dropped too far behind to hear" {
  var scene = stand_off(7, computer)
  scene.teach(["Ann"], "anyone is safe")
  scene.child("Bob").become_it(0)  // He's counting, so he stays where he is.
  scene.let_move_first("Bob")      // He sets off while she's still in earshot.
  _ = scene.say("Ann", "west")
  scene.wait(1)
  expect scene.child("Ann").spot.steps_to(scene.child("Bob").spot) == 8
  expect scene.read("Ann") == "Bob is It, and is after you! (8 steps east)"
}

test "a warning's advice gets a repeat made, but only while It is in earshot" {
  (steps, ticks, is_made) = each((6, 1, true), (6, 2, false), (7, 1, false), (8, 1, false))
  var scene = breathless_stand_off(50, steps, computer)
  scene.child("Bob").become_it(0)  // He's counting, so he stays where he is.
  scene.let_move_first("Bob")      // From 7 steps, he sets off while she's still in earshot.
  _ = scene.say("Ann", "west")
  scene.wait(ticks)
  expect scene.child("Ann").spot.steps_to(scene.child("Bob").spot) == steps + ticks
  expect scene.read("Ann").ends_with("To turn it: repeat 2 (30 breath).") == (steps == 6)
  expect scene.say("Ann", "repeat 2")
    == if is_made {
      `You repeat rule 2, "anyone keeps the ball". Everyone in earshot knew it. Breath: 21.`
    } else {
      "Nobody is in earshot, so you save your breath."
    }
}

test "a warning isn't given again when a meeting outdates its advice" {
  var scene = ann_alone()
  scene.give_ball("Ann")
  scene.teach(["Ann"], "anyone holding a ball is safe")
  scene.put("Bob", scene.by_ann(east: 6))
  scene.make_it("Bob")
  scene.put("Cat", scene.by_ann(west: 2))
  for name in ["Bob", "Cat"] { _ = scene.say(name, "chase ann") }
  scene.wait(1)
  expect scene.read("Ann") == """
    Bob is It, and is after you! (5 steps east)
      Bob would tag you.
      To turn it: repeat 1 (40 breath).
    Cat takes your ball!
      No rule that you both know applies.
    """
  expect scene.say("Ann", "insist") == "No repeat would turn it now."
  _ = scene.say("Cat", "stop")
  scene.wait(1)
  expect scene.read("Ann") == ""
}

test "whoever chases whom, each player gets every warning that's due, and no other" (
  entrants: [Entrant; 5],
  turns: [Turn; 12],
) {
  var scene = Scene(), log = WarningLog {}
  names = ["Ann", "Bob", "Cat", "Dan", "Eve"]
  for seat, Entrant { is_player, is_it, x } in entrants {
    scene.put(names[seat], Spot { x, y: 7 }, if is_player { :player } else { computer })
    if is_player { scene.set_breath(names[seat], 0) }
    if is_it { scene.make_it(names[seat]) }
  }

  // With no tags, a tick ends as things stood once everybody had moved.
  scene.teach(names, "anyone is safe")
  for Turn { seat, move, ticks } in turns {
    name = names[seat]
    id = scene.id(name)
    match move {
      :chase(other) => if other != seat {
        scene.game.give_order(id, :chase(scene.id(names[other])))
      }
      :stop => scene.game.give_order(id, :stay)
      :head(direction) => scene.game.give_order(id, :head(direction))
      :toggle_it if scene.child(name).is_it() => scene.child(name).it_since = none
      :toggle_it => scene.make_it(name)
    }

    for _ in 0..ticks {
      // Nobody has the breath to make up a rule that would allow a tag.
      for edit one in scene.game.children { one.spend_breath(max(one.breath - 30, 0)) }
      before = copy scene.game
      scene.wait(1)
      warnings = scene.game.take_notices().filter(notice => notice.line.contains("is after you!"))
      for me in scene.game.children.filter(one => one.mind == :player) {
        expect warnings.filter(notice => notice.to == me.id).map(notice => notice.line)
          == log.due(before, scene.game, me)
      }
    }
  }
}
