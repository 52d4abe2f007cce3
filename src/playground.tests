import ./commands

// Adds a player at a spot.
fn Playground.put(edit self, name: Str, spot: Spot) -> Id {
  id = @join(name) else panic("the name is taken")
  @children[@position_of(id)].spot = spot
  id
}

fn Playground.wait(edit self, ticks: Int) {
  for _ in 0..ticks { @tick() }
}

// Returns the lines that a player hasn't read yet.
fn Playground.read(edit self, id: Id) -> Text {
  lines = @notices.filter(notice => notice.to == id).map(notice => notice.line)
  @notices.retain(notice => notice.to != id)
  lines.join("\n")
}

// Types a line, and returns what the player then has to read.
fn Playground.say(edit self, id: Id, line: Str) -> Text {
  commands.run(edit self, id, line)
  @read(id)
}

test "a child runs a step a tick until the fence stops them" {
  var game = Playground.empty(1)
  ann = game.put("Ann", Spot { x: 5, y: 3 })
  expect game.say(ann, each("go northwest", "nw")) == "You head northwest."
  game.wait(2)
  expect game.child(ann).spot == Spot { x: 3, y: 1 } and game.child(ann).gait() == :running
  game.wait(5)
  expect game.child(ann).spot == Spot { x: 2, y: 0 } and game.child(ann).gait() == :still
  expect game.read(ann) == "You stop at the fence."
}

test "a child finds the way to a place" {
  var game = Playground.empty(1)
  ann = game.put("Ann", Place.yard.middle())
  expect game.say(ann, "go to the sandpit") == "You set off for the sandpit, 26 steps away."
  game.wait(26)
  expect game.read(ann) == "You reach the sandpit." and game.child(ann).spot.surface() == :sand
  expect game.say(ann, "go home").contains("meadow, lawn, sandpit")
}

test "hopping is half as fast as running" {
  var game = Playground.empty(1)
  ann = game.put("Ann", Spot { x: 0, y: 0 })
  for line in ["hop", "east"] { _ = game.say(ann, line) }
  game.wait(10)
  expect game.child(ann).spot.x == 5 and game.child(ann).gait() == :hopping
  _ = game.say(ann, "stop")
  game.wait(1)
  expect game.child(ann).spot.x == 5 and game.child(ann).gait() == :still
}

test "a chase ends when the other child goes home, even if their name is taken again" {
  var game = Playground.empty(1)
  ann = game.put("Ann", Spot { x: 0, y: 0 })
  bob = game.put("Bob", Spot { x: 9, y: 9 })
  expect game.say(ann, "chase ann") == "Nobody else here is called that."
  expect game.say(ann, "chase bob") == "You run after Bob."
  game.wait(3)
  game.leave(bob)
  _ = game.put("Bob", Spot { x: 9, y: 9 })
  game.wait(3)
  expect game.child(ann).spot == Spot { x: 3, y: 3 }
  expect game.read(ann) == "The child you were chasing has gone home."
}

test "a shout reaches the edge of earshot, and no further" {
  var game = Playground.empty(1)
  ann = game.put("Ann", Spot { x: 10, y: 10 })
  bob = game.put("Bob", Spot { x: 17, y: 3 })
  cat = game.put("Cat", Spot { x: 10, y: 18 })
  expect game.say(ann, "shout anyone hopping is safe")
    == `You shout rule 1, "anyone hopping is safe". It's news to Bob. Breath: 60.`
  expect game.read(bob) == `Ann shouts rule 1, "anyone hopping is safe".`
  expect game.read(cat) == "" and not game.child(cat).knows(1)
  expect game.say(cat, "repeat 1").starts_with("You haven't heard a rule with that number.")
}

test "a repeat carries a rule on as it was, however it's put" {
  var game = Playground.empty(1)
  ann = game.put("Ann", Spot { x: 0, y: 0 })
  bob = game.put("Bob", Spot { x: 7, y: 0 })
  cat = game.put("Cat", Spot { x: 14, y: 0 })
  _ = game.say(ann, "shout anyone hopping is safe")
  _ = game.read(bob)
  expect game.say(bob, each("repeat 1", "shout everybody is safe if hopping"))
    == `You repeat rule 1, "anyone hopping is safe". It's news to Cat. Breath: 60.`
  expect game.read(cat) == `Bob repeats rule 1, "anyone hopping is safe".`
  expect game.read(ann) == ""
}

test "a rule that two children think of is one rule, until all who know it have gone" {
  var game = Playground.empty(1)
  ann = game.put("Ann", Spot { x: 0, y: 0 })
  bob = game.put("Bob", Spot { x: 50, y: 0 })
  _ = game.say(ann, "shout anyone hopping is safe")
  expect game.say(bob, "shout anybody is safe if hopping")
    .starts_with(`Somebody thought of that first. You repeat rule 1, "anyone hopping is safe".`)
  game.leave(ann)
  expect game.book.rules.size == 1
  game.leave(bob)
  expect game.say(game.put("Cat", Spot { x: 0, y: 0 }), "shout anybody is safe if hopping")
    == `You shout rule 2, "anybody is safe if hopping". Nobody is in earshot. Breath: 60.`
}

test "a child without the breath can't shout until they've got it back, and is slow" {
  var game = Playground.empty(1)
  ann = game.put("Ann", Spot { x: 0, y: 0 })
  expect game.say(ann, "shout anyone on the grass is safe unless holding a ball").ends_with("50.")
  expect game.say(ann, "repeat 1").ends_with("Breath: 0.")
  expect game.say(ann, "shout anyone is safe").starts_with("That takes 30 breath, and you have 0.")
  _ = game.say(ann, "east")
  game.wait(6)
  expect game.child(ann).spot.x == 3 and game.child(ann).breath == 6
  _ = game.say(ann, "stop")
  game.wait(8)
  expect game.say(ann, "shout anyone is safe").starts_with("You shout rule 2")
}

test "nonsense is explained, and costs nothing" {
  var game = Playground.empty(1)
  ann = game.put("Ann", Spot { x: 0, y: 0 })
  expect game.say(ann, "shout") == "A rule starts with \"anyone\" or \"nobody\". Try `words`."
  expect game.say(ann, "shout anyone hopping wins")
    .starts_with(`After "anyone hopping" should come`)
  expect game.say(ann, "shout anyone hopping hopping is safe").starts_with("No padding!")
  expect game.child(ann).breath == 100 and game.book.rules.is_empty()
}

test "computer-run children carry a rule to the far corners, in the same words" {
  var game = Playground(each(1..=5))
  ann = game.put("Ann", game.children[0].spot)
  far = [Place.meadow, Place.sandpit, Place.castle, Place.orchard]
    .filter(place => not is_in_earshot(place.middle(), game.child(ann).spot))
    .map(place => game.put(place.name, place.middle()))
  _ = game.say(ann, "shout everybody on the sand is safe while hopping")
  game.leave(ann)
  game.wait(5 * minute)
  for listener in far {
    expect game.read(listener)
      .contains(`repeats rule 1, "everybody on the sand is safe while hopping".`)
  }
}

test "children who go home are replaced, even if players have taken every other name" {
  var game = Playground(1)
  for name in computer_names.words() { _ = game.join(name) }
  first = game.children.filter(each => each.mind != :player).map(each => each.id)
  game.wait(16 * minute)
  expect first.all(id => game.find(id) is none)
  expect game.children.count(each => each.mind != :player) == 24
  expect Set.of(game.children.map(each => each.name)).size == game.children.size
}
