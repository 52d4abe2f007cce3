import ./commands

// Adds a player at a spot.
fn Playground.put(edit self, name: Str, spot: Spot) -> Id {
  id = @join(name) else panic("the name is taken")
  @children[@position_of(id)].spot = spot
  id
}

fn Playground.wait(edit self, ticks: Int) {
  for _ in 0..ticks { @tick() }
}

// Returns the lines that a player hasn't read yet.
fn Playground.read(edit self, id: Id) -> Text {
  lines = @notices.filter(notice => notice.to == id).map(notice => notice.line)
  @notices.retain(notice => notice.to != id)
  lines.join("\n")
}

// Types a line, and returns what the player then has to read.
fn Playground.say(edit self, id: Id, line: Str) -> Text {
  commands.run(edit self, id, line)
  @read(id)
}

test "a child runs a step a tick until the fence stops them" {
  var game = Playground()
  ann = game.put("Ann", Spot { x: 5, y: 3 })
  expect game.say(ann, each("go northwest", "nw")) == "You head northwest."
  game.wait(2)
  expect game.child(ann).spot == Spot { x: 3, y: 1 } and game.child(ann).gait() == :running
  game.wait(5)
  expect game.child(ann).spot == Spot { x: 2, y: 0 } and game.child(ann).gait() == :still
  expect game.read(ann) == "You stop at the fence."
}

test "a child finds the way to a place" {
  var game = Playground()
  ann = game.put("Ann", Place.yard.middle())
  expect game.say(ann, "go to the sandpit") == "You set off for the sandpit, 26 steps away."
  game.wait(26)
  expect game.read(ann) == "You reach the sandpit." and game.child(ann).spot.surface() == :sand
  expect game.say(ann, "go home").contains("meadow, lawn, sandpit")
}

test "hopping is half as fast as running" {
  var game = Playground()
  ann = game.put("Ann", Spot { x: 0, y: 0 })
  for line in ["hop", "east"] { _ = game.say(ann, line) }
  game.wait(10)
  expect game.child(ann).spot.x == 5 and game.child(ann).gait() == :hopping
  _ = game.say(ann, "stop")
  game.wait(1)
  expect game.child(ann).spot.x == 5 and game.child(ann).gait() == :still
}

test "a chase ends when the other child goes home, even if their name is taken again" {
  var game = Playground()
  ann = game.put("Ann", Spot { x: 0, y: 0 })
  bob = game.put("Bob", Spot { x: 9, y: 9 })
  expect game.say(ann, "chase ann") == "Nobody else here is called that."
  expect game.say(ann, "chase bob") == "You run after Bob."
  game.wait(3)
  game.leave(bob)
  _ = game.put("Bob", Spot { x: 9, y: 9 })
  game.wait(3)
  expect game.child(ann).spot == Spot { x: 3, y: 3 }
  expect game.read(ann) == "The child you were chasing has gone home."
}
