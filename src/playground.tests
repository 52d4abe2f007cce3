// The means to set up a scene and play it, for the tests of every part of the game.
import ./commands

// A playground whose children go by their names.
pub type Scene { pub game: Playground }

// The mind of a computer-run child who doesn't go home during a test.
pub const computer: Mind = :computer(10 * minute)

pub type Role = empty_handed | carrier | chaser | chaser_with_ball

// There are no children and no balls.
pub fn Scene.new() -> Scene { Scene { game: Playground.empty(1) } }

// The game that the server starts with this seed.
pub fn Scene.from_seed(seed: Int) -> Scene { Scene { game: Playground(seed) } }

// Where the child comes in the order of joining, which is the order in which children act.
fn Scene.position(self, name: Str) -> Int {
  @game.children.find_where(each => each.name == name) else panic("{name} isn't in the scene")
}

pub fn Scene.child(self, name: Str) -> edit Child { @game.children[@position(name)] }

pub fn Scene.id(self, name: Str) -> Id { @child(name).id }

// The spot that's so many steps from Ann.
pub fn Scene.by_ann(self, east: Int = 0, west: Int = 0, south: Int = 0) -> Spot {
  Spot { x: @child("Ann").spot.x + east - west, y: @child("Ann").spot.y + south }
}

// Adds a child at a spot, with all their breath.
pub fn Scene.put(edit self, name: Str, spot: Spot, mind: Mind = :player) {
  if @game.has_name(name) { panic("the name is taken") }
  _ = @game.admit(name, mind, spot)
  @set_breath(name, child.full_breath)
}

// Lets a player in as the server does: at the gate, and with no breath.
pub fn Scene.join(edit self, name: Str) {
  if @game.join(name) is none { panic("the name is taken") }
}

// Lets a computer-run child in as a tick does, and returns their name.
pub fn Scene.add_newcomer(edit self) -> Text {
  @game.add_computer_child(Place.gate.middle())
  @game.children.last()?.name else panic("somebody has just come in")
}

pub fn Scene.leave(edit self, name: Str) { @game.leave(@id(name)) }

pub fn Scene.set_breath(edit self, name: Str, breath: child.Breath) {
  edit one = @child(name)
  while one.breath < breath { one.breathe() }
  one.spend_breath(one.breath - breath)
}

// The child is It, and has no count to wait out.
pub fn Scene.make_it(edit self, name: Str) { @child(name).it_since = @game.now }

pub fn Scene.give_ball(edit self, name: Str, goal: Place = :yard) {
  @child(name).ball = Ball { goal }
}

pub fn Scene.cast(edit self, name: Str, role: Role) {
  if role is :chaser | :chaser_with_ball { @make_it(name) }
  if role is :carrier | :chaser_with_ball { @give_ball(name) }
}

pub fn Scene.put_loose_ball(edit self, spot: Spot, goal: Place = :yard) {
  @game.loose_balls.push(LooseBall { ball: Ball { goal }, spot })
}

// Has just these children hear a rule, from somebody far away who then goes home.
pub fn Scene.teach(edit self, hearers: [Str], text: Str) {
  @put("Crier", Spot { x: 77, y: 39 })
  shouted = @game.shout(@id("Crier"), grammar.parse(text)).rule
  for name in hearers { @child(name).hear(shouted.number) }
  @leave("Crier")
}

// Puts the child ahead of the others, as if they'd joined first, so that they move first in a tick.
pub fn Scene.let_move_first(edit self, name: Str) {
  first = @game.children.remove(@position(name))
  @game.children.insert(0, first)
}

pub fn Scene.wait(edit self, ticks: Int) {
  for _ in 0..ticks { @game.tick() }
}

// Holds the meetings that are due, with no time passing and nobody moving.
pub fn Scene.hold_meetings(edit self) { @game.hold_meetings() }

// All that a command could change, for comparing two scenes.
pub fn Scene.state(self) -> (List<Child>, Frozen<Rulebook>, List<Notice>) {
  (@game.children, @game.book, @game.notices)
}

// Returns the lines that a player hasn't read yet.
pub fn Scene.read(edit self, name: Str) -> Text {
  id = @id(name)
  lines = @game.notices.filter(notice => notice.to == id).map(notice => notice.line)
  @game.notices.retain(notice => notice.to != id)
  lines.join("\n")
}

// Types a line, and returns what the player then has to read.
pub fn Scene.say(edit self, name: Str, line: Str) -> Text {
  commands.run(edit @game, @id(name), line)
  @read(name)
}

// Adds a player at a spot, with all their breath.
fn Playground.put(edit self, name: Str, spot: Spot) -> Id {
  id = @join(name) else panic("the name is taken")
  edit player = @children[@position_of(id)]
  player.spot = spot
  rest(edit player)
  id
}

fn rest(edit one: Child) {
  while one.breath < child.full_breath { one.breathe() }
}

fn Playground.wait(edit self, ticks: Int) {
  for _ in 0..ticks { @tick() }
}

// Returns the lines that a player hasn't read yet.
fn Playground.read(edit self, id: Id) -> Text {
  lines = @notices.filter(notice => notice.to == id).map(notice => notice.line)
  @notices.retain(notice => notice.to != id)
  lines.join("\n")
}

// Types a line, and returns what the player then has to read.
fn Playground.say(edit self, id: Id, line: Str) -> Text {
  commands.run(edit self, id, line)
  @read(id)
}

test "nonsense is explained, and costs nothing" {
  var game = Playground.empty(1)
  ann = game.put("Ann", Spot { x: 0, y: 0 })
  expect game.say(ann, "shout") == "A rule starts with \"anyone\" or \"nobody\". Try `words`."
  expect game.say(ann, "shout anyone hopping wins")
    .starts_with(`After "anyone hopping" should come`)
  expect game.say(ann, "shout anyone hopping hopping is safe")
    == `No padding! The rule means the same without "hopping".`
  expect game.child(ann).breath == 100 and game.book.rules.is_empty()
}

// Ann is It, and is after Bob, who is two steps away on the grass and has had his warning. Each
// rule is shouted where just those named can hear it.
fn face_off(shouts: [(Str, Str)]) -> (Playground, Id, Id) {
  var game = Playground.empty(1)
  ann = game.put("Ann", Spot { x: 11, y: 7 })
  bob = game.put("Bob", Spot { x: 13, y: 7 })
  game.children[0].it_since = 0
  for index, (audience, text) in shouts {
    x = match audience {
      "ann" => 4
      "bob" => 20
      else => 12
    }

    _ = game.say(game.put("Crier{index}", Spot { x, y: 0 }), "shout {text}")
  }

  _ = game.say(ann, "chase bob")
  game.warn(game.child(bob), game.child(ann), true)
  _ = game.read(bob)
  (game, ann, bob)
}

// Has just these children hear a rule, from somebody who then goes home.
fn Playground.teach(edit self, hearers: [Id], text: Str) {
  crier = @put("Crier", Spot { x: 77, y: 39 })
  shouted = @shout(crier, grammar.parse(text)).rule
  for id in hearers { @children[@position_of(id)].hear(shouted.number) }
  @leave(crier)
}

// Ann stands still on the grass. Bob is It, running on the tarmac, five steps east.
fn stand_off(bob_mind: Mind = :player) -> (Playground, Id, Id) {
  var game = Playground.empty(1)
  ann = game.put("Ann", Spot { x: 22, y: 7 })
  bob = game.admit("Bob", bob_mind, Spot { x: 27, y: 7 })
  rest(edit game.children[1])
  game.children[1].it_since = 0
  game.children[1].is_moving = true
  (game, ann, bob)
}

// Ann and Bob have each heard rules that the other hasn't, and he'd tag her.
fn uneven_stand_off(bob_mind: Mind = :player) -> (Playground, Id, Id) {
  var (game, ann, bob) = stand_off(bob_mind)
  game.teach([ann, bob], "anyone on the grass is safe")
  game.teach([ann, bob], "anyone standing still is not safe")
  game.teach([ann], "anyone on the grass and standing still is safe")
  game.teach([ann], "nobody running can tag")
  game.teach([bob], "anyone hopping is safe")
  (game, ann, bob)
}

test "a bare ask picks the nearest child with something at stake, and then goes by name" {
  var game = Playground.empty(1)
  ann = game.put("Ann", Spot { x: 30, y: 14 })
  for (name, x) in [("Eve", 31), ("Abe", 33), ("Dan", 32), ("Cat", 28)] {
    _ = game.put(name, Spot { x, y: 14 })
  }

  for edit one in game.children[..2] { one.ball = Ball { goal: :yard } }
  expect game.say(ann, "ask") == """
    Rules you've both heard: 0. Only you: 0. Only Cat: 0.
    Cat would take the ball.
      No rule that you both know applies.
    No repeat would turn it now.
    """
  expect game.say(ann, "ask eve")
    == "Rules you've both heard: 0. Only you: 0. Only Eve: 0.\nNothing is at stake."
  expect game.say(ann, "look")
    .lines()
    .has("  Eve, 1 step east: on the tarmac, standing still, holding a ball")
}

test "ask and insist reach another child at the edge of earshot, and nobody else" {
  var (game, ann, _) = stand_off()
  game.children[1].spot.x = 29
  expect game.say(ann, each("ask bob", "ask")).lines()[1] == "Bob would tag you."
  expect game.say(ann, each("insist bob", "insist")) == "No repeat would turn it now."
  game.children[1].spot.x = 30
  verb = each("ask", "insist")
  expect game.say(ann, "{verb} bob") == "Bob is too far off."
  expect game.say(ann, verb) == "Nothing is at stake with anyone in earshot."
  expect game.say(ann, "{verb} {each("ann", "zorro")}") == "Nobody else here is called that."
}

test "insist makes the advised repeat, and then has no more to do" {
  var (game, ann, bob) = uneven_stand_off()
  expect game.say(ann, each("insist", "insist bob"))
    == `You repeat rule 4, "nobody running can tag". It's news to Bob. Breath: 60.`
  expect game.read(bob) == `Ann repeats rule 4, "nobody running can tag".`
  expect game.say(ann, "look").lines().last()
    == "  Bob, 5 steps east: It, on the tarmac, running. Bob could not tag you."
  expect game.say(ann, "insist") == "That would go your way already."
  expect game.child(ann).breath == 60
}

test "with no repeat to make, insist costs nothing and teaches nothing" {
  var (game, ann, bob) = stand_off()
  game.teach([ann, bob], "anyone out of breath is not safe unless hopping")
  game.teach([ann], "anyone on the grass is safe")
  breath = each(69, 39)
  game.children[0].spend_breath(100 - breath)
  expect game.say(ann, "insist") == "No repeat would turn it now."
  game.children[1].it_since = none
  expect game.say(ann, "insist bob") == "Nothing is at stake."
  expect game.child(ann).breath == breath and not game.child(bob).knows(2)
}

fn cast(edit one: Child, role: Role) {
  if role is :chaser | :chaser_with_ball { one.it_since = 0 }
  if role is :carrier | :chaser_with_ball { one.ball = Ball { goal: :yard } }
}

// Only Ann has heard "anyone is safe". Bob is It, 5 steps off, and Cat has a ball, 3 steps off.
fn tag_or_ball() -> (Playground, Id, Id) {
  var game = Playground.empty(1)
  ann = game.put("Ann", Place.meadow.middle())
  bob = game.put("Bob", Spot { x: 18, y: 7 })
  _ = game.put("Cat", Spot { x: 10, y: 7 })
  game.children[1].it_since = 0
  game.children[2].ball = Ball { goal: :yard }
  game.teach([ann], "anyone is safe")
  (game, ann, bob)
}

test "a bare ask or insist is about the It who is chasing me, though another child is nearer" {
  var (game, ann, bob) = tag_or_ball()
  _ = game.say(bob, "chase ann")
  expect game.say(ann, "ask").lines()[1] == "Bob would tag you."
  expect game.say(ann, "insist")
    == `You repeat rule 1, "anyone is safe". It's news to Bob, Cat. Breath: 70.`
}

test "a bare ask or insist passes over an It who isn't chasing me, for a nearer child" {
  var (game, ann, bob) = tag_or_ball()
  _ = game.say(bob, each("stop", "chase cat"))
  expect game.say(ann, "ask").lines()[1] == "You would take the ball."
  expect game.say(ann, "insist") == "That would go your way already."
}

type Distance = Int where 0 <= it <= 9
type Neighbor { role: Role, is_chasing_ann: Bool, steps: Distance }

test "a bare ask or insist goes by danger, then distance and then name, whoever is around" (
  role: Role,
  neighbors: [Neighbor; 4],
) {
  var game = Playground.empty(1)
  ann = game.put("Ann", Place.meadow.middle())
  game.teach([ann], "anyone is safe")
  cast(edit game.children[0], role)
  for at, name in ["Dan", "Bob", "Eve", "Cat"] {
    id = game.put(name, Spot { x: 13 + neighbors[at].steps, y: 7 })
    cast(edit game.children[at + 1], neighbors[at].role)
    if neighbors[at].is_chasing_ann { _ = game.say(id, "chase ann") }
  }

  var at_stake = List<Child>()
  for one in game.children[1..].sorted_by(one => (one.spot.x, one.name[..])) {
    if game.say(ann, "ask {one.name.lower_ascii()}").contains("ould ") { at_stake.push(one) }
  }

  danger = at_stake.first_where(one => one.is_it() and one.order == :chase(ann))
  for verb in ["ask", "insist"] {
    var named = copy game
    expect game.say(ann, verb) == match danger else at_stake.first() {
      some(one) => named.say(ann, "{verb} {one.name.lower_ascii()}")
      none => "Nothing is at stake with anyone in earshot."
    }
  }
}
