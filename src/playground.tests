// The means to set up a scene and play it, for the tests of every part of the game.
import ./commands

// A playground whose children go by their names.
pub type Scene { pub game: Playground }

// The mind of a computer-run child who doesn't go home during a test.
pub const computer: Mind = :computer(10 * minute)

pub type Role = empty_handed | carrier | chaser | chaser_with_ball

// There are no children and no balls.
pub fn Scene.new() -> Scene { Scene { game: Playground.empty(1) } }

// The game that the server starts with this seed.
pub fn Scene.from_seed(seed: Int) -> Scene { Scene { game: Playground(seed) } }

// Where the child comes in the order of joining, which is the order in which children act.
fn Scene.position(self, name: Str) -> Int {
  @game.children.find_where(each => each.name == name) else panic("{name} isn't in the scene")
}

pub fn Scene.child(self, name: Str) -> edit Child { @game.children[@position(name)] }

pub fn Scene.id(self, name: Str) -> Id { @child(name).id }

// The spot that's so many steps from Ann.
pub fn Scene.by_ann(self, east: Int = 0, west: Int = 0, south: Int = 0) -> Spot {
  Spot { x: @child("Ann").spot.x + east - west, y: @child("Ann").spot.y + south }
}

// Adds a child at a spot, with all their breath.
pub fn Scene.put(edit self, name: Str, spot: Spot, mind: Mind = :player) {
  if @game.has_name(name) { panic("the name is taken") }
  _ = @game.admit(name, mind, spot)
  @set_breath(name, child.full_breath)
}

// Lets a player in as the server does: at the gate, and with no breath.
pub fn Scene.join(edit self, name: Str) {
  if @game.join(name) is none { panic("the name is taken") }
}

// Lets a computer-run child in as a tick does, and returns their name.
pub fn Scene.add_newcomer(edit self) -> Text {
  @game.add_computer_child(Place.gate.middle())
  @game.children.last()?.name else panic("somebody has just come in")
}

pub fn Scene.leave(edit self, name: Str) { @game.leave(@id(name)) }

pub fn Scene.set_breath(edit self, name: Str, breath: child.Breath) {
  edit one = @child(name)
  while one.breath < breath { one.breathe() }
  one.spend_breath(one.breath - breath)
}

// The child is It, and has no count to wait out.
pub fn Scene.make_it(edit self, name: Str) { @child(name).it_since = @game.now }

pub fn Scene.give_ball(edit self, name: Str, goal: Place = :yard) {
  @child(name).ball = Ball { goal }
}

pub fn Scene.cast(edit self, name: Str, role: Role) {
  if role is :chaser | :chaser_with_ball { @make_it(name) }
  if role is :carrier | :chaser_with_ball { @give_ball(name) }
}

pub fn Scene.put_loose_ball(edit self, spot: Spot, goal: Place = :yard) {
  @game.loose_balls.push(LooseBall { ball: Ball { goal }, spot })
}

// Has just these children hear a rule, from somebody far away who then goes home.
pub fn Scene.teach(edit self, hearers: [Str], text: Str) {
  @put("Crier", Spot { x: 77, y: 39 })
  shouted = @game.shout(@id("Crier"), grammar.parse(text)).rule
  for name in hearers { @child(name).hear(shouted.number) }
  @leave("Crier")
}

// Puts the child ahead of the others, as if they'd joined first, so that they move first in a tick.
pub fn Scene.let_move_first(edit self, name: Str) {
  first = @game.children.remove(@position(name))
  @game.children.insert(0, first)
}

pub fn Scene.wait(edit self, ticks: Int) {
  for _ in 0..ticks { @game.tick() }
}

// Holds the meetings that are due, with no time passing and nobody moving.
pub fn Scene.hold_meetings(edit self) { @game.hold_meetings() }

// All that a command could change, for comparing two scenes.
pub fn Scene.state(self) -> (List<Child>, Frozen<Rulebook>, List<Notice>) {
  (@game.children, @game.book, @game.notices)
}

// Returns the lines that a player hasn't read yet.
pub fn Scene.read(edit self, name: Str) -> Text {
  id = @id(name)
  lines = @game.notices.filter(notice => notice.to == id).map(notice => notice.line)
  @game.notices.retain(notice => notice.to != id)
  lines.join("\n")
}

// Types a line, and returns what the player then has to read.
pub fn Scene.say(edit self, name: Str, line: Str) -> Text {
  commands.run(edit @game, @id(name), line)
  @read(name)
}
