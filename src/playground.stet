// The whole game, as one plain value. Nothing here waits or reaches a socket: what players should
// be told is left in `notices`.
part moving, shouting

import ./child { Child, Id, Order }
import ./grammar { Utterance }
import ./ground { Place, Spot }
import ./rule { Terms }
import ./rulebook { Number, Rule, Rulebook }

pub const tick_length = 500ms

pub data Notice { to: Id, line: Text }

pub type Playground {
  pub readonly children: List<Child> = [],
  pub readonly book: Frozen<Rulebook>,
  now: Int = 0,  // in ticks
  next_id: Id = 1,
  notices: List<Notice> = [],
}

pub fn Playground.new() -> Playground { Playground { book: Frozen.of(Rulebook()) } }

fn Playground.find(self, id: Id) -> Int? { @children.find_where(each => each.id == id) }

fn Playground.position_of(self, id: Id) -> Int {
  @find(id) else panic("that child isn't on the playground")
}

pub fn Playground.child(self, id: Id) -> read Child { @children[@position_of(id)] }

pub fn Playground.take_notices(edit self) -> List<Notice> { replace(edit @notices, []) }

pub fn Playground.tell(edit self, id: Id, line: Str) { @notices.push(Notice { to: id, line }) }

// Lets a player in. Returns none if the name is taken.
pub fn Playground.join(edit self, name: Str) -> Id? {
  if @children.any(each => each.name == name) { return none }
  id = @next_id
  @next_id += 1
  @children.push(Child(id, name, Place.gate.middle()))
  id
}

pub fn Playground.leave(edit self, id: Id) {
  _ = @children.remove(@position_of(id))
  @drop_forgotten_rules()
}

pub fn Playground.tick(edit self) {
  @now += 1
  for at in 0..@children.size {
    @move(at)
    @children[at].breathe()
  }
}
