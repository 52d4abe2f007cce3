// The whole game, as one plain value. Nothing here waits or reaches a socket: what players should
// be told is left in `notices`.
import ./child { Child, Id }

pub data Notice { to: Id, line: Text }

pub type Playground {
  pub readonly children: List<Child> = [],
  next_id: Id = 1,
  notices: List<Notice> = [],
}

pub fn Playground.new() -> Playground { Playground {} }

pub fn Playground.find_name(self, name: Str) -> Int? {
  @children.find_where(each => each.name == name)
}

fn Playground.position_of(self, id: Id) -> Int {
  @children.find_where(each => each.id == id) else panic("that child isn't on the playground")
}

pub fn Playground.take_notices(edit self) -> List<Notice> { replace(edit @notices, []) }

pub fn Playground.tell(edit self, id: Id, line: Str) { @notices.push(Notice { to: id, line }) }

// Lets a player in. Returns none if the name is taken.
pub fn Playground.join(edit self, name: Str) -> Id? {
  if @find_name(name) is not none { return none }
  id = @next_id
  @next_id += 1
  @children.push(Child(id, name))
  id
}

pub fn Playground.leave(edit self, id: Id) { _ = @children.remove(@position_of(id)) }
