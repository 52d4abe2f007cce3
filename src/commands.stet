// What each line from a player does.
import ./child { Id }
import ./playground { Playground }

pub fn welcome(name: Str) -> Text { "Welcome, {name}." }

// Does what a line asks, and tells the player how that went.
pub fn run(edit game: Playground, id: Id, line: Str) {
  reply: Text = match line.words().list() {
    [] => return
    ["who"] => game.children.map(each => each.name).join(", ")
    else => "That isn't a command."
  }

  game.tell(id, reply)
}
