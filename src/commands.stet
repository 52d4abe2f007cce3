// What each line from a player does.
import ./child { Id }
import ./ground { Direction, Place }
import ./playground { Playground }

pub fn welcome(name: Str) -> Text { "Welcome, {name}." }

// Does what a line asks, and tells the player how that went. The line is in lower case.
pub fn run(edit game: Playground, id: Id, line: Str) {
  reply: Text = match line.words().list() {
    [] => return
    ["who"] => game.children.map(each => each.name).join(", ")
    ["go", .., way] => go(edit game, id, way)
    [word] if parse_direction(word) is not none => go(edit game, id, word)
    ["chase", name] => chase(edit game, id, name)
    ["stop"] => {
      game.give_order(id, :stay)
      game.set_hopping(id, false)
      "You stand still."
    }
    ["hop"] => {
      game.set_hopping(id, true)
      "You hop, at half speed, until you say `run` or `stop`."
    }
    ["run"] => {
      game.set_hopping(id, false)
      "You're on both feet."
    }
    else => "That isn't a command."
  }

  game.tell(id, reply)
}

fn parse_direction(word: Str) -> Direction? {
  Direction.all.first_where(each => word == each.name or word == each.short)
}

fn go(edit game: Playground, id: Id, word: Str) -> Text {
  if parse_direction(word) is some(direction) {
    game.give_order(id, :head(direction))
    return "You head {direction.name}."
  }

  place = Place.from_name(word)
    else return "Go north, southeast and so on, or to one of: {Place.all.map(each => each.name).join(", ")}."

  game.give_order(id, :go_to(place.middle()))
  "You set off for the {place.name}, {game.child(id).spot.steps_to(place.middle()).with_noun("step", "steps")} away."
}

fn chase(edit game: Playground, id: Id, word: Str) -> Text {
  at = game.children.find_where(each => each.name.equals_no_case_ascii(word) and each.id != id)
    else return "Nobody else here is called that."
  game.give_order(id, :chase(game.children[at].id))
  "You run after {game.children[at].name}."
}
