// The words in which commands are answered. Nothing here changes the game.
import ./child { Child, Id }
import ./grammar { Nonsense }
import ./ground { Direction, Place, Spot }
import ./playground { Playground, Shout, TooLittleBreath }
import ./rulebook { Rule }

pub const unknown_command = "That isn't a command. Try `help`."
pub const unknown_name = "Nobody else here is called that."
pub const unheard_rule = "You haven't heard a rule with that number. Try `rules`."

pub const standing_still = "You stand still."
pub const hopping = "You hop, at half speed, until you say `run` or `stop`."
pub const not_hopping = "You're on both feet."
pub const fleeing = "You'll run from It whenever It is in earshot."
pub const it_cannot_flee = "You're It! Say `chase` to run after somebody."
pub const nobody_to_chase = "There's nobody to chase."
pub const ball_dropped = "You drop the ball."
pub const no_ball_to_drop = "You haven't got a ball."

pub const nobody_to_ask_about = "Nothing is at stake with anyone in earshot."
pub const no_need_to_insist = "That would go your way already."

pub fn heading(direction: Direction) -> Text { "You head {direction.name}." }

pub fn setting_off(me: Child, place: Place) -> Text {
  steps = me.spot.steps_to(place.middle())
  "You set off for the {place.name}, {steps.with_noun("step", "steps")} away."
}

pub fn unknown_way() -> Text {
  "Go north, southeast and so on, or to one of: {Place.all.map(each => each.name).join(", ")}."
}

pub fn chasing(quarry: Child) -> Text { "You run after {quarry.name}." }

pub fn fetching(me: Child, goal: Spot) -> Text {
  task: Text = if me.ball is some(ball) {
    "carry your ball to the {ball.goal.name}"
  } else {
    "run for the nearest ball"
  }

  reminder = if me.is_it() { " It can't score with a ball." } else { "" }
  "You {task}, {me.spot.bearing_of(goal)}.{reminder}"
}

pub fn too_far_off(other: Child) -> Text { "{other.name} is too far off." }

pub fn not_a_rule(nonsense: Nonsense) -> Text {
  match nonsense {
    :unexpected("", expected) => "A rule starts with {expected}. Try `words`."
    :unexpected(understood, expected) =>
      "After \"{understood}\" should come {expected}. Try `words`."
    :flawed(:never_applies) => "That could never apply to anyone, so you save your breath."
    :flawed(:padded(fact)) => "No padding! The rule means the same without \"{fact.words}\"."
  }
}

pub fn too_little_breath(shortage: TooLittleBreath) -> Text {
  "That takes {shortage.needed} breath, and you have {shortage.left}. Stand still to get it back sooner."
}

pub fn held_back(game: Playground, me: Child, known: Rule) -> Text {
  if game.any_in_earshot(me.spot, each => each.id != me.id) {
    "Everyone in earshot has heard {known.quoted()}, so you save your breath."
  } else {
    "Nobody is in earshot, so you save your breath."
  }
}

pub fn shouted(game: Playground, shouter: Id, shout: Shout) -> Text {
  opening = if shout.is_new {
    "You shout"
  } else if shout.learners.has(shouter) {
    "Somebody thought of that first. You repeat"
  } else {
    "You repeat"
  }

  breath = game.child(shouter).breath
  "{opening} {shout.rule.quoted()}. {audience(game, shouter, shout)} Breath: {breath}."
}

fn audience(game: Playground, shouter: Id, shout: Shout) -> Text {
  names = shout.learners.filter(each => each != shouter).map(each => game.child(each).name)
  if not names.is_empty() {
    "It's news to {names.join(", ")}."
  } else if shout.listeners.is_empty() {
    "Nobody is in earshot."
  } else {
    "Everyone in earshot knew it."
  }
}
