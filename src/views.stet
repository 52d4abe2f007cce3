// What a player can read and look at.
import ./child { Child }
import ./commentary
import ./forecast
import ./ground { Place, Spot }
import ./playground { Playground }
import ./referee
import ./rule { Fact, Question, Surface }
import ./rulebook { Rule }
import ./voice

const rules_per_page = 15

pub fn welcome(name: Str) -> Text {
  """
    Welcome, {name}. You're at the gate, and the game is already going.
    You ran all the way here, so stand still for a few seconds to get your breath.
    Carry balls to their goals, keep away from It, and shout rules that suit you.
    A rule only counts between children who have both heard it. To start, try:
      look
      shout anyone holding a ball is safe
      fetch
    `help` lists the commands.
    """
}

pub const help = """
  look, map      see who's near you and how meeting them would go, or the whole playground
  go WHERE       run north, se and so on, or to a place on the map
  fetch, drop    get the nearest ball and carry it to its goal, or let go of it
  chase [NAME]   run after a child, to tag them if you're It, or to take their ball
  flee           run from It whenever It is near
  hop, run       hop at half speed, or stop hopping
  stop           stand still, which gets your breath back fastest
  shout RULE     teach a rule to everyone within {voice.earshot} steps (`words` says how)
  repeat N       pass on a rule that you've heard
                 (if it's news to nobody in earshot, and isn't advised, you save your breath)
  rules [PAGE]   list the rules that you've heard, strongest first
  trace N        see how many children have heard a rule at each place, and where yours has scored
  ask [NAME]     count the rules that you share with a child in earshot, and see how meeting them now
                 would go and which repeat would turn it (with no name, the nearest It who is chasing
                 you, or else the nearest child with whom a tag or a ball is at stake)
  insist [NAME]  make that repeat at once, such as when It is after you and the warning advises one
  who, quit      see the scores, or go home
  """

pub fn words() -> Text {
  """
    A rule goes: anyone [CONDITION and ...] EFFECT [if CONDITION and ...] [unless CONDITION or ...]
    as in: shout anyone on the grass is safe unless holding a ball
    Conditions, which `not` turns around:
      {Fact.all.map(each => each.words).chunks(4).map(row => row.join(", ")).join(",\n  ")}
    Effects:
      {effects(:is_safe)}: about the child that It catches
      {effects(:can_tag)}: about whoever is It
      {effects(:keeps_ball)}: about a child with a ball
    If no shared rule applies, It tags whoever It meets, and a ball goes to whoever grabs it.
    If shared rules conflict, the one with more conditions wins, and then the newer one.
    Your rule scores the first time that it decides other children's meeting at each place.
    A shout takes 30 breath, and 10 more for each condition. Under 30, you're out of breath and slow.
    """
}

fn effects(question: Question) -> Text { "{question.yes_words}, {question.no_words}" }

table symbol(surface: Surface) -> u8 {
  :tarmac         => '.'
  :grass          => '"'
  :sand           => ':'
  :climbing_frame => '#'
}

const legend = `@ you  ! It  A-Z others  * ball  . tarmac  " grass  : sand  # climbing frame`

// Draws the playground, a row to a line.
fn draw(game: Playground, viewer: Child) -> List<List<u8>> {
  var rows = List.filled_by(
    ground.height,
    y => List.filled_by(ground.width, x => symbol(Spot { x, y }.surface())),
  )

  for place in Place.all {
    for at, letter in place.name.bytes {
      rows[place.y][place.x - place.name.size / 2 + at] = letter
    }
  }

  for each in game.loose_balls { rows[each.spot.y][each.spot.x] = '*' }
  for each in game.children { rows[each.spot.y][each.spot.x] = each.name[0] }
  for each in game.children {
    if each.is_it() { rows[each.spot.y][each.spot.x] = '!' }
  }

  rows[viewer.spot.y][viewer.spot.x] = '@'
  rows
}

pub fn map(game: Playground, viewer: Child) -> Text {
  "{draw(game, viewer).map(row => row.utf8_lossy()).join("\n")}\n{legend}"
}

// Says all that a rule could ask about a child.
fn describe(one: Child) -> Text {
  situation = one.situation()
  facts = Fact.all.filter(fact => situation.shows(fact)).map(fact => fact.words).join(", ")
  if one.is_it() { "It, {facts}" } else { facts }
}

pub fn look(game: Playground, viewer: Child) -> Text {
  here = viewer.spot
  rows = draw(game, viewer)
  var lines = rows[
    max(here.y - voice.earshot, 0)..min(here.y + voice.earshot + 1, ground.height)
  ].map(row => row[max(here.x - 20, 0)..min(here.x + 21, ground.width)].utf8_lossy())
  lines.push(legend)

  place = here.nearest_place()
  lines.push(
    "You're {if place.covers(here) { "at" } else { "near" }} the {place.name}: {describe(viewer)}. Breath {viewer.breath}, score {viewer.score}."
  )
  if viewer.ball is some(ball) {
    lines.push("Your ball is for the {ball.goal.name}, {here.bearing_of(ball.goal.middle())}.")
  }

  nearby = game.children_in_earshot(here)
    .filter(each => each.id != viewer.id)
    .sorted_by(each => each.spot.steps_to(here))
  lines.push(if nearby.is_empty() { "Nobody is in earshot." } else { "In earshot:" })
  for each in nearby {
    var line = "  {each.name}, {here.bearing_of(each.spot)}: {describe(each)}"
    if forecast.between(game.book.value, viewer, each) is some(ahead) {
      line.add(". {commentary.predict(ahead, each.name)}")
    }

    lines.push(line)
  }

  lines.join("\n")
}

// Compares what two children have heard, forecasts their meeting, and says how to turn it.
pub fn ask(game: Playground, viewer: Child, other: Child) -> Text {
  proved require voice.is_in_earshot(other.spot, viewer.spot)

  (mine, theirs) = (viewer.heard.value, other.heard.value)
  both = mine.count(number => theirs.has(number))
  tally = "Rules you've both heard: {both}. Only you: {mine.size - both}. Only {other.name}: {theirs.size - both}."

  book = game.book.value
  ahead = forecast.between(book, viewer, other) else return "{tally}\n{commentary.nothing_at_stake}"
  details = commentary.details(book, ahead.verdict, viewer, other, ahead.is_challenger)
  var text = "{tally}\n{commentary.predict(ahead, other.name)}{details}"
  if commentary.recommend(forecast.advise(book, viewer, other)) is some(line) {
    text.add("\n{line}")
  }

  text
}

pub fn rules(game: Playground, viewer: Child, page: Int) -> Text {
  known = game.book.rules.filter(each => viewer.knows(each.number))
  if known.is_empty() {
    return "You haven't heard any rules yet. `words` says how to shout one."
  }

  pages = known.size.ceil_div(rules_per_page)
  if not (1 <= page <= pages) {
    return "You've heard {pages.with_noun("page", "pages")} of rules."
  }

  shown = known.sorted_by(referee.strength)
    .reversed()[(page - 1) * rules_per_page..]
    .first_items(rules_per_page)
    .map(
      each => "  {each.number}. {each.wording}{if each.author == viewer.id { " (yours)" } else { "" }}"
    )
  "The rules you've heard, strongest first (page {page} of {pages}):\n{shown.join("\n")}"
}

// Shows how far a rule has got.
pub fn trace_rule(game: Playground, viewer: Child, traced: Rule) -> Text {
  var text = "Heard by {share_who_know(game.children, traced)} children: {traced.quoted()}."
  by_place = game.children.group_by(each => each.spot.nearest_place())
  for place in Place.all {
    there = by_place.get(place) else []
    text.add("\n  {place.name}: {share_who_know(there, traced)}")
    if viewer.conquests.value.has((traced.number, place)) { text.add(" (scored)") }
  }

  text
}

fn share_who_know(children: [Child], traced: Rule) -> Text {
  "{children.count(each => each.knows(traced.number))} of {children.size}"
}

pub fn scores(game: Playground) -> Text {
  game.children
    .sorted_by(each => -each.score)
    .map(each => {
      notes = "{if each.mind == :player { ", player" } else { "" }}{if each.is_it() { ", It" } else { "" }}"
      "{"{each.score}".pad_start(5)}  {each.name} ({each.spot.nearest_place().name}{notes})"
    })
    .join("\n")
}
