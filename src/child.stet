// One child on the playground.
import ./ground { Direction, Place, Spot }
import ./rule { Gait, Situation }
import ./rulebook { Number }
import ./ticks { second }

pub const full_breath = 100
pub const out_of_breath_below = 30
pub const breath_at_rest = 3  // what a tick gives a child who stands still

// A new It counts to three, so that the others can get away.
const count_to_three = 3 * second

pub type Breath = Int where 0 <= it <= full_breath

// An id is never used again, so it can't come to mean a later child with the same name.
pub type Id = Int

// The game's own sentences use these words, so as names they'd make it say false things.
const confusing_names: List<Text> = [
  "you", "it", "nobody", "somebody", "anybody", "anyone", "everybody", "everyone",
]

pub type Name = Text where not confusing_names.has(it.lower_ascii())

// What a child keeps doing until it's done, or they're told otherwise. Nobody could type each step.
pub type Order = stay | head(Direction) | go_to(Spot) | chase(Id) | flee | fetch

// `home_time` is the tick at which a computer-run child is called home.
pub type Mind = player | computer(home_time: Int)

// A ball scores when it's carried to its goal.
pub data Ball { goal: Place }

pub type Child {
  pub readonly id: Id,
  pub readonly name: Name,
  pub readonly mind: Mind,
  // Every command copies the playground, so what can grow large is Frozen.
  pub readonly heard: Frozen<Set<Number>>,
  pub readonly breath: Breath,
  pub spot: Spot,
  pub order: Order = :stay,
  pub is_moving: Bool = false,
  pub is_hopping: Bool = false,
  pub ball: Ball? = none,
  pub score: Int = 0,
  // Each of the child's own rules, with each place where it has scored.
  pub conquests: Frozen<Set<(Number, Place)>>,
  pub it_since: Int? = none,  // the tick at which the child became It
  pub stuck_until: Int = 0,   // Until this tick, the child can't move or start a meeting.
}
  // A child learns only by hearing, and never forgets.
  claim every method except [hear] { identical(@heard, old @heard) }

pub fn Child.new(id: Id, name: Name, mind: Mind, spot: Spot) -> Child {
  claim every number: Number { not result.knows(number) }

  Child {
    id,
    name,
    mind,
    heard: Frozen.of(Set<Number>()),
    // A player could otherwise get their breath back by leaving and coming in again.
    breath: if mind == :player { 0 } else { full_breath },
    conquests: Frozen.of(Set<(Number, Place)>()),
    spot,
  }
}

pub fn Child.is_it(self) -> Bool { @it_since is not none }

// The child is It, and is chasing one who could be tagged.
pub fn Child.is_hunting(self, other: Child) -> Bool {
  @is_it() and @order == :chase(other.id) and not other.is_it()
}

pub fn Child.become_it(edit self, now: Int) {
  @it_since = now
  @stuck_until = now + count_to_three
}

// Changes the order of a child who has already moved in this tick. Unlike `Playground.give_order`,
// it leaves the gait alone, because the tick's breath and meetings go by how the child did move. So
// one who has just run to a place still counts as running, until their next move or order.
pub fn Child.change_order_after_move(edit self, order: Order) { @order = order }

pub fn Child.is_stuck(self, now: Int) -> Bool { now < @stuck_until }

pub fn Child.gait(self) -> Gait {
  if @is_hopping { :hopping } else if @is_moving { :running } else { :still }
}

pub fn Child.is_out_of_breath(self) -> Bool { @breath < out_of_breath_below }

pub fn Child.situation(self) -> Situation {
  claim result.surface == @spot.surface() and result.has_ball == (@ball is not none)
  claim (result.gait == :hopping) == @is_hopping
  claim (result.gait == :still) == (not @is_hopping and not @is_moving)
  claim result.is_out_of_breath == (@breath < 30)

  Situation {
    surface: @spot.surface(),
    gait: @gait(),
    has_ball: @ball is not none,
    is_out_of_breath: @is_out_of_breath(),
  }
}

// How many steps the child may take in a tick. It is a little faster, or a chase would never end.
pub fn Child.pace(self, now: Int) -> Int {
  if @is_hopping or @is_out_of_breath() {
    now % 2
  } else if @is_it() and now % 3 == 0 {
    2
  } else {
    1
  }
}

pub fn Child.knows(self, number: Number) -> Bool { @heard.value.has(number) }

pub fn Child.hear(edit self, number: Number) {
  claim every other: Number {
    @knows(other) == (other == number or (old self).knows(other))
  }

  claim identical(self, Child { ..old self, heard: @heard })

  if not @knows(number) { _ = @heard.edit_value(heard => heard.add(number)) }
}

pub fn Child.spend_breath(edit self, amount: Size) {
  require amount <= @breath

  @breath -= amount
}

pub fn Child.breathe(edit self) {
  claim @breath == min(old @breath + if @is_moving or @is_hopping { 1 } else { 3 }, 100)

  @breath = min(@breath + if @gait() == :still { breath_at_rest } else { 1 }, full_breath)
}

// Writes a name in its one spelling, such as "Ann". Returns none unless it's 2 to 12 letters, which
// keeps a name from passing for a message.
pub fn parse_name(word: Str) -> Text? {
  if not (2 <= word.size <= 12 and word.bytes.all(byte => byte.is_letter())) { return none }
  word[..1].upper_ascii() + word[1..].lower_ascii()
}

expect parse_name("aNN") == "Ann"
expect ["", "a", "ann b", "ann\r", "zoë", "abcdefghijklm"].all(word => parse_name(word) is none)

test "eight words aren't names, in any case, and a longer word that has one in it is" (
  capitals: u16,
) {
  for word in "you it nobody somebody anybody anyone everybody everyone".words() {
    var name = ""
    for at, letter in word.bytes {
      name.push_char(Char(if (capitals >> at) % 2 == 1 { letter.upper_ascii() } else { letter }))
    }

    expect Name.of(name) is none
    expect Name.of("{name}s") is not none and Name.of("K{name}") is not none
  }
}
