// One child on the playground.
import ./ground { Direction, Spot }
import ./rule { Gait }

// An id is never used again, so it can't come to mean a later child with the same name.
pub type Id = Int

// What a child keeps doing until it's done, or they're told otherwise. Nobody could type each step.
pub type Order = stay | head(Direction) | go_to(Spot) | chase(Id)

pub type Child {
  pub readonly id: Id,
  pub readonly name: Text,
  pub spot: Spot,
  pub order: Order = :stay,
  pub is_moving: Bool = false,
  pub is_hopping: Bool = false,
}

pub fn Child.new(id: Id, name: Str, spot: Spot) -> Child { Child { id, name, spot } }

pub fn Child.gait(self) -> Gait {
  if @is_hopping { :hopping } else if @is_moving { :running } else { :still }
}

// How many steps the child may take in a tick.
pub fn Child.pace(self, tick: Int) -> Int {
  if @is_hopping { tick % 2 } else { 1 }
}

// Writes a name in its one spelling, such as "Ann". Returns none unless it's 2 to 12 letters, which
// keeps a name from passing for a message.
pub fn parse_name(word: Str) -> Text? {
  if not (2 <= word.size <= 12 and word.bytes.all(byte => byte.is_letter())) { return none }
  word[..1].upper_ascii() + word[1..].lower_ascii()
}

expect parse_name("aNN") == "Ann"
expect ["", "a", "ann b", "ann\r", "zoë", "abcdefghijklm"].all(word => parse_name(word) is none)
