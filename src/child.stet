// One child on the playground.

// An id is never used again, so it can't come to mean a later child with the same name.
pub type Id = Int

pub type Child { pub readonly id: Id, pub readonly name: Text }

pub fn Child.new(id: Id, name: Str) -> Child { Child { id, name } }

// Writes a name in its one spelling, such as "Ann". Returns none unless it's 2 to 12 letters, which
// keeps a name from passing for a message.
pub fn parse_name(word: Str) -> Text? {
  if not (2 <= word.size <= 12 and word.bytes.all(byte => byte.is_letter())) { return none }
  word[..1].upper_ascii() + word[1..].lower_ascii()
}

expect parse_name("aNN") == "Ann"
expect ["", "a", "ann b", "ann\r", "zoë", "abcdefghijklm"].all(word => parse_name(word) is none)
