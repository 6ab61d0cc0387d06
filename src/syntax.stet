// What the migrator knows of the configuration language.

// Returns whether the byte can be part of a key. `$` and `@` count, so that the variable `$ssl`
// and the address `ssl@example.org` aren't mistaken for the key `ssl`.
pub fn is_key_byte(byte: u8) -> Bool {
  byte is 'a'..='z' | 'A'..='Z' | '0'..='9' | '_' | '-' | '.' | '$' | '@'
}

pub type Key = List<u8> where it.size > 0 and it.all(byte => is_key_byte(byte))
