// What the migrator knows of the configuration language: where its strings, comments and words are.

// Returns whether the byte can be part of a key. `$` and `@` count, so that the variable `$ssl`
// and the address `ssl@example.org` aren't mistaken for the key `ssl`.
pub fn is_key_byte(byte: u8) -> Bool {
  byte is 'a'..='z' | 'A'..='Z' | '0'..='9' | '_' | '-' | '.' | '$' | '@'
}

// No key byte opens or closes a string or a comment, so a rewrite can't move either.
pub type Key = List<u8> where it.size > 0 and it.all(byte => is_key_byte(byte))

// A word may also have letters that aren't ASCII.
fn is_word_byte(byte: u8) -> Bool { is_key_byte(byte) or byte >= 0x80 }

// Where a reader is, between two bytes of a file.
pub table State | key_may_start: Bool | is_protected: Bool | must_close: Bool {
  start         | true                | false              | false
  in_bom_1      | false               | false              | false  // in the byte-order mark that may start a file
  in_bom_2      | false               | false              | false
  between_words | true                | false              | false
  in_word       | false               | false              | false
  after_angle   | true                | false              | false  // `</Section>` has a key, though `/path` doesn't
  after_slash   | false               | false              | false
  escaped       | false               | false              | false
  in_double     | false               | true               | true
  double_escape | false               | true               | true
  in_single     | false               | true               | true
  single_escape | false               | true               | true
  line_comment  | false               | true               | false
}

// Returns the state after one more byte.
pub table next_state(state: State, byte: u8) -> State {
  :in_double     | '"'         => :between_words
  :in_double     | '\\'        => :double_escape
  :in_double     | _           => :in_double
  :double_escape | _           => :in_double
  :in_single     | '\''        => :between_words
  :in_single     | '\\'        => :single_escape
  :in_single     | _           => :in_single
  :single_escape | _           => :in_single
  :line_comment  | '\n'        => :between_words
  :line_comment  | _           => :line_comment
  :start         | 0xef        => :in_bom_1
  :in_bom_1      | 0xbb        => :in_bom_2
  :in_bom_2      | 0xbf        => :between_words
  :escaped       | '"' or '\'' => :between_words
  :escaped       | '\\'        => :after_slash
  :in_word       | '\''        => :in_word  // an apostrophe, as in O'Brien
  :after_angle   | '/'         => :between_words
  _              | '"'         => :in_double
  _              | '\''        => :in_single
  _              | '#'         => :line_comment
  _              | '\\'        => :escaped
  _              | '<'         => :after_angle
  _              | '/'         => :after_slash
  _              | _           => if is_word_byte(byte) { :in_word } else { :between_words }
}

// Returns the state after all of `text`.
pub fn advance(from: State, text: [u8]) -> State {
  var state = from
  for byte in text { state = next_state(state, byte) }
  state
}

// Returns whether a key can end just before `rest`. It can't if the word or a path goes on.
pub fn key_may_end(rest: [u8]) -> Bool {
  next = rest.first() else return true
  not is_word_byte(next) and next != '/'
}

// If the text ends inside a string, returns the line on which that began.
pub fn unclosed_line_number(text: [u8]) -> Int? {
  var state = State.start, opened_at = 0
  for at, byte in text {
    if not state.is_protected { opened_at = at }
    state = next_state(state, byte)
  }

  if state.must_close { 1 + text[..opened_at].count(byte => byte == '\n') } else { none }
}
