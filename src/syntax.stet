// What the migrator knows of the configuration language: where its strings, comments and words are.

// Returns whether the byte can be part of a key. `$` and `@` count, so that the variable `$ssl`
// and the address `ssl@example.org` aren't mistaken for the key `ssl`.
pub fn is_key_byte(byte: u8) -> Bool {
  byte is 'a'..='z' | 'A'..='Z' | '0'..='9' | '_' | '-' | '.' | '$' | '@'
}

// No key byte opens or closes a string or a comment, so a rewrite can't move either.
pub type Key = List<u8> where it.size > 0 and it.all(byte => is_key_byte(byte))

// A word may also have letters that aren't ASCII.
fn is_word_byte(byte: u8) -> Bool { is_key_byte(byte) or byte >= 0x80 }

// `#` starts a comment in every style. `c` adds `//` and `/* */`, and `ini` adds `;`. Those can't
// always count, since nginx has `http://host` and `conf.d/*.conf;` outside any comment.
pub type CommentStyle = hash | c | ini

// Where a reader is, between two bytes of a file.
pub table State | key_may_start: Bool | is_protected: Bool | must_close: Bool {
  start         | true                | false              | false
  in_bom_1      | false               | false              | false  // in the byte-order mark that may start a file
  in_bom_2      | false               | false              | false
  between_words | true                | false              | false
  in_word       | false               | false              | false
  after_angle   | true                | false              | false
  in_end_tag    | true                | false              | false  // `</Section>` has a key, though `/path` doesn't
  after_slash   | false               | false              | false
  escaped       | false               | false              | false
  after_escape  | false               | false              | false  // after `\\`, as in a path on Windows
  in_double     | false               | true               | true
  double_escape | false               | true               | true
  in_single     | false               | true               | true
  single_escape | false               | true               | true
  line_comment  | false               | true               | false
  block_comment | false               | true               | true
  block_star    | false               | true               | true
}

pub fn is_in_string(state: State) -> Bool {
  state is :in_double | :double_escape | :in_single | :single_escape
}

// Returns the state after one more byte.
pub table next_state(style: CommentStyle, state: State, byte: u8) -> State {
  _    | :in_double                    | '"'         => :between_words
  _    | :in_double                    | '\\'        => :double_escape
  _    | :in_double or :double_escape  | _           => :in_double
  _    | :in_single                    | '\''        => :between_words
  _    | :in_single                    | '\\'        => :single_escape
  _    | :in_single or :single_escape  | _           => :in_single
  _    | :line_comment                 | '\n'        => :between_words
  _    | :line_comment                 | _           => :line_comment
  _    | :block_star                   | '/'         => :between_words
  _    | :block_comment or :block_star | '*'         => :block_star
  _    | :block_comment or :block_star | _           => :block_comment
  _    | :start                        | 0xef        => :in_bom_1
  _    | :in_bom_1                     | 0xbb        => :in_bom_2
  _    | :in_bom_2                     | 0xbf        => :between_words
  _    | :escaped                      | '"' or '\'' => :between_words
  _    | :escaped                      | '\\'        => :after_escape
  _    | :in_word                      | '\''        => :in_word  // an apostrophe, as in O'Brien
  _    | :in_bom_1 or :in_bom_2        | '\''        => :in_word
  _    | :after_angle                  | '/'         => :in_end_tag
  :c   | :after_slash or :in_end_tag   | '/'         => :line_comment
  :c   | :after_slash or :in_end_tag   | '*'         => :block_comment
  :ini | _                             | ';'         => :line_comment
  _    | _                             | '#'         => :line_comment
  _    | _                             | '"'         => :in_double
  _    | _                             | '\''        => :in_single
  _    | _                             | '\\'        => :escaped
  _    | _                             | '<'         => :after_angle
  _    | _                             | '/'         => :after_slash
  _    | _                             | _           => if is_word_byte(byte) { :in_word } else { :between_words }
}

pub spec fn state_after(style: CommentStyle, from: State, text: [u8]) -> State {
  decreases text.size

  if text.size == 0 {
    from
  } else {
    state_after(style, next_state(style, from, text[0]), text[1..])
  }
}

// The state just before the byte at `at`, when the text is read from its start.
pub spec fn state_at(style: CommentStyle, text: [u8], at: Int) -> State {
  decreases max(at, 0)

  if 0 < at <= text.size {
    next_state(style, state_at(style, text, at - 1), text[at - 1])
  } else {
    :start
  }
}

pub proof fn reads_on(style: CommentStyle, text: [u8], from: Int, to: Int) {
  require 0 <= from <= to <= text.size
  decreases to - from
  claim state_after(style, state_at(style, text, from), text[from..to]) == state_at(style, text, to)

  if from < to { reads_on(style, text, from + 1, to) }
}

// Returns the state after all of `text`.
pub fn advance(style: CommentStyle, from: State, text: [u8]) -> State {
  claim result == state_after(style, from, text)

  var state = from
  for byte in text { state = next_state(style, state, byte) }

  state
}

pub spec fn is_key_end(style: CommentStyle, rest: [u8]) -> Bool {
  if rest.size == 0 { return true }
  if rest[0] != '/' { return not is_word_byte(rest[0]) }
  style is :c and rest.size > 1 and rest[1] is '/' | '*'
}

// Returns whether a key can end just before `rest`. It can't if the word or a path goes on.
pub fn key_may_end(style: CommentStyle, rest: [u8]) -> Bool {
  claim result == is_key_end(style, rest)

  match rest {
    [] => true
    ['/', '/' | '*', ..] => style is :c
    [next, ..] => not is_word_byte(next) and next != '/'
  }
}
