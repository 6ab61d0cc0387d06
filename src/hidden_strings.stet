// Looks for the strings and comments that the grammar doesn't see, as README.md describes. The
// text can't settle where they are, so it's read a second time, and whatever may be one is taken
// for one.
import ./syntax { CommentStyle, State, next_state }

const before_opening_quote = ascii_set(" \t=([")
const after_closing_quote = ascii_set(" \t\r\n;,.)]}`")

// Between double quotes or in a comment, the reader passes over a run of these at once, for speed.
// That's right only while none of them means anything there to `next_state`, `hidden_end`,
// `Substitutions.read` or `Reader.read_byte`. So a mark that's added to those has to be listed
// here.
const ordinary_bytes = ascii_set_where(byte => not "\"'`/*\\()\{}\n".has(byte))

// A byte that isn't ASCII counts as a letter.
fn has_letter_or_digit_at(text: [u8], at: Int) -> Bool {
  text.get(at) is some(byte) and (byte.is_letter() or byte.is_digit() or byte >= 0x80)
}

// Whether the quote at `start..end` is placed like the first one of `root '/www'`.
fn seems_to_open(text: [u8], start: Int, end: Int) -> Bool {
  before_opening_quote.has(text[start - 1])
    and text.get(end) is some(following)
    and not after_closing_quote.has(following)
}

// Where a string would end that the quote at `start` opens, or three of them do. Returns none if
// the next such mark doesn't look like a closing one, or if there isn't any.
fn guess_string_end(text: [u8], start: Int) -> Int? {
  triple = [text[start]; 3]
  mark = if text[start..].starts_with(triple) { triple[..] } else { triple[..1] }
  var at = start + mark.size
  while at < text.size and not text[at..].starts_with(mark) {
    at += if text[at] == '\\' { 2 } else { 1 }
  }

  end = at + mark.size
  if end > text.size or has_letter_or_digit_at(text, end) { return none }
  if text[start..end].has('\n') and seems_to_open(text, at, end) { none } else { end }
}

// The `/*` of conf.d/*.conf opens nothing.
fn opens_block(text: [u8], at: Int) -> Bool {
  text[at..].starts_with("/*") and not has_letter_or_digit_at(text, at - 1)
}

// Where a block comment would end that opens at `start`. Returns none if none opens there, or if
// the next `*/` is another one's.
fn guess_block_end(text: [u8], start: Int) -> Int? {
  if not opens_block(text, start) { return none }
  for at in start + 2..text.size {
    if text[at..].starts_with("*/") { return at + 2 }
    if opens_block(text, at) { return none }
  }

  none
}

// Whether the quote at `at` isn't like those of `don't`, `19"`, `\"` and ``this''.
fn may_open_in_comment(text: [u8], at: Int) -> Bool {
  not has_letter_or_digit_at(text, at - 1) and text[at - 1] != '\\' and text[at - 1] != text[at]
}

// The brackets and backticks that would close the substitutions that are open, innermost last.
type Substitutions { closers: List<u8> = [] }

fn Substitutions.is_open(self) -> Bool { not @closers.is_empty() }

// Takes in a byte that's between double quotes, and comes after `before`.
fn Substitutions.read(edit self, before: [u8], byte: u8) {
  is_after_dollar = before.ends_with("$") and not before.ends_with("\\$")
  if @closers.last() == byte {
    _ = @closers.pop()
  } else if byte == '`' {
    @closers.push('`')
  } else if byte == '(' and (@is_open() or is_after_dollar) {
    @closers.push(')')
  } else if byte == '{' and (@is_open() or is_after_dollar or before.last() is some('#' | '{')) {
    @closers.push('}')
  }
}

// If something may start at `at` that the grammar doesn't see, returns where it ends.
fn hidden_end(
  style: CommentStyle,
  state: State,
  substitutions: Substitutions,
  text: [u8],
  at: Int,
) -> Int? {
  match (state, text[at]) {
    (:in_double, '"') if substitutions.is_open() => guess_string_end(text, at)
    (:in_word, '\'') => guess_string_end(text, at)
    (:line_comment, '"' | '\'') if may_open_in_comment(text, at) => guess_string_end(text, at)
    (:line_comment, '/') if style is :c => guess_block_end(text, at)
    else => none
  }
}

// Whether a string that seems to run from `start` to a later line may well come from a stray mark,
// as in `don't` or "pa$(word".
fn may_be_stray(state: State, text: [u8], start: Int, end: Int) -> Bool {
  is_like_apostrophe = has_letter_or_digit_at(text, start - 1) and text[start + 1] != '\''
  (state is :in_double or is_like_apostrophe) and text[start..end].has('\n')
}

// The second reading of one text.
pub type Reader {
  style: CommentStyle,
  text: [u8],
  at: Int = 0,
  state: State = :start,  // what the grammar makes of the text, without the hidden strings
  substitutions: Substitutions = Substitutions {},
  doubted_to: Int = 0,  // the furthest end of any hidden string or comment so far
}

pub fn Reader.new(style: CommentStyle, text: [u8]) -> Reader { Reader { style, text } }

// Reads on to the key at `key_start`, and returns whether that may be in a string or a block
// comment. Keys have to be asked about in order.
pub fn Reader.may_hide(edit self, key_start: Int) -> Bool {
  while @at < key_start {
    if not @pass_hidden() { @read_byte() }
  }

  // A hidden string may also turn the later ones inside out.
  key_start < @doubted_to or @state.must_close
}

// If a hidden string or comment may start here, puts it in doubt. Returns whether the reader has
// moved past it.
fn Reader.pass_hidden(edit self) -> Bool {
  end = hidden_end(@style, @state, @substitutions, @text, @at) else return false
  @doubted_to = max(@doubted_to, end)

  // A stray mark mustn't use up a later quote, which may open a real string.
  if may_be_stray(@state, @text, @at, end) { return false }
  @at = end
  true
}

// Takes in one byte, and any ordinary ones that follow it between double quotes or in a comment.
fn Reader.read_byte(edit self) {
  byte = @text[@at]
  if @state is :in_double {
    @substitutions.read(@text[..@at], byte)
  } else if byte == '\n' and @at >= @doubted_to {
    // A substitution that's still open came from a stray mark, as in "pa$(word". If it were kept,
    // the closing quote of every later string would seem to open a nested one. Before `doubted_to`,
    // the line may be ending inside a nested string, so its substitution goes on.
    @substitutions.closers.clear()
  }

  @state = next_state(@style, @state, byte)
  @at += 1
  if passes_quickly(@state) { @at = @text.skip(@at, ordinary_bytes) }
}

fn passes_quickly(state: State) -> Bool { state is :in_double | :line_comment | :block_comment }
