// Finds rewrites that may be in a string or a comment which the grammar doesn't see. The text can't
// settle that, so it's read a second time, and whatever may be one is taken for one.
import ./migration { Rewrite }
import ./syntax { CommentStyle, State, next_state }

const before_opening_quote = ascii_set(" \t=([")
const after_closing_quote = ascii_set(" \t\r\n;,.)]}`")

// Between double quotes or in a comment, these neither open nor close anything.
const ordinary_bytes = ascii_set_where(byte => not "\"'`/*\\()\{}\n".has(byte))

// A byte that isn't ASCII counts as a letter.
fn has_letter_or_digit_at(text: [u8], at: Int) -> Bool {
  text.get(at) is some(byte) and (byte.is_letter() or byte.is_digit() or byte >= 0x80)
}

// Whether the quote at `start..end` is placed like the first one of `root '/www'`.
fn seems_to_open(text: [u8], start: Int, end: Int) -> Bool {
  before_opening_quote.has(text[start - 1])
    and text.get(end) is some(following)
    and not after_closing_quote.has(following)
}

// Where a string would end that the quote at `start` opens, or three of them do. Returns none if
// the next such mark doesn't look like a closing one, or if there isn't any.
fn string_end(text: [u8], start: Int) -> Int? {
  triple = [text[start]; 3]
  mark = if text[start..].starts_with(triple) { triple[..] } else { triple[..1] }
  var at = start + mark.size
  while at < text.size and not text[at..].starts_with(mark) {
    at += if text[at] == '\\' { 2 } else { 1 }
  }

  end = at + mark.size
  if end > text.size or has_letter_or_digit_at(text, end) { return none }
  if text[start..end].has('\n') and seems_to_open(text, at, end) { none } else { end }
}

// The `/*` of conf.d/*.conf opens nothing.
fn opens_block(text: [u8], at: Int) -> Bool {
  text[at..].starts_with("/*") and not has_letter_or_digit_at(text, at - 1)
}

// Where a block comment would end that opens at `start`. Returns none if none opens there, or if
// the next `*/` is another one's.
fn block_end(text: [u8], start: Int) -> Int? {
  if not opens_block(text, start) { return none }
  for at in start + 2..text.size {
    if text[at..].starts_with("*/") { return at + 2 }
    if opens_block(text, at) { return none }
  }

  none
}

// Whether the quote at `at` isn't like those of `don't`, `19"`, `\"` and ``this''.
fn may_open_in_comment(text: [u8], at: Int) -> Bool {
  not has_letter_or_digit_at(text, at - 1) and text[at - 1] != '\\' and text[at - 1] != text[at]
}

// The brackets and backticks that would close the substitutions that are open, innermost last.
type Substitutions { closers: List<u8> = [] }

fn Substitutions.is_open(self) -> Bool { not @closers.is_empty() }

// Takes in a byte that's between double quotes, and comes after `before`.
fn Substitutions.read(edit self, before: [u8], byte: u8) {
  is_after_dollar = before.ends_with("$") and not before.ends_with("\\$")
  if @closers.last() == byte {
    _ = @closers.pop()
  } else if byte == '`' {
    @closers.push('`')
  } else if byte == '(' and (@is_open() or is_after_dollar) {
    @closers.push(')')
  } else if byte == '{' and (@is_open() or is_after_dollar or before.last() is some('#' | '{')) {
    @closers.push('}')
  }
}

// If something may start at `at` that the grammar doesn't see, returns where it ends.
fn hidden_end(
  style: CommentStyle,
  state: State,
  substitutions: Substitutions,
  text: [u8],
  at: Int,
) -> Int? {
  match (state, text[at]) {
    (:in_double, '"') if substitutions.is_open() => string_end(text, at)
    (:in_word, '\'') => string_end(text, at)
    (:line_comment, '"' | '\'') if may_open_in_comment(text, at) => string_end(text, at)
    (:line_comment, '/') if style is :c => block_end(text, at)
    else => none
  }
}

// Whether a string that seems to run from `start` to a later line may well come from a stray mark,
// as in `don't` or "pa$(word".
fn may_be_stray(state: State, text: [u8], start: Int, end: Int) -> Bool {
  is_like_apostrophe = has_letter_or_digit_at(text, start - 1) and text[start + 1] != '\''
  (state is :in_double or is_like_apostrophe) and text[start..end].has('\n')
}

// Returns the first line that has such a rewrite. `rewrites` are those of `text`, in order.
pub fn first_line_number(style: CommentStyle, text: [u8], rewrites: [Rewrite]) -> Int? {
  var state = State.start, substitutions = Substitutions {}, at = 0, doubted_to = 0
  for rewrite in rewrites {
    while at < rewrite.start {
      if hidden_end(style, state, substitutions, text, at) is some(end) {
        doubted_to = max(doubted_to, end)

        // A stray mark mustn't use up a later quote, which may open a real string.
        if not may_be_stray(state, text, at, end) {
          at = end
          continue
        }
      }

      if state is :in_double {
        substitutions.read(text[..at], text[at])
      } else if text[at] == '\n' and at >= doubted_to {
        substitutions.closers.clear()
      }

      state = next_state(style, state, text[at])
      at += 1
      if state is :in_double | :line_comment | :block_comment { at = text.skip(at, ordinary_bytes) }
    }

    // A hidden string may also turn the later ones inside out.
    if rewrite.start < doubted_to or state.must_close { return rewrite.line_number }
  }

  none
}
