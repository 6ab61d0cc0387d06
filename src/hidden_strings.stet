// Finds rewrites that may be in a string which the grammar doesn't see. The text can't settle that,
// so it's read a second time, and whatever may be such a string is taken for one.
import ./migration { Rewrite }
import ./syntax { CommentStyle, State, next_state }

const before_opening_quote = ascii_set(" \t=([")
const after_closing_quote = ascii_set(" \t\r\n;,.)]}`")

// A byte that isn't ASCII counts as a letter.
fn has_letter_or_digit_at(text: [u8], at: Int) -> Bool {
  text.get(at) is some(byte) and (byte.is_letter() or byte.is_digit() or byte >= 0x80)
}

// Whether the quote at `start..end` is placed like the first one of `root '/www'`.
fn seems_to_open(text: [u8], start: Int, end: Int) -> Bool {
  before_opening_quote.has(text[start - 1])
    and text.get(end) is some(following)
    and not after_closing_quote.has(following)
}

// Where a string would end that the quote at `start` opens. Returns none if the next such quote
// doesn't look like a closing one, or if there isn't any.
fn string_end(text: [u8], start: Int) -> Int? {
  var at = start + 1
  while at < text.size and text[at] != text[start] {
    at += if text[at] == '\\' { 2 } else { 1 }
  }

  end = at + 1
  if end > text.size or has_letter_or_digit_at(text, end) { return none }
  if text[start..end].has('\n') and seems_to_open(text, at, end) { none } else { end }
}

// If a substitution starts `rest`, the size of its mark, and the brackets that it's between.
fn substitution_at(rest: [u8]) -> (Int, u8, u8)? {
  match rest {
    ['$', '(', ..] => (2, '(', ')')
    ['$' | '#' | '{', '{', ..] => (2, '{', '}')
    ['`', ..] => (1, '`', '`')
    else => none
  }
}

// Where a substitution ends that starts at `start`, such as `$(printf "%s" a)`. It may have strings
// of its own. A quote that can't open one ends it early, as in "pa$(word".
fn substitution_end(text: [u8], start: Int) -> Int? {
  (mark_size, opening, closing) = try substitution_at(text[start..])
  var at = start + mark_size, depth = 1
  while depth > 0 and text.get(at) is some(byte) {
    if byte == closing { depth -= 1 } else if byte == opening { depth += 1 }
    at = match byte {
      '"' => string_end(text, at) else return at
      '\\' => at + 2
      else => at + 1
    }
  }

  at
}

// If something may start at `at` that the grammar doesn't see, returns where it ends.
fn hidden_end(state: State, text: [u8], at: Int) -> Int? {
  if state is :in_double { substitution_end(text, at) } else { none }
}

// Returns the first line that has such a rewrite. `rewrites` are those of `text`, in order.
pub fn first_line_number(style: CommentStyle, text: [u8], rewrites: [Rewrite]) -> Int? {
  var state = State.start, at = 0
  for rewrite in rewrites {
    while at < rewrite.start {
      if hidden_end(state, text, at) is some(end) {
        at = end
      } else {
        state = next_state(style, state, text[at])
        at += 1
      }
    }

    // The key was passed over, or what was passed over has turned the later strings inside out.
    if at > rewrite.start or state.must_close { return rewrite.line_number }
  }

  none
}
