// Finds a key in doubt. That's one that would be rewritten, as the grammar has it outside strings
// and comments, though the file's writer may have meant it to be inside one. There are two causes:
//
// - Unclear quotes on the key's own line, which could pair up another way. The grammar can't tell
//   `O'Brien` from `r'text'`, or two stray quotes from one long string.
// - A hidden string or comment, which the grammar doesn't see at all, and which may have opened on
//   any earlier line.
//
// Each has a function that takes a text and its rewrites, in order, and returns the number of the
// first line that has a key in doubt for that cause.
import ./hidden_strings
import ./migration { Rewrite }
import ./syntax { CommentStyle, State, is_in_string, next_state }

const quotes = "\"'"

pub fn first_line_with_unclear_quotes(
  style: CommentStyle,
  text: [u8],
  rewrites: [Rewrite],
) -> Int? {
  var state = State.start, read_to = 0
  for on_line in rewrites.chunks_by(rewrite => rewrite.line_number) {
    first = on_line[0]
    line_start = (text[..first.start].find_last('\n') else -1) + 1
    (line, _) = text[line_start..].cut('\n')
    state = syntax.advance(style, state, text[read_to..line_start])
    read_to = line_start

    if has_unclear_quotes(style, state, line)
        and may_be_protected(style, line, on_line.map(rewrite => rewrite.start - line_start)) {
      return first.line_number
    }
  }

  none
}

pub fn first_line_in_hidden_string(style: CommentStyle, text: [u8], rewrites: [Rewrite]) -> Int? {
  var reader = hidden_strings.Reader.new(style, text)
  for rewrite in rewrites {
    if reader.may_hide(rewrite.start) { return rewrite.line_number }
  }

  none
}

// Whether the line, which is read from `from`, has a string that runs on to another line or into a
// word, or a quote that's outside strings and comments.
fn has_unclear_quotes(style: CommentStyle, from: State, line: [u8]) -> Bool {
  var state = from
  for at, byte in line {
    next = next_state(style, state, byte)
    if quotes.has(byte) and not next.is_protected {
      is_before_letter = line.get(at + 1) is some(following) and following.is_letter()
      if not is_in_string(state) or is_before_letter { return true }
    }

    state = next
  }

  is_in_string(from) or is_in_string(state)
}

table comment_marks(style: CommentStyle) -> List<Text> {
  :hash => ["#"]
  :c    => ["#", "//", "/*"]
  :ini  => ["#", ";"]
}

// Whether any of the columns is between two quotes of a kind, or after a comment's mark.
fn may_be_protected(style: CommentStyle, line: [u8], columns: [Int]) -> Bool {
  is_between_quotes = quotes.bytes.any(quote => {
    line.find(quote) is some(first)
      and line.find_last(quote) is some(last)
      and columns.any(column => first < column < last)
  })

  is_between_quotes or comment_marks(style).any(mark => {
    line.find_bytes(mark) is some(start) and columns.any(column => start < column)
  })
}
