// Where a file's statements end, and which word is the directive of each.
import ./syntax { CommentStyle, State, is_key_byte, next_state }

// What a byte means to its statement.
pub type Mark =
  | line_end  // ends the statement, and is white space
  | end       // ends the statement
  | space
  | joiner   // a backslash that ends a line, or the CR after it
  | skipped  // may come before the directive, but isn't white space
  | angle
  | slash
  | other

// How far a statement has got. Its `body` is all that follows the first byte of the directive, or
// of whatever stands there instead.
pub type Part = lead | after_angle | after_end_tag | body

// No mark depends on more bytes than those of `{`, a backslash and CRLF.
pub const window_size = 4

fn joins_lines(rest: [u8]) -> Bool { rest is ['\\', '\n', ..] | ['\\', '\r', '\n', ..] }

fn starts_with_space(rest: [u8]) -> Bool {
  rest.first() is some(byte) and (byte.is_space() or joins_lines(rest))
}

// Returns the mark of the window's first byte, which is read from `state`.
fn next_mark(style: CommentStyle, state: State, previous: Mark, window: [u8]) -> Mark {
  require window.size > 0

  byte = window[0]
  if byte == '\n' and state is :line_comment { return :line_end }
  if state.is_protected { return :skipped }

  match byte {
    '\n' => if previous is :joiner { :space } else { :line_end }
    '\r' if previous is :joiner => :joiner
    '\\' if joins_lines(window) => :joiner
    ';' => :end
    '{' if previous is :space | :line_end or starts_with_space(window[1..]) => :end
    '}' | '#' => :skipped
    '<' => :angle
    '/' if style is :c and window is [_, '/' | '*', ..] => :skipped
    '/' | '*' if next_state(style, state, byte).is_protected => :skipped
    '/' => :slash
    0xef if state is :start and window is [_, 0xbb, 0xbf, ..] => :skipped
    0xbb if state is :in_bom_1 => :skipped
    0xbf if state is :in_bom_2 => :skipped
    else => if byte.is_space() { :space } else { :other }
  }
}

table next_part(part: Part, mark: Mark) -> Part {
  _            | :line_end or :end             => :lead
  :lead        | :space or :joiner or :skipped => :lead
  :lead        | :angle                        => :after_angle
  :after_angle | :slash                        => :after_end_tag
  _            | _                             => :body
}

// The whole word that `rest` starts with, if it could be a key, and otherwise nothing.
pub spec fn key_at(style: CommentStyle, state: State, rest: [u8]) -> [u8] {
  size = rest.find_where(byte => not is_key_byte(byte)) else rest.size
  if state.key_may_start and syntax.is_key_end(style, rest[size..]) { rest[..size] } else { [] }
}

fn leading_key(style: CommentStyle, state: State, rest: [u8]) -> [u8] {
  claim result == key_at(style, state, rest)

  size = rest.find_where(byte => not is_key_byte(byte)) else rest.size
  if state.key_may_start and syntax.key_may_end(style, rest[size..]) { rest[..size] } else { [] }
}

// All that a reader knows between two bytes of a file.
pub spec data Context { state: State, mark: Mark, part: Part, directive: [u8] }

pub spec fn first_context() -> Context {
  Context { state: :start, mark: :other, part: :lead, directive: [] }
}

pub spec fn mark_of(style: CommentStyle, context: Context, rest: [u8]) -> Mark {
  if rest.size == 0 { return context.mark }
  next_mark(style, context.state, context.mark, rest[..min(rest.size, window_size)])
}

// The context after the first byte of `rest`.
pub spec fn next_context(style: CommentStyle, context: Context, rest: [u8]) -> Context {
  if rest.size == 0 { return context }
  mark = mark_of(style, context, rest)
  part = next_part(context.part, mark)
  begins_body = part is :body and context.part is not :body
  Context {
    state: next_state(style, context.state, rest[0]),
    mark,
    part,
    directive: if begins_body { key_at(style, context.state, rest) } else { context.directive },
  }
}

// The context after a key that's a whole word.
pub spec fn after_key(context: Context, key: [u8]) -> Context {
  directive = if context.part is :body { context.directive } else { key }
  Context { state: :in_word, mark: :other, part: :body, directive }
}

// The context just before the byte at `at`, when the text is read from its start.
pub spec fn context_at(style: CommentStyle, text: [u8], at: Int) -> Context {
  decreases max(at, 0)
  claim result.state == syntax.state_at(style, text, at)

  if 0 < at <= text.size {
    next_context(style, context_at(style, text, at - 1), text[at - 1..])
  } else {
    first_context()
  }
}

// Follows the statements of one text. In a statement's body, `directive` is its directive, or is
// empty if it has none that a table could name.
pub type Reader {
  pub readonly style: CommentStyle,
  pub readonly text: [u8],
  pub readonly at: Size = 0,
  state: State = :start,
  mark: Mark = :other,
  pub readonly part: Part = :lead,
  pub readonly directive: [u8] = [],
}
  claim @at <= @text.size
  claim context_at(@style, @text, @at)
    == Context { state: @state, mark: @mark, part: @part, directive: @directive }

pub fn Reader.new(style: CommentStyle, text: [u8]) -> Reader { Reader { style, text } }

// Reads on, up to the byte at `end`.
pub fn Reader.read_to(edit self, end: Size) {
  require @at <= end <= @text.size
  claim @at == end and @style == old @style and @text == old @text

  for at in @at..end {
    invariant context_at(@style, @text, at)
      == Context { state: @state, mark: @mark, part: @part, directive: @directive }

    rest = @text[at..]
    @mark = next_mark(@style, @state, @mark, rest.first_items(window_size))
    part = next_part(@part, @mark)
    if part is :body and @part is not :body { @directive = leading_key(@style, @state, rest) }
    @part = part
    @state = next_state(@style, @state, rest[0])
  }

  @at = end
}
