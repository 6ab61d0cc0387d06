// Where a file's strings, comments, words and statements are, stated a whole one at a time.
// Only proofs use this. It shares nothing with the readers in syntax.stet and statements.stet, so
// that a slip on either side is found by the proof that they agree.
part proofs/grammar, proofs/places

import ./plain
import ./rules { Place, Table, folded }
import ./statements { context_at }
import ./syntax { CommentStyle, state_at }

// A string or a comment. Its opening mark is `start..contents`. `end` is just past its closing
// mark, or none if the text ends first. That's a mistake in the file if `must_close` is true.
pub spec data Region { start: Int, contents: Int, end: Int?, must_close: Bool }

spec fn has_at(text: [u8], at: Int, byte: u8) -> Bool { 0 <= at < text.size and text[at] == byte }

spec fn is_string(text: [u8], region: Region) -> Bool {
  has_at(text, region.start, '"') or has_at(text, region.start, '\'')
}

spec fn is_in_word(byte: u8) -> Bool {
  'a' <= byte <= 'z'
    or 'A' <= byte <= 'Z'
    or '0' <= byte <= '9'
    or byte is '_' | '-' | '.' | '$' | '@'
    or byte > 0x7f
}

spec fn string_end(text: [u8], quote: u8, from: Int) -> Int? {
  decreases max(text.size - from, 0)
  claim if result is some(end) { from < end <= text.size }

  if from >= text.size { return none }
  if has_at(text, from, quote) { return from + 1 }
  string_end(text, quote, if has_at(text, from, '\\') { from + 2 } else { from + 1 })
}

spec fn line_end(text: [u8], from: Int) -> Int? {
  decreases max(text.size - from, 0)
  claim if result is some(end) { from < end <= text.size }

  if from >= text.size { return none }
  if has_at(text, from, '\n') { from + 1 } else { line_end(text, from + 1) }
}

spec fn block_end(text: [u8], from: Int) -> Int? {
  decreases max(text.size - from, 0)
  claim if result is some(end) { from < end <= text.size }

  if from >= text.size { return none }
  if has_at(text, from, '*') and has_at(text, from + 1, '/') {
    from + 2
  } else {
    block_end(text, from + 1)
  }
}

// A word takes in its apostrophes, as in O'Brien.
spec fn word_end(text: [u8], from: Int) -> Int {
  decreases max(text.size - from, 0)
  claim result >= from

  if 0 <= from < text.size and (is_in_word(text[from]) or text[from] == '\'') {
    word_end(text, from + 1)
  } else {
    from
  }
}

// The string or the comment that opens at `start`, if one does.
spec fn region_from(style: CommentStyle, text: [u8], start: Int) -> Region? {
  is_c_mark = style is :c and has_at(text, start, '/')
  if has_at(text, start, '"') or has_at(text, start, '\'') {
    Region {
      start,
      contents: start + 1,
      end: string_end(text, text[start], start + 1),
      must_close: true,
    }
  } else if has_at(text, start, '#') or (style is :ini and has_at(text, start, ';')) {
    Region { start, contents: start + 1, end: line_end(text, start + 1), must_close: false }
  } else if is_c_mark and has_at(text, start + 1, '/') {
    Region { start, contents: start + 2, end: line_end(text, start + 2), must_close: false }
  } else if is_c_mark and has_at(text, start + 1, '*') {
    Region { start, contents: start + 2, end: block_end(text, start + 2), must_close: true }
  } else {
    none
  }
}

// Where the next string or comment could open, if none does at `from`. That's after a whole word,
// after a backslash and the quote or backslash that it escapes, or else after one byte.
spec fn plain_end(text: [u8], from: Int) -> Int {
  claim result > from

  if 0 <= from < text.size and is_in_word(text[from]) { return word_end(text, from + 1) }
  is_escape = has_at(text, from, '\\')
    and (has_at(text, from + 1, '"')
      or has_at(text, from + 1, '\'')
      or has_at(text, from + 1, '\\'))
  if is_escape { from + 2 } else { from + 1 }
}

spec fn region_around(style: CommentStyle, text: [u8], from: Int, at: Int) -> Region? {
  decreases max(at - from, 0)

  if from >= at { return none }
  region =
    region_from(style, text, from) else return region_around(style, text, plain_end(text, from), at)
  if at < region.contents { return none }
  if region.end is some(end) and end <= at { region_around(style, text, end, at) } else { region }
}

// Where the text starts, after any byte-order mark.
spec fn body_start(text: [u8]) -> Int {
  if has_at(text, 0, 0xef) and has_at(text, 1, 0xbb) and has_at(text, 2, 0xbf) { 3 } else { 0 }
}

// The string or the comment that has been opened before `at`, and not yet closed.
pub spec fn region_at(style: CommentStyle, text: [u8], at: Int) -> Region? {
  region_around(style, text, body_start(text), at)
}

// Whether what comes before `at` makes a word there part of a longer word or of a path.
spec fn is_joined_before(style: CommentStyle, text: [u8], at: Int) -> Bool {
  if at == body_start(text) or region_at(style, text, at - 1) is not none { return false }
  previous = text.get(at - 1) else return false
  match previous {
    '\\' => true
    '/' => not has_at(text, at - 2, '<')    // `</Section>` isn't a path.
    '\'' => not has_at(text, at - 2, '\\')  // It's an apostrophe, unless it's an escaped quote.
    else => is_in_word(previous)
  }
}

// The same for what comes after a word that ends at `at`.
spec fn is_joined_after(style: CommentStyle, text: [u8], at: Int) -> Bool {
  next = text.get(at) else return false
  is_in_word(next) or (next == '/' and region_from(style, text, at) is none)
}

spec fn is_capital_of(capital: u8, small: u8) -> Bool {
  'A' <= capital <= 'Z' and Int(capital) - 'A' == Int(small) - 'a'
}

// Whether `key` is at `at`. If case is ignored, A to Z pair with a to z, and no other bytes do.
pub spec fn is_spelled_at(text: [u8], at: Int, key: [u8], ignore_case: Bool) -> Bool {
  0 <= at <= text.size - key.size and every i in 0..key.size {
    text[at + i] == key[i]
      or (ignore_case
        and (is_capital_of(text[at + i], key[i]) or is_capital_of(key[i], text[at + i])))
  }
}

spec fn is_same_word(a: [u8], b: [u8], ignore_case: Bool) -> Bool {
  a.size == b.size and is_spelled_at(a, 0, b, ignore_case)
}

// Whether `key` is at `at` as a whole word, outside strings and comments.
pub spec fn is_bare_word(
  style: CommentStyle,
  text: [u8],
  at: Int,
  key: [u8],
  ignore_case: Bool,
) -> Bool {
  is_spelled_at(text, at, key, ignore_case)
    and region_at(style, text, at) is none
    and not is_joined_before(style, text, at)
    and not is_joined_after(style, text, at + key.size)
}

spec fn is_space_at(text: [u8], at: Int) -> Bool {
  text.get(at) is some(byte) and byte is ' ' | '\t' | '\n' | '\r' | 0x0c
}

// Whether `at` has a backslash that ends a line.
spec fn continues_at(text: [u8], at: Int) -> Bool {
  has_at(text, at, '\\')
    and (has_at(text, at + 1, '\n') or (has_at(text, at + 1, '\r') and has_at(text, at + 2, '\n')))
}

spec fn ends_statement(style: CommentStyle, text: [u8], at: Int) -> Bool {
  // Of a string's or a comment's bytes, only the LF that closes a line comment does.
  if region_at(style, text, at) is some(region) {
    return not region.must_close and has_at(text, at, '\n')
  }

  if has_at(text, at, '\n') {
    not continues_at(text, if has_at(text, at - 1, '\r') { at - 2 } else { at - 1 })
  } else if has_at(text, at, '{') {
    is_space_at(text, at - 1) or is_space_at(text, at + 1) or continues_at(text, at + 1)
  } else {
    has_at(text, at, ';')
  }
}

// Where the statement starts that `at` is in.
spec fn statement_start(style: CommentStyle, text: [u8], at: Int) -> Int {
  decreases max(at, 0)
  claim result <= at

  if at <= body_start(text) or ends_statement(style, text, at - 1) {
    at
  } else {
    statement_start(style, text, at - 1)
  }
}

// Whether the byte at `at` belongs to a comment, or to the mark that opens one.
spec fn is_in_comment(style: CommentStyle, text: [u8], at: Int) -> Bool {
  found =
    region_at(style, text, at) else region_at(style, text, at + 1) else region_from(style, text, at)
  found is some(region) and not is_string(text, region)
}

// Where the white space, comments and `}` that start at `from` end.
spec fn lead_end(style: CommentStyle, text: [u8], from: Int) -> Int {
  decreases max(text.size - from, 0)
  claim result >= from

  is_skipped = is_space_at(text, from)
    or continues_at(text, from)
    or has_at(text, from, '}')
    or is_in_comment(style, text, from)
  if from < text.size and is_skipped { lead_end(style, text, from + 1) } else { from }
}

// Where the statement that `at` is in has its directive, if a whole word is there.
spec fn directive_start(style: CommentStyle, text: [u8], at: Int) -> Int {
  start = lead_end(style, text, statement_start(style, text, at))
  if not has_at(text, start, '<') { return start }
  if has_at(text, start + 1, '/') { start + 2 } else { start + 1 }
}

// Whether the word at `at` is `host`, or is a directive that the table renames to that.
spec fn is_host_at(table: Table, style: CommentStyle, text: [u8], at: Int, host: [u8]) -> Bool {
  is_bare_word(style, text, at, host, table.ignore_case) or any rule in table.rules {
    rule.place is :anywhere | :directive
      and is_same_word(rule.new_key, host, table.ignore_case)
      and is_bare_word(style, text, at, rule.old_key, table.ignore_case)
  }
}

// Whether a whole word that starts at `at` is in the place.
pub spec fn is_in_place(
  table: Table,
  style: CommentStyle,
  text: [u8],
  at: Int,
  place: Place,
) -> Bool {
  start = directive_start(style, text, at)
  match place {
    :anywhere => true
    :directive => at == start
    :values(host) => at > start and is_host_at(table, style, text, start, host)
  }
}

// Whether `key` is at `at`, and might be a whole word if the quotes before it paired up another
// way.
pub spec fn stands_alone(
  style: CommentStyle,
  text: [u8],
  at: Int,
  key: [u8],
  ignore_case: Bool,
) -> Bool {
  is_spelled_at(text, at, key, ignore_case)
    and not (text.get(at - 1) is some(previous) and previous <= 0x7f and is_in_word(previous))
    and not is_joined_after(style, text, at + key.size)
}

// If the text ends inside a string or a block comment, where that starts.
pub spec fn unclosed_start(style: CommentStyle, text: [u8]) -> Int? {
  if region_at(style, text, text.size) is some(region) and region.must_close {
    region.start
  } else {
    none
  }
}

// Whether the line that ends at `at` has a string that runs on to the next.
pub spec fn runs_on_at(style: CommentStyle, text: [u8], at: Int) -> Bool {
  has_at(text, at, '\n') and region_at(style, text, at) is some(region) and is_string(text, region)
}

pub spec fn line_at(text: [u8], at: Int) -> Int { 1 + text[..at].count(byte => byte == '\n') }

// The migrator's reader is in a string or a comment at just the places where the grammar has one.
pub proof fn reader_agrees(style: CommentStyle, text: [u8], at: Int) {
  require 0 <= at <= text.size

  spec state = state_at(style, text, at)
  claim match region_at(style, text, at) {
    none => not state.is_protected and not state.must_close
    some(region) => state.is_protected
      and state.must_close == region.must_close
      and syntax.is_in_string(state) == is_string(text, region)
  }

  reads_text(style, text, at)
}
