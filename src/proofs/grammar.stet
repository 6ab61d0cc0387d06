// Why the table of states in syntax.stet finds the strings and comments that the grammar has.
part of grammar

// Whether the reader is inside the region from `from` to its end, and then between words.
spec fn stays_inside(
  style: CommentStyle,
  text: [u8],
  from: Int,
  end: Int?,
  must_close: Bool,
  is_quoted: Bool,
) -> Bool {
  (every at in from..(end else text.size + 1) {
    state = state_at(style, text, at)
    state.is_protected
      and state.must_close == must_close
      and syntax.is_in_string(state) == is_quoted
  }) and if end is some(after) { state_at(style, text, after) == :between_words }
}

proof fn reads_string(style: CommentStyle, text: [u8], quote: u8, from: Int) {
  require 0 <= from <= text.size, quote is '"' | '\''
  require state_at(style, text, from) == if quote == '"' { :in_double } else { :in_single }
  decreases text.size - from
  claim stays_inside(style, text, from, string_end(text, quote, from), true, true)

  if from == text.size or text[from] == quote { return }
  spec next = if text[from] == '\\' { from + 2 } else { from + 1 }
  if next <= text.size { reads_string(style, text, quote, next) }
}

proof fn reads_line(style: CommentStyle, text: [u8], from: Int) {
  require 0 <= from <= text.size, state_at(style, text, from) == :line_comment
  decreases text.size - from
  claim stays_inside(style, text, from, line_end(text, from), false, false)

  if from < text.size and text[from] != '\n' { reads_line(style, text, from + 1) }
}

proof fn reads_block(style: CommentStyle, text: [u8], from: Int) {
  spec state = state_at(style, text, from)

  require 0 <= from <= text.size
  require state == :block_comment or (state == :block_star and not has_at(text, from, '/'))
  decreases text.size - from

  claim stays_inside(style, text, from, block_end(text, from), true, false)

  if from == text.size { return }
  if not (text[from] == '*' and has_at(text, from + 1, '/')) { reads_block(style, text, from + 1) }
}

// Whether the reader is in a word at `at`, which may so far look like a byte-order mark.
spec fn is_reading_word(style: CommentStyle, text: [u8], at: Int) -> Bool {
  match state_at(style, text, at) {
    :in_word => true
    :in_bom_1 => not (has_at(text, at, 0xbb) and has_at(text, at + 1, 0xbf))
    :in_bom_2 => not has_at(text, at, 0xbf)
    else => false
  }
}

proof fn reads_word(style: CommentStyle, text: [u8], from: Int) {
  require 0 <= from <= text.size, is_reading_word(style, text, from)
  decreases text.size - from

  spec end = word_end(text, from)
  claim end <= text.size and every at in from..=end { is_reading_word(style, text, at) }
  claim end == text.size or not (is_in_word(text[end]) or text[end] == '\'')

  if end > from { reads_word(style, text, from + 1) }
}

// Whether the reader is outside strings and comments at `at`, and nothing that it has read goes on
// into the next byte.
spec fn is_at_boundary(style: CommentStyle, text: [u8], at: Int) -> Bool {
  0 <= at <= text.size and match state_at(style, text, at) {
    :start => at == 0 and body_start(text) == 0
    :between_words | :after_angle | :after_escape => true
    :in_word | :in_bom_1 | :in_bom_2 =>
      at == text.size or not (is_in_word(text[at]) or text[at] == '\'')
    :after_slash | :in_end_tag =>
      not (style is :c and (has_at(text, at, '/') or has_at(text, at, '*')))
    :escaped => not (has_at(text, at, '"') or has_at(text, at, '\'') or has_at(text, at, '\\'))
    else => false
  }
}

proof fn reads_plain(style: CommentStyle, text: [u8], from: Int) {
  require is_at_boundary(style, text, from),
    from < text.size,
    region_from(style, text, from) is none

  spec end = plain_end(text, from)
  claim is_at_boundary(style, text, end)
  claim every at in from..=end { not state_at(style, text, at).is_protected }

  if is_in_word(text[from]) { reads_word(style, text, from + 1) }
}

proof fn reads_region(style: CommentStyle, text: [u8], region: Region) {
  require is_at_boundary(style, text, region.start),
    region_from(style, text, region.start) == region
  claim every at in region.start..region.contents { not state_at(style, text, at).is_protected }

  claim stays_inside(
    style,
    text,
    region.contents,
    region.end,
    region.must_close,
    is_string(text, region),
  )

  spec mark = text[region.start]
  if mark is '"' | '\'' {
    reads_string(style, text, mark, region.contents)
  } else if region.must_close {
    reads_block(style, text, region.contents)
  } else {
    reads_line(style, text, region.contents)
  }
}

// Whether the reader's state at `at` fits this answer of the grammar's.
spec fn fits(style: CommentStyle, text: [u8], at: Int, found: Region?) -> Bool {
  state = state_at(style, text, at)
  region = found else return not state.is_protected
  state.must_close == region.must_close
    and syntax.is_in_string(state) == is_string(text, region)
    and 0 <= region.start < region.contents <= at <= text.size
    and line_at(text, region.start) == line_at(text, region.contents - 1)
    and not state_at(style, text, region.contents - 1).is_protected
    and every inside in region.contents..=at { state_at(style, text, inside).is_protected }
}

proof fn reads_from(style: CommentStyle, text: [u8], from: Int, at: Int) {
  require is_at_boundary(style, text, from), from <= at <= text.size
  decreases at - from
  claim fits(style, text, at, region_around(style, text, from, at))

  if from == at { return }
  if region_from(style, text, from) is some(region) {
    reads_region(style, text, region)
    if region.end is some(end) and end <= at { reads_from(style, text, end, at) }
  } else {
    reads_plain(style, text, from)
    if plain_end(text, from) <= at { reads_from(style, text, plain_end(text, from), at) }
  }
}

proof fn reads_text(style: CommentStyle, text: [u8], at: Int) {
  require 0 <= at <= text.size
  claim fits(style, text, at, region_at(style, text, at))

  if at >= body_start(text) { reads_from(style, text, body_start(text), at) }
}

pub proof fn key_is_outside(style: CommentStyle, text: [u8], from: Int, to: Int) {
  require 0 <= from <= to <= text.size, every at in from..to { syntax.is_key_byte(text[at]) }
  require not state_at(style, text, from).is_protected
  decreases to - from
  claim every at in from..=to { region_at(style, text, at) is none }

  reader_agrees(style, text, from)
  if from < to { key_is_outside(style, text, from + 1, to) }
}

proof fn key_start_agrees(style: CommentStyle, text: [u8], at: Int) {
  require 0 <= at < text.size
  claim state_at(style, text, at).key_may_start
    == (region_at(style, text, at) is none and not is_joined_before(style, text, at))

  reader_agrees(style, text, at)

  prove if at >= 2 {
    state_at(style, text, at - 1)
      == syntax.next_state(style, state_at(style, text, at - 2), text[at - 2])
  }
}

// The word that the reader finds is a key just where that key is spelled out as a whole word.
pub proof fn finds_spelling(
  style: CommentStyle,
  text: [u8],
  at: Int,
  key: [u8],
  ignore_case: Bool,
) {
  require 0 <= at < text.size, key.size > 0, every byte in key { syntax.is_key_byte(byte) }

  spec state = state_at(style, text, at)
  claim (folded(statements.key_at(style, state, text[at..]), ignore_case)
      == folded(key, ignore_case))
    == (is_spelled_at(text, at, key, ignore_case)
      and state.key_may_start
      and syntax.is_key_end(style, text[at + key.size..]))
}

pub proof fn words_agree(style: CommentStyle, text: [u8], at: Int, key: [u8], ignore_case: Bool) {
  require 0 <= at < text.size, key.size > 0, every byte in key { syntax.is_key_byte(byte) }

  spec word = statements.key_at(style, state_at(style, text, at), text[at..])
  claim is_bare_word(style, text, at, key, ignore_case)
    == (folded(word, ignore_case) == folded(key, ignore_case))

  key_start_agrees(style, text, at)
}

// A text that ends inside a region was last outside one on the line where that starts.
pub proof fn unclosed_agrees(style: CommentStyle, text: [u8], opened_at: Int) {
  spec state = state_at(style, text, text.size)

  require 0 <= opened_at <= text.size, not state_at(style, text, opened_at).is_protected
  require if state.is_protected {
    every at in opened_at + 1..=text.size { state_at(style, text, at).is_protected }
  }

  claim match unclosed_start(style, text) {
    none => not state.must_close
    some(start) => state.must_close
      and 0 <= start <= text.size
      and line_at(text, start) == line_at(text, opened_at)
  }

  reads_text(style, text, text.size)
}
