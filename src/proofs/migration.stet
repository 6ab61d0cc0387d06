// Why the loop over the searcher's matches does what plain.stet describes.
part of migration

spec fn occurs_at(text: [u8], key: [u8], at: Int) -> Bool {
  0 <= at <= text.size - key.size and text[at..at + key.size] == key
}

// Whether no old key starts in `from..to`, even as part of a word.
spec fn has_no_match(table: Table, text: [u8], from: Int, to: Int) -> Bool {
  every at in from..to {
    every index in 0..table.renames.size { not occurs_at(text, table.renames[index].old_key, at) }
  }
}

spec fn is_longest_match(table: Table, text: [u8], found: multi_search.Match) -> Bool {
  0 <= found.index < table.renames.size
    and occurs_at(text, table.renames[found.index].old_key, found.start)
    and found.end == found.start + table.renames[found.index].old_key.size
    and every index in 0..table.renames.size {
      if occurs_at(text, table.renames[index].old_key, found.start) {
        found.start + table.renames[index].old_key.size <= found.end
      }
    }
}

// Between matches, the plain migration copies the text.
proof fn copies_gap(
  table: Table,
  style: CommentStyle,
  state: State,
  text: [u8],
  from: Int,
  to: Int,
) {
  require 0 <= from <= to <= text.size, has_no_match(table, text, from, to)
  decreases to - from

  spec after = syntax.state_after(style, state, text[from..to])
  claim plain.migrated(table, style, state, text[from..])
    == text[from..to] + plain.migrated(table, style, after, text[to..])
  claim plain.is_up_to_date(table, style, state, text[from..])
    == plain.is_up_to_date(table, style, after, text[to..])

  if from < to {
    copies_gap(table, style, syntax.next_state(style, state, text[from]), text, from + 1, to)
  }
}

// A shorter match is followed by a byte of the longest one, so only the longest can be a key.
proof fn only_longest_applies(
  table: Table,
  style: CommentStyle,
  state: State,
  text: [u8],
  found: multi_search.Match,
) {
  require is_longest_match(table, text, found)

  spec is_key = state.key_may_start and syntax.is_key_end(style, text[found.end..])
  claim plain.rename_at(table, style, state, text[found.start..])
    == if is_key { some(found.index) } else { none }
}

// No key starts in the middle of a word, so the plain migration copies a match that isn't a key.
proof fn copies_word(
  table: Table,
  style: CommentStyle,
  state: State,
  text: [u8],
  from: Int,
  to: Int,
) {
  require 0 <= from < to <= text.size, every at in from..to { syntax.is_key_byte(text[at]) }
  require plain.rename_at(table, style, state, text[from..]) is none
  decreases to - from

  spec after = syntax.state_after(style, state, text[from..to])
  claim plain.migrated(table, style, state, text[from..])
    == text[from..to] + plain.migrated(table, style, after, text[to..])
  claim plain.is_up_to_date(table, style, state, text[from..])
    == plain.is_up_to_date(table, style, after, text[to..])

  spec next = syntax.next_state(style, state, text[from])
  if from + 1 < to { copies_word(table, style, next, text, from + 1, to) }
}

// A shorter match is followed by a byte of the longest one, and a later one follows such a byte.
proof fn only_longest_stands_alone(
  table: Table,
  style: CommentStyle,
  text: [u8],
  from_line: Int,
  from: Int,
  found: multi_search.Match,
) {
  require 0 <= from <= found.start, has_no_match(table, text, from, found.start)
  require is_longest_match(table, text, found),
    not is_mentioned_before(table, style, text, from_line, from)
  claim is_mentioned_before(table, style, text, from_line, found.end)
    == (line_at(text, found.start) >= from_line
      and grammar.stands_alone(style, text, found.start, table.renames[found.index].old_key))
}

proof fn due_key_stands_alone(table: Table, style: CommentStyle, text: [u8], at: Int) {
  claim if plain.rename_due(table, style, text, at) is some(index) {
    grammar.stands_alone(style, text, at, table.renames[index].old_key)
  }
}
