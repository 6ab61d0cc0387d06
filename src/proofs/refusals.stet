// Why the searcher's matches lead to every old key that stands by itself.
part of refusals

// A shorter match is followed by a byte of the longest one, and a later one follows such a byte.
proof fn only_longest_stands_alone(
  table: Table,
  style: CommentStyle,
  text: [u8],
  from_line: Int,
  from: Int,
  found: multi_search.Match,
) {
  require 0 <= from <= found.start, has_no_match(table, text, from, found.start)
  require is_longest_match(table, text, found),
    not is_mentioned_before(table, style, text, from_line, from)
  claim is_mentioned_before(table, style, text, from_line, found.end)
    == (line_at(text, found.start) >= from_line
      and grammar.stands_alone(
        style,
        text,
        found.start,
        table.rules[found.index].old_key,
        table.ignore_case,
      ))
}

proof fn due_key_stands_alone(table: Table, style: CommentStyle, text: [u8], at: Int) {
  claim if plain.rule_due(table, style, text, at) is some(index) {
    grammar.stands_alone(style, text, at, table.rules[index].old_key, table.ignore_case)
  }
}
