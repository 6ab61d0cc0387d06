// Why the list of rewrites is complete and in order, and says all that happens to the text.
part of migration

// Whether `rewrites` lists the rules that are due before `to`, and turns that part of the text
// into `migrated`.
spec fn is_listed_up_to(
  table: Table,
  style: CommentStyle,
  text: [u8],
  to: Int,
  rewrites: [Rewrite],
  migrated: [u8],
) -> Bool {
  0 <= to <= text.size
    and (every start in 0..to {
      if plain.rule_due(table, style, text, start) is not none {
        any rewrite in rewrites { rewrite.start == start }
      }
    })
    and (every rewrite in rewrites {
      plain.rule_due(table, style, text, rewrite.start) == rewrite.rule_index
        and table.rules.get(rewrite.rule_index) is some(rule)
        and rewrite.start + rule.old_key.size <= to
    })
    and (every later in 0..rewrites.size {
      every earlier in 0..later { rewrites[earlier].start < rewrites[later].start }
    })
    and migrated == with_rewrites(table, text[..to], rewrites)
}

proof fn none_due_in_word(table: Table, style: CommentStyle, text: [u8], from: Int, to: Int) {
  require 0 <= from < to <= text.size, every at in from..to { syntax.is_key_byte(text[at]) }
  claim every at in from + 1..to { plain.rule_due(table, style, text, at) is none }
}

proof fn lists_copy(
  table: Table,
  style: CommentStyle,
  text: [u8],
  from: Int,
  to: Int,
  rewrites: [Rewrite],
  migrated: [u8],
) {
  require is_listed_up_to(table, style, text, from, rewrites, migrated), from <= to <= text.size
  require every at in from..to { plain.rule_due(table, style, text, at) is none }
  claim is_listed_up_to(table, style, text, to, rewrites, migrated + text[from..to])
}

proof fn lists_key(
  table: Table,
  style: CommentStyle,
  text: [u8],
  next: Rewrite,
  rewrites: [Rewrite],
  migrated: [u8],
) {
  require is_listed_up_to(table, style, text, next.start, rewrites, migrated)
  require plain.rule_due(table, style, text, next.start) == next.rule_index

  spec rule = table.rules[next.rule_index]
  spec end = next.start + rule.old_key.size
  claim is_listed_up_to(table, style, text, end, rewrites + [next], migrated + rule.new_key)
}
