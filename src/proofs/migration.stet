// Why the loop over the searcher's matches does what plain.stet describes.
part of migration

spec fn occurs_at(table: Table, index: Int, text: [u8], at: Int) -> Bool {
  table.rules.get(index) is some(rule)
    and grammar.is_spelled_at(text, at, rule.old_key, table.ignore_case)
}

// A search passes over no needle, and prefers no shorter one.
proof fn search_reaches(
  needles: [[u8]],
  ignore_case: Bool,
  searcher: multi_search.Searcher,
  text: [u8],
  from: Size,
  at: Size,
  index: Size,
) {
  require needles.size <= Size.max_items(), text.size <= Size.max_items()
  require multi_search.compile(needles, :longest, ignore_case) is some(compiled)
    and identical(compiled, searcher)
  require from <= at, index < needles.size

  spec key = needles[index]

  require at + key.size <= text.size
  require if ignore_case {
    every k in 0..key.size { text[at + k].lower_ascii() == key[k].lower_ascii() }
  } else {
    text[at..at + key.size] == key
  }

  claim searcher.find(text, from) is some(found) and found.start <= at
  claim if searcher.find(text, from) is some(found) and found.start == at {
    found.end >= at + key.size
  }

  // The searcher's claims are about its private tables. Naming a search from `at` lets the prover
  // apply them to that position.
  prove searcher.find(text, at) is some(here) and here.start == at
}

// Whether no old key starts in `from..to`, even as part of a word.
pub spec fn has_no_match(table: Table, text: [u8], from: Int, to: Int) -> Bool {
  every at in from..to {
    every index in 0..table.rules.size { not occurs_at(table, index, text, at) }
  }
}

pub spec fn is_longest_match(table: Table, text: [u8], found: multi_search.Match) -> Bool {
  0 <= found.index < table.rules.size
    and occurs_at(table, found.index, text, found.start)
    and found.end == found.start + table.rules[found.index].old_key.size
    and every index in 0..table.rules.size {
      if occurs_at(table, index, text, found.start) {
        found.start + table.rules[index].old_key.size <= found.end
      }
    }
}

// What the plain migration makes of the text from `at` on.
spec fn migrated_from(table: Table, style: CommentStyle, text: [u8], at: Int) -> [u8] {
  if 0 <= at <= text.size {
    plain.migrated(table, style, context_at(style, text, at), text[at..])
  } else {
    []
  }
}

spec fn is_up_to_date_from(table: Table, style: CommentStyle, text: [u8], at: Int) -> Bool {
  0 <= at <= text.size
    and plain.is_up_to_date(table, style, context_at(style, text, at), text[at..])
}

// Where no rule is due, the plain migration copies the text.
proof fn copies(table: Table, style: CommentStyle, text: [u8], from: Int, to: Int) {
  require 0 <= from <= to <= text.size
  require every at in from..to { plain.rule_due(table, style, text, at) is none }
  decreases to - from

  claim migrated_from(table, style, text, from)
    == text[from..to] + migrated_from(table, style, text, to)
  claim is_up_to_date_from(table, style, text, from) == is_up_to_date_from(table, style, text, to)

  if from < to { copies(table, style, text, from + 1, to) }
}

proof fn none_due_in_gap(table: Table, style: CommentStyle, text: [u8], from: Int, to: Int) {
  require 0 <= from <= to <= text.size, has_no_match(table, text, from, to)
  claim every at in from..to { plain.rule_due(table, style, text, at) is none }
}

proof fn stays_in_word(style: CommentStyle, text: [u8], from: Int, to: Int) {
  spec context = context_at(style, text, from)

  require 0 <= from <= to <= text.size, every at in from..to { syntax.is_key_byte(text[at]) }
  require context == statements.after_key(context, [])
  decreases to - from

  claim context_at(style, text, to) == context

  if from < to { stays_in_word(style, text, from, to - 1) }
}

// Where a rule is due, the plain migration makes it, and goes on after the old key.
proof fn replaces(table: Table, style: CommentStyle, text: [u8], at: Int, index: Int) {
  require plain.rule_due(table, style, text, at) == index

  spec rule = table.rules[index]
  spec end = at + rule.old_key.size
  claim migrated_from(table, style, text, at)
    == rule.new_key + migrated_from(table, style, text, end)
  claim not is_up_to_date_from(table, style, text, at)

  stays_in_word(style, text, at + 1, end)
}

// A shorter match is followed by a byte of the longest one, so only the longest can be a key.
proof fn only_longest_applies(
  table: Table,
  style: CommentStyle,
  text: [u8],
  found: multi_search.Match,
) {
  require is_longest_match(table, text, found)

  spec is_word = syntax.state_at(style, text, found.start).key_may_start
    and syntax.is_key_end(style, text[found.end..])
  claim if plain.rule_due(table, style, text, found.start) is some(index) {
    is_word and table.rules[index].old_key == table.rules[found.index].old_key
  }
}
