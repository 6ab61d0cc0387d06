// What a migration does, stated a byte at a time with no searcher. Only proofs use this.
part proofs/plain

import ./rules { Place, Table, folded, overlap }
import ./statements { Context, after_key, key_at, mark_of, next_context }
import ./syntax { CommentStyle, Key, State, next_state }

pub spec fn starts_with_word(word: [u8], style: CommentStyle, rest: [u8]) -> Bool {
  word.size <= rest.size
    and rest[..word.size] == word
    and syntax.is_key_end(style, rest[word.size..])
}

// Whether `rest`, which is read from `state`, starts with this key as a whole word.
pub spec fn is_key_at(key: [u8], style: CommentStyle, state: State, rest: [u8]) -> Bool {
  state.key_may_start and starts_with_word(key, style, rest)
}

// The name that a directive has once it's migrated.
pub spec fn new_name(table: Table, directive: [u8]) -> [u8] {
  index = table.rules.find_where(rule => {
    rule.old_key == folded(directive, table.ignore_case) and overlap(rule.place, :directive)
  }) else return directive

  table.rules[index].new_key
}

// Whether a word that starts in this context is in the place.
pub spec fn is_in_place(table: Table, context: Context, place: Place) -> Bool {
  match place {
    :anywhere => true
    :directive => context.part is not :body
    :values(host) => context.part is :body
      and folded(new_name(table, context.directive), table.ignore_case) == host
  }
}

// Which of the table's rules applies at the start of `rest`.
pub spec fn rule_at(table: Table, style: CommentStyle, context: Context, rest: [u8]) -> Int? {
  table.rules.find_where(rule => {
    folded(key_at(style, context.state, rest), table.ignore_case) == rule.old_key
      and is_in_place(table, context, rule.place)
  })
}

// Which of the table's rules applies at this position in a whole text.
pub spec fn rule_due(table: Table, style: CommentStyle, text: [u8], at: Int) -> Int? {
  if at < 0 or at >= text.size { return none }
  rule_at(table, style, statements.context_at(style, text, at), text[at..])
}

pub spec fn migrated(table: Table, style: CommentStyle, context: Context, rest: [u8]) -> [u8] {
  decreases rest.size

  if rest.size == 0 { return [] }
  if rule_at(table, style, context, rest) is some(index) {
    word = key_at(style, context.state, rest)
    return table.rules[index].new_key
      + migrated(table, style, after_key(context, word), rest[word.size..])
  }

  [rest[0]] + migrated(table, style, next_context(style, context, rest), rest[1..])
}

// Whether no rule applies anywhere in `rest`.
pub spec fn is_up_to_date(table: Table, style: CommentStyle, context: Context, rest: [u8]) -> Bool {
  decreases rest.size

  if rest.size == 0 { return true }
  rule_at(table, style, context, rest) is none
    and is_up_to_date(table, style, next_context(style, context, rest), rest[1..])
}

// The bytes of all the strings and comments in order, each with the bytes that open and close it.
pub spec fn protected_bytes(style: CommentStyle, state: State, rest: [u8]) -> [u8] {
  decreases rest.size

  if rest.size == 0 { return [] }
  next = next_state(style, state, rest[0])
  later = protected_bytes(style, next, rest[1..])
  if state.is_protected or next.is_protected { [rest[0]] + later } else { later }
}
