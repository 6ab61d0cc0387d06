// Why a migration keeps strings and comments, and leaves nothing for a second run.
part of plain

proof fn key_is_unprotected(style: CommentStyle, state: State, key: [u8], rest: [u8]) {
  require key.size > 0, every byte in key { syntax.is_key_byte(byte) }, not state.is_protected
  decreases key.size
  claim protected_bytes(style, state, key + rest) == protected_bytes(style, :in_word, rest)

  if key.size > 1 { key_is_unprotected(style, :in_word, key[1..], rest) }
}

// `key_at` finds a key just where it's a whole word.
proof fn finds_key(style: CommentStyle, state: State, key: [u8], rest: [u8]) {
  require key.size > 0, every byte in key { syntax.is_key_byte(byte) }
  claim (key_at(style, state, rest) == key) == is_key_at(key, style, state, rest)
}

// What `key_at` finds is a whole word, unless it's empty.
proof fn found_key_is_whole(style: CommentStyle, state: State, rest: [u8]) {
  spec word = key_at(style, state, rest)
  claim every byte in word { syntax.is_key_byte(byte) }
  claim word.size == 0 or is_key_at(word, style, state, rest)
}

// No other rule has the same old key and applies in the same context.
pub proof fn only_one_applies(
  table: Table,
  style: CommentStyle,
  context: Context,
  rest: [u8],
  index: Int,
) {
  require 0 <= index < table.rules.size

  spec rule = table.rules[index]
  claim (rule_at(table, style, context, rest) == index)
    == (folded(key_at(style, context.state, rest), table.ignore_case) == rule.old_key
      and is_in_place(table, context, rule.place))
}

// The context that a second run has, where the first had this one.
spec fn renamed(table: Table, context: Context) -> Context {
  Context { ..context, directive: new_name(table, context.directive) }
}

// A directive's new name isn't renamed again, so its values stay in the same place.
proof fn keeps_places(table: Table, context: Context) {
  claim every rule in table.rules {
    is_in_place(table, renamed(table, context), rule.place)
      == is_in_place(table, context, rule.place)
  }
}

// Whether two texts are the same for `size` bytes, or until each has a key's byte.
spec fn start_alike(a: [u8], b: [u8], size: Int) -> Bool {
  decreases max(size, 0)

  if size <= 0 { return true }
  if a.size == 0 or b.size == 0 { return a.size == b.size }
  if syntax.is_key_byte(a[0]) { return syntax.is_key_byte(b[0]) }
  a[0] == b[0] and start_alike(a[1..], b[1..], size - 1)
}

proof fn keeps_start(table: Table, style: CommentStyle, context: Context, rest: [u8], size: Int) {
  decreases rest.size
  claim start_alike(rest, migrated(table, style, context, rest), size)

  if rest.size > 0 and not syntax.is_key_byte(rest[0]) {
    keeps_start(table, style, next_context(style, context, rest), rest[1..], size - 1)
  }
}

// Neither a mark nor the end of a key depends on which key comes next.
proof fn read_alike(style: CommentStyle, context: Context, a: [u8], b: [u8]) {
  require start_alike(a, b, statements.window_size)
  claim mark_of(style, context, a) == mark_of(style, context, b)
  claim if a.size == 0 or not syntax.is_key_byte(a[0]) {
    syntax.is_key_end(style, a) == syntax.is_key_end(style, b)
  }
}

// A word that's been entered is copied to its end, so it can't turn into another.
proof fn keeps_word(table: Table, style: CommentStyle, context: Context, word: [u8], rest: [u8]) {
  require every byte in word { syntax.is_key_byte(byte) }, context.state == :in_word
  decreases word.size

  spec output = migrated(table, style, context, rest)
  claim starts_with_word(word, style, output) == starts_with_word(word, style, rest)

  if word.size > 0 and rest.size > 0 and rest[0] == word[0] {
    keeps_word(table, style, next_context(style, context, rest), word[1..], rest[1..])
  }
}

// Where a byte is copied, the output starts with the same key as the input, or with none.
proof fn keeps_key(table: Table, style: CommentStyle, context: Context, rest: [u8]) {
  require rest.size > 0, rule_at(table, style, context, rest) is none

  spec before = key_at(style, context.state, rest)
  spec after = key_at(style, context.state, migrated(table, style, context, rest))
  claim before == after

  spec key = if before.size > 0 { before } else { after }
  if key.size > 0 {
    finds_key(style, context.state, key, rest)
    finds_key(style, context.state, key, migrated(table, style, context, rest))
    keeps_word(table, style, next_context(style, context, rest), key[1..], rest[1..])
  }
}

// A second run reads a copied byte as the first did, and has nothing to rewrite there either.
proof fn copied_byte_reads_alike(table: Table, style: CommentStyle, context: Context, rest: [u8]) {
  require rest.size > 0, rule_at(table, style, context, rest) is none

  spec output = migrated(table, style, context, rest)
  claim rule_at(table, style, renamed(table, context), output) is none
  claim next_context(style, renamed(table, context), output)
    == renamed(table, next_context(style, context, rest))

  keeps_key(table, style, context, rest)
  keeps_start(table, style, context, rest, statements.window_size)
  read_alike(style, context, rest, output)
}

// A key's first byte leaves the reader as the whole key does.
proof fn enters_key(style: CommentStyle, context: Context, key: [u8], rest: [u8]) {
  require key.size > 0, every byte in key { syntax.is_key_byte(byte) }
  require is_key_at(key, style, context.state, rest)
  claim next_context(style, context, rest) == after_key(context, key)
}

proof fn word_is_up_to_date(
  table: Table,
  style: CommentStyle,
  context: Context,
  word: [u8],
  rest: [u8],
) {
  require every byte in word { syntax.is_key_byte(byte) }, context == after_key(context, [])
  decreases word.size
  claim is_up_to_date(table, style, context, word + rest)
    == is_up_to_date(table, style, context, rest)

  if word.size > 0 { word_is_up_to_date(table, style, context, word[1..], rest) }
}

// The replacement is still a whole word in the same place. Since the table has no chain there, it
// isn't replaced again.
proof fn replacement_is_up_to_date(
  table: Table,
  style: CommentStyle,
  context: Context,
  index: Int,
  word: [u8],
  rest: [u8],
) {
  require 0 <= index < table.rules.size, context.state.key_may_start, syntax.is_key_end(style, rest)
  require is_in_place(table, context, table.rules[index].place)
  require folded(word, table.ignore_case) == table.rules[index].old_key

  spec rule = table.rules[index]
  spec next = renamed(table, after_key(context, word))
  claim is_up_to_date(table, style, renamed(table, context), rule.new_key + rest)
    == is_up_to_date(table, style, next, rest)

  spec output = rule.new_key + rest
  keeps_places(table, context)
  enters_key(style, renamed(table, context), rule.new_key, output)
  word_is_up_to_date(table, style, next, rule.new_key[1..], rest)
}

pub proof fn keeps_protected_bytes(
  table: Table,
  style: CommentStyle,
  context: Context,
  rest: [u8],
) {
  decreases rest.size
  claim protected_bytes(style, context.state, migrated(table, style, context, rest))
    == protected_bytes(style, context.state, rest)

  if rest.size == 0 { return }
  if rule_at(table, style, context, rest) is some(index) {
    spec rule = table.rules[index]
    spec word = key_at(style, context.state, rest)
    spec after = rest[word.size..]
    spec next = after_key(context, word)
    key_is_unprotected(style, context.state, word, after)
    key_is_unprotected(style, context.state, rule.new_key, migrated(table, style, next, after))
    keeps_protected_bytes(table, style, next, after)
  } else {
    keeps_protected_bytes(table, style, next_context(style, context, rest), rest[1..])
  }
}

pub proof fn leaves_no_old_key(table: Table, style: CommentStyle, context: Context, rest: [u8]) {
  decreases rest.size
  claim is_up_to_date(table, style, renamed(table, context), migrated(table, style, context, rest))

  if rest.size == 0 { return }
  if rule_at(table, style, context, rest) is some(index) {
    spec word = key_at(style, context.state, rest)
    spec after = rest[word.size..]
    spec next = after_key(context, word)
    found_key_is_whole(style, context.state, rest)
    replacement_is_up_to_date(
      table,
      style,
      context,
      index,
      word,
      migrated(table, style, next, after),
    )
    leaves_no_old_key(table, style, next, after)
  } else {
    copied_byte_reads_alike(table, style, context, rest)
    leaves_no_old_key(table, style, next_context(style, context, rest), rest[1..])
  }
}

pub proof fn keeps_up_to_date_text(
  table: Table,
  style: CommentStyle,
  context: Context,
  rest: [u8],
) {
  require is_up_to_date(table, style, context, rest)
  decreases rest.size
  claim migrated(table, style, context, rest) == rest

  if rest.size > 0 {
    keeps_up_to_date_text(table, style, next_context(style, context, rest), rest[1..])
  }
}
