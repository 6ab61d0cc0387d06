// Why a migration keeps strings and comments, and leaves nothing for a second run.
part of plain

proof fn key_is_unprotected(style: CommentStyle, state: State, key: [u8], rest: [u8]) {
  require key.size > 0, every byte in key { syntax.is_key_byte(byte) }, not state.is_protected
  decreases key.size
  claim protected_bytes(style, state, key + rest) == protected_bytes(style, :in_word, rest)

  if key.size > 1 { key_is_unprotected(style, :in_word, key[1..], rest) }
}

// A word that's been entered is copied to its end, so it can't turn into a key.
proof fn keeps_word(table: Table, style: CommentStyle, word: [u8], rest: [u8]) {
  require every byte in word { syntax.is_key_byte(byte) }
  require starts_with_word(word, style, migrated(table, style, :in_word, rest))
  decreases word.size
  claim starts_with_word(word, style, rest)

  if word.size > 0 { keeps_word(table, style, word[1..], rest[1..]) }
}

// Copying a byte at which no key started doesn't start one in the output.
proof fn copied_byte_starts_no_key(table: Table, style: CommentStyle, state: State, rest: [u8]) {
  require rest.size > 0, rename_at(table, style, state, rest) is none

  spec output = migrated(table, style, state, rest)
  claim rename_at(table, style, state, output) is none

  if rename_at(table, style, state, output) is some(index) {
    spec key = table.renames[index].old_key
    keeps_word(table, style, key[1..], rest[1..])
  }
}

proof fn word_is_up_to_date(
  table: Table,
  style: CommentStyle,
  state: State,
  word: [u8],
  rest: [u8],
) {
  require word.size > 0, every byte in word { syntax.is_key_byte(byte) }, not state.is_protected
  require rename_at(table, style, state, word + rest) is none
  decreases word.size
  claim is_up_to_date(table, style, state, word + rest)
    == is_up_to_date(table, style, :in_word, rest)

  if word.size > 1 { word_is_up_to_date(table, style, :in_word, word[1..], rest) }
}

pub proof fn keeps_protected_bytes(table: Table, style: CommentStyle, state: State, rest: [u8]) {
  decreases rest.size
  claim protected_bytes(style, state, migrated(table, style, state, rest))
    == protected_bytes(style, state, rest)

  if rest.size == 0 { return }
  if rename_at(table, style, state, rest) is some(index) {
    spec rename = table.renames[index]
    spec after = rest[rename.old_key.size..]
    key_is_unprotected(style, state, rename.old_key, after)
    key_is_unprotected(style, state, rename.new_key, migrated(table, style, :in_word, after))
    keeps_protected_bytes(table, style, :in_word, after)
  } else {
    spec next = next_state(style, state, rest[0])
    keeps_protected_bytes(table, style, next, rest[1..])
  }
}

pub proof fn leaves_no_old_key(table: Table, style: CommentStyle, state: State, rest: [u8]) {
  decreases rest.size
  claim is_up_to_date(table, style, state, migrated(table, style, state, rest))

  if rest.size == 0 { return }
  if rename_at(table, style, state, rest) is some(index) {
    spec rename = table.renames[index]
    spec after = rest[rename.old_key.size..]
    spec output = migrated(table, style, :in_word, after)

    // The replacement is still a whole word, and since the table has no chain, it's not an old key.
    prove rename_at(table, style, state, rename.new_key + output) is none
    word_is_up_to_date(table, style, state, rename.new_key, output)
    leaves_no_old_key(table, style, :in_word, after)
  } else {
    spec next = next_state(style, state, rest[0])
    copied_byte_starts_no_key(table, style, state, rest)
    leaves_no_old_key(table, style, next, rest[1..])
  }
}

pub proof fn keeps_up_to_date_text(table: Table, style: CommentStyle, state: State, rest: [u8]) {
  require is_up_to_date(table, style, state, rest)
  decreases rest.size
  claim migrated(table, style, state, rest) == rest

  if rest.size > 0 {
    keeps_up_to_date_text(table, style, next_state(style, state, rest[0]), rest[1..])
  }
}
