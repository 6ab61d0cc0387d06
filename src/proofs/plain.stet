// Why a migration keeps strings and comments, and leaves nothing for a second run.
part of plain

proof fn key_is_unprotected(style: CommentStyle, state: State, key: [u8], rest: [u8]) {
  require key.size > 0, every byte in key { syntax.is_key_byte(byte) }, not state.is_protected
  decreases key.size
  claim protected_bytes(style, state, key + rest) == protected_bytes(style, :in_word, rest)

  prove next_state(style, state, key[0]) == :in_word
  prove (key + rest)[1..] == key[1..] + rest

  if key.size > 1 { key_is_unprotected(style, :in_word, key[1..], rest) }
}

// The end of a key is judged by up to two bytes, and neither can be the start of another key.
proof fn keeps_key_end(table: Table, style: CommentStyle, rest: [u8]) {
  claim syntax.is_key_end(style, migrated(table, style, :in_word, rest))
    == syntax.is_key_end(style, rest)

  prove rename_at(table, style, :in_word, rest) is none

  if rest.size > 0 and rest[0] == '/' {
    prove rename_at(table, style, :after_slash, rest[1..]) is none
    spec after = migrated(table, style, :after_slash, rest[1..])
    prove migrated(table, style, :in_word, rest) == [rest[0]] + after
    prove if rest.size > 1 { after.size > 0 and after[0] == rest[1] } else { after.size == 0 }
  }
}

// A word that's been entered is copied to its end, so it can't turn into a key.
proof fn keeps_word(table: Table, style: CommentStyle, word: [u8], rest: [u8]) {
  require every byte in word { syntax.is_key_byte(byte) }
  require starts_with_word(word, style, migrated(table, style, :in_word, rest))
  decreases word.size
  claim starts_with_word(word, style, rest)

  if word.size == 0 {
    keeps_key_end(table, style, rest)
  } else {
    spec output = migrated(table, style, :in_word, rest)
    prove rename_at(table, style, :in_word, rest) is none
    prove rest.size > 0 and output[0] == rest[0] and output[0] == word[0]
    prove next_state(style, :in_word, rest[0]) == :in_word
    prove output[1..] == migrated(table, style, :in_word, rest[1..])
    first_byte_of_word(word, style, output)
    first_byte_of_word(word, style, rest)
    keeps_word(table, style, word[1..], rest[1..])
  }
}

proof fn first_byte_of_word(word: [u8], style: CommentStyle, text: [u8]) {
  require word.size > 0, text.size > 0
  claim starts_with_word(word, style, text)
    == (text[0] == word[0] and starts_with_word(word[1..], style, text[1..]))

  if word.size <= text.size {
    prove text[word.size..] == text[1..][word.size - 1..]
    prove text[..word.size] == [text[0]] + text[1..][..word.size - 1]
    prove word == [word[0]] + word[1..]
  }
}

// Copying a byte at which no key started doesn't start one in the output.
proof fn copied_byte_starts_no_key(table: Table, style: CommentStyle, state: State, rest: [u8]) {
  require rest.size > 0, rename_at(table, style, state, rest) is none

  spec output = migrated(table, style, state, rest)
  claim rename_at(table, style, state, output) is none

  if rename_at(table, style, state, output) is some(index) {
    spec key = table.renames[index].old_key
    first_byte_of_word(key, style, output)
    first_byte_of_word(key, style, rest)
    prove output[0] == rest[0] and next_state(style, state, rest[0]) == :in_word
    prove output[1..] == migrated(table, style, :in_word, rest[1..])
    keeps_word(table, style, key[1..], rest[1..])
    prove is_key_at(key, style, state, rest)
  }
}

// This is where it matters that the table has no chain.
proof fn replacement_is_no_key(
  table: Table,
  style: CommentStyle,
  state: State,
  index: Int,
  rest: [u8],
) {
  require 0 <= index < table.renames.size, syntax.is_key_end(style, rest)
  claim rename_at(table, style, state, table.renames[index].new_key + rest) is none

  spec new_key = table.renames[index].new_key
  spec output = new_key + rest
  if rename_at(table, style, state, output) is some(other) {
    spec old_key = table.renames[other].old_key
    prove is_key_at(old_key, style, state, output)
    prove if old_key.size < new_key.size {
      output[old_key.size..][0] == new_key[old_key.size]
        and syntax.is_key_byte(new_key[old_key.size])
    }

    prove if old_key.size > new_key.size {
      rest[0] == old_key[new_key.size] and syntax.is_key_byte(old_key[new_key.size])
    }

    prove old_key.size == new_key.size
    prove old_key == new_key
  }
}

proof fn word_is_up_to_date(
  table: Table,
  style: CommentStyle,
  state: State,
  word: [u8],
  rest: [u8],
) {
  require word.size > 0, every byte in word { syntax.is_key_byte(byte) }, not state.is_protected
  require rename_at(table, style, state, word + rest) is none
  decreases word.size
  claim is_up_to_date(table, style, state, word + rest)
    == is_up_to_date(table, style, :in_word, rest)

  prove next_state(style, state, word[0]) == :in_word
  prove (word + rest)[1..] == word[1..] + rest

  if word.size > 1 { word_is_up_to_date(table, style, :in_word, word[1..], rest) }
}

pub proof fn keeps_protected_bytes(table: Table, style: CommentStyle, state: State, rest: [u8]) {
  decreases rest.size
  claim protected_bytes(style, state, migrated(table, style, state, rest))
    == protected_bytes(style, state, rest)

  if rest.size == 0 { return }
  if rename_at(table, style, state, rest) is some(index) {
    spec rename = table.renames[index]
    spec after = rest[rename.old_key.size..]
    prove rest == rename.old_key + after
    key_is_unprotected(style, state, rename.old_key, after)
    key_is_unprotected(style, state, rename.new_key, migrated(table, style, :in_word, after))
    keeps_protected_bytes(table, style, :in_word, after)
  } else {
    spec next = next_state(style, state, rest[0])
    prove migrated(table, style, state, rest)[1..] == migrated(table, style, next, rest[1..])
    keeps_protected_bytes(table, style, next, rest[1..])
  }
}

pub proof fn leaves_no_old_key(table: Table, style: CommentStyle, state: State, rest: [u8]) {
  decreases rest.size
  claim is_up_to_date(table, style, state, migrated(table, style, state, rest))

  if rest.size == 0 { return }
  if rename_at(table, style, state, rest) is some(index) {
    spec rename = table.renames[index]
    spec after = rest[rename.old_key.size..]
    spec output = migrated(table, style, :in_word, after)
    keeps_key_end(table, style, after)
    replacement_is_no_key(table, style, state, index, output)
    word_is_up_to_date(table, style, state, rename.new_key, output)
    leaves_no_old_key(table, style, :in_word, after)
  } else {
    spec next = next_state(style, state, rest[0])
    prove migrated(table, style, state, rest)[1..] == migrated(table, style, next, rest[1..])
    copied_byte_starts_no_key(table, style, state, rest)
    leaves_no_old_key(table, style, next, rest[1..])
  }
}

pub proof fn keeps_up_to_date_text(table: Table, style: CommentStyle, state: State, rest: [u8]) {
  require is_up_to_date(table, style, state, rest)
  decreases rest.size
  claim migrated(table, style, state, rest) == rest

  if rest.size > 0 {
    keeps_up_to_date_text(table, style, next_state(style, state, rest[0]), rest[1..])
  }
}
