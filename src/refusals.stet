// Refuses a text if its quotes make it unsafe to say what's inside a string or a comment.
// `survey` finds a string that's never closed or that spans lines, which is a refusal if
// `has_old_key` finds a key that it could affect. doubts.stet finds a key in doubt.
part proofs/refusals

import extra/multi_search
import ./doubts
import ./grammar { line_at }
import ./migration { Migration, Migrator, has_no_match, is_longest_match }
import ./plain
import ./rules { Table }
import ./syntax { CommentStyle, State, is_in_string, next_state, state_at }

pub table Reason | message: Str {
  never_closed   | "a string or a comment is never closed"
  key_in_doubt   | "an old key may be in a string or a comment"
  spans_lines    | "a string spans lines; if it's meant to, use --long-strings"
}

pub data Untrusted { line_number: Int, reason: Reason }

// Whether the text ends inside a string or a block comment and mentions an old key, has a rewrite
// that's in doubt, or has an old key on or after the first line of a string that spans lines.
// `long_strings` turns off the last of those alone.
pub spec fn is_untrusted(migrator: Migrator, text: [u8], long_strings: Bool) -> Bool {
  (grammar.unclosed_start(migrator.style, text) is not none
      and mentions_old_key(migrator.table, migrator.style, text, 1))
    or doubts.first_line_with_unclear_quotes(migrator.style, text, migrator.migrate(text).rewrites)
      is not none
    or doubts.first_line_in_hidden_string(migrator.style, text, migrator.migrate(text).rewrites)
      is not none
    or (not long_strings and has_key_after_long_string(migrator.table, migrator.style, text))
}

// Whether an old key stands by itself on `from_line` or later.
spec fn mentions_old_key(table: Table, style: CommentStyle, text: [u8], from_line: Int) -> Bool {
  is_mentioned_before(table, style, text, from_line, text.size)
}

spec fn is_mentioned_before(
  table: Table,
  style: CommentStyle,
  text: [u8],
  from_line: Int,
  end: Int,
) -> Bool {
  any at in 0..min(end, text.size) {
    line_at(text, at) >= from_line and any rule in table.rules {
      grammar.stands_alone(style, text, at, rule.old_key, table.ignore_case)
    }
  }
}

// Whether an old key stands by itself on or after a line where a string runs on to the next.
spec fn has_key_after_long_string(table: Table, style: CommentStyle, text: [u8]) -> Bool {
  any at in 0..text.size {
    grammar.runs_on_at(style, text, at) and mentions_old_key(table, style, text, line_at(text, at))
  }
}

// Migrates the text, or fails with the first refusal that applies. `long_strings` says that strings
// which span lines are meant.
pub fn migrate_if_trusted(migrator: Migrator, text: [u8], long_strings: Bool) -> Migration {
  claim fails == is_untrusted(migrator, text, long_strings)
  claim if succeeds { result == migrator.migrate(text) }

  // The order of these four decides which message and line the operator gets, so it has to stay.
  // That's why the two checks for a key in doubt are apart.
  found = survey(migrator.style, text)

  // A stray quote turns the strings after it inside out, so no rewrite could be trusted.
  if found.unclosed_line_number is some(line_number) and has_old_key(migrator, text) {
    fail Untrusted { line_number, reason: :never_closed }
  }

  migrated = migrator.migrate(text)
  if doubts.first_line_with_unclear_quotes(migrator.style, text, migrated.rewrites)
      is some(line_number) {
    fail Untrusted { line_number, reason: :key_in_doubt }
  }

  // Two stray quotes read as one long string, and the text can't tell that from a real one.
  if not long_strings
      and found.long_string_line_number is some(line_number)
      and has_old_key(migrator, text, from_line: line_number) {
    fail Untrusted { line_number, reason: :spans_lines }
  }

  if doubts.first_line_in_hidden_string(migrator.style, text, migrated.rewrites)
      is some(line_number) {
    fail Untrusted { line_number, reason: :key_in_doubt }
  }

  migrated
}

// A text that doesn't mention an old key has no rewrites, however its quotes pair up.
pub proof fn rewrites_need_old_key(migrator: Migrator, text: [u8]) {
  claim migrator.migrate(text).rewrites.is_empty()
    or mentions_old_key(migrator.table, migrator.style, text, 1)

  if migrator.migrate(text).rewrites.first() is some(first) {
    due_key_stands_alone(migrator.table, migrator.style, text, first.start)
  }
}

// Returns whether an old key stands by itself on `from_line` or later, even in a string or a
// comment.
pub fn has_old_key(migrator: Migrator, text: [u8], from_line: Int = 1) -> Bool {
  claim result == mentions_old_key(migrator.table, migrator.style, text, from_line)

  var at = 0, line_number = 1
  while migrator.next_match(text, at) is some(found) {
    invariant 0 <= at <= text.size and line_number == line_at(text, at)

    // Nothing that has been passed over was a mention.
    invariant not is_mentioned_before(migrator.table, migrator.style, text, from_line, at)

    proof only_longest_stands_alone(migrator.table, migrator.style, text, from_line, at, found)
    line_number += text[at..found.start].count(byte => byte == '\n')
    prove text[found.start..found.end].count(byte => byte == '\n') == 0
    follows_word = text.get(found.start - 1) is some(byte) and syntax.is_key_byte(byte)
    stands_alone = not follows_word and syntax.key_may_end(migrator.style, text[found.end..])
    if stands_alone and line_number >= from_line { return true }
    at = found.end
  }

  false
}

// The lines that may have a stray quote: where a string or a block comment opens that's never
// closed, and where the first string opens that runs on to the next line.
data Survey { unclosed_line_number: Int?, long_string_line_number: Int? }

fn survey(style: CommentStyle, text: [u8]) -> Survey {
  claim match grammar.unclosed_start(style, text) {
    some(start) => result.unclosed_line_number == line_at(text, start)
    none => result.unclosed_line_number is none
  }

  claim every at in 0..text.size {
    if grammar.runs_on_at(style, text, at) {
      result.long_string_line_number is some(first) and first <= line_at(text, at)
    }
  }

  claim if result.long_string_line_number is some(first) {
    any at in 0..text.size {
      grammar.runs_on_at(style, text, at) and line_at(text, at) == first
    }
  }

  var state = State.start, opened_at = 0, runs_on_at: Int? = none
  for at, byte in text {
    invariant state == state_at(style, text, at)

    // `opened_at` is the last place where the reader was outside strings and comments.
    invariant 0 <= opened_at <= at and not state_at(style, text, opened_at).is_protected
    invariant if state.is_protected {
      every inside in opened_at + 1..=at { state_at(style, text, inside).is_protected }
    }

    // `runs_on_at` is the first LF inside a string.
    invariant if runs_on_at is some(first) {
      0 <= first < at and grammar.runs_on_at(style, text, first)
    }

    invariant every earlier in 0..(runs_on_at else at) {
      not grammar.runs_on_at(style, text, earlier)
    }

    if not state.is_protected { opened_at = at }
    if byte == '\n' and is_in_string(state) and runs_on_at is none { runs_on_at = at }
    state = next_state(style, state, byte)
  }

  proof grammar.unclosed_agrees(style, text, opened_at)
  Survey {
    unclosed_line_number: if state.must_close { line_number_at(text, opened_at) } else { none },
    long_string_line_number: runs_on_at.map(at => line_number_at(text, at)),
  }
}

fn line_number_at(text: [u8], at: Int) -> Int { 1 + text[..at].count(byte => byte == '\n') }
