// Migrates the text of one file.
part proofs/migration, proofs/listing, proofs/letter_case

import extra/multi_search
import ./grammar { line_at }
import ./plain
import ./rules { Place, Table, fold }
import ./statements { context_at, first_context }
import ./syntax { CommentStyle, Key, State }

pub type Migrator {
  pub readonly table: Table,
  pub readonly style: CommentStyle,
  searcher: multi_search.Searcher,
  indexes: Map<(List<u8>, Place), Size>,  // of the rules, by old key and place
  longest_name: Size,                     // the size of the longest old key or HOST
}
  claim compile(@table) is some(compiled) and identical(compiled, @searcher)
  claim every index, rule in @table.rules { @indexes.get((rule.old_key, rule.place)) == index }
  claim every key, index in @indexes {
    @table.rules.get(index) is some(rule) and key == (rule.old_key, rule.place)
  }
  claim every rule in @table.rules {
    rule.old_key.size <= @longest_name
      and if rule.place is :values(host) { host.size <= @longest_name }
  }

fn compile(table: Table) -> multi_search.Searcher? {
  old_keys = table.rules.map(rule => rule.old_key[..])
  multi_search.compile(old_keys, :longest, ignore_case: table.ignore_case)
}

// Returns none if the table is too large for the searcher.
pub fn Migrator.new(take table: Table, style: CommentStyle) -> Migrator? {
  claim if result is some(made) { made.table == old table and made.style == style }

  searcher = try compile(table)
  var indexes = Map<(List<u8>, Place), Size>(), longest_name = 0
  for index, rule in table.rules {
    indexes[(rule.old_key, rule.place)] = index
    longest_name = max(longest_name, rule.old_key.size)
    if rule.place is :values(host) { longest_name = max(longest_name, host.size) }
  }

  Migrator { table, style, searcher, indexes, longest_name }
}

// Returns the name that a directive has once it's migrated.
fn Migrator.migrated_name(self, directive: [u8]) -> [u8] {
  claim result == plain.new_name(@table, directive)

  index = @indexes.get((fold(directive, @table.ignore_case), :directive))
    else @indexes.get((fold(directive, @table.ignore_case), :anywhere))
    else return directive
  @table.rules[index].new_key
}

// Returns the place of a word that starts where the reader is, if a rule could name it.
fn Migrator.place_at(self, reader: statements.Reader) -> Place? {
  spec context = context_at(reader.style, reader.text, reader.at)
  claim every rule in @table.rules {
    plain.is_in_place(@table, context, rule.place)
      == (rule.place is :anywhere or result == rule.place)
  }

  if reader.part is not :body { return :directive }

  // Otherwise a huge directive would be read again for each of its values.
  if reader.directive.size > @longest_name { return none }
  :values(try Key.of(fold(@migrated_name(reader.directive), @table.ignore_case)))
}

// Returns which rule applies to a match that's a whole word, if any does.
fn Migrator.rule_for(self, found: multi_search.Match, edit reader: statements.Reader) -> Size? {
  spec text = old reader.text
  proved require is_longest_match(@table, reader.text, found),
    reader.style == @style,
    reader.at <= found.start
  proved require syntax.state_at(@style, reader.text, found.start).key_may_start
  proved require syntax.is_key_end(@style, reader.text[found.end..])
  claim reader.style == @style and reader.text == text and reader.at <= found.start
  claim result == plain.rule_due(@table, @style, text, found.start)

  proof only_longest_applies(@table, @style, reader.text, found)

  // A rule with no place is the only one for its key, and needs no statements to be read.
  rule = @table.rules[found.index]
  proof grammar.finds_spelling(@style, reader.text, found.start, rule.old_key, @table.ignore_case)
  if rule.place is :anywhere { return found.index }

  reader.read_to(found.start)
  @indexes.get((copy rule.old_key, try @place_at(reader)))
}

// Returns the leftmost old key that starts at or after `from`, and the longest one there.
pub fn Migrator.next_match(self, text: [u8], from: Int) -> multi_search.Match? {
  require 0 <= from <= text.size
  claim if result is none { has_no_match(@table, text, from, text.size) }
  claim if result is some(found) {
    from <= found.start and has_no_match(@table, text, from, found.start)
  }

  claim if result is some(found) { is_longest_match(@table, text, found) }

  found = @searcher.find(text, from)

  spec old_keys = @table.rules.map(rule => rule.old_key[..])
  prove every at in from..text.size {
    every index in 0..@table.rules.size {
      if occurs_at(@table, index, text, at) {
        found is some(first)
          and (first.start < at
            or (first.start == at and first.end >= at + @table.rules[index].old_key.size))
      }
    }
  } by {
    search_reaches(old_keys, @table.ignore_case, @searcher, text, from, at, index)
  }

  found
}

// `start` and `line_number` say where the old key is in the original text, and `rule_index` is
// its rule's position in the table.
pub data Rewrite { start: Size, line_number: Int, rule_index: Size }

pub data Migration { text: List<u8>, rewrites: List<Rewrite> }

spec fn is_accurate(rewrite: Rewrite, table: Table, text: [u8]) -> Bool {
  rewrite.start < text.size
    and rewrite.rule_index < table.rules.size
    and occurs_at(table, rewrite.rule_index, text, rewrite.start)
    and rewrite.line_number == line_at(text, rewrite.start)
}

// What someone would get by making just these rewrites by hand, from the last to the first.
spec fn with_rewrites(table: Table, text: [u8], rewrites: [Rewrite]) -> [u8] {
  decreases rewrites.size

  last = rewrites.last() else return text
  rule = table.rules.get(last.rule_index) else return []
  end = last.start + rule.old_key.size
  if end > text.size { return [] }
  with_rewrites(table, text[..last.start], rewrites[..rewrites.size - 1])
    + rule.new_key
    + text[end..]
}

// Replaces each old key that's a whole word in its rule's place, outside strings and comments.
pub fn Migrator.migrate(self, text: [u8]) -> Migration {
  // Every such key is replaced, and nothing else is.
  claim result.text == plain.migrated(@table, @style, first_context(), text)
  claim result.rewrites.is_empty() == plain.is_up_to_date(@table, @style, first_context(), text)

  // No byte inside a string or a comment is changed.
  claim plain.protected_bytes(@style, :start, result.text)
      == plain.protected_bytes(@style, :start, text) by {
    plain.keeps_protected_bytes(@table, @style, first_context(), text)
  }

  // Each rewrite's old key is in the original text, on the line that's reported.
  claim every rewrite in result.rewrites { is_accurate(rewrite, @table, text) }

  // The list has every such key and nothing else, in order and once each.
  claim every start in 0..text.size {
    if plain.rule_due(@table, @style, text, start) is not none {
      any rewrite in result.rewrites { rewrite.start == start }
    }
  }

  claim every rewrite in result.rewrites {
    plain.rule_due(@table, @style, text, rewrite.start) == rewrite.rule_index
  }

  claim every later in 0..result.rewrites.size {
    every earlier in 0..later {
      result.rewrites[earlier].start < result.rewrites[later].start
    }
  }

  // The text changes just as the list says.
  claim result.text == with_rewrites(@table, text, result.rewrites)

  var migrated = List<u8>(), rewrites = List<Rewrite>()
  var at = 0, state = State.start, line_number = 1
  var reader = statements.Reader.new(@style, text)

  // A key lies within one word, so if a word is a key, it's the leftmost and longest match there.
  while @next_match(text, at) is some(found) {
    invariant 0 <= at <= text.size and line_number == line_at(text, at)
    invariant migrated + migrated_from(@table, @style, text, at)
      == migrated_from(@table, @style, text, 0)
    invariant (rewrites.is_empty() and is_up_to_date_from(@table, @style, text, at))
      == is_up_to_date_from(@table, @style, text, 0)
    invariant reader.style == @style and reader.text == text and reader.at <= at
    invariant state == syntax.state_at(@style, text, at)
    invariant is_listed_up_to(@table, @style, text, at, rewrites, migrated)

    proof none_due_in_gap(@table, @style, text, at, found.start)
    proof syntax.reads_on(@style, text, at, found.start)
    proof syntax.reads_on(@style, text, found.start, found.end)
    proof copies(@table, @style, text, at, found.start)
    gap = text[at..found.start]
    migrated.extend(gap)
    state = syntax.advance(@style, state, gap)
    line_number += gap.count(byte => byte == '\n')

    word = text[found.start..found.end]
    prove word.count(byte => byte == '\n') == 0
    prove line_number == line_at(text, found.end)
    proof only_longest_applies(@table, @style, text, found)
    if state.key_may_start
        and syntax.key_may_end(@style, text[found.end..])
        and @rule_for(found, edit reader) is some(rule_index) {
      proof replaces(@table, @style, text, found.start, rule_index)
      rewrite = Rewrite { start: found.start, line_number, rule_index }
      proof lists_key(@table, @style, text, rewrite, rewrites, migrated)
      migrated.extend(@table.rules[rule_index].new_key)
      rewrites.push(rewrite)
    } else {
      proof none_due_in_word(@table, @style, text, found.start, found.end)
      proof lists_copy(@table, @style, text, found.start, found.end, rewrites, migrated)
      proof copies(@table, @style, text, found.start, found.end)
      migrated.extend(word)
    }

    state = syntax.advance(@style, state, word)
    at = found.end
  }

  proof copies(@table, @style, text, at, text.size)
  proof lists_copy(@table, @style, text, at, text.size, rewrites, migrated)
  migrated.extend(text[at..])
  Migration { text: migrated, rewrites }
}

// No part of a key that's rewritten is in a string or a comment, as the grammar has them.
pub proof fn rewrites_are_outside(migrator: Migrator, text: [u8], rewrite: Rewrite) {
  require migrator.migrate(text).rewrites.has(rewrite)

  spec end = rewrite.start + migrator.table.rules[rewrite.rule_index].old_key.size
  claim every at in rewrite.start..=end { grammar.region_at(migrator.style, text, at) is none }

  grammar.key_is_outside(migrator.style, text, rewrite.start, end)
}

// A key is rewritten at just the places where the grammar has it as a word by itself, and
// that are in its rule's place.
pub proof fn rewrites_bare_words(migrator: Migrator, text: [u8], at: Size, index: Size) {
  require index < migrator.table.rules.size

  spec rule = migrator.table.rules[index]
  claim (grammar.is_bare_word(migrator.style, text, at, rule.old_key, migrator.table.ignore_case)
      and grammar.is_in_place(migrator.table, migrator.style, text, at, rule.place))
    == any rewrite in migrator.migrate(text).rewrites {
      rewrite.start == at and rewrite.rule_index == index
    }

  if at < text.size {
    grammar.words_agree(migrator.style, text, at, rule.old_key, migrator.table.ignore_case)
    grammar.places_agree(migrator.table, migrator.style, text, at, index)
    plain.only_one_applies(
      migrator.table,
      migrator.style,
      context_at(migrator.style, text, at),
      text[at..],
      index,
    )
  }
}

// If case is ignored, no change to the case of a text's letters hides a key, or makes one.
pub proof fn case_hides_no_key(migrator: Migrator, text: [u8], other: [u8], at: Size, index: Size) {
  require migrator.table.ignore_case, text.lower_ascii() == other.lower_ascii()

  claim (any rewrite in migrator.migrate(text).rewrites {
    rewrite.start == at and rewrite.rule_index == index
  })
    == any rewrite in migrator.migrate(other).rewrites {
      rewrite.start == at and rewrite.rule_index == index
    }

  due_in_lower_case(migrator.table, migrator.style, text, at)
  due_in_lower_case(migrator.table, migrator.style, other, at)
}

pub proof fn second_run_changes_nothing(migrator: Migrator, text: [u8]) {
  spec once = migrator.migrate(text).text
  claim migrator.migrate(once).rewrites.is_empty() and migrator.migrate(once).text == once

  plain.leaves_no_old_key(migrator.table, migrator.style, first_context(), text)

  // With no old key left, the plain migration copies every byte.
  plain.keeps_up_to_date_text(migrator.table, migrator.style, first_context(), once)
}
