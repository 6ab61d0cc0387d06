// Why the reader in statements.stet finds the statements and directives that the grammar has.
part of grammar

spec fn mark_at(style: CommentStyle, text: [u8], at: Int) -> statements.Mark {
  context_at(style, text, at + 1).mark
}

proof fn joiners_agree(style: CommentStyle, text: [u8], at: Int) {
  require 0 <= at < text.size
  claim (mark_at(style, text, at) is :joiner)
    == (not state_at(style, text, at).is_protected
      and (continues_at(text, at) or (has_at(text, at, '\r') and continues_at(text, at - 1))))

  if at > 0 { joiners_agree(style, text, at - 1) }
}

proof fn ends_agree(style: CommentStyle, text: [u8], at: Int) {
  require 0 <= at < text.size
  claim (mark_at(style, text, at) is :line_end | :end) == ends_statement(style, text, at)

  reader_agrees(style, text, at)
  if at > 0 { joiners_agree(style, text, at - 1) }
}

// Whether the reader may be in a statement's lead at `at`, where no string has opened yet.
spec fn may_lead(style: CommentStyle, text: [u8], at: Int) -> Bool {
  state = state_at(style, text, at)
  at >= body_start(text) and not syntax.is_in_string(state) and state is not :in_bom_1 | :in_bom_2
}

proof fn leads_agree(style: CommentStyle, text: [u8], at: Int) {
  require 0 <= at < text.size, may_lead(style, text, at), not ends_statement(style, text, at)

  spec mark = mark_at(style, text, at)
  claim (mark is :space | :joiner | :skipped) == (lead_end(style, text, at) > at)
  claim if lead_end(style, text, at) > at {
    lead_end(style, text, at) == lead_end(style, text, at + 1) and may_lead(style, text, at + 1)
  }

  claim (mark is :angle) == (lead_end(style, text, at) == at and has_at(text, at, '<'))

  ends_agree(style, text, at)
  reader_agrees(style, text, at)
}

// Whether what the reader knows at `at` fits where the grammar has that statement's directive.
spec fn fits_statement(style: CommentStyle, text: [u8], at: Int) -> Bool {
  context = context_at(style, text, at)
  lead = lead_end(style, text, statement_start(style, text, at))
  start = directive_start(style, text, at)
  match context.part {
    :lead => lead == lead_end(style, text, at) and may_lead(style, text, at)
    :after_angle => at == lead + 1 and has_at(text, lead, '<') and context.state is :after_angle
    :after_end_tag => at == start
    // The two are equal only where `</` turns out to open a comment.
    :body => 0 <= start <= at <= text.size
      and (start < at or has_at(text, at, '/') or has_at(text, at, '*'))
      and context.directive == statements.key_at(style, state_at(style, text, start), text[start..])
  }
}

proof fn reads_statement_byte(style: CommentStyle, text: [u8], at: Int) {
  require body_start(text) <= at < text.size, fits_statement(style, text, at)
  claim fits_statement(style, text, at + 1)

  ends_agree(style, text, at)
  if ends_statement(style, text, at) { return }
  if context_at(style, text, at).part is :lead { leads_agree(style, text, at) }
}

proof fn reads_statements(style: CommentStyle, text: [u8], at: Int) {
  require body_start(text) <= at <= text.size
  decreases at
  claim fits_statement(style, text, at)

  if at > body_start(text) {
    reads_statements(style, text, at - 1)
    reads_statement_byte(style, text, at - 1)
  }
}

proof fn hosts_agree(
  table: Table,
  style: CommentStyle,
  text: [u8],
  at: Int,
  index: Int,
  host: [u8],
) {
  require 0 <= at < text.size, 0 <= index < table.rules.size
  require table.rules[index].place is :values(named) and named == host

  spec directive = statements.key_at(style, state_at(style, text, at), text[at..])
  claim is_host_at(table, style, text, at, host)
    == (folded(plain.new_name(table, directive), table.ignore_case) == host)

  words_agree(style, text, at, host, table.ignore_case)
  prove every i in 0..table.rules.size {
    is_bare_word(style, text, at, table.rules[i].old_key, table.ignore_case)
        == (folded(directive, table.ignore_case) == table.rules[i].old_key)
      and is_same_word(table.rules[i].new_key, host, table.ignore_case)
        == (folded(table.rules[i].new_key, table.ignore_case) == host)
  }
}

pub proof fn places_agree(table: Table, style: CommentStyle, text: [u8], at: Int, index: Int) {
  require 0 <= at < text.size, 0 <= index < table.rules.size

  spec rule = table.rules[index]
  claim if is_bare_word(style, text, at, rule.old_key, table.ignore_case) {
    is_in_place(table, style, text, at, rule.place)
      == plain.is_in_place(table, context_at(style, text, at), rule.place)
  }

  if not is_bare_word(style, text, at, rule.old_key, table.ignore_case) { return }
  reads_statements(style, text, at)
  key_is_outside(style, text, at, at + 1)

  spec start = directive_start(style, text, at)
  if start < at and rule.place is :values(host) {
    hosts_agree(table, style, text, start, index, host)
  }
}
