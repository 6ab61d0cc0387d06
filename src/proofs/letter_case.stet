// Why a text has the same rewrites as its lower case, if case is ignored.
part of migration

spec fn in_lower_case(context: statements.Context) -> statements.Context {
  statements.Context { ..context, directive: context.directive.lower_ascii() }
}

proof fn key_in_lower_case(style: CommentStyle, state: State, rest: [u8]) {
  claim statements.key_at(style, state, rest.lower_ascii())
    == statements.key_at(style, state, rest).lower_ascii()
}

proof fn byte_in_lower_case(style: CommentStyle, context: statements.Context, rest: [u8]) {
  require rest.size > 0
  claim statements.next_context(style, in_lower_case(context), rest.lower_ascii())
    == in_lower_case(statements.next_context(style, context, rest))

  key_in_lower_case(style, context.state, rest)
  prove statements.mark_of(style, in_lower_case(context), rest.lower_ascii())
    == statements.mark_of(style, context, rest)
}

proof fn context_in_lower_case(style: CommentStyle, text: [u8], at: Int) {
  require 0 <= at <= text.size
  decreases at
  claim context_at(style, text.lower_ascii(), at) == in_lower_case(context_at(style, text, at))

  if at > 0 {
    context_in_lower_case(style, text, at - 1)
    prove text.lower_ascii()[at - 1..] == text[at - 1..].lower_ascii()
    byte_in_lower_case(style, context_at(style, text, at - 1), text[at - 1..])
  }
}

proof fn due_in_lower_case(table: Table, style: CommentStyle, text: [u8], at: Size) {
  require table.ignore_case
  claim plain.rule_due(table, style, text.lower_ascii(), at)
    == plain.rule_due(table, style, text, at)

  if at >= text.size { return }
  spec context = context_at(style, text, at)
  context_in_lower_case(style, text, at)
  prove text.lower_ascii()[at..] == text[at..].lower_ascii()
  key_in_lower_case(style, context.state, text[at..])
  spec word = statements.key_at(style, context.state, text[at..])
  prove word.lower_ascii().lower_ascii() == word.lower_ascii()
  prove context.directive.lower_ascii().lower_ascii() == context.directive.lower_ascii()
  prove plain.new_name(table, context.directive.lower_ascii()).lower_ascii()
    == plain.new_name(table, context.directive).lower_ascii()
}
