// The rules themselves are tested in doubts.tests.

// The text has what would close a string or a comment, in case the byte opens one.
test "the reader would do nothing with a byte that it passes over" {
  style = each(CommentStyle.all)
  state = each(State.all.filter(it => passes_quickly(it)))
  lead = each(" ", " $", " #", " \{")
  closers: List<u8> = each([], [')'], ['}'], ['`'])
  for byte in List.filled_by(256, it => u8(it)).filter(it => ordinary_bytes.has(it)) {
    text = concat([lead, [byte], "* a */", [byte]])
    var reader = Reader {
      style,
      text,
      at: lead.size,
      state,
      substitutions: Substitutions { closers },
    }

    expect not reader.pass_hidden() and reader.doubted_to == 0
    reader.read_byte()
    expect reader.state == state and reader.substitutions.closers == closers
  }
}
