// Shows each byte that's inside a string or a comment as a star, apart from its opening and closing
// marks.
fn masked(text: Str) -> Text {
  var state = State.start, shown = List<u8>()
  for byte in text.bytes {
    next = next_state(state, byte)
    shown.push(if state.is_protected and next.is_protected { '*' } else { byte })
    state = next
  }

  shown.utf8_lossy()
}

test masked {
  `a "bc" d`      => `a "**" d`
  `a='bc' d`      => `a='**' d`
  `a"bc"d`        => `a"**"d`
  `"b\"c" d`      => `"****" d`
  `'b\'c' d`      => `'****' d`
  `"b\\" d`       => `"***" d`
  `"it's #1" d`   => `"*******" d`
  `'a "b' d`      => `'****' d`
  "\"a\nb\" c"    => "\"***\" c"
  "a # it's\nb"   => "a #*****\nb"
  "a#b \"\r\nc"   => "a#****\nc"
  "# a \\\nb"     => "#****\nb"
  `O'Brien 'a' b` => `O'Brien '*' b`
  `a\"b "c" d`    => `a\"b "*" d`
  `a\\"b" c`      => `a\\"*" c`
}

fn key_may_start_after(text: Str) -> Bool { advance(:start, text).key_may_start }

test "a key may start after a space, punctuation, a string or a byte-order mark" {
  expect key_may_start_after(each("", "a ", "a;", "\{", "<", "</", `"a"`, "# a\n", "\u{feff}"))
}

test "a key can't start in a word, a path, a string or a comment" {
  expect not key_may_start_after(each("a", "a-", "$", "é", "/etc/", `C:\`, `C:\\`, `" `, "# "))
}

test "a key ends where its word does, unless a path goes on" {
  expect key_may_end(each("", " on", ";", "=1", ": 1", ">", "\r\n", "#", `"a"`))
  expect not key_may_end(each("s", "_a", "-a", ".conf", "2", "@a", "é", "/a"))
}

test unclosed_line_number {
  "a \"b\"\n# it's" => none
  "\"a\"\n\"b\nc"   => 2
  "# a\n\n'"        => 3
  `"a\"`            => 1
  `'a\`             => 1
}
