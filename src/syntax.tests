// Shows each byte that's inside a string or a comment as a star, apart from its opening and closing
// marks.
fn masked_in(style: CommentStyle, text: Str) -> Text {
  var state = State.start, shown = List<u8>()
  for byte in text.bytes {
    next = next_state(style, state, byte)
    shown.push(if state.is_protected and next.is_protected { '*' } else { byte })
    state = next
  }

  shown.utf8_lossy()
}

fn masked(text: Str) -> Text { masked_in(:hash, text) }

test masked {
  `a "bc" d`      => `a "**" d`
  `a='bc' d`      => `a='**' d`
  `a"bc"d`        => `a"**"d`
  `"b\"c" d`      => `"****" d`
  `'b\'c' d`      => `'****' d`
  `"b\\" d`       => `"***" d`
  `"it's #1" d`   => `"*******" d`
  `'a "b' d`      => `'****' d`
  "\"a\nb\" c"    => "\"***\" c"
  "a # it's\nb"   => "a #*****\nb"
  "a#b \"\r\nc"   => "a#****\nc"
  "# a \\\nb"     => "#****\nb"
  `O'Brien 'a' b` => `O'Brien '*' b`
  `a\"b "c" d`    => `a\"b "*" d`
  `a\\"b" c`      => `a\\"*" c`
}

test masked_in {
  :hash, "a//b /*c*/ ;d" => "a//b /*c*/ ;d"
  :c, "a//b\nc ;d #e"    => "a//*\nc ;d #*"
  :c, "a/* \"\nb */c"    => "a/*******/c"
  :c, "/*/a**/b"         => "/*****/b"
  :c, `"/*" a / b`       => `"**" a / b`
  :c, "<//a\n</*b*/"     => "<//*\n</***/"
  :c, `\\/a`             => `\\/a`
  :ini, "a ;b\n#c\nd//e" => "a ;*\n#*\nd//e"
}

// In Latin-1, the first byte of a byte-order mark is a letter.
test "an apostrophe opens no string after a word that starts like a byte-order mark" {
  word: List<u8> = each([0xef], [0xef, 0xbb], [0xef, 0xbf])
  expect not advance(:hash, :start, concat([word, "'s"])).is_protected
  expect advance(:hash, :start, "\u{feff}'s").is_protected
}

fn key_may_start_after(text: Str) -> Bool { advance(:hash, :start, text).key_may_start }

test "a key may start after a space, punctuation, a string or a byte-order mark" {
  expect key_may_start_after(each("", "a ", "a;", "\{", "<", "</", `"a"`, "# a\n", "\u{feff}"))
}

test "a key can't start in a word, a path, a string or a comment" {
  expect not key_may_start_after(each("a", "a-", "$", "é", "/etc/", `C:\`, `C:\\`, `" `, "# "))
}

test "a key ends where its word does, unless a path goes on" {
  style = each(CommentStyle.all)
  expect key_may_end(style, each("", " on", ";", "=1", ": 1", ">", "\r\n", "#", `"a"`))
  expect not key_may_end(style, each("s", "_a", "-a", ".conf", "2", "@a", "é", "/a"))
  expect key_may_end(style, each("/* a */", "// a")) == (style is :c)
}
