// Says what each `x` in the text is: a `directive`, a value `in` one, or `neither`.
fn places_in(style: CommentStyle, text: Str) -> Text {
  var reader = Reader.new(style, text), found = List<Text>()
  for at, byte in text.bytes {
    if byte != 'x' { continue }
    reader.read_to(at)
    found.push(match (reader.part, reader.directive) {
      (:body, []) => "neither"
      (:body, directive) => "in {directive.utf8_lossy()}"
      else => "directive"
    })
  }

  found.join(", ")
}

fn places(text: Str) -> Text { places_in(:hash, text) }

test "a statement ends at a line's end, a semicolon, or a brace beside white space" {
  end = each("\n", "\r\n", ";", "\\;", " \{", "\{ ", "\{\t", "\n\{", "\{\\\n", "\{\\\r\n", "\\\n\{")
  expect places("a x{end}x x") == "in a, directive, in x"
}

test "a line comment's end ends a statement, even after a backslash" {
  (style, mark) = each((CommentStyle.hash, "#"), (CommentStyle.c, "//"), (CommentStyle.ini, ";"))
  expect places_in(style, "a {mark} b \\\nx") == "directive"
}

test "nothing else ends a statement" {
  gap = each("$\{", "\{\\ ", "\"\"\{\"\"", " } ", "\r", `"; { "`, "'\n'", "/* ;\n \{ */", "/**/\{")
  expect places_in(:c, "a ={gap}x") == "in a"
}

test places {
  "a\\\nx \\\r\n x"    => "in a, in a"
  "a \\\\\nx"          => "in a"
  "a \\ \nx"           => "directive"
  "a \\\r\r\nx"        => "directive"
  "a \\\n\nx"          => "directive"
  "a=x,x"              => "in a, in a"
  "<a x>\n</a x>"      => "in a, in a"
  "a://x"              => "in a"
  "a x\n[b] x\nc x"    => "in a, neither, in c"
  "a \{ b x } x; } x;" => "in b, in b, directive"
}

test "a directive may follow white space, comments and closing braces, and then a tag's mark" {
  lead = each("", " \t\u{c}", "}} }", "# a\n", "/* a */", "/**//**/", "// a\n", "\\\n", "\\\r\n")
  text = "{each("", "\u{feff}")}{lead}{each("", "<", "</")}x x"
  expect places_in(:c, text) == "directive, in x"
}

test "a statement that begins otherwise has no directive and no values" {
  start =
    each("[", "\{", "< ", "<<", "<}", "</ ", "</**/", `""`, "/ ", "a/b ", "\\ ", "\\\\\n", "é ")
  expect places_in(:c, "{start}x x") == "neither, neither"
}

test "a C comment is skipped only in that style" {
  expect places_in(each(:hash, :ini), "/* a */ x") == "neither"
  expect places_in(:c, "a/* b */x") == "in a"
}
