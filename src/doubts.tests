import ./helpers { migrator_for, text_from }

fn rewrites_in(style: CommentStyle, text: Str) -> List<Rewrite> {
  migrator_for("ssl tls", style).migrate(text).rewrites
}

fn unclear_line(style: CommentStyle, text: Str) -> Int? {
  first_line_with_unclear_quotes(style, text, rewrites_in(style, text))
}

fn hidden_line(style: CommentStyle, text: Str) -> Int? {
  first_line_in_hidden_string(style, text, rewrites_in(style, text))
}

test unclear_line {
  :hash, "ssl\nssl r'a ssl'"     => 2
  :hash, `(') ' ssl '`           => 1
  :hash, `(') # don't ssl`       => 1
  :hash, `"a\" " ssl " "b\"`     => 1
  :hash, "(\")\n\" ssl \"\n(\")" => 2
  :hash, "(')\n# users' ssl"     => 2
  :c, "(')\n// users' ssl"       => 2
  :c, "(')\n/* users' ssl */"    => 2
  :ini, "(')\n; users' ssl"      => 2
  :hash, "O'Brien ssl O'Neil"    => 1
}

test "a key isn't in doubt where the quotes are clear, or can't be around it" {
  text = each(
    "",
    `"a" ssl "b" 'c' ssl 'd' # it's`,
    `"it's" ssl "O'Brien"`,
    "O'Brien ssl \"a\" # b\nO'Neil",
    "ssl r'a' r'b'",
    "ssl \"a\nb\" ssl\n\"c\" ssl \"d\"",
    "\u{feff}'a' ssl 'b'\r\n",
  )

  expect unclear_line(each(CommentStyle.all), text) is none
}

test hidden_line {
  // A substitution lasts until its own bracket, on whichever line that is.
  :hash, `ssl "$(a "- ssl")"`                         => 1
  :hash, "ssl\n\"$(a \"-\nssl\n\")\""                 => 3
  :hash, `"$(a (b) ")" "- ssl")"`                     => 1
  :hash, `"$(a \) "- ssl")"`                          => 1
  :hash, `"$(a "-")" ssl "${b:-"-"}" ssl`             => none
  :hash, `"\$(" ssl ")"`                              => none
  :hash, `"(" ssl ")"`                                => none

  // A quote in it opens no string if nothing seems to close that.
  :hash, "\"a$(b\"\nssl"                              => none
  :hash, "\"a$(b\"\nssl \"c\""                        => none
  :hash, "\"a$(b\"\nssl \"/c\""                       => none
  :hash, "\"a$(b\"\n# 19\"\n\"#\{f(\"c\nssl\nd\")}\"" => 4

  // A quote after a word runs to the next quote, or three run to the next three.
  :hash, "$'a ssl\nb'"                                => 1
  :hash, "$'a\\'\nssl\nb'"                            => 2
  :hash, "f'''a' b'\nssl\n'''"                        => 2
  :hash, "$'a\nb' ssl\nssl"                           => none
  :hash, "r'a'\nssl\nIFS=$'\\n'"                      => none
  :hash, "don't\n$a.' b\nssl\nc'"                     => 3
  :hash, "O'Brien\n# users' files\nf'''- ssl\nb'''"   => 3

  // It's an apostrophe if no quote seems to close it.
  :hash, "O'Brien\nssl"                               => none
  :hash, "O'Brien\nssl\nO'Neil users'"                => none
  :hash, "l'été\nssl\nd'été"                          => none
  :hash, "users'\nssl\nroot ['/a']"                   => none

  // The grammar has the second of these strings inside out.
  :hash, "$'a\n'\nb '\nssl\n'\n# it's"                => 4

  // A quote or a `/*` in a line comment runs to its closing mark.
  :hash, "a # \"b\" 'c\nssl\nd'"                      => 2
  :ini, "a; b \"c\nssl\nd\""                          => 2
  :c, "a://b /* c\nssl\n*/"                           => 2
  :hash, "# /* a\nssl\n*/"                            => none
  :c, "# /* a\nb\n*/ ssl"                             => none
  :hash, "# \"a\n# b\" 19\"\nssl"                     => none

  // It opens nothing if it's placed as in prose or a path, or if nothing seems to close it.
  :hash, "# 19\"\nssl\n# 21\""                        => none
  :hash, "# ``a''\nssl\n# ``b''"                      => none
  :hash, "# \\\"\nssl\n# a\""                         => none
  :c, "# a/*\nssl\n\"*/5\""                           => none
  :hash, "# \"a\nssl\nb \"$c\""                       => none
  :c, "# /* a\nssl\n/* b */"                          => none
}

// These go together in any order, so most texts aren't well formed.
const fragments = [
  " ssl ",
  "a",
  " ",
  "\n",
  "\"",
  "'",
  "\\",
  "#",
  "/",
  "*",
  "$",
  "(",
  ")",
  "\{",
  "`",
]

test "whatever the text, a line in doubt has a key, and a mark before that" (
  style: CommentStyle,
  choices: [u8],
) {
  text = text_from(fragments, choices)
  if hidden_line(style, text) is some(line_number) {
    lines = text.lines()
    expect lines[line_number - 1].contains(" ssl ")
    expect lines[..line_number].any(line => line.has('"') or line.has('\'') or line.contains("/*"))
  }
}
