import ./renames

fn line_in_doubt(style: CommentStyle, text: Str) -> Int? {
  migrator =
    migration.Migrator.new(renames.parse("ssl tls"), style) else panic("the table is small")
  first_line_number(style, text, migrator.migrate(text).rewrites)
}

test line_in_doubt {
  // A substitution lasts until its own bracket, on whichever line that is.
  :hash, `ssl "$(a "- ssl")"`                         => 1
  :hash, "ssl\n\"$(a \"-\nssl\n\")\""                 => 3
  :hash, `"$(a (b) ")" "- ssl")"`                     => 1
  :hash, `"$(a \) "- ssl")"`                          => 1
  :hash, `"$(a "-")" ssl "${b:-"-"}" ssl`             => none
  :hash, `"\$(" ssl ")"`                              => none
  :hash, `"(" ssl ")"`                                => none

  // A quote in it opens no string if nothing seems to close that.
  :hash, "\"a$(b\"\nssl"                              => none
  :hash, "\"a$(b\"\nssl \"c\""                        => none
  :hash, "\"a$(b\"\nssl \"/c\""                       => none
  :hash, "\"a$(b\"\n# 19\"\n\"#\{f(\"c\nssl\nd\")}\"" => 4

  // A quote after a word runs to the next quote, or three run to the next three.
  :hash, "$'a ssl\nb'"                                => 1
  :hash, "$'a\\'\nssl\nb'"                            => 2
  :hash, "f'''a' b'\nssl\n'''"                        => 2
  :hash, "$'a\nb' ssl\nssl"                           => none
  :hash, "r'a'\nssl\nIFS=$'\\n'"                      => none
  :hash, "don't\n$a.' b\nssl\nc'"                     => 3
  :hash, "O'Brien\n# users' files\nf'''- ssl\nb'''"   => 3

  // It's an apostrophe if no quote seems to close it.
  :hash, "O'Brien\nssl"                               => none
  :hash, "O'Brien\nssl\nO'Neil users'"                => none
  :hash, "l'été\nssl\nd'été"                          => none
  :hash, "users'\nssl\nroot ['/a']"                   => none

  // The grammar has the second of these strings inside out.
  :hash, "$'a\n'\nb '\nssl\n'\n# it's"                => 4

  // A quote or a `/*` in a line comment runs to its closing mark.
  :hash, "a # \"b\" 'c\nssl\nd'"                      => 2
  :ini, "a; b \"c\nssl\nd\""                          => 2
  :c, "a://b /* c\nssl\n*/"                           => 2
  :hash, "# /* a\nssl\n*/"                            => none
  :c, "# /* a\nb\n*/ ssl"                             => none
  :hash, "# \"a\n# b\" 19\"\nssl"                     => none

  // It opens nothing if it's placed as in prose or a path, or if nothing seems to close it.
  :hash, "# 19\"\nssl\n# 21\""                        => none
  :hash, "# ``a''\nssl\n# ``b''"                      => none
  :hash, "# \\\"\nssl\n# a\""                         => none
  :c, "# a/*\nssl\n\"*/5\""                           => none
  :hash, "# \"a\nssl\nb \"$c\""                       => none
  :c, "# /* a\nssl\n/* b */"                          => none
}

// These go together in any order, so most texts aren't well formed.
const fragments = [
  " ssl ",
  "a",
  " ",
  "\n",
  "\"",
  "'",
  "\\",
  "#",
  "/",
  "*",
  "$",
  "(",
  ")",
  "\{",
  "`",
]

test "whatever the text, a line in doubt has a key, and a mark before that" (
  style: CommentStyle,
  choices: [u8],
) {
  text = choices.map(choice => fragments[Int(choice) % fragments.size]).join("")
  if line_in_doubt(style, text) is some(line_number) {
    lines = text.lines()
    expect lines[line_number - 1].contains(" ssl ")
    expect lines[..line_number].any(line => line.has('"') or line.has('\'') or line.contains("/*"))
  }
}
