import ./helpers { migrator_for, sample_table }

test "a key is mentioned wherever it stands by itself" {
  migrator = migrator_for(sample_table)
  expect has_old_key(migrator, each("ssl", `openssl "ssl`, "# log", "\u{feff}key"))
  expect not has_old_key(migrator, each("", "openssl", `"logs`))
}

test "a mention counts from the start of the given line" {
  migrator = migrator_for(sample_table)
  text = "key openssl\n\nssl # a\nssl_keys\n"
  expect has_old_key(migrator, text, from_line: each(1..=3))
  expect not has_old_key(migrator, text, from_line: each(4..=6))
}

fn unclosed_line_number(style: CommentStyle, text: Str) -> Int? {
  survey(style, text).unclosed_line_number
}

test unclosed_line_number {
  :hash, "a \"b\"\n# it's" => none
  :hash, "\"a\"\n\"b\nc"   => 2
  :hash, "# a\n\n'"        => 3
  :hash, `"a\"`            => 1
  :hash, `'a\`             => 1
  :hash, "a/*.conf"        => none
  :c, "/**/\n/*\n*"        => 2
}

fn long_string_line_number(style: CommentStyle, text: Str) -> Int? {
  survey(style, text).long_string_line_number
}

test long_string_line_number {
  :hash, "\"a\"\n'b'\n"         => none
  :hash, "# it's\n# it's\n"     => none
  :hash, `"a\nb"`               => none
  :hash, "a\n'b\nc'\n\"d\ne\""  => 2
  :hash, "\"a\\\nb\""           => 1
  :hash, "\r\n'a\\\r\nb'"       => 2
  :hash, "/* it is\n \" */\n\"" => 2
  :c, "/* it is\n \" */\n"      => none
  :c, "/* a\nb */ \"c\nd\""     => 2
  :ini, "; \"\n; \"\n"          => none
}
