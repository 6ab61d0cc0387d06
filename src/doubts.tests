import ./renames

fn line_in_doubt(style: CommentStyle, text: Str) -> Int? {
  migrator =
    migration.Migrator.new(renames.parse("ssl tls"), style) else panic("the table is small")
  first_line_number(style, text, migrator.migrate(text).rewrites)
}

test line_in_doubt {
  :hash, "ssl\nssl r'a ssl'"     => 2
  :hash, `(') ' ssl '`           => 1
  :hash, `(') # don't ssl`       => 1
  :hash, `"a\" " ssl " "b\"`     => 1
  :hash, "(\")\n\" ssl \"\n(\")" => 2
  :hash, "(')\n# users' ssl"     => 2
  :c, "(')\n// users' ssl"       => 2
  :c, "(')\n/* users' ssl */"    => 2
  :ini, "(')\n; users' ssl"      => 2
  :hash, "O'Brien ssl O'Neil"    => 1
}

test "a key isn't in doubt where the quotes are clear, or can't be around it" {
  text = each(
    "",
    `"a" ssl "b" 'c' ssl 'd' # it's`,
    `"it's" ssl "O'Brien"`,
    "O'Brien ssl \"a\" # b\nO'Neil",
    "ssl r'a' r'b'",
    "ssl \"a\nb\" ssl\n\"c\" ssl \"d\"",
    "\u{feff}'a' ssl 'b'\r\n",
  )

  expect line_in_doubt(each(CommentStyle.all), text) is none
}
