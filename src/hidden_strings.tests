import ./renames

fn line_in_doubt(style: CommentStyle, text: Str) -> Int? {
  migrator =
    migration.Migrator.new(renames.parse("ssl tls"), style) else panic("the table is small")
  first_line_number(style, text, migrator.migrate(text).rewrites)
}

test line_in_doubt {
  // A substitution lasts until its own bracket, on whichever line that is.
  :hash, `ssl "$(a "- ssl")"`             => 1
  :hash, "ssl\n\"$(a \"-\nssl\n\")\""     => 3
  :hash, `"$(a (b) ")" "- ssl")"`         => 1
  :hash, `"$(a \) "- ssl")"`              => 1
  :hash, `"$(a "-")" ssl "${b:-"-"}" ssl` => none
  :hash, `"\$(" ssl ")"`                  => none
  :hash, `"(" ssl ")"`                    => none

  // It ends early at a quote that nothing seems to close.
  :hash, "\"a$(b\"\nssl"                  => none
  :hash, "\"a$(b\"\nssl \"c\""            => none
  :hash, "\"a$(b\"\nssl \"/c\""           => none
}
