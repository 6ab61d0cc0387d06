import ./helpers { migrator_for, one_of, sample_table, text_from }

fn migrated(text: Str) -> Text { migrator_for(sample_table).migrate(text).text.utf8_lossy() }

test migrated {
  ""                          => ""
  "ssl"                       => "tls"
  "ssl on; log off;\r\n"      => "tls on; log.file off;\r\n"
  "ssl_key=1,key:2"           => "ssl_private_key=1,k:2"
  "<ssl>\n</ssl>"             => "<tls>\n</tls>"
  "\u{feff}ssl on"            => "\u{feff}tls on"
  `ssl "ssl" 'ssl' ssl # ssl` => `tls "ssl" 'ssl' tls # ssl`
  `"a \" ssl" ssl`            => `"a \" ssl" tls`
  "\"a\nssl\" ssl"            => "\"a\nssl\" tls"
  "O'Brien ssl # don't ssl"   => "O'Brien tls # don't ssl"
}

test "a key may stand right beside a comment" {
  expect migrator_for(sample_table, :c).migrate("ssl/*ssl*/ssl//ssl\nssl").text
    == "tls/*ssl*/tls//ssl\ntls".bytes
  expect migrator_for(sample_table, :ini).migrate("ssl;ssl\nssl").text == "tls;ssl\ntls".bytes
}

test "a longer word, a path or another case isn't a key" {
  text = each("openssl", "ssl_keys", "sslssl", "ssl.log", "$ssl", "éssl", "SSL", "/a/ssl", "ssl/a")
  expect migrated(text) == text
}

const placed_table =
  "ssl tls as directive\nspdy http2 in bind\nlisten bind as directive\nlog log_file"

fn migrated_by(table_text: Str, text: Str) -> Text {
  migrator_for(table_text).migrate(text).text.utf8_lossy()
}

fn migrated_in_place(text: Str) -> Text { migrated_by(placed_table, text) }

test migrated_in_place {
  "ssl ssl; a ssl"                 => "tls ssl; a ssl"
  "<ssl>\n</ssl>"                  => "<tls>\n</tls>"
  "<ssl></ssl>"                    => "<tls></ssl>"
  "bind spdy 1 spdy; spdy; a spdy" => "bind http2 1 http2; spdy; a spdy"
  "listen listen spdy"             => "bind listen http2"
  "bind_to spdy; a bind spdy"      => "bind_to spdy; a bind spdy"
  `bind "spdy" a/spdy spdy # spdy` => `bind "spdy" a/spdy http2 # spdy`
  "[ssl] spdy log\nlog log"        => "[ssl] spdy log_file\nlog_file log_file"
}

test "HOST is a directive's name once a rule has renamed that directive" {
  expect migrated_by("a b in new\nformer new", "former a; new a") == "new b; new b"
  expect migrated_by("a b in new\nformer new in c", "former a") == "former a"
  expect migrated_by("a b in longest_name", "longest_name a") == "longest_name b"
}

test "an empty table rewrites nothing" {
  expect migrator_for("").migrate("ssl") == Migration { text: "ssl".bytes, rewrites: [] }
}

test "bytes that aren't UTF-8 are kept" {
  expect migrator_for(sample_table).migrate(concat([[0xff], " ssl"])).text
    == concat([[0xff], " tls"])
}

test "lines are counted inside strings and comments too" {
  rewrites = migrator_for(sample_table).migrate("ssl key\r\n# a\n\"b\n\"\n\nlog").rewrites
  expect rewrites.map(it => (it.line_number, it.rule_index)) == [(1, 0), (1, 2), (6, 3)]
}

// A file is built from these pieces, so the right answer is known without reading it back. Each
// piece has a separator after it.
table Piece          | before: Str        | after: Str         | rewrites: Int {
  short_key          | "ssl"              | "tls"              | 1
  long_key           | "ssl_key"          | "ssl_private_key"  | 1
  growing_key        | "log"              | "log.file"         | 1
  section            | "<key></key>"      | "<k></k>"          | 2
  key_against_string | `ssl"ssl"ssl`      | `tls"ssl"tls`      | 2
  replacement        | "ssl_private_key"  | "ssl_private_key"  | 0
  path               | "ssl/log/key"      | "ssl/log/key"      | 0
  apostrophe         | "it's"             | "it's"             | 0
  double_quoted      | `"ssl \" # ' log"` | `"ssl \" # ' log"` | 0
  single_quoted      | `'ssl " key \\'`   | `'ssl " key \\'`   | 0
  quoted_marks       | `"/* ; // ssl"`    | `"/* ; // ssl"`    | 0
  escaped_quotes     | `\" ssl \' key`    | `\" tls \' k`      | 2
  commented_marks    | "#/* ssl \\\n"     | "#/* ssl \\\n"     | 0
  long_string        | "\"\nssl\n\""      | "\"\nssl\n\""      | 0
  comment            | "# ssl ' \" log\n" | "# ssl ' \" log\n" | 0
}

table Separator | text: Str {
  space         | " "
  semicolon     | ";"
  equals        | "="
  newline       | "\n"
  crlf          | "\r\n"
}

// A piece that's read differently in one of the styles.
type Styled = line | block | long_block | against_keys | semicolon

// Returns the piece before and after a migration, and the line of each rewrite, counted from 0.
table styled_piece(piece: Styled, style: CommentStyle) -> (Str, Str, List<Int>) {
  :line         | :c   => ("key // ssl \" /* log\n", "k // ssl \" /* log\n", [0])
  :line         | _    => ("key // ssl", "k // tls", [0, 0])
  :block        | :c   => ("/* ssl ' // * / log **/ key", "/* ssl ' // * / log **/ k", [0])
  :block        | _    => ("/* ssl */ key", "/* tls */ k", [0, 0])
  :long_block   | :c   => ("/*/ ssl\n# \\*/ key", "/*/ ssl\n# \\*/ k", [1])
  :long_block   | _    => ("/*/ ssl\n# */ key\n", "/*/ tls\n# */ key\n", [0])
  :against_keys | :c   => ("ssl/**/key//log\n", "tls/**/k//log\n", [0, 0])
  :against_keys | _    => ("ssl/**/key//log", "ssl/**/key//log", [])
  :semicolon    | :ini => ("key;ssl \" log \\\nssl", "k;ssl \" log \\\ntls", [0, 1])
  :semicolon    | _    => ("key;ssl", "k;tls", [0, 0])
}

type Part = common(Piece) | styled(Styled)

test "a file's keys are rewritten, each on its line" (parts: [(Part, Separator)]) {
  style = each(CommentStyle.all)
  var before = "", after = "", line_numbers = List<Int>()
  for (part, separator) in parts {
    (part_before, part_after, lines) = match part {
      :common(piece) => (piece.before, piece.after, List.filled(piece.rewrites, 0))
      :styled(piece) => styled_piece(piece, style)
    }

    // In an INI file, the semicolon starts a comment, which has to end before the next part.
    gap = if style is :ini and separator is :semicolon { ";\n" } else { separator.text }
    line_numbers.append(lines.map(line => before.count("\n") + 1 + line))
    before += "{part_before}{gap}"
    after += "{part_after}{gap}"
  }

  migration = migrator_for(sample_table, style).migrate(before)
  expect migration.text == after.bytes
  expect migration.rewrites.map(it => it.line_number) == line_numbers
}

// These go together in any order, so most texts aren't well formed.
const fragments = [
  "ssl", "_", "key", "log", " ", "\n", "\"", "'", "\\", "#", "/", "*", "<", ";", "é",
]

test "a second run changes nothing, whatever the text" (style: CommentStyle, choices: [u8]) {
  text = text_from(fragments, choices)
  migrator = migrator_for(sample_table, style)
  once = migrator.migrate(text).text
  expect migrator.migrate(once) == Migration { text: once, rewrites: [] }
}

const swapping_table = "a b in h\nb a in k\na k as directive\ng h\nk g2 in h"

// A file is built from these statements, so each word's place is known without reading it back.
table Head     | before: Str | after: Str | host: Str {
  plain_host   | "h"         | "h"        | "h"
  renamed_host | "g"         | "h"        | "h"
  other_host   | "k"         | "k"        | "k"
  placed_host  | "</a"       | "</k"      | "k"
  unknown      | "b"         | "b"        | ""
  longer       | "ha"        | "ha"       | ""
  section      | "[g]"       | "[h]"      | ""
  path         | "h/a"       | "h/a"      | ""
  string       | `"h"`       | `"h"`      | ""
}

type Value = a | b | g | k

table migrated_value(value: Value, host: Str) -> Str {
  :a | "h" => "b"
  :b | "k" => "a"
  :k | "h" => "g2"
  :g | _   => "h"
  _  | _   => value.name
}

const leads = ["", " \t", "} ", "/* ; */", "\\\n"]
const gaps = [" ", "=", "\\\n", " \\\r\n ", " $\{", ` "a; { b" `, "/* a;\n */", " } "]
const ends = ["\n", "\r\n", ";", " \{", "\{ ", "\{\\\n", "# a \\\n", "// a\n"]

data Statement { lead: u8, head: Head, values: List<(u8, Value)>, end: u8 }

test "each word gets the replacement for its place" (file: [Statement]) {
  var before = "", after = ""
  for statement in file {
    before += "{one_of(leads, statement.lead)}{statement.head.before}"
    after += "{one_of(leads, statement.lead)}{statement.head.after}"
    for (gap, value) in statement.values {
      before += "{one_of(gaps, gap)}{value.name}"
      after += "{one_of(gaps, gap)}{migrated_value(value, statement.head.host)}"
    }

    before += one_of(ends, statement.end)
    after += one_of(ends, statement.end)
  }

  expect migrator_for(swapping_table, :c).migrate(before).text == after.bytes
}

const statement_fragments = [
  "a",
  "b",
  "g",
  "h ",
  "k ",
  " ",
  "\n",
  "\r",
  "\"",
  "\\",
  "#",
  "/",
  "*",
  "<",
  ";",
  "\{",
  "}",
]

test "a second run changes nothing when rules have places" (style: CommentStyle, choices: [u8]) {
  text = text_from(statement_fragments, choices)
  migrator = migrator_for(swapping_table, style)
  once = migrator.migrate(text).text
  expect migrator.migrate(once) == Migration { text: once, rewrites: [] }
}

fn migrated_in_any_case(text: Str) -> Text {
  table_text = "Ssl TLS as directive\nSSL Secure in Bind\nListen bIND as directive\nssl_Key Key"
  migrator_for(table_text, ignore_case: true).migrate(text).text.utf8_lossy()
}

test migrated_in_any_case {
  "ssl; SSL; sSl"              => "TLS; TLS; TLS"
  "LISTEN ssl; BIND ssl"       => "bIND Secure; BIND Secure"
  "SSL_KEY Ssl_Keys OpenSSL"   => "Key Ssl_Keys OpenSSL"
  `a sSL LISTEN "SsL" # SSL`   => `a sSL LISTEN "SsL" # SSL`
  "tls; Tls; bind SECURE; KEY" => "tls; Tls; bind SECURE; KEY"
}

test "if case is ignored, no byte but a letter pairs with another" {
  migrator = migrator_for("aZ09_-.$@ b", ignore_case: true)
  at = each(0..9)
  for byte in 0..256 {
    var word = copy "aZ09_-.$@".bytes
    is_same = word[at] == byte or (at, byte) is (0, 0x41) | (1, 0x7a)
    word[at] = u8(byte)
    expect (word, migrator.migrate(word).rewrites.size) == (word, if is_same { 1 } else { 0 })
  }
}

// This is `swapping_table`, with some of its keys and HOSTs in capitals.
const mixed_case_table = "A b in H\nb A in k\na K as directive\nG h\nk G2 in h"

test "if case is ignored, a text has the rewrites of its lower case, and a second run has none" (
  style: CommentStyle,
  choices: [(u8, Bool)],
) {
  text = choices
    .map(((choice, is_upper)) => {
      fragment = one_of(statement_fragments, choice)
      if is_upper { fragment.upper_ascii() } else { "{fragment}" }
    })
    .join("")

  migrator = migrator_for(mixed_case_table, style, ignore_case: true)
  once = migrator.migrate(text)
  in_lower_case = migrator_for(swapping_table, style).migrate(text.lower_ascii())
  expect once.rewrites == in_lower_case.rewrites and once.text.lower_ascii() == in_lower_case.text
  expect migrator.migrate(once.text) == Migration { text: once.text, rewrites: [] }
}
