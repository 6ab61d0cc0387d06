// Files that are refused for a string that's never closed, for unclear quotes or for a long string.
import io
import server/scenarios { CommandResult, read_file, run_command, write_file }
import ../main { with_tool }

pub const never_closed = "a string or a comment is never closed"
pub const in_doubt = "an old key may be in a string or a comment"
pub const spans_lines = "a string spans lines; if it's meant to, use --long-strings"

// `place` is a file and a line, such as t/a:1.
pub fn refusal_note(place: Str, reason: Str) -> Text {
  "migrate-directives: {place}: not migrated, as {reason}\n"
}

// A file with this text is left alone, with or without --write, and another is migrated.
pub fn expect_refused(text: Str, line_number: Int, reason: Str, options: Str = "") {
  (write, verb) = each(("", "would rewrite"), ("--write", "rewrote"))
  write_file("t/a", text)
  write_file("t/z", "ssl on\n")
  expect run_command("{write} {options} table t") == CommandResult {
    exit_code: 1,
    stdout: "t/z:1: ssl -> tls\n",
    stderr: refusal_note("t/a:{line_number}", reason) + "{verb} 1 key in 1 file, with 1 error\n",
  }

  expect read_file("t/a") == text and not io.exists("t/a.bak")
}

// It's refused for a key in doubt, with or without --long-strings.
pub fn expect_doubt(text: Str, line_number: Int, style: Str = "hash") {
  expect_refused(text, line_number, in_doubt, "{each("", "--long-strings")} --comments {style}")
}

test "a file with an old key and a string that's never closed is left alone" with scenarios {
  with_tool(() => {
    broken = "ssl on;\nname \"a;\nbanner \"use ssl here\";\n"
    write_file("t/broken", broken)
    write_file("t/README", "A 19\" rack has no old keys.\n")
    (command, verb) = each(("table t", "would rewrite"), ("--write table t", "rewrote"))
    expect run_command(command) == CommandResult {
      exit_code: 1,
      stderr: refusal_note("t/broken:3", never_closed) + "{verb} 0 keys in 0 files, with 1 error\n",
    }

    expect read_file("t/broken") == broken
  })
}

// The stray mark hides the key, which would otherwise be passed over in silence.
test "an old key behind a mark that's never closed is reported" with scenarios {
  with_tool(() => {
    (style, mark) = each(("hash", "'"), ("ini", "\""), ("c", "/*"))
    expect_refused("port 80\n{mark}\nssl on\n", 2, never_closed, "--comments {style}")
  })
}

// Each of these has an even number of stray quotes, or none, so no string is left open at its end.
test "a string or a comment is kept when the quotes could pair up another way" with scenarios {
  with_tool(() => {
    (line_number, text) = each(
      (1, "$message = $name.'please use ssl here';\n"),
      (2, "ssl on\nMESSAGE=$'use ssl here'\n"),
      (3, "RewriteCond $query (<|>|'|%0A)\nssl on\n# don't turn ssl off\n"),
      (2, "root = \"C:\\www\\\"\nbanner = \"use ssl here\"\nlogs = \"C:\\logs\\\"\n"),
    )

    expect_doubt(text, line_number)
  })
}

const stray_singles = """
  RewriteCond %\{QUERY_STRING} (<|') [NC]
  ssl on
  RewriteCond %\{HTTP_REFERER} (<|') [NC]

  """

const stray_doubles = """
  RewriteCond %\{QUERY_STRING} (<|") [NC]
  Msg "first
  use ssl here
  last"
  RewriteCond %\{HTTP_REFERER} (<|") [NC]

  """

const long_banner = "ssl on;\nbanner \"we use\nssl here\n\";\nssl off;\n"

test "a file is left alone if an old key is on or after a line where a string runs on"
    with scenarios {
  with_tool(() => {
    (line_number, text) = each(
      (1, stray_singles),
      (1, stray_doubles),
      (2, long_banner),
      (2, "port 1;\nssl \"first \\\nlast\";\nbanner \"one\ntwo\";\n"),
    )

    expect_refused(text, line_number, spans_lines)
  })
}

test "a long block comment, or a long string after the last old key, is no error" with scenarios {
  with_tool(() => {
    write_file("t/a.conf", "/* one\n   two */\nssl on;\nbanner \"first\nlast\";\nssl_key k;\n")
    expect run_command("--comments c table t") == CommandResult {
      stdout: "t/a.conf:3: ssl -> tls\n",
      stderr: "would rewrite 1 key in 1 file\n",
    }
  })
}

test "--long-strings trusts a string that spans lines" with scenarios {
  with_tool(() => {
    write_file("t/a.conf", long_banner)
    expect run_command("--write --long-strings table t") == CommandResult {
      stdout: "t/a.conf:1: ssl -> tls\nt/a.conf:5: ssl -> tls\n",
      stderr: "rewrote 2 keys in 1 file\n",
    }

    expect read_file("t/a.conf") == "tls on;\nbanner \"we use\nssl here\n\";\ntls off;\n"
  })
}

test "the other refusals come before that of a long string, and --long-strings keeps them"
    with scenarios {
  with_tool(() => {
    (line_number, reason, text) = each(
      (3, in_doubt, "banner \"one\ntwo\";\nx = b'a ssl b'\n"),
      (2, never_closed, "ssl on;\nbanner \"one\ntwo;\n"),
      (3, never_closed, "'one\ntwo' ssl on;\nbanner \"three;\n"),
    )

    expect_refused(text, line_number, reason, each("", "--long-strings"))
  })
}

test "a file that's refused for another reason too keeps that message" with scenarios {
  with_tool(() => {
    (rest, reason) = each(
      ("banner \"open\n", never_closed),
      ("x = b'a ssl b'\n", in_doubt),
      ("banner \"one\ntwo\" ssl\n", spans_lines),
    )

    expect_refused(`MSG="$(printf "- ssl")"` + "\n{rest}", 2, reason)
  })
}

test "with --long-strings, a file that also has a hidden string is refused for that"
    with scenarios {
  with_tool(() => {
    expect_refused(
      "MSG=\"$(printf \"- ssl\")\"\nbanner \"one\ntwo\" ssl\n",
      1,
      in_doubt,
      "--long-strings",
    )
  })
}

// What an operator might write on a line. Each `use ssl here` is in a string or a comment, whatever
// the migrator's grammar makes of it.
table Phrase    | text: Str                | is_clear: Bool {
  key           | "ssl on"                 | true
  double_quoted | `"use ssl here"`         | true
  single_quoted | `'use ssl here'`         | true
  with_quotes   | `"it's \" use ssl here"` | true
  prefixed      | `r'use ssl here'`        | false
  joined        | `$a.' use ssl here '`    | false
  with_double   | `$'a " use ssl here'`    | false
  apostrophe    | "O'Brien"                | false
  pattern       | "(<|')"                  | false
  inches        | `19"`                    | false
  windows_path  | `"C:\www\"`              | false
  long_double   | "\"a\nuse ssl here\nb\"" | false
  long_single   | "'a\\\nuse ssl here\nb'" | false
}

table Remark | text: Str {
  nothing    | ""
  bare       | "# use ssl here"
  apostrophe | "# don't use ssl here"
  quoted     | `# "use ssl here"`
}

// Two unclear phrases on one line can make a well-formed string, so each line has at most one.
data WrittenLine { before: List<Phrase>, any_phrase: Phrase, after: List<Phrase>, remark: Remark }

fn WrittenLine.text(self) -> Text {
  phrases = @before.filter(it => it.is_clear) + [@any_phrase] + @after.filter(it => it.is_clear)
  "{phrases.map(it => it.text).join(" ")} {@remark.text}\n"
}

test "a file is left alone, or has just its keys rewritten, as its writer meant them" (
  lines: [WrittenLine],
) with scenarios {
  with_tool(() => {
    text = lines.map(line => line.text()).join("")
    write_file("t/a", text)
    run = run_command("--write table t")
    migrated = read_file("t/a") else panic("the file is never removed")
    expect migrated.count("use ssl here") == text.count("use ssl here")
    if run.exit_code != 0 { expect run.exit_code == 1 and migrated == text }
    if run.exit_code == 0 { expect migrated == text.replace("ssl on", "tls on") }
    if lines.all(line => line.any_phrase.is_clear) { expect run.exit_code == 0 }
  })
}
