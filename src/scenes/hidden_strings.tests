// Files with a key in a string or a comment that the grammar doesn't see, and everyday ones that
// only look as if they had.
import server/scenarios { CommandResult, read_file, run_command, write_file }
import ../main { with_tool }
import ./refusals { expect_doubt }

test "a key in a string that's nested in another is in doubt" with scenarios {
  with_tool(() => {
    line = each(
      `MSG="$(printf "%s: ssl is off" "$HOST")"`,
      `args = "${join(" ", ["--with ssl", var.x])}"`,
    )

    expect_doubt("{line}\n", 1)
  })
}

test "a key in a long string that opens right after a word is in doubt" with scenarios {
  with_tool(() => {
    (line_number, text) = each(
      (2, "BANNER=$'Welcome.\nTurn ssl off in your client'\n"),
      (2, "banner = f'''Welcome.\nTurn ssl off\nbefore Monday.'''\n"),
      (2, "$motd = $host.' is moving.\nTurn ssl off\nbefore Monday.';\n"),
      (3, "ssl on\nBANNER=$'Welcome.\nTurn ssl off in your client'\n"),
    )

    expect_doubt(text, line_number)
  })
}

test "a key in a string or a comment that opens after a comment's mark is in doubt" with scenarios {
  with_tool(() => {
    (style, text) = each(
      ("hash", "[ $# -eq 0 ] && echo \"Usage:\nturn ssl off\nfirst\"\necho \"# done\"\n"),
      ("c", "[ $# -eq 0 ] && echo \"Usage:\nturn ssl off\nfirst\"\necho \"# done\"\n"),
      ("c", "#include \"a.conf\" /* was:\nssl on;\n*/\n"),
      ("c", "url http://a; /* was:\nssl on;\n*/\n"),
    )

    expect_doubt(text, 2, style)
  })
}

test "apostrophes, expansions and quotes in comments put no key in doubt" with scenarios {
  with_tool(() => {
    write_file("t/a", "# don't edit\nssl on;  # it's old\nname 'main';\n# won't last\n")
    write_file("t/b", "owner O'Brien\nssl on\n")
    write_file("t/c", "root \"$\{dir}/a\" ssl \"$(pwd)\";\n")
    write_file("t/d", "listen 80; # a 19\" rack\nssl on;\nname \"main\";\n")
    write_file("t/e", "[ $# -eq 0 ] && echo \"Usage\"\nssl on\necho \"done\"\n")
    expect run_command("table t") == CommandResult {
      stdout: ["a:2", "b:2", "c:1", "d:2", "e:2"].map(place => "t/{place}: ssl -> tls\n").join(""),
      stderr: "would rewrite 5 keys in 5 files\n",
    }
  })
}

test "a glob or a closed comment after a comment's mark puts no key in doubt" with scenarios {
  with_tool(() => {
    write_file("t/a", "// see conf.d/*.conf\nssl on;\n")
    write_file("t/b", "#include \"a.conf\" /* old */\nssl on;\n/* the end */\n")
    write_file("t/c", "url \"http://a\"; /* was:\nssl on;\n*/ ssl off;\n")
    expect run_command("--comments c table t") == CommandResult {
      stdout: "t/a:2: ssl -> tls\nt/b:2: ssl -> tls\nt/c:3: ssl -> tls\n",
      stderr: "would rewrite 3 keys in 3 files\n",
    }
  })
}

// What a quote or a bracket that has no partner on its line might be taken to do.
type Stray = no_stray | opens | closes

// Lines of ordinary files. Each `ssl on` is a key.
table Everyday | text: Str                          | stray: Stray {
  key          | "ssl on"                           | :no_stray
  contraction  | "ssl on;  # it's old"              | :no_stray
  plural       | "# the users' files"               | :closes
  inches       | `listen 80; # a 19" rack`          | :closes
  wrapped      | "# \"one\n# two\""                 | :no_stray
  apostrophe   | "owner O'Brien"                    | :opens
  names        | `name 'main' "main";`              | :no_stray
  paths        | `root '/www' "/www";`              | :no_stray
  empty        | `name = '' "";`                    | :no_stray
  expansions   | `root "${dir}/a" ssl on "$(pwd)";` | :no_stray
  nested       | `DIR="$(dirname "$0")" ssl on`     | :no_stray
  password     | `password "pa$(word"`              | :opens
  usage        | `[ $# -eq 0 ] && echo "Usage"`     | :no_stray
  glob         | "// see conf.d/*.conf"             | :no_stray
  include      | `#include "a.conf" /* old */`      | :no_stray
  block        | "/* the end */ ssl on"             | :no_stray
}

fn text_of(lines: [Everyday]) -> Text { lines.map(line => "{line.text}\n").join("") }

// The file is refused wherever `hidden` stands in it. So that it's not just for a string that spans
// lines, those are allowed.
fn expect_kept(before: [Everyday], hidden: Str, after: [Everyday]) {
  text = "{text_of(before)}{hidden}\n{text_of(after)}"
  write_file("t/a", text)
  run = run_command("--write --long-strings --comments c table t")
  expect read_file("t/a") == text
  expect run.exit_code == 1 and run.stdout == ""
}

// What a string or a comment may hold.
table Message | text: Str {
  words       | "use ssl here"
  format      | "%s: ssl is off"
  brackets    | ":) ssl (or} not"
  escapes     | `- \" \' ssl \\`
  first_line  | "- ssl\nis off"
  middle_line | "Welcome.\nTurn ssl off\nbefore Monday."
  last_line   | "\nTurn ssl off: "
  own_line    | "\nssl\n"
}

// Code inside a string, where STRING stands for a string of its own.
table Substitution | text: Str {
  command          | `$(printf STRING "$HOST")`
  second_argument  | `$(printf "%s)" $(pwd) STRING)`
  inner_command    | `$(echo "$(echo "-")" STRING)`
  default_value    | `${MSG:-STRING}`
  terraform        | `${join(" ", [STRING, var.x])}`
  ruby             | `#{t({ a: 1 }, STRING)}`
  jinja            | `{{ lookup(STRING) }}`
  backticks        | "`echo STRING`"
}

test "no key is rewritten in a string that's nested in another" (
  before: [Everyday],
  earlier_in_string: Substitution?,
  substitution: Substitution,
  message: Message,
  after: [Everyday],
) with scenarios {
  with_tool(() => {
    lead = earlier_in_string.map(it => it.text.replace("STRING", `"-"`)) else ""
    code = substitution.text.replace("STRING", "\"{message.text}\"")
    expect_kept(before, "MSG=\"{lead} {code}\"", after)
  })
}

// Strings whose opening quote follows a word, a `$` or a `.`, where TEXT stands for what they hold.
table Prefixed       | text: Str {
  shell              | `BANNER=$'TEXT'`
  option             | `git commit -m'TEXT' # it's done`
  sql                | `SELECT E'it''s TEXT';`
  python             | `banner = f'''TEXT'''`
  python_with_quotes | `banner = rf'''"It's" 'a' TEXT it's over'''`
  php                | `$motd = $host.' TEXT';`
  php_after_string   | `$motd = 'On '.$host.', '.$day.' TEXT';`
  php_second_part    | "$motd = $host.' is moving\non '.$day.' TEXT'.$end;"
  not_ascii          | `café'TEXT'`
}

test "no key is rewritten in a string that opens right after a word" (
  before: [Everyday],
  prefixed: Prefixed,
  message: Message,
  after: [Everyday],
) with scenarios {
  with_tool(() => expect_kept(before, prefixed.text.replace("TEXT", message.text), after))
}

// The starts of lines that have a comment's mark, but no comment.
table Lead | text: Str {
  count    | "[ $# -eq 0 ] && echo"
  lengths  | `echo ${#a} ${#b}`
  include  | `#include "a.conf"`
  spaced   | "# define MESSAGE"
  color    | "color: #fff; owner: O'Brien; note:"
  url      | "url http://a;"
}

// Strings and comments that span lines, where TEXT stands for more of what they hold.
table Enclosure   | text: Str {
  double          | "\"Usage:\nTEXT\""
  single          | "'Usage:\nTEXT'"
  prefixed        | "$'Usage:\nTEXT'"
  triple          | "\"\"\"Usage: \"a\"\nTEXT.\"\"\""
  ends_after_mark | "\"Usage:\nTEXT #5\""
  before_another  | "\"Usage:\nTEXT\"; echo \"# done\""
  block           | "/* was:\nTEXT */"
  block_with_glob | "/* it's\nTEXT conf.d/*.conf\n*/"
}

test "no key is rewritten in a string or a comment that opens after a comment's mark" (
  before: [Everyday],
  lead: Lead,
  enclosure: Enclosure,
  message: Message,
  after: [Everyday],
) with scenarios {
  with_tool(() => {
    expect_kept(before, "{lead.text} {enclosure.text.replace("TEXT", message.text)}", after)
  })
}

// One stray mark may open a string that another closes, so a file has just one of the two kinds.
test "a file of everyday lines is migrated" (lines: [Everyday]) with scenarios {
  with_tool(() => {
    style = each("hash", "c")
    left_out = each(Stray.opens, Stray.closes)
    text = text_of(lines.filter(line => line.stray != left_out))
    write_file("t/a", text)
    expect run_command("--write --comments {style} table t").exit_code == 0
    expect read_file("t/a") == text.replace("ssl on", "tls on")
  })
}
