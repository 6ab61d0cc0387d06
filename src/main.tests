// These tests run the real main on a simulated machine. This file has the everyday runs, and the
// helpers that set up the machine. Each other subject has a file in scenes/.
import io
import server/scenarios { CommandResult, read_file, run_command, write_file }

pub const main_before = "ssl on; # ssl\nname \"log\";\nlog off;\n"
pub const main_after = "tls on; # ssl\nname \"log\";\nlog_file off;\n"
const site_before = "\n\nssl off;\n"
const site_after = "\n\ntls off;\n"
pub const etc_report = """
  etc/main.conf:1: ssl -> tls
  etc/main.conf:3: log -> log_file
  etc/sites/a.conf:3: ssl -> tls

  """

// The machine has a table, and no tree. Most scenes write one of their own, in t.
pub fn with_tool(scene: fn()) {
  scenarios.run(main, autostart: false, () => {
    write_file("table", "ssl tls\nlog log_file\n")
    scene()
  })
}

// The machine also has a small tree in etc, whose rewrites are those of `etc_report`.
pub fn with_etc(scene: fn()) {
  with_tool(() => {
    write_file("etc/main.conf", main_before)
    write_file("etc/plain.conf", "# ssl\nport 80;\n")
    write_file("etc/sites/a.conf", site_before)
    scene()
  })
}

// For a test that provides the ports itself.
pub fn run_main() -> u8 { main() }

// The answer of a run whose table or tree is refused.
pub fn refused_run(message: Str) -> CommandResult {
  CommandResult { exit_code: 2, stderr: "migrate-directives: {message}\n" }
}

// A file that's written again gets another time or inode, even if its bytes are the same.
pub fn file_stats(top: Path) -> List<(Text, io.Stat)> {
  io.walk(top, _ => true).map(entry => (entry.name, entry.stat))
}

test "a dry run shows each rewrite with its file and line, and writes nothing" with scenarios {
  with_etc(() => {
    stats = file_stats("etc")
    expect run_command("table etc")
      == CommandResult { stdout: etc_report, stderr: "would rewrite 3 keys in 2 files\n" }
    expect file_stats("etc") == stats
  })
}

test "--write replaces the files that have rewrites, and keeps a backup of each" with scenarios {
  with_etc(() => {
    plain = io.stat("etc/plain.conf")
    expect run_command("--write table etc")
      == CommandResult { stdout: etc_report, stderr: "rewrote 3 keys in 2 files\n" }
    expect read_file("etc/main.conf") == main_after
    expect read_file("etc/main.conf.bak") == main_before
    expect read_file("etc/sites/a.conf") == site_after
    expect read_file("etc/sites/a.conf.bak") == site_before
    expect io.stat("etc/plain.conf") == plain
    expect io.list_names("etc") == ["main.conf", "main.conf.bak", "plain.conf", "sites"]
  })
}

test "each rewrite has one line of the report, whatever the file is called" with scenarios {
  with_tool(() => {
    write_file("t/a\nb", "log ssl ssl\n")
    shown = "t/a\u{fffd}b"
    expect run_command(each("table t", "table t/", "--write table t")).stdout
      == "{shown}:1: log -> log_file\n{shown}:1: ssl -> tls\n{shown}:1: ssl -> tls\n"
  })
}

test "a second run writes nothing" with scenarios {
  with_etc(() => {
    expect run_command("--write table etc").exit_code == 0
    stats = file_stats("etc")
    expect run_command("--write table etc")
      == CommandResult { stderr: "rewrote 0 keys in 0 files\n" }
    expect file_stats("etc") == stats
  })
}

test "a table that's missing or has a chain is refused" with scenarios {
  with_etc(() => {
    write_file("chain", "a b\nb c\n")
    expect run_command("chain etc")
      == refused_run("chain:1: the replacements form a chain: a -> b -> c")
    expect run_command("missing etc") == refused_run("missing: no such file or folder")
  })
}

test "a table that isn't UTF-8 is refused, even for a comment" with scenarios {
  with_etc(() => {
    write_file("table", concat(["ssl tls # caf", [0xe9]]))
    expect run_command("table etc") == refused_run("table: it isn't UTF-8 text")
  })
}

test "--write takes a tree under each spelling that a dry run takes" with scenarios {
  with_etc(() => {
    top = each("etc/.", "./etc/./.", "etc/", "etc//", "etc/./", "etc/sites/..", "etc/sites/../.")
    dry_run = run_command("table {top}")
    expect dry_run.stderr == "would rewrite 3 keys in 2 files\n"
    expect run_command("--write table {top}")
      == CommandResult { stdout: dry_run.stdout, stderr: "rewrote 3 keys in 2 files\n" }
    expect read_file("etc/main.conf") == main_after
  })
}

test "a tree that's missing or isn't a folder is refused" with scenarios {
  with_etc(() => {
    command = each("table", "--write table")
    expect run_command("{command} missing") == refused_run("missing: no such file or folder")
    expect run_command("{command} etc/main.conf") == refused_run("etc/main.conf: it isn't a folder")
  })
}
