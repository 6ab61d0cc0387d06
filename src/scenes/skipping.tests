// Which files of a tree are migrated, and which are skipped.
import file_details
import io
import server/scenarios { CommandResult, read_file, run_command, write_file }
import ../main { file_stats, with_tool }

test "hidden files are migrated, but not the table, version control or binaries" with scenarios {
  with_tool(() => {
    write_file("t/.htaccess", "ssl on\n")
    write_file("t/table", "ssl tls\n")
    write_file("t/a/.git/config", "ssl on\n")
    write_file("t/logo.png", "ssl \u{0}")
    expect run_command("t/table t") == CommandResult {
      stdout: "t/.htaccess:1: ssl -> tls\n",
      stderr: "migrate-directives: skipped t/logo.png: it's binary\n"
        + "would rewrite 1 key in 1 file\n",
    }
  })
}

test "--write leaves version control, and the table under any name, as they are" with scenarios {
  with_tool(() => {
    kept = ["t/.git", "t/a/.hg/hgrc", "t/b/.svn/c/entries", "t/table"]
    for name in kept { write_file(name, "ssl tls\n") }
    write_file("t/.gitignore", "ssl\n")
    file_details.make_hard_link("t/table", "t/same_table")
    file_details.make_symlink("t/table", "link")
    expect run_command("--write link t") == CommandResult {
      stdout: "t/.gitignore:1: ssl -> tls\n",
      stderr: "rewrote 1 key in 1 file\n",
    }

    for name in kept { expect read_file(name) == "ssl tls\n" }
    expect io.read_text("t/same_table") == "ssl tls\n"
  })
}

test "earlier backups are neither migrated nor overwritten" with scenarios {
  with_tool(() => {
    earlier = ["a.bak", "a.bak.2", "gone.bak", "gone.bak.10"]
    for name in earlier { write_file("t/{name}", "ssl {name}") }
    write_file("t/a", "ssl on")
    expect run_command(each("table t", "--write table t")).stdout == "t/a:1: ssl -> tls\n"
    for name in earlier { expect read_file("t/{name}") == "ssl {name}" }
  })
}

test "copies and a folder named like a backup are migrated, and a second run writes nothing"
    with scenarios {
  with_tool(() => {
    kept = [
      ("t/table", "ssl tls\n"),
      ("t/a.bak", "ssl off\n"),
      ("t/a.bak.7", "ssl off\n"),
      ("t/logo.png", "ssl \u{0}"),
      ("t/repo/.svn/entries", "ssl on\n"),
    ]

    migrated = [
      ("t/.htaccess", "ssl on\n", "t/.htaccess.bak"),
      ("t/a", "port 80\nssl on\n", "t/a.bak.1"),
      ("t/a.orig", "ssl off\n", "t/a.orig.bak"),
      ("t/old.bak/b", "ssl on\n", "t/old.bak/b.bak"),
    ]

    for (name, text) in kept { write_file(name, text) }
    for (name, text, _) in migrated { write_file(name, text) }
    note = "migrate-directives: skipped t/logo.png: it's binary\n"
    expect run_command("--write t/table t") == CommandResult {
      stdout: [".htaccess:1", "a:2", "a.orig:1", "old.bak/b:1"]
        .map(place => "t/{place}: ssl -> tls\n")
        .join(""),
      stderr: "{note}rewrote 4 keys in 4 files\n",
    }

    for (name, text) in kept { expect read_file(name) == text }
    for (name, text, backup) in migrated {
      expect read_file(name) == text.replace("ssl", "tls") and read_file(backup) == text
    }

    stats = file_stats("t")
    expect run_command("--write t/table t")
      == CommandResult { stderr: "{note}rewrote 0 keys in 0 files\n" }
    expect file_stats("t") == stats
  })
}
