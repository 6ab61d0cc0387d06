// These tests run the real main on a simulated machine.
import file_details
import io
import sim
import system { Disk, FakeDisk, FakeEnv, Fs, FsError, Stdout }
import unix { Stderr }
import server/scenarios {
  CommandResult, check_all_or_nothing, check_concurrent, read_file, run_command, write_file,
}

const main_before = "ssl on; # ssl\nname \"log\";\nlog off;\n"
const main_after = "tls on; # ssl\nname \"log\";\nlog_file off;\n"
const site_before = "\n\nssl off;\n"
const site_after = "\n\ntls off;\n"
const etc_report = """
  etc/main.conf:1: ssl -> tls
  etc/main.conf:3: log -> log_file
  etc/sites/a.conf:3: ssl -> tls

  """

// The machine has a table, and no tree. Most scenes write one of their own, in t.
pub fn with_tool(scene: fn()) {
  scenarios.run(main, autostart: false, () => {
    write_file("table", "ssl tls\nlog log_file\n")
    scene()
  })
}

// The machine also has a small tree in etc, whose rewrites are those of `etc_report`.
pub fn with_etc(scene: fn()) {
  with_tool(() => {
    write_file("etc/main.conf", main_before)
    write_file("etc/plain.conf", "# ssl\nport 80;\n")
    write_file("etc/sites/a.conf", site_before)
    scene()
  })
}

pub fn refused_run(message: Str) -> CommandResult {
  CommandResult { exit_code: 2, stderr: "migrate-directives: {message}\n" }
}

// A file that's written again gets another time or inode, even if its bytes are the same.
fn file_stats() -> List<(Text, io.Stat)> {
  io.walk("etc", _ => true).map(entry => (entry.name, entry.stat))
}

test "a dry run shows each rewrite with its file and line, and writes nothing" with scenarios {
  with_etc(() => {
    stats = file_stats()
    expect run_command("table etc")
      == CommandResult { stdout: etc_report, stderr: "would rewrite 3 keys in 2 files\n" }
    expect file_stats() == stats
  })
}

test "--write replaces the files that have rewrites, and keeps a backup of each" with scenarios {
  with_etc(() => {
    plain = io.stat("etc/plain.conf")
    expect run_command("--write table etc")
      == CommandResult { stdout: etc_report, stderr: "rewrote 3 keys in 2 files\n" }
    expect read_file("etc/main.conf") == main_after
    expect read_file("etc/main.conf.bak") == main_before
    expect read_file("etc/sites/a.conf") == site_after
    expect read_file("etc/sites/a.conf.bak") == site_before
    expect io.stat("etc/plain.conf") == plain
    expect io.list_names("etc") == ["main.conf", "main.conf.bak", "plain.conf", "sites"]
  })
}

test "each rewrite has one line of the report, whatever the file is called" with scenarios {
  with_tool(() => {
    write_file("t/a\nb", "log ssl ssl\n")
    shown = "t/a\u{fffd}b"
    expect run_command(each("table t", "table t/", "--write table t")).stdout
      == "{shown}:1: log -> log_file\n{shown}:1: ssl -> tls\n{shown}:1: ssl -> tls\n"
  })
}

test "a second run writes nothing" with scenarios {
  with_etc(() => {
    expect run_command("--write table etc").exit_code == 0
    stats = file_stats()
    expect run_command("--write table etc")
      == CommandResult { stderr: "rewrote 0 keys in 0 files\n" }
    expect file_stats() == stats
  })
}

test "earlier backups are neither migrated nor overwritten" with scenarios {
  with_tool(() => {
    earlier = ["a.bak", "a.bak.2", "gone.bak", "gone.bak.10"]
    for name in earlier { write_file("t/{name}", "ssl {name}") }
    write_file("t/a", "ssl on")
    expect run_command(each("table t", "--write table t")).stdout == "t/a:1: ssl -> tls\n"
    for name in earlier { expect read_file("t/{name}") == "ssl {name}" }
  })
}

test "a backup of the same size that can't be read doesn't block its file" with scenarios {
  with_tool(() => {
    write_file("t/a", "ssl on\n")
    write_file("t/a.bak", "ssl on\n")
    file_details.chmod("t/a.bak", 0)
    private = io.stat("t/a.bak")
    expect run_command("--write table t")
      == CommandResult { stdout: "t/a:1: ssl -> tls\n", stderr: "rewrote 1 key in 1 file\n" }
    expect read_file("t/a") == "tls on\n" and read_file("t/a.bak.1") == "ssl on\n"
    expect io.stat("t/a.bak") == private
  })
}

test "a file that can't be replaced isn't reported as rewritten" with scenarios {
  with_etc(() => {
    file_details.chmod("etc/main.conf", 0o444)
    expect run_command("--write table etc") == CommandResult {
      exit_code: 1,
      stdout: "etc/sites/a.conf:3: ssl -> tls\n",
      stderr: "migrate-directives: etc/main.conf: access is denied\n"
        + "rewrote 1 key in 1 file, with 1 error\n",
    }

    expect read_file("etc/main.conf") == main_before
  })
}

test "a table that's missing or has a chain is refused" with scenarios {
  with_etc(() => {
    write_file("chain", "a b\nb c\n")
    expect run_command("chain etc")
      == refused_run("chain:1: the replacements form a chain: a -> b -> c")
    expect run_command("missing etc") == refused_run("missing: no such file or folder")
  })
}

test "--write takes a tree under each spelling that a dry run takes" with scenarios {
  with_etc(() => {
    top = each("etc/.", "./etc/./.", "etc/", "etc//", "etc/./", "etc/sites/..", "etc/sites/../.")
    dry_run = run_command("table {top}")
    expect dry_run.stderr == "would rewrite 3 keys in 2 files\n"
    expect run_command("--write table {top}")
      == CommandResult { stdout: dry_run.stdout, stderr: "rewrote 3 keys in 2 files\n" }
    expect read_file("etc/main.conf") == main_after
  })
}

test "a tree that's missing or isn't a folder is refused" with scenarios {
  with_etc(() => {
    command = each("table", "--write table")
    expect run_command("{command} missing") == refused_run("missing: no such file or folder")
    expect run_command("{command} etc/main.conf") == refused_run("etc/main.conf: it isn't a folder")
  })
}

test "hidden files are migrated, but not the table, version control or binaries" with scenarios {
  with_tool(() => {
    write_file("t/.htaccess", "ssl on\n")
    write_file("t/table", "ssl tls\n")
    write_file("t/a/.git/config", "ssl on\n")
    write_file("t/logo.png", "ssl \u{0}")
    expect run_command("t/table t") == CommandResult {
      stdout: "t/.htaccess:1: ssl -> tls\n",
      stderr: "migrate-directives: skipped t/logo.png: it's binary\n"
        + "would rewrite 1 key in 1 file\n",
    }
  })
}

test "--write leaves version control, and the table under any name, as they are" with scenarios {
  with_tool(() => {
    kept = ["t/.git", "t/a/.hg/hgrc", "t/b/.svn/c/entries", "t/table"]
    for name in kept { write_file(name, "ssl tls\n") }
    write_file("t/.gitignore", "ssl\n")
    file_details.make_hard_link("t/table", "t/same_table")
    file_details.make_symlink("t/table", "link")
    expect run_command("--write link t") == CommandResult {
      stdout: "t/.gitignore:1: ssl -> tls\n",
      stderr: "rewrote 1 key in 1 file\n",
    }

    for name in kept { expect read_file(name) == "ssl tls\n" }
    expect io.read_text("t/same_table") == "ssl tls\n"
  })
}

test "a large file is binary wherever its NUL is, and is then never read whole"
    with Fs, Disk, FileInfo, FileControl = FakeDisk.new() {
  mebibyte = 1 << 20
  size = each(2 * mebibyte, 2 * mebibyte + 5)
  nul_at = each(none, 4, mebibyte - 1, mebibyte, size - 1)
  var contents = concat(["ssl", " ".repeat(size - 3)])
  if nul_at is some(at) { contents[at] = 0 }
  Fs.files["t/a"] = contents
  Fs.files["table"] = "ssl tls".bytes

  [entry] = io.walk("t", _ => true) else panic("the tree has one file")
  migrator = load_migrator("table", :hash, ignore_case: false)
  job = Job { migrator, top: "t", write: false, long_strings: false, start: Clock.now() }
  found = migrate_file(job, entry)
  expect found.rewrites.size == if nul_at is none { 1 } else { 0 }
  if nul_at is not none {
    expect Fs.read.calls.all(call => not (call.result is :ok(bytes) and bytes.size > mebibyte))
    expect Disk.read_at.calls.all(call => not (call.result is :ok(count) and count > mebibyte))
  }
}

test "a file or a folder that can't be read doesn't stop the others" with scenarios {
  with_etc(() => {
    name = each("main.conf", "sites")
    denied = "etc/{name}"
    file_details.chmod("etc/{name}", 0)
    run = run_command("table etc")
    expect run.exit_code == 1
    expect run.stdout.lines() == etc_report.lines().filter(line => not line.starts_with(denied))
    expect run.stderr.starts_with("migrate-directives: {denied}: access is denied\n")
    expect run.stderr.ends_with(" in 1 file, with 1 error\n")
  })
}

// The dry run shows whether the file is migrated. Its backup is compared once a rerun has finished.
test "after a kill, a power cut or a failing disk, another run finishes the job" with scenarios {
  with_etc(() => check_all_or_nothing("--write table etc/sites", reads: ["table etc/sites"]))
}

test "--write needn't be able to write the top of the tree" with scenarios {
  with_tool(() => {
    write_file("t/sites/a", "ssl on")
    file_details.chmod("t", 0o555)
    expect run_command("--write table t").exit_code == 0
    expect read_file("t/sites/a") == "tls on"
  })
}

test "two runs that write act as if one ran after the other" with scenarios {
  with_etc(() => {
    write_file("other", "tls secure\nport listen\n")
    check_concurrent("--write table etc", each("--write table etc", "--write other etc"))
  })
}

// Where the report's turn comes among the files of etc.
table ReportName | path: Str {
  first          | "etc/a.log"
  middle         | "etc/report"
  last           | "etc/z.log"
}

type Milliseconds = Int where 0 <= it <= 60

// What `tee` does with a command's output. It may start late, and lag behind.
data Tee { name: ReportName, appends: Bool, delay: Milliseconds, lag: Milliseconds }

// Saves the output until the process ends, and checks that nobody else writes the file meanwhile.
fn Tee.save(self, process: scenarios.HostProcess) {
  scenarios.wait(Duration.from_ms(@delay))
  kept = if @appends { read_file(@name.path) else "" } else { "" }
  var saved = if @appends { read_file(@name.path) } else { none }
  while process.exit_code() is none {
    output = "{kept}{process.stderr()}{process.stdout()}"
    if saved != output { write_file(@name.path, output) }
    saved = output
    scenarios.wait(Duration.from_ms(1 + @lag))
    expect read_file(@name.path) == saved
  }
}

test "however its output is saved in the tree, a run does what it would have done anyway" (
  tee: Tee,
  has_earlier_report: Bool,
  write: Bool,
) with scenarios {
  with_etc(() => {
    // Until something has been added to it, an earlier report is an ordinary file.
    if has_earlier_report and not (tee.appends and tee.name is :first) {
      write_file(tee.name.path, etc_report)
    }

    process = scenarios.start_command(if write { "--write table etc" } else { "table etc" })
    tee.save(process)
    expect process.stdout() == etc_report and process.exit_code() == 0
    expect read_file("{tee.name.path}.bak") is none
  })
}

test "what a run prints while it waits its turn isn't migrated, but what it waited for is"
    with scenarios {
  with_etc(() => {
    write_file("table", "ssl tls\nlog log_file\nlock mutex\n")
    lock = io.lock("etc/")
    process = scenarios.start_command("--write table etc")
    scenarios.wait(11s)
    tee = Tee { name: each(ReportName.all), appends: true, delay: 0, lag: each(0, 60) }
    expect process.stderr().contains(" lock ")
    write_file(tee.name.path, process.stderr())
    write_file("etc/main.conf", main_before)
    _ = take lock

    tee.save(process)
    expect process.stdout() == etc_report and process.exit_code() == 0
    expect read_file("{tee.name.path}.bak") is none
  })
}

test "output that's saved in another form counts as an edit, and is left alone" with scenarios {
  with_etc(() => {
    write_file("etc/z.log", "old")
    process = scenarios.start_command(each("--write table etc", "table etc"))
    while process.stdout().is_empty() { scenarios.wait(1ms) }
    write_file("etc/z.log", "ssl became tls")
    expect process.wait_for_exit(1m) == 1 and process.stdout() == etc_report
    expect process.stderr().starts_with("migrate-directives: etc/z.log: it has changed")
    expect read_file("etc/z.log") == "ssl became tls" and read_file("etc/z.log.bak") is none
  })
}

test "an earlier run's report is an ordinary file" with scenarios {
  with_tool(() => {
    write_file("t/a", "ssl on\n")
    write_file("t/report", "t/a:1: ssl -> tls\n")
    expect run_command("--write table t") == CommandResult {
      stdout: "t/a:1: ssl -> tls\nt/report:1: ssl -> tls\n",
      stderr: "rewrote 2 keys in 2 files\n",
    }
  })
}

// Standard output that takes `room` bytes, and then fails with `reason`.
shared type FailingStdout { room: Int, reason: FsError, written: List<u8> = [] }

FailingStdout is Stdout {
  fn write(edit self, data: [u8]) { @written.extend(data) }

  fn flush(edit self) -> Stdout.flush {
    if @written.size > @room { :failed(@reason) } else { :done }
  }

  fn write_unbuffered(edit self, data: [u8], _more_ms: Int) -> Stdout.write_unbuffered {
    @written.extend(data)
    if @written.size > @room { :failed(@reason) } else { :done }
  }
}

shared type SavedStderr { written: List<u8> = [] }

SavedStderr is Stderr {
  fn write(edit self, bytes: [u8]) -> Stderr.write {
    @written.extend(bytes)
    :done
  }
}

const file_names: List<Text> = ["a", "b", "c"]
const list_size = "t/a:1: ssl -> tls\nt/a:2: ssl -> tls\n".size

fn disk_with_tree() -> FakeDisk {
  var disk = FakeDisk.new()
  disk.files["table"] = "ssl tls".bytes
  for name in file_names { disk.files["t/{name}"] = "ssl on\nssl off\n".bytes }
  disk
}

// Runs main outside a scene, since a scene's standard output can't be made to fail.
fn run_with_output(arguments: Str, room: Int, reason: FsError) -> CommandResult {
  var stdout = FailingStdout { room, reason }, stderr = SavedStderr {}
  env = FakeEnv { arguments: arguments.words().map(word => "{word}"), trusts_arguments: true }
  code = with Env = env, Stdout = edit stdout, Stderr = edit stderr { main() }
  CommandResult {
    exit_code: code,
    stdout: stdout.written.first_items(room).utf8_lossy(),
    stderr: stderr.written.utf8_lossy(),
  }
}

fn changed_files() -> List<Text> {
  file_names.filter(name => io.read_text("t/{name}") != "ssl on\nssl off\n")
}

fn unlisted_note(name: Str) -> Text {
  "migrate-directives: t/{name}: rewritten, but its rewrites couldn't all be listed"
}

// Each file that has changed has its whole list or a note, and no other file has a note.
fn expect_changes_are_told(run: CommandResult) {
  for name in file_names {
    is_listed = run.stdout.contains("t/{name}:1: ssl -> tls\nt/{name}:2: ssl -> tls\n")
    expect run.stderr.lines().has(unlisted_note(name))
      == (changed_files().has(name) and not is_listed)
  }
}

test "wherever standard output fails, the run stops and names each file that it replaced"
    with Fs, Disk, FileInfo, FileControl = disk_with_tree() {
  room = each(0..3 * list_size)
  run = run_with_output("--write table t", room, each(:full, :other))
  expect run.exit_code == 2
  expect changed_files() == file_names[..=room / list_size]
  expect_changes_are_told(run)
}

test "a dry run, or one whose pipe is closed, says only that its output failed"
    with Fs, Disk, FileInfo, FileControl = disk_with_tree() {
  expect run_with_output("table t", 0, :full).stderr
    == "migrate-directives: standard output: the disk is full\n"
  expect run_with_output("--write table t", 0, :closed).stderr
    == "migrate-directives: standard output: it's closed\n"
}

// The backup and then the new text are each synced, and so is the folder after each.
test "a file is named as rewritten if the disk fails just after its rename"
    with Fs, Disk, FileInfo, FileControl = disk_with_tree() {
  Fs.syncs_before_failure = 3
  run = run_with_output("--write table t", 3 * list_size, :full)
  expect run.exit_code == 1 and changed_files() == ["a"]
  expect run.stderr.lines().has(unlisted_note("a"))
}

test "whichever call the disk fails, each file that has changed is listed or named as rewritten"
    with Fs, Disk, FileInfo, FileControl = disk_with_tree() {
  calls = each(0..=200)
  Fs.failing_calls = [calls]
  run = run_with_output("--write table t", 3 * list_size, :full)
  if calls == 200 { expect not Fs.failing_calls.is_empty() }  // So no call was left out.
  Fs.failing_calls = []
  expect_changes_are_told(run)
}

type EditOutcome = migrated_too | file_left_alone | lost | made_afterward

// Edits a file just before a run's nth file operation. Returns none if the run has fewer.
fn edit_before(operation: Int) -> EditOutcome? {
  folder = "run{operation}"
  write_file("{folder}/a", "ssl on")
  (run, edit_made) = sim.pause_at_file_operation(
    operation,
    1m,
    () => run_command("--write table {folder}"),
    _ => write_file("{folder}/a", "log on"),
  )

  if edit_made is none { return none }
  contents = read_file("{folder}/a")
  if run.exit_code != 0 {
    expect run.exit_code == 1 and run.stdout == "" and contents == "log on"
    return :file_left_alone
  }

  if contents == "log_file on" {
    expect run.stdout == "{folder}/a:1: log -> log_file\n"
      and read_file("{folder}/a.bak") == "log on"
    return :migrated_too
  }

  expect run.stdout == "{folder}/a:1: ssl -> tls\n" and read_file("{folder}/a.bak") == "ssl on"
  if contents == "log on" { return :made_afterward }
  expect contents == "tls on"
  :lost
}

test "an edit during a run is kept, unless it comes just before the rename" with scenarios {
  with_tool(() => {
    var outcomes = List<EditOutcome>()
    while edit_before(outcomes.size + 1) is some(outcome) { outcomes.push(outcome) }

    // The file is last compared once the new text is synced. A few lookups and the rename follow.
    expect outcomes.count(outcome => outcome is :lost) == 5
    outcomes.dedup()
    expect outcomes == [:migrated_too, :file_left_alone, :lost, :made_afterward]
  })
}
