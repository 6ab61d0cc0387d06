// Files that are denied, kills, and a disk or standard output that fails.
import file_details
import io
import system { Disk, FakeDisk, FakeEnv, Fs, FsError, Stdout }
import unix { Stderr }
import server/scenarios { CommandResult, check_all_or_nothing, read_file, run_command, write_file }
import ../main { etc_report, main_before, run_main, with_etc, with_tool }

test "a file or a folder that can't be read doesn't stop the others" with scenarios {
  with_etc(() => {
    name = each("main.conf", "sites")
    denied = "etc/{name}"
    file_details.chmod("etc/{name}", 0)
    run = run_command("table etc")
    expect run.exit_code == 1
    expect run.stdout.lines() == etc_report.lines().filter(line => not line.starts_with(denied))
    expect run.stderr.starts_with("migrate-directives: {denied}: access is denied\n")
    expect run.stderr.ends_with(" in 1 file, with 1 error\n")
  })
}

test "a file that can't be replaced isn't reported as rewritten" with scenarios {
  with_etc(() => {
    file_details.chmod("etc/main.conf", 0o444)
    expect run_command("--write table etc") == CommandResult {
      exit_code: 1,
      stdout: "etc/sites/a.conf:3: ssl -> tls\n",
      stderr: "migrate-directives: etc/main.conf: access is denied\n"
        + "rewrote 1 key in 1 file, with 1 error\n",
    }

    expect read_file("etc/main.conf") == main_before
  })
}

test "a backup of the same size that can't be read doesn't block its file" with scenarios {
  with_tool(() => {
    write_file("t/a", "ssl on\n")
    write_file("t/a.bak", "ssl on\n")
    file_details.chmod("t/a.bak", 0)
    private = io.stat("t/a.bak")
    expect run_command("--write table t")
      == CommandResult { stdout: "t/a:1: ssl -> tls\n", stderr: "rewrote 1 key in 1 file\n" }
    expect read_file("t/a") == "tls on\n" and read_file("t/a.bak.1") == "ssl on\n"
    expect io.stat("t/a.bak") == private
  })
}

test "--write needn't be able to write the top of the tree" with scenarios {
  with_tool(() => {
    write_file("t/sites/a", "ssl on")
    file_details.chmod("t", 0o555)
    expect run_command("--write table t").exit_code == 0
    expect read_file("t/sites/a") == "tls on"
  })
}

// The dry run shows whether the file is migrated. Its backup is compared once a rerun has finished.
test "after a kill, a power cut or a failing disk, another run finishes the job" with scenarios {
  with_etc(() => check_all_or_nothing("--write table etc/sites", reads: ["table etc/sites"]))
}

// Standard output that takes `room` bytes, and then fails with `reason`.
shared type FailingStdout { room: Int, reason: FsError, written: List<u8> = [] }

FailingStdout is Stdout {
  fn write(edit self, data: [u8]) { @written.extend(data) }

  fn flush(edit self) -> Stdout.flush {
    if @written.size > @room { :failed(@reason) } else { :done }
  }

  fn write_unbuffered(edit self, data: [u8], _more_ms: Int) -> Stdout.write_unbuffered {
    @written.extend(data)
    if @written.size > @room { :failed(@reason) } else { :done }
  }
}

shared type SavedStderr { written: List<u8> = [] }

SavedStderr is Stderr {
  fn write(edit self, bytes: [u8]) -> Stderr.write {
    @written.extend(bytes)
    :done
  }
}

const file_names: List<Text> = ["a", "b", "c"]
const list_size = "t/a:1: ssl -> tls\nt/a:2: ssl -> tls\n".size

fn disk_with_tree() -> FakeDisk {
  var disk = FakeDisk.new()
  disk.files["table"] = "ssl tls".bytes
  for name in file_names { disk.files["t/{name}"] = "ssl on\nssl off\n".bytes }
  disk
}

// Runs main outside a scene, since a scene's standard output can't be made to fail.
fn run_with_output(arguments: Str, room: Int, reason: FsError) -> CommandResult {
  var stdout = FailingStdout { room, reason }, stderr = SavedStderr {}
  env = FakeEnv { arguments: arguments.words().map(word => "{word}"), trusts_arguments: true }
  code = with Env = env, Stdout = edit stdout, Stderr = edit stderr { run_main() }
  CommandResult {
    exit_code: code,
    stdout: stdout.written.first_items(room).utf8_lossy(),
    stderr: stderr.written.utf8_lossy(),
  }
}

fn changed_files() -> List<Text> {
  file_names.filter(name => io.read_text("t/{name}") != "ssl on\nssl off\n")
}

fn unlisted_note(name: Str) -> Text {
  "migrate-directives: t/{name}: rewritten, but its rewrites couldn't all be listed"
}

// Each file that has changed has its whole list or a note, and no other file has a note.
fn expect_changes_are_told(run: CommandResult) {
  for name in file_names {
    is_listed = run.stdout.contains("t/{name}:1: ssl -> tls\nt/{name}:2: ssl -> tls\n")
    expect run.stderr.lines().has(unlisted_note(name))
      == (changed_files().has(name) and not is_listed)
  }
}

test "wherever standard output fails, the run stops and names each file that it replaced"
    with Fs, Disk, FileInfo, FileControl = disk_with_tree() {
  room = each(0..3 * list_size)
  run = run_with_output("--write table t", room, each(:full, :other))
  expect run.exit_code == 2
  expect changed_files() == file_names[..=room / list_size]
  expect_changes_are_told(run)
}

test "a dry run, or one whose pipe is closed, says only that its output failed"
    with Fs, Disk, FileInfo, FileControl = disk_with_tree() {
  expect run_with_output("table t", 0, :full).stderr
    == "migrate-directives: standard output: the disk is full\n"
  expect run_with_output("--write table t", 0, :closed).stderr
    == "migrate-directives: standard output: it's closed\n"
}

// The backup and then the new text are each synced, and so is the folder after each.
test "a file is named as rewritten if the disk fails just after its rename"
    with Fs, Disk, FileInfo, FileControl = disk_with_tree() {
  Fs.syncs_before_failure = 3
  run = run_with_output("--write table t", 3 * list_size, :full)
  expect run.exit_code == 1 and changed_files() == ["a"]
  expect run.stderr.lines().has(unlisted_note("a"))
}

test "whichever call the disk fails, each file that has changed is listed or named as rewritten"
    with Fs, Disk, FileInfo, FileControl = disk_with_tree() {
  calls = each(0..=200)
  Fs.failing_calls = [calls]
  run = run_with_output("--write table t", 3 * list_size, :full)
  if calls == 200 { expect not Fs.failing_calls.is_empty() }  // So no call was left out.
  Fs.failing_calls = []
  expect_changes_are_told(run)
}
