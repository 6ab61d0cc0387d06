// A run whose output is saved in the tree. test/own_output.sh tries the same with a real shell.
import io
import server/scenarios { CommandResult, read_file, run_command, write_file }
import ../main { etc_report, main_before, with_etc, with_tool }

// Where the report's turn comes among the files of etc.
table ReportName | path: Str {
  first          | "etc/a.log"
  middle         | "etc/report"
  last           | "etc/z.log"
}

type Milliseconds = Int where 0 <= it <= 60

// What `tee` does with a command's output. It may start late, and lag behind.
data Tee { name: ReportName, appends: Bool, delay: Milliseconds, lag: Milliseconds }

// Saves the output until the process ends, and checks that nobody else writes the file meanwhile.
fn Tee.save(self, process: scenarios.HostProcess) {
  scenarios.wait(Duration.from_ms(@delay))
  kept = if @appends { read_file(@name.path) else "" } else { "" }
  var saved = if @appends { read_file(@name.path) } else { none }
  while process.exit_code() is none {
    output = "{kept}{process.stderr()}{process.stdout()}"
    if saved != output { write_file(@name.path, output) }
    saved = output
    scenarios.wait(Duration.from_ms(1 + @lag))
    expect read_file(@name.path) == saved
  }
}

test "however its output is saved in the tree, a run does what it would have done anyway" (
  tee: Tee,
  has_earlier_report: Bool,
  write: Bool,
) with scenarios {
  with_etc(() => {
    // Until something has been added to it, an earlier report is an ordinary file.
    if has_earlier_report and not (tee.appends and tee.name is :first) {
      write_file(tee.name.path, etc_report)
    }

    process = scenarios.start_command(if write { "--write table etc" } else { "table etc" })
    tee.save(process)
    expect process.stdout() == etc_report and process.exit_code() == 0
    expect read_file("{tee.name.path}.bak") is none
  })
}

test "what a run prints while it waits its turn isn't migrated, but what it waited for is"
    with scenarios {
  with_etc(() => {
    write_file("table", "ssl tls\nlog log_file\nlock mutex\n")
    lock = io.lock("etc/")
    process = scenarios.start_command("--write table etc")
    scenarios.wait(11s)
    tee = Tee { name: each(ReportName.all), appends: true, delay: 0, lag: each(0, 60) }
    expect process.stderr().contains(" lock ")
    write_file(tee.name.path, process.stderr())
    write_file("etc/main.conf", main_before)
    _ = take lock

    tee.save(process)
    expect process.stdout() == etc_report and process.exit_code() == 0
    expect read_file("{tee.name.path}.bak") is none
  })
}

test "output that's saved in another form counts as an edit, and is left alone" with scenarios {
  with_etc(() => {
    write_file("etc/z.log", "old")
    process = scenarios.start_command(each("--write table etc", "table etc"))
    while process.stdout().is_empty() { scenarios.wait(1ms) }
    write_file("etc/z.log", "ssl became tls")
    expect process.wait_for_exit(1m) == 1 and process.stdout() == etc_report
    expect process.stderr().starts_with("migrate-directives: etc/z.log: it has changed")
    expect read_file("etc/z.log") == "ssl became tls" and read_file("etc/z.log.bak") is none
  })
}

test "an earlier run's report is an ordinary file" with scenarios {
  with_tool(() => {
    write_file("t/a", "ssl on\n")
    write_file("t/report", "t/a:1: ssl -> tls\n")
    expect run_command("--write table t") == CommandResult {
      stdout: "t/a:1: ssl -> tls\nt/report:1: ssl -> tls\n",
      stderr: "rewrote 2 keys in 2 files\n",
    }
  })
}

test "an earlier run's report is an ordinary file even if it ends with a summary" with scenarios {
  with_tool(() => {
    write_file("t/a", "tls on\n")
    write_file("t/report", "t/a:1: ssl -> tls\nrewrote 1 key in 1 file\n")
    expect run_command("table t") == CommandResult {
      stdout: "t/report:1: ssl -> tls\n",
      stderr: "would rewrite 1 key in 1 file\n",
    }
  })
}
