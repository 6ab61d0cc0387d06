// Another run, or an edit, at the same time as a run.
import sim
import server/scenarios { check_concurrent, read_file, run_command, write_file }
import ../main { with_etc, with_tool }

test "two runs that write act as if one ran after the other" with scenarios {
  with_etc(() => {
    write_file("other", "tls secure\nport listen\n")
    check_concurrent("--write table etc", each("--write table etc", "--write other etc"))
  })
}

type EditOutcome = migrated_too | file_left_alone | lost | made_afterward

// Edits a file just before a run's nth file operation. Returns none if the run has fewer.
fn edit_before(operation: Int) -> EditOutcome? {
  folder = "run{operation}"
  write_file("{folder}/a", "ssl on")
  (run, edit_made) = sim.pause_at_file_operation(
    operation,
    1m,
    () => run_command("--write table {folder}"),
    _ => write_file("{folder}/a", "log on"),
  )

  if edit_made is none { return none }
  contents = read_file("{folder}/a")
  if run.exit_code != 0 {
    expect run.exit_code == 1 and run.stdout == "" and contents == "log on"
    return :file_left_alone
  }

  if contents == "log_file on" {
    expect run.stdout == "{folder}/a:1: log -> log_file\n"
      and read_file("{folder}/a.bak") == "log on"
    return :migrated_too
  }

  expect run.stdout == "{folder}/a:1: ssl -> tls\n" and read_file("{folder}/a.bak") == "ssl on"
  if contents == "log on" { return :made_afterward }
  expect contents == "tls on"
  :lost
}

test "an edit during a run is kept, unless it comes just before the rename" with scenarios {
  with_tool(() => {
    var outcomes = List<EditOutcome>()
    while edit_before(outcomes.size + 1) is some(outcome) { outcomes.push(outcome) }

    // The file is last compared once the new text is synced. A few lookups and the rename follow.
    expect outcomes.count(outcome => outcome is :lost) == 5
    outcomes.dedup()
    expect outcomes == [:migrated_too, :file_left_alone, :lost, :made_afterward]
  })
}
