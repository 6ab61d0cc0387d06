// These tests run the real main on a simulated machine.
import server/scenarios { CommandResult, run_command, write_file }

fn with_tool(scene: fn()) {
  scenarios.run(main, autostart: false, files: [("table", "ssl tls\nlog log_file\n")], scene)
}

fn refusal(message: Str) -> CommandResult {
  CommandResult { exit_code: 2, stderr: "migrate-directives: {message}\n" }
}

test "a table that's missing or has a chain is refused" with scenarios {
  with_tool(() => {
    write_file("chain", "a b\nb c\n")
    expect run_command("table") == CommandResult {}
    expect run_command("chain") == refusal("chain:1: the replacements form a chain: a -> b -> c")
    expect run_command("missing") == refusal("missing: no such file or folder")
  })
}
