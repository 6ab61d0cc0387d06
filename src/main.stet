// migrate-directives TABLE
import cli
import io
import ./renames

// Checks a table of deprecated configuration keys.
data Options {
  table_file: cli.File,  // a file with an old key and its replacement on each line
}

Options is cli.Cli { table_file as "TABLE" }

const program = "migrate-directives"

fn warn(message: Str) { io.print_error("{program}: {message}") }

fn main() -> u8 {
  options = cli.read<Options>(program) catch e { return cli.report(e) }
  table_path = options.table_file.path()
  _ = renames.parse(io.read_text(table_path)) catch e {
    warn(match e {
      io.Error(reason) => reason.unquoted()
      renames.InvalidTable(it) => "{table_path.display()}:{it.line_number}: {it.problem.message()}"
    })

    return 2
  }

  0
}
