// What a run prints: its rewrites on standard output, and its notes and summary on standard error.
// own_output.stet has to recognize each of these lines, or a run could migrate its own report.
import io
import printf
import ./migration { Rewrite }
import ./rules

pub const program = "migrate-directives"

// Each line on standard error has to begin with one of these, for `own_output.note_starts`.
pub const note_start = "{program}: "
pub const write_summary_start = "rewrote "
pub const dry_summary_start = "would rewrite "

// Why a table or a file was refused, as a message for the operator.
pub data Refusal { message: Text }

// A file's rewrites, and the text that they were found in. A file that's skipped has neither.
pub data Findings { original: List<u8> = [], rewrites: List<Rewrite> = [] }

pub data Totals { rewrites: Int = 0, files: Int = 0, failures: Int = 0 }

pub fn warn(message: Str) {
  io.print_error("{note_start}{printf.replace_control_chars(message)}")
}

pub fn warn_unlisted(path: Path) {
  warn("{path.display()}: rewritten, but its rewrites couldn't all be listed")
}

// If the work fails, tells the operator why and returns none.
pub fn warn_if_fails<T>(work: fn() -> T fails io.Error | Refusal) -> T? {
  work() catch e {
    warn(match e {
      io.Error(failure) => failure.unquoted()
      Refusal(refusal) => refusal.message
    })

    return none
  }
}

// A line of the report, such as `etc/site.conf:12: ssl -> tls`. The old word is the file's own.
spec fn line_of(table: rules.Table, file_name: [u8], original: [u8], rewrite: Rewrite) -> [u8] {
  rule = table.rules.get(rewrite.rule_index) else return []
  word = original.slice(rewrite.start, rewrite.start + rule.old_key.size) else return []
  place = file_name + ":" + signed_decimal(rewrite.line_number)
  place + ": " + word + " -> " + rule.new_key + "\n"
}

spec fn report_of(table: rules.Table, file_name: [u8], found: Findings) -> [u8] {
  found.rewrites.flat_map(rewrite => line_of(table, file_name, found.original, rewrite))
}

// If the form of these lines changes, `own_output.is_report_line` has to change with it.
pub fn print_rewrites(table: rules.Table, path: Path, found: Findings) {
  claim if succeeds {
    io.printed() == report_of(table, printf.replace_control_chars(path.display()), found)
  }

  file_name = printf.replace_control_chars(path.display())
  io.with_stdout(
    add => for rewrite in found.rewrites {
      rule = table.rules[rewrite.rule_index]
      add(concat([
        "{file_name}:{rewrite.line_number}: ",
        found.original[rewrite.start..rewrite.start + rule.old_key.size],
        " -> ",
        rule.new_key,
        "\n",
      ]))
    }
  )
}

pub fn Totals.summary(self, write: Bool) -> Text {
  work = "{@rewrites.with_noun("key", "keys")} in {@files.with_noun("file", "files")}"
  errors = if @failures == 0 { "" } else { ", with {@failures.with_noun("error", "errors")}" }
  start = if write { write_summary_start } else { dry_summary_start }
  "{start}{work}{errors}"
}
