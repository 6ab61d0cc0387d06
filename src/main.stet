// migrate-directives [--write] [--comments STYLE] [--long-strings] [--ignore-case] TABLE TREE
import cli
import io
import ./backups
import ./edits
import ./file_migration { Job, migrate_file }
import ./migration { Migrator }
import ./report { Refusal, Totals, print_rewrites, warn, warn_if_fails, warn_unlisted }
import ./rules
import ./syntax { CommentStyle }
import ./tree

// Rewrites deprecated configuration keys across a tree of files, outside strings and comments.
// Without --write, it only shows what would change.
data Options {
  write: Bool,                     // rewrite the files, and keep a backup of each as FILE.bak
  comments: CommentStyle = :hash,  // besides #, c has // and /* */ comments, and ini has ;
  long_strings: Bool,              // you've looked, and strings that span lines are meant
  ignore_case: Bool,               // match old keys and HOSTs whatever the case of A to Z
  table_file: cli.File,            // lines of OLD NEW, OLD NEW as directive or OLD NEW in HOST
  tree: cli.File,                  // the folder to migrate
}

Options is cli.Cli {
  comments as "--comments STYLE", table_file as "TABLE", tree as "TREE"
}

// A file is written only with --write, only in TREE, and only by `replace_file`, which makes its
// backup first.
claim before backups.replace_file(top, _, _, _) {
  last cli.read<Options> returned options and options.write and top == options.tree.path()
}

// A dry run doesn't open the tree to edit it, and takes no lock.
claim before io.Folder.open_to_edit { last cli.read<Options> returned options and options.write }
claim before io.Folder.lock { last cli.read<Options> returned options and options.write }

// No backup is overwritten, since only `replace_file` writes.
claim before backups.replace_file(_, name, _, _) { not backups.is_backup_name(name) }

// Every file is migrated with the table, the comments and the rule for case that the operator
// chose.
claim before Migrator.migrate(migrator, _) {
  last cli.read<Options> returned options
    and any load_migrator(path, style, ignore_case) returned loaded {
      path == options.table_file.path()
        and style == options.comments
        and ignore_case == options.ignore_case
        and identical(loaded, migrator)
    }
}

claim never uses files except [
  files.read,
  io.Folder.open_to_edit,
  io.Folder.lock,
  io.sync_parent,
  backups.replace_file,
]

claim never uses backups.replace_file except [migrate_file]

// Apart from --help, the report is all that goes to standard output.
claim never uses Stdout except [print_rewrites, cli.read, cli.report]
claim never uses print_rewrites except [run]

fn load_migrator(path: Path, style: CommentStyle, ignore_case: Bool) -> Migrator {
  claim if succeeds {
    result.style == style and any io.read_text(from, _) returned text {
      from == path and rules.parse(text, ignore_case) returns table and table == result.table
    }
  }

  table = rules.parse(io.read_text(path), ignore_case) catch rules.InvalidTable(e) {
    fail Refusal { message: "{path.display()}:{e.line_number}: {e.problem.message()}" }
  }

  Migrator.new(table, style)
    else fail Refusal { message: "{path.display()}: the table is too large" }
}

spec fn files_with_rewrites() -> Int {
  migrate_file.calls.count(call => call.result is some(found) and not found.rewrites.is_empty())
}

// A file or folder that fails doesn't stop the others from being migrated.
fn run(options: Options) -> Totals {
  // Each entry in the listing of TREE gets one turn, in order.
  claim before migrate_file(job, entry) {
    job.top == options.tree.path()
      and job.write == options.write
      and job.long_strings == options.long_strings
      and last tree.list(job.top, _) returned listing
      and listing.entries.get(migrate_file.calls.size) == entry
  }

  claim if succeeds {
    last tree.list returned listing and migrate_file.calls.size == listing.entries.size
  }

  // What's printed is the list of the file that has just had its turn, under that file's name.
  claim before print_rewrites(table, path, printed) {
    last migrate_file(job, entry) returned found
      and table == job.migrator.table
      and job.top.inside(entry.name) == path
      and printed == found
  }

  // No list is printed twice or left out.
  claim before print_rewrites { print_rewrites.calls.size + 1 == files_with_rewrites() }
  claim if succeeds {
    print_rewrites.calls.size == files_with_rewrites() and print_rewrites never failed
  }

  // Each file that's replaced is then listed or named in a message, even if the run fails, unless
  // the pipe was closed.
  claim after backups.replace_file(folder, name, _, _) returned _ {
    folder.inside(name) is some(path)
      and (any print_rewrites(_, listed, _) returned _ { listed == path }
        or any warn(message) returned _ { message.starts_with(path.display()) }
        or print_rewrites failed io.Error { reason: :closed, .. })
  }

  // The totals count what was printed, and every file or folder that failed.
  claim if succeeds {
    result.files == files_with_rewrites()
      and result.rewrites == migrate_file.calls.sum(call => call.result?.rewrites.size else 0)
      and last tree.list returned listing
      and result.failures
        == listing.failures.size + migrate_file.calls.count(call => call.result is none)
  }

  start = Clock.now()
  migrator = load_migrator(options.table_file.path(), options.comments, options.ignore_case)
  top = options.tree.path()
  job = Job { migrator, top, write: options.write, long_strings: options.long_strings, start }

  // Runs that write take turns.
  _lock = if options.write { some(io.Folder.open_to_edit(top).lock()) } else { none }
  listing = tree.list(top, options.table_file.path())
  edits.wait_for_clock_tick(listing.entries)
  var totals = Totals { failures: listing.failures.size }
  for failure in listing.failures { warn(failure.unquoted()) }

  for entry in listing.entries {
    // The totals are right for the turns so far. Saying so spares the prover a long search.
    invariant totals.files == files_with_rewrites() and totals.files == print_rewrites.calls.size
    invariant totals.rewrites == migrate_file.calls.sum(call => call.result?.rewrites.size else 0)
    invariant totals.failures
      == listing.failures.size + migrate_file.calls.count(call => call.result is none)

    found = warn_if_fails(() => migrate_file(job, entry)) else {
      totals.failures += 1
      continue
    }

    if found.rewrites.is_empty() { continue }
    path = tree.path_in(top, entry.name)
    print_rewrites(job.migrator.table, path, found) catch e {
      // A closed pipe means that the reader has seen enough, and ends the program with 141.
      if options.write and e.reason is not :closed { warn_unlisted(path) }
      fail e
    }

    totals.rewrites += found.rewrites.size
    totals.files += 1
  }

  totals
}

fn main() -> u8 {
  // The exit code is 0 just when the run finished and nothing failed.
  claim if run called {
    (result == 0) == (last run returned done and done.failures == 0)
  }

  claim run.calls.size <= 1

  // The run gets the operator's options, and the summary gets that run's totals.
  claim before run(given) {
    last cli.read<Options> returned chosen and identical(given, chosen)
  }

  claim before Totals.summary(shown, write) {
    last run(given) returned done and shown == done and write == given.write
  }

  options = cli.read<Options>(report.program) catch e { return cli.report(e) }
  totals = warn_if_fails(() => run(options)) else return 2
  io.print_error(totals.summary(options.write))
  if totals.failures == 0 { 0 } else { 1 }
}
