// migrate-directives [--write] [--comments STYLE] [--long-strings] [--ignore-case] TABLE TREE
import cli
import io
import ./backups
import ./binaries
import ./grammar
import ./migration { Migrator }
import ./own_output
import ./refusals { is_untrusted }
import ./renames
import ./report { Findings, Refusal, Totals, print_rewrites, warn, warn_if_fails, warn_unlisted }
import ./syntax { CommentStyle }
import ./tree

// Rewrites deprecated configuration keys across a tree of files, outside strings and comments.
// Without --write, it only shows what would change.
data Options {
  write: Bool,                     // rewrite the files, and keep a backup of each as FILE.bak
  comments: CommentStyle = :hash,  // besides #, c has // and /* */ comments, and ini has ;
  long_strings: Bool,              // you've looked, and strings that span lines are meant
  ignore_case: Bool,               // match old keys and HOSTs whatever the case of A to Z
  table_file: cli.File,            // lines of OLD NEW, OLD NEW as directive or OLD NEW in HOST
  tree: cli.File,                  // the folder to migrate
}

Options is cli.Cli {
  comments as "--comments STYLE", table_file as "TABLE", tree as "TREE"
}

// A file is written only with --write, only in TREE, and only by `replace_file`, which makes its
// backup first.
claim before backups.replace_file(top, _, _, _) {
  last cli.read<Options> returned options and options.write and top == options.tree.path()
}

// A dry run doesn't open the tree to edit it, and takes no lock.
claim before io.Folder.open_to_edit { last cli.read<Options> returned options and options.write }
claim before io.Folder.lock { last cli.read<Options> returned options and options.write }

// No backup is overwritten, since only `replace_file` writes.
claim before backups.replace_file(_, name, _, _) { not backups.is_backup_name(name) }

// Every file is migrated with the table, the comments and the rule for case that the operator
// chose.
claim before Migrator.migrate(migrator, _) {
  last cli.read<Options> returned options
    and any load_migrator(path, style, ignore_case) returned loaded {
      path == options.table_file.path()
        and style == options.comments
        and ignore_case == options.ignore_case
        and identical(loaded, migrator)
    }
}

claim never uses files except [
  files.read,
  io.Folder.open_to_edit,
  io.Folder.lock,
  io.sync_parent,
  backups.replace_file,
]

claim never uses backups.replace_file except [migrate_file]

// Apart from --help, the report is all that goes to standard output.
claim never uses Stdout except [print_rewrites, cli.read, cli.report]
claim never uses print_rewrites except [run]

fn not_migrated(entry: io.WalkEntry, line_number: Int, reason: Str) -> Refusal {
  Refusal { message: "{entry.path.display()}:{line_number}: not migrated, as {reason}" }
}

fn load_migrator(path: Path, style: CommentStyle, ignore_case: Bool) -> Migrator {
  claim if succeeds {
    result.style == style and any io.read_text(from, _) returned text {
      from == path and renames.parse(text, ignore_case) returns table and table == result.table
    }
  }

  table = renames.parse(io.read_text(path), ignore_case) catch renames.InvalidTable(e) {
    fail Refusal { message: "{path.display()}:{e.line_number}: {e.problem.message()}" }
  }

  Migrator.new(table, style)
    else fail Refusal { message: "{path.display()}: the table is too large" }
}

spec fn was_as_listed(top: Path, entry: io.WalkEntry) -> Bool {
  last own_output.has_changed(path, listed) returned false
    and top.inside(entry.name) == path
    and listed == entry.stat
}

// Returns the file's rewrites, which have been saved if `write` is true.
fn migrate_file(
  migrator: Migrator,
  top: Path,
  entry: io.WalkEntry,
  write: Bool,
  long_strings: Bool,
  run_start: Moment,
) -> Findings {
  // Backups, binaries, the run's own output and things that aren't regular files have no rewrites.
  // Any other file either fails or has all of those that `migrate` finds, with or without --write.
  spec is_read = entry.stat.kind is :file and not backups.is_backup_name(entry.name)
  claim if succeeds and not is_read { result.rewrites.is_empty() }
  claim if succeeds and is_read {
    any binaries.has_nul(from, _) returned true {
      top.inside(entry.name) == from and result.rewrites.is_empty()
    }
      or any io.read(from, _) returned contents {
        top.inside(entry.name) == from
          and if contents.has(0) or own_output.is_being_written(from, _, _) returned true {
            result.rewrites.is_empty()
          } else {
            not is_untrusted(migrator, contents, long_strings)
              and result.original == contents
              and result.rewrites == migrator.migrate(contents).rewrites
          }
      }
  }

  claim before own_output.is_being_written(path, _, _) {
    last io.read(from, _) returned contents
      and from == path
      and own_output.looks_like_output(contents)
  }

  // A file has rewrites, or is replaced, only if it was found to be as it was listed. That's looked
  // at after it's read, so it can't hold anything that the run has printed since.
  claim if succeeds and not result.rewrites.is_empty() { was_as_listed(top, entry) }
  claim before backups.replace_file { was_as_listed(top, entry) }
  claim before own_output.has_changed(path, _) { io.read(path, _) returned _ }

  claim if succeeds and write and not result.rewrites.is_empty() { backups.replace_file returned _ }

  // The file that's replaced is the one that was read. It has rewrites, and gets its migrated text.
  claim before backups.replace_file(folder, name, original, saved) {
    name == entry.name
      and any io.read(from, _) returned contents {
        folder.inside(name) == from and contents == original
      }
      and any Migrator.migrate(_, text) returned migrated {
        text == original and migrated.text == saved and not migrated.rewrites.is_empty()
      }
  }

  // No untrusted file is replaced, nor is any that ends inside a string or a block comment.
  claim before backups.replace_file(_, _, original, _) {
    grammar.unclosed_start(migrator.style, original) is none
      and not is_untrusted(migrator, original, long_strings)
  }

  // A file is refused for no other reason.
  claim if fails Refusal(_) {
    any io.read(from, _) returned contents {
      top.inside(entry.name) == from and is_untrusted(migrator, contents, long_strings)
    }
  }

  // No backup is migrated, even in a dry run.
  claim if backups.is_backup_name(entry.name) { Migrator.migrate never called }

  if backups.is_backup(entry.name) {
    if write { backups.sync_earlier_run(top, entry.name) }
    return Findings {}
  }

  if entry.stat.kind is not :file {
    kind = if entry.stat.kind is :link { "a symbolic link" } else { "not a regular file" }
    warn("skipped {entry.path.display()}: it's {kind}")
    return Findings {}
  }

  path = tree.path_in(top, entry.name)
  original = binaries.read_unless_binary(path, entry.stat.size) else {
    warn("skipped {entry.path.display()}: it's binary")
    return Findings {}
  }

  if own_output.looks_like_output(original)
      and refusals.has_old_key(migrator, original)
      and own_output.is_being_written(path, entry.stat, run_start) {
    return Findings {}
  }

  migrated = refusals.migrate_if_trusted(migrator, original, long_strings) catch e {
    fail not_migrated(entry, e.line_number, e.reason.message)
  }

  proof refusals.rewrites_need_old_key(migrator, original)

  // Someone may be editing the file, or saving the run's output there in some other form.
  if not migrated.rewrites.is_empty() and own_output.has_changed(path, entry.stat) {
    fail io.error(path, :changed)
  }

  if write and not migrated.rewrites.is_empty() {
    backups.replace_file(top, entry.name, original, migrated.text) catch e {
      // The disk may have failed after the rename. If the file can't be read, `e` is all we know.
      is_replaced = (io.read(path) == migrated.text) catch _ { false }
      if is_replaced { warn_unlisted(path) }
      fail e
    }
  }

  Findings { original, rewrites: take migrated.rewrites }
}

spec fn files_with_rewrites() -> Int {
  migrate_file.calls.count(call => call.result is some(found) and not found.rewrites.is_empty())
}

// A file or folder that fails doesn't stop the others from being migrated.
fn run(options: Options) -> Totals {
  // Each entry in the listing of TREE gets one turn, in order.
  claim before migrate_file(_, folder, entry, write, long_strings, _) {
    folder == options.tree.path()
      and write == options.write
      and long_strings == options.long_strings
      and last tree.list(folder, _) returned listing
      and listing.entries.get(migrate_file.calls.size) == entry
  }

  claim if succeeds {
    last tree.list returned listing and migrate_file.calls.size == listing.entries.size
  }

  // What's printed is the list of the file that has just had its turn, under that file's name.
  claim before print_rewrites(table, path, printed) {
    last migrate_file(used, folder, entry, _, _, _) returned found
      and table == used.table
      and folder.inside(entry.name) == path
      and printed == found
  }

  // No list is printed twice or left out.
  claim before print_rewrites { print_rewrites.calls.size + 1 == files_with_rewrites() }
  claim if succeeds {
    print_rewrites.calls.size == files_with_rewrites() and print_rewrites never failed
  }

  // Each file that's replaced is then listed or named in a message, even if the run fails, unless
  // the pipe was closed.
  claim after backups.replace_file(folder, name, _, _) returned _ {
    folder.inside(name) is some(path)
      and (any print_rewrites(_, listed, _) returned _ { listed == path }
        or any warn(message) returned _ { message.starts_with(path.display()) }
        or print_rewrites failed io.Error { reason: :closed, .. })
  }

  // The totals count what was printed, and every file or folder that failed.
  claim if succeeds {
    result.files == files_with_rewrites()
      and result.rewrites == migrate_file.calls.sum(call => call.result?.rewrites.size else 0)
      and last tree.list returned listing
      and result.failures
        == listing.failures.size + migrate_file.calls.count(call => call.result is none)
  }

  start = Clock.now()
  migrator = load_migrator(options.table_file.path(), options.comments, options.ignore_case)
  top = options.tree.path()

  // Runs that write take turns.
  _lock = if options.write { some(io.Folder.open_to_edit(top).lock()) } else { none }
  listing = tree.list(top, options.table_file.path())
  own_output.wait_for_clock_tick(listing.entries)
  var totals = Totals { failures: listing.failures.size }
  for failure in listing.failures { warn(failure.unquoted()) }

  for entry in listing.entries {
    // The totals are right for the turns so far. Saying so spares the prover a long search.
    invariant totals.files == files_with_rewrites() and totals.files == print_rewrites.calls.size
    invariant totals.rewrites == migrate_file.calls.sum(call => call.result?.rewrites.size else 0)
    invariant totals.failures
      == listing.failures.size + migrate_file.calls.count(call => call.result is none)

    found = warn_if_fails(
      () => migrate_file(migrator, top, entry, options.write, options.long_strings, start)
    ) else {
      totals.failures += 1
      continue
    }

    if found.rewrites.is_empty() { continue }
    path = tree.path_in(top, entry.name)
    print_rewrites(migrator.table, path, found) catch e {
      // A closed pipe means that the reader has seen enough, and ends the program with 141.
      if options.write and e.reason is not :closed { warn_unlisted(path) }
      fail e
    }

    totals.rewrites += found.rewrites.size
    totals.files += 1
  }

  totals
}

fn main() -> u8 {
  // The exit code is 0 just when the run finished and nothing failed.
  claim if run called {
    (result == 0) == (last run returned done and done.failures == 0)
  }

  claim run.calls.size <= 1

  // The run gets the operator's options, and the summary gets that run's totals.
  claim before run(given) {
    last cli.read<Options> returned chosen and identical(given, chosen)
  }

  claim before Totals.summary(shown, write) {
    last run(given) returned done and shown == done and write == given.write
  }

  options = cli.read<Options>(report.program) catch e { return cli.report(e) }
  totals = warn_if_fails(() => run(options)) else return 2
  io.print_error(totals.summary(options.write))
  if totals.failures == 0 { 0 } else { 1 }
}
