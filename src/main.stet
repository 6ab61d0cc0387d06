// migrate-directives [--write] [--comments STYLE] TABLE TREE
import cli
import io
import printf
import ./backups
import ./migration { Migrator, Rewrite }
import ./renames
import ./syntax { CommentStyle }
import ./tree

// Rewrites deprecated configuration keys across a tree of files, outside strings and comments.
// Without --write, it only shows what would change.
data Options {
  write: Bool,                     // rewrite the files, and keep a backup of each as FILE.bak
  comments: CommentStyle = :hash,  // besides #, c has // and /* */ comments, and ini has ;
  table_file: cli.File,            // a file with an old key and its replacement on each line
  tree: cli.File,                  // the folder to migrate
}

Options is cli.Cli {
  comments as "--comments STYLE", table_file as "TABLE", tree as "TREE"
}

// A file is written only with --write, only in TREE, and only by `replace_file`, which makes its
// backup first.
claim before backups.replace_file(top, _, _, _) {
  last cli.read<Options> returned options and options.write and top == options.tree.path()
}

// No backup is overwritten, since only `replace_file` writes.
claim before backups.replace_file(_, name, _, _) { not backups.is_backup_name(name) }

// Every file is migrated with the table and the comments that the operator chose.
claim before Migrator.migrate(migrator, _) {
  last cli.read<Options> returned options and any load_migrator(path, style) returned loaded {
    path == options.table_file.path() and style == options.comments and identical(loaded, migrator)
  }
}

claim never uses files except [files.read, io.lock, io.sync_parent, backups.replace_file]
claim never uses backups.replace_file except [migrate_file]

const program = "migrate-directives"

// Why a table or a file was refused, as a message for the operator.
data Refusal { message: Text }

type Totals { rewrites: Int = 0, files: Int = 0, failures: Int = 0 }

fn warn(message: Str) {
  io.print_error("{program}: {printf.replace_control_chars(message)}")
}

fn load_migrator(path: Path, style: CommentStyle) -> Migrator {
  claim if succeeds {
    result.style == style and any io.read_text(from, _) returned text {
      from == path and renames.parse(text) returns table and table == result.table
    }
  }

  table = renames.parse(io.read_text(path)) catch renames.InvalidTable(e) {
    fail Refusal { message: "{path.display()}:{e.line_number}: {e.problem.message()}" }
  }

  Migrator.new(table, style)
    else fail Refusal { message: "{path.display()}: the table is too large" }
}

// Returns the file's rewrites, which have been saved if `write` is true.
fn migrate_file(migrator: Migrator, top: Path, entry: io.WalkEntry, write: Bool) -> List<Rewrite> {
  // The file that's replaced is the one that was read. It has rewrites, and gets its migrated text.
  claim before backups.replace_file(folder, name, original, saved) {
    any io.read(from, _) returned contents { folder.inside(name) == from and contents == original }
      and any Migrator.migrate(_, text) returned migrated {
        text == original and migrated.text == saved and not migrated.rewrites.is_empty()
      }
  }

  // No backup is migrated, even in a dry run.
  claim if backups.is_backup_name(entry.name) { Migrator.migrate never called }

  if backups.is_backup(entry.name) {
    if write { backups.sync_earlier_run(top, entry.name) }
    return []
  }

  if entry.stat.kind is not :file {
    kind = if entry.stat.kind is :link { "a symbolic link" } else { "not a regular file" }
    warn("skipped {entry.path.display()}: it's {kind}")
    return []
  }

  original = io.read(tree.path_in(top, entry.name))
  if original.has(0) {
    warn("skipped {entry.path.display()}: it's binary")
    return []
  }

  // A stray quote turns the strings after it inside out, so no rewrite could be trusted.
  if syntax.unclosed_line_number(migrator.style, original) is some(line_number)
      and migrator.is_mentioned_in(original) {
    place = "{entry.path.display()}:{line_number}"
    fail Refusal { message: "{place}: not migrated, as a string or a comment is never closed" }
  }

  migrated = migrator.migrate(original)
  if write and not migrated.rewrites.is_empty() {
    backups.replace_file(top, entry.name, original, migrated.text)
  }

  migrated.rewrites
}

fn print_rewrites(table: renames.Table, path: Path, rewrites: [Rewrite]) {
  file_name = printf.replace_control_chars(path.display())
  io.with_stdout(
    add => for rewrite in rewrites {
      rename = table.renames[rewrite.rename_index]
      add(concat([
        "{file_name}:{rewrite.line_number}: ",
        rename.old_key,
        " -> ",
        rename.new_key,
        "\n",
      ]))
    }
  )
}

// A file or folder that fails doesn't stop the others from being migrated.
fn run(options: Options) -> Totals {
  migrator = load_migrator(options.table_file.path(), options.comments)
  top = options.tree.path()

  // Runs that write take turns. The slash makes the lock fail if the folder is missing.
  _lock = if options.write { some(io.lock("{top}/")) } else { none }
  listing = tree.list(top, options.table_file.path())
  var totals = Totals { failures: listing.failures.size }
  for failure in listing.failures { warn(failure.unquoted()) }

  for entry in listing.entries {
    rewrites = migrate_file(migrator, top, entry, options.write) catch e {
      warn(match e {
        io.Error(failure) => failure.unquoted()
        Refusal(refusal) => refusal.message
      })

      totals.failures += 1
      continue
    }

    if rewrites.is_empty() { continue }
    print_rewrites(migrator.table, entry.path, rewrites)
    totals.rewrites += rewrites.size
    totals.files += 1
  }

  totals
}

fn Totals.summary(self, write: Bool) -> Text {
  work = "{@rewrites.with_noun("key", "keys")} in {@files.with_noun("file", "files")}"
  errors = if @failures == 0 { "" } else { ", with {@failures.with_noun("error", "errors")}" }
  if write { "rewrote {work}{errors}" } else { "would rewrite {work}{errors}" }
}

fn main() -> u8 {
  options = cli.read<Options>(program) catch e { return cli.report(e) }
  totals = run(options) catch e {
    warn(match e {
      io.Error(failure) => failure.unquoted()
      Refusal(refusal) => refusal.message
    })

    return 2
  }

  io.print_error(totals.summary(options.write))
  if totals.failures == 0 { 0 } else { 1 }
}
