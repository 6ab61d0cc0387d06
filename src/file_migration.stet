// Gives one file of the tree its turn, in which it's skipped, refused or migrated.
import io
import ./backups
import ./binaries
import ./edits
import ./grammar
import ./migration { Migrator }
import ./own_output
import ./refusals { is_untrusted }
import ./report { Findings, Refusal, warn, warn_unlisted }
import ./tree

// What's the same for every file of a run. `top` is TREE, and `start` is when the run began.
pub data Job { migrator: Migrator, top: Path, write: Bool, long_strings: Bool, start: Moment }

spec fn was_as_listed(top: Path, entry: io.WalkEntry) -> Bool {
  last edits.has_changed(path, listed) returned false
    and top.inside(entry.name) == path
    and listed == entry.stat
}

// Whether `found` is the right answer for the file at `path`, which held `contents`.
spec fn is_right_for(job: Job, path: Path, contents: [u8], found: Findings) -> Bool {
  if contents.has(0) or own_output.is_being_written(path, _, _) returned true {
    found.rewrites.is_empty()
  } else {
    not is_untrusted(job.migrator, contents, job.long_strings)
      and found.original == contents
      and found.rewrites == job.migrator.migrate(contents).rewrites
  }
}

// Returns the file's rewrites, which have been saved if `job.write` is true.
pub fn migrate_file(job: Job, entry: io.WalkEntry) -> Findings {
  spec file = job.top.inside(entry.name)

  // Backups, binaries, the run's own output and things that aren't regular files have no rewrites.
  // Any other file either fails or has all of those that `migrate` finds, with or without --write.
  spec is_read = entry.stat.kind is :file and not backups.is_backup_name(entry.name)
  claim if succeeds and not is_read { result.rewrites.is_empty() }
  claim if succeeds and is_read {
    any binaries.has_nul(from, _) returned true { file == from and result.rewrites.is_empty() }
      or any io.read(from, _) returned contents {
        file == from and is_right_for(job, from, contents, result)
      }
  }

  claim before own_output.is_being_written(path, _, _) {
    last io.read(from, _) returned contents
      and from == path
      and own_output.looks_like_output(contents)
  }

  // No backup is migrated, even in a dry run.
  claim if backups.is_backup_name(entry.name) { Migrator.migrate never called }

  // A file has rewrites, or is replaced, only if it was found to be as it was listed. That's looked
  // at after it's read, so it can't hold anything that the run has printed since.
  claim if succeeds and not result.rewrites.is_empty() { was_as_listed(job.top, entry) }
  claim before backups.replace_file { was_as_listed(job.top, entry) }
  claim before edits.has_changed(path, _) { io.read(path, _) returned _ }

  // With --write, a file that has rewrites is replaced.
  claim if succeeds and job.write and not result.rewrites.is_empty() {
    backups.replace_file returned _
  }

  // The file that's replaced is the one that was read. It has rewrites, and gets its migrated text.
  claim before backups.replace_file(folder, name, original, saved) {
    name == entry.name
      and any io.read(from, _) returned contents {
        folder.inside(name) == from and contents == original
      }
      and any Migrator.migrate(_, text) returned migrated {
        text == original and migrated.text == saved and not migrated.rewrites.is_empty()
      }
  }

  // No untrusted file is replaced, nor is any that ends inside a string or a block comment.
  claim before backups.replace_file(_, _, original, _) {
    grammar.unclosed_start(job.migrator.style, original) is none
      and not is_untrusted(job.migrator, original, job.long_strings)
  }

  // A file is refused for no other reason.
  claim if fails Refusal(_) {
    any io.read(from, _) returned contents {
      file == from and is_untrusted(job.migrator, contents, job.long_strings)
    }
  }

  original = read_unless_skipped(job, entry) else return Findings {}
  migrated = refusals.migrate_if_trusted(job.migrator, original, job.long_strings) catch e {
    place = "{entry.path.display()}:{e.line_number}"
    fail Refusal { message: "{place}: not migrated, as {e.reason.message}" }
  }

  proof refusals.rewrites_need_old_key(job.migrator, original)
  if not migrated.rewrites.is_empty() {
    // Someone may be editing the file, or saving the run's output there in some other form.
    path = tree.path_in(job.top, entry.name)
    if edits.has_changed(path, entry.stat) { fail io.error(path, :changed) }
    if job.write { save(job.top, entry.name, original, migrated.text) }
  }

  Findings { original, rewrites: take migrated.rewrites }
}

// Returns none for a backup, anything that isn't a regular file, a binary and the run's own output.
fn read_unless_skipped(job: Job, entry: io.WalkEntry) -> List<u8>? {
  if backups.is_backup(entry.name) {
    if job.write { backups.sync_earlier_run(job.top, entry.name) }
    return none
  }

  if entry.stat.kind is not :file {
    kind = if entry.stat.kind is :link { "a symbolic link" } else { "not a regular file" }
    warn("skipped {entry.path.display()}: it's {kind}")
    return none
  }

  path = tree.path_in(job.top, entry.name)
  contents = binaries.read_unless_binary(path, entry.stat.size) else {
    warn("skipped {entry.path.display()}: it's binary")
    return none
  }

  if own_output.is_saved_by_tee(job.migrator, path, contents, entry.stat, job.start) { return none }

  contents
}

// Replaces the file. If that fails only after the rename, the operator is told that it's rewritten.
fn save(top: Path, name: Str, original: [u8], migrated: [u8]) {
  backups.replace_file(top, name, original, migrated) catch e {
    // If the file can't be read back, `e` is all that we know.
    path = tree.path_in(top, name)
    is_replaced = (io.read(path) == migrated) catch _ { false }
    if is_replaced { warn_unlisted(path) }
    fail e
  }
}
