// Replaces a file, after making a backup of it.
import file_changes { Snapshot }
import file_details
import io
import ./tree { path_in }

// Whether the name ends in `.bak`, or in `.bak.` and a number.
pub spec fn is_backup_name(name: [u8]) -> Bool {
  name.ends_with(".bak") or any at in 0..name.size {
    name[..at].ends_with(".bak.") and every byte in name[at..] { '0' <= byte <= '9' }
  }
}

// A file's backups are FILE.bak, FILE.bak.1, FILE.bak.2 and so on.
fn backup_name(name: Str, number: Size) -> Text {
  claim result.starts_with("{name}.bak") and is_backup_name(result)

  if number == 0 { "{name}.bak" } else { "{name}.bak.{number}" }
}

pub fn is_backup(name: Str) -> Bool {
  claim result == is_backup_name(name)

  (stem, some(extension)) = name.cut_last('.') else return false
  is_number = not extension.is_empty() and extension.bytes.all(byte => byte.is_digit())
  extension == "bak" or (is_number and stem.ends_with(".bak"))
}

// Whether the file at `path` has been read, and had just these bytes.
spec fn was_read(path: Path, contents: [u8]) -> Bool {
  any io.read(from, _) returned found { from == path and found == contents }
}

// Whether `backup` is a durable copy of `file`, with the bytes `original`. Either it has just been
// made, or it was already there as a regular file, and has been synced.
spec fn is_durable_copy(backup: Path, file: Path, original: [u8]) -> Bool {
  was_read(backup, original)
    and (file_details.copy_new(file, backup, true) returned _
      or (any io.stat_no_follow(path) returned some(stat) { path == backup and stat.kind is :file }
        and io.sync(backup) returned _
        and io.sync_parent(backup) returned _))
}

// Returns whether `backup` is a copy of `original`, and makes it durable if so. A link won't do,
// since it may lead to the very file that's about to be replaced. Nor will a file that we may not
// read, such as another user's.
fn reuse_backup(backup: Path, original: [u8]) -> Bool {
  claim if succeeds and result {
    any io.read(from, _) returned contents { from == backup and contents == original }
      and io.sync(backup) returned _
      and io.sync_parent(backup) returned _
  }

  stat = io.stat_no_follow(backup) else return false
  if stat.kind is not :file or stat.size != original.size { return false }
  saved = io.read(backup) catch io.Error { reason: :denied, .. } { return false }
  if saved != original { return false }
  io.sync(backup)
  io.sync_parent(backup)
  true
}

// Copies the file to the first backup name that's free, and returns that backup's number. If the
// latest backup is already a copy, as after a run that was interrupted, that serves instead. The
// backup is durable when this returns.
fn back_up(top: Path, name: Str, original: [u8]) -> Size {
  var number = 0
  while io.stat_no_follow(path_in(top, backup_name(name, number))) is not none { number += 1 }
  if number > 0 and reuse_backup(path_in(top, backup_name(name, number - 1)), original) {
    return number - 1
  }

  file = path_in(top, name)
  backup = path_in(top, backup_name(name, number))
  file_details.copy_new(file, backup)

  // The copy has whatever the file holds now. Comparing the file as it's replaced would miss an
  // edit that had been undone by then.
  if io.read(backup) != original { fail io.error(file, :changed) }
  number
}

// Replaces the file at `name` below `top`. Fails with `changed` if it no longer holds `original`,
// so that nobody's edit is lost.
pub fn replace_file(top: Path, name: Str, original: [u8], migrated: [u8]) {
  // The file isn't replaced until one of its own backups holds `original`.
  claim before Snapshot.replace_if_unchanged(_, replaced, _) {
    last back_up returned number
      and top.inside(backup_name(name, number)) is some(backup)
      and is_durable_copy(backup, replaced, original)
  }

  // No other file is replaced, and this one only if it still holds `original`.
  claim before Snapshot.replace_if_unchanged(seen, replaced, saved) {
    top.inside(name) == replaced and seen.bytes == original and saved == migrated
  }

  claim if succeeds { Snapshot.replace_if_unchanged returned _ }

  // The only file that's created has a backup's name, and `copy_new` never replaces anything.
  claim before file_details.copy_new(_, created, _) {
    any backup_name(of, _) returned backup { of == name and top.inside(backup) == created }
  }

  claim never uses files except [
    files.read,
    io.sync,
    io.sync_parent,
    file_details.copy_new,
    Snapshot.replace_if_unchanged,
  ]

  _ = back_up(top, name, original)
  Snapshot { bytes: copy original }.replace_if_unchanged(path_in(top, name), migrated)
}

// A run that left this backup may have been interrupted just after it replaced the file. No later
// run has anything to write there, so without this a power cut could bring the old keys back.
pub fn sync_earlier_run(top: Path, backup: Str) { io.sync_parent(path_in(top, backup)) }
