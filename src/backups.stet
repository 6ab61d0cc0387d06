// Replaces a file, after making a backup of it.
import file_changes { Snapshot }
import file_details
import io

// A file's backups are FILE.bak, FILE.bak.1, FILE.bak.2 and so on.
fn backup_name(name: Str, number: Int) -> Text {
  if number == 0 { "{name}.bak" } else { "{name}.bak.{number}" }
}

pub fn is_backup(name: Str) -> Bool {
  (stem, some(extension)) = name.cut_last('.') else return false
  is_number = not extension.is_empty() and extension.bytes.all(byte => byte.is_digit())
  extension == "bak" or (is_number and stem.ends_with(".bak"))
}

fn path_in(top: Path, name: Str) -> Path {
  top.inside(name) else panic("the name comes from a walk of `top`")
}

// Copies the file to the first backup name that's free. The copy is durable when this returns.
fn back_up(top: Path, name: Str) {
  var number = 0
  while io.stat_no_follow(path_in(top, backup_name(name, number))) is not none { number += 1 }
  file_details.copy_new(path_in(top, name), path_in(top, backup_name(name, number)))
}

// Replaces the file at `name` below `top`. Fails with `changed` if it no longer holds `original`,
// so that nobody's edit is lost.
pub fn replace_file(top: Path, name: Str, original: [u8], migrated: [u8]) {
  back_up(top, name)
  Snapshot { bytes: copy original }.replace_if_unchanged(path_in(top, name), migrated)
}
