// Recognizes the run's own output, if that's saved in the tree, so that it's never migrated.
//
// - With `>` or `>>`, the system says which file it is, and the listing leaves that out.
// - With `| tee`, the run sees only a pipe. If the file is still empty, the listing leaves it out.
//   Otherwise it's skipped when its turn comes, if it ends like a run's output and is written
//   during this run. An earlier run's report isn't, and is migrated.
// - Output that a filter has put in another form isn't recognized. Like anyone's edit, it's noticed
//   by edits.stet, and the file is left alone and counts as an error.
import io
import system { FileTime }
import tasks
import ./edits { clock_tick, has_changed }
import ./migration { Migrator }
import ./refusals
import ./report

// How long after the run's start `tee` may open its file.
const tee_delay = 1s

// How the lines on standard error begin. The last is Stet's own, which `io.Folder.lock` prints.
const note_starts = [
  report.note_start,
  report.write_summary_start,
  report.dry_summary_start,
  "waiting for the lock on ",
]

// What standard output and standard error lead to, where the system tells.
pub fn stream_stats() -> List<io.Stat> {
  stdout = io.stat("/dev/stdout") catch io.Error { reason: :denied, .. } { none }
  stderr = io.stat("/dev/stderr") catch io.Error { reason: :denied, .. } { none }
  [stdout, stderr].filter_map(stat => stat)
}

// Whether the listing should leave out this file. `streams` is what `stream_stats` returned. An
// empty file may not be the output, but has nothing to migrate in any case.
pub fn is_redirected_or_empty(streams: [io.Stat], listed: io.Stat) -> Bool {
  streams.any(stream => stream.is_same_file(listed)) or (listed.kind is :file and listed.size == 0)
}

// Whether `tee` is saving this run's output in the file at `path`, which has just been read.
// Finding out may take a wait, which a file with no old key is spared, since it can't be rewritten.
pub fn is_saved_by_tee(
  migrator: Migrator,
  path: Path,
  contents: [u8],
  listed: io.Stat,
  run_start: Moment,
) -> Bool {
  looks_like_output(contents)
    and refusals.has_old_key(migrator, contents)
    and is_being_written(path, listed, run_start)
}

// Whether the last whole line is one that some run might have printed.
pub fn looks_like_output(contents: [u8]) -> Bool {
  end = contents.find_last('\n') else return false
  line = contents[(contents[..end].find_last('\n') else -1) + 1..end]
  is_report_line(line) or note_starts.any(start => line.starts_with(start))
}

// Whether the line is like `etc/site.conf:12: ssl -> tls`, as `report.print_rewrites` prints it.
// Only its end counts, since a file's name may have spaces and colons.
fn is_report_line(line: [u8]) -> Bool {
  last_fields(line, ' ', 4) is [place, _old_word, "->", _new_key]
    and last_fields(place, ':', 3) is [_file_name, line_number, ""]
    and line_number.parse_digits(10) is not none
}

// The last `count` of the parts that `split` would give, or all of them if there are fewer. It
// reads no more of a long line than it needs.
fn last_fields(line: [u8], separator: u8, count: Int) -> List<[u8]> {
  var start = line.size
  for _ in 0..count {
    start = line[..start].find_last(separator) else return line.split(separator).list()
  }

  line[start + 1..].split(separator).list()
}

// Whether the file is written during the run. If it hasn't been yet, `tee` gets a moment to catch
// up.
fn is_being_written(path: Path, listed: io.Stat, run_start: Moment) -> Bool {
  if listed.modified > FileTime.of(run_start) { return true }
  while not has_changed(path, listed) {
    if tasks.sleep(clock_tick) is not :woke
        or not run_start.is_within_last(tee_delay, Clock.now()) {
      return has_changed(path, listed)
    }
  }

  true
}
