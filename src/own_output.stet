// Tells whether a file in the tree is where `tee` saves this run's output. The run sees only a
// pipe, so it goes by what the file holds, and by whether that's being written now.
import io
import system { FileTime }
import tasks

// A file's time may stay the same if it's written twice within this long.
const clock_tick = 20ms

// How long after the run's start `tee` may open its file.
const tee_delay = 1s

// How a note, the summary and the library's note about a lock begin.
const note_starts = [
  "migrate-directives: ",
  "rewrote ",
  "would rewrite ",
  "waiting for the lock on ",
]

// Whether the line ends like `etc/site.conf:12: ssl -> tls`.
fn is_report_line(line: [u8]) -> Bool {
  (front, some(_)) = line.cut_last(' ') else return false
  (place, some(_)) = (front.strip_suffix(" ->") else return false).cut_last(' ') else return false
  (_, some(number)) = (place.strip_suffix(":") else return false).cut_last(':') else return false
  number.parse_digits(10) is not none
}

// Whether the last whole line is one that some run might have printed.
pub fn looks_like_output(contents: [u8]) -> Bool {
  end = contents.find_last('\n') else return false
  line = contents[(contents[..end].find_last('\n') else -1) + 1..end]
  is_report_line(line) or note_starts.any(start => line.starts_with(start))
}

// Makes sure that a later write to any of these files changes its time, even if it keeps its size.
pub fn wait_for_clock_tick(entries: [io.WalkEntry]) {
  recently = FileTime.of(Clock.now() - clock_tick)
  if entries.any(entry => entry.stat.modified > recently) { _ = tasks.sleep(clock_tick) }
}

// Whether the file has been written or removed since it was listed.
pub fn has_changed(path: Path, listed: io.Stat) -> Bool {
  claim if succeeds and not result {
    any io.stat_no_follow(of) returned some(stat) {
      of == path and stat.size == listed.size and stat.modified == listed.modified
    }
  }

  stat = io.stat_no_follow(path) else return true
  stat.size != listed.size or stat.modified != listed.modified
}

// Whether the file is written during the run. If it hasn't been yet, `tee` gets a moment to catch
// up.
pub fn is_being_written(path: Path, listed: io.Stat, run_start: Moment) -> Bool {
  if listed.modified > FileTime.of(run_start) { return true }
  while not has_changed(path, listed) {
    if tasks.sleep(clock_tick) is not :woke
        or not run_start.is_within_last(tee_delay, Clock.now()) {
      return has_changed(path, listed)
    }
  }

  true
}
