// Notices that anyone has written a file since the tree was listed, by the file's size and time.
import io
import system { FileTime }
import tasks

// A file's time may stay the same if it's written twice within this long.
pub const clock_tick = 20ms

// Makes sure that a later write to any of these files changes its time, even if it keeps its size.
pub fn wait_for_clock_tick(entries: [io.WalkEntry]) {
  recently = FileTime.of(Clock.now() - clock_tick)
  if entries.any(entry => entry.stat.modified > recently) { _ = tasks.sleep(clock_tick) }
}

// Whether the file has been written or removed since it was listed.
pub fn has_changed(path: Path, listed: io.Stat) -> Bool {
  claim if succeeds and not result {
    any io.stat_no_follow(of) returned some(stat) {
      of == path and stat.size == listed.size and stat.modified == listed.modified
    }
  }

  stat = io.stat_no_follow(path) else return true
  stat.size != listed.size or stat.modified != listed.modified
}
