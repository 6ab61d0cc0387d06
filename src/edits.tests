import system { Disk, FakeDisk, Fs }

with Fs, Disk, FileInfo, FileControl = FakeDisk.new()

test "a run waits for the clock to tick only if a file has just been written" {
  io.save("a", "ssl")
  entries = io.walk(".", _ => true)
  start = Clock.now()
  wait_for_clock_tick(entries)
  ticked = Clock.now()
  wait_for_clock_tick(entries)
  expect ticked - start >= 20ms and Clock.now() == ticked
}
