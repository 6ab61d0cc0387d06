import system { Disk, FakeDisk, Fs }

with Fs, Disk, FileInfo, FileControl = FakeDisk.new()

test looks_like_output {
  "t/a:1: ssl -> tls\n"                     => true
  "earlier\nt/a > b:c:12: ssl -> tls\r\nt/" => true
  "migrate-directives: skipped t/an ssl link: it's a symbolic link\n" => true
  "t/a:1: ssl -> tls\nwould rewrite 1 key in 1 file\n" => true
  ""                                        => false
  "ssl -> tls\n"                            => false
  "a:b: ssl -> tls\n"                       => false
  "a:1: ssl -> tls is next\n"               => false
  "# t/a:1: ssl -> tls\nssl on\n"           => false
}

test "a run waits for the clock to tick only if a file has just been written" {
  io.save("a", "ssl")
  entries = io.walk(".", _ => true)
  start = Clock.now()
  wait_for_clock_tick(entries)
  ticked = Clock.now()
  wait_for_clock_tick(entries)
  expect ticked - start >= 20ms and Clock.now() == ticked
}

test "however many earlier reports there are, they share one second of waiting" {
  io.save("report", "t/a:1: ssl -> tls\n")
  listed = io.stat("report") else panic("it has just been saved")
  _ = tasks.sleep(1s)
  start = Clock.now()
  for _ in 0..5 { expect not is_being_written("report", listed, start) }
  expect 1s <= Clock.now() - start <= 1200ms
}
