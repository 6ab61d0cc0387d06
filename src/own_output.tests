import system { Disk, FakeDisk, Fs }
import server/scenarios { run_command, write_file }
import ./main { with_tool }

test looks_like_output {
  "t/a:1: ssl -> tls\n"                     => true
  "earlier\nt/a > b:c:12: ssl -> tls\r\nt/" => true
  "migrate-directives: skipped t/an ssl link: it's a symbolic link\n" => true
  "t/a:1: ssl -> tls\nwould rewrite 1 key in 1 file\n" => true
  ""                                        => false
  "ssl -> tls\n"                            => false
  "a:b: ssl -> tls\n"                       => false
  "a:1: ssl -> tls is next\n"               => false
  "# t/a:1: ssl -> tls\nssl on\n"           => false
}

test "each line that a run prints looks like output" with scenarios {
  with_tool(() => {
    write_file("t/a b:c", "ssl on\n")
    write_file("t/binary", "\u{0}")
    write_file("t/refused", "ssl \"on\n")
    run = run_command(each("table t", "--write table t"))
    lines = run.stdout.lines() + run.stderr.lines()
    expect lines.size == 4
    for line in lines { expect looks_like_output("{line}\n") }
  })
}

test "however many earlier reports there are, they share one second of waiting"
    with Fs, Disk, FileInfo, FileControl = FakeDisk.new() {
  io.save("report", "t/a:1: ssl -> tls\n")
  listed = io.stat("report") else panic("it has just been saved")
  _ = tasks.sleep(1s)
  start = Clock.now()
  for _ in 0..5 { expect not is_being_written("report", listed, start) }
  expect 1s <= Clock.now() - start <= 1200ms
}
