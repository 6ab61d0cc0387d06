import system { Disk, FakeDisk, Fs }
import ./helpers { migrator_for }

test "a large file is binary wherever its NUL is, and is then never read whole"
    with Fs, Disk, FileInfo, FileControl = FakeDisk.new() {
  mebibyte = 1 << 20
  size = each(2 * mebibyte, 2 * mebibyte + 5)
  nul_at = each(none, 4, mebibyte - 1, mebibyte, size - 1)
  var contents = concat(["ssl", " ".repeat(size - 3)])
  if nul_at is some(at) { contents[at] = 0 }
  Fs.files["t/a"] = contents

  [entry] = io.walk("t", _ => true) else panic("the tree has one file")
  migrator = migrator_for("ssl tls")
  job = Job { migrator, top: "t", write: false, long_strings: false, start: Clock.now() }
  found = migrate_file(job, entry)
  expect found.rewrites.size == if nul_at is none { 1 } else { 0 }
  if nul_at is not none {
    expect Fs.read.calls.all(call => not (call.result is :ok(bytes) and bytes.size > mebibyte))
    expect Disk.read_at.calls.all(call => not (call.result is :ok(count) and count > mebibyte))
  }
}
