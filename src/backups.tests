import system { Disk, FakeDisk, Fs }

with Fs, Disk, FileInfo, FileControl = FakeDisk.new()

test is_backup {
  "a.conf.bak"    => true
  "a.conf.bak.12" => true
  "a.conf"        => false
  "a.conf.1"      => false
  "a.bak.conf"    => false
  "a.bak."        => false
  "a.bak/conf"    => false
  "bak"           => false
}

// A save writes a hidden draft, and publishes it once it's durable. The copy's draft comes from
// `draft_like`, and the replacement's from `draft_in_turn`.
test "each backup is written before its original is replaced" {
  for name in ["a", "b"] {
    Fs.files[name] = "old {name}".bytes
    replace_file(".", name, "old {name}", "new {name}")
  }

  expect Disk.draft_in_turn.calls.map(call => call.args.name.utf8_lossy()) == ["a", "b"]
  expect before Disk.draft_in_turn(_, name) {
    Disk.draft_like(name: concat([name, ".bak"])) called
      and Disk.publish.calls.size == Disk.draft_like.calls.size + Disk.draft_in_turn.calls.size
      and last Disk.publish returned :done
  }

  expect io.read_text("a") == "new a" and io.read_text("a.bak") == "old a"
  expect io.read_text("b") == "new b" and io.read_text("b.bak") == "old b"
}

test "a file whose backup fails isn't replaced" {
  Fs.files["a"] = "old".bytes
  Disk.publish.answer_next(:failed(:full))
  expect replace_file(".", "a", "old", "new") fails io.Error { reason: :full, .. }
  expect io.read_text("a") == "old"
}

test "an earlier backup is kept" {
  Fs.files["a"] = "one".bytes
  replace_file(".", "a", "one", "two")
  replace_file(".", "a", "two", "three")
  replace_file(".", "a", "three", "four")
  expect io.read_text("a.bak") == "one"
  expect io.read_text("a.bak.1") == "two"
  expect io.read_text("a.bak.2") == "three"
}

test "a file that was edited after it was read isn't replaced" {
  Fs.files["a"] = "edited".bytes
  expect replace_file(".", "a", "old", "new") fails io.Error { reason: :changed, .. }
  expect io.read_text("a") == "edited"
}
