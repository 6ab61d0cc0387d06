import system { Disk, FakeDisk, Fs }

with Fs, Disk, FileInfo, FileControl = FakeDisk.new()

test is_backup {
  "a.conf.bak"    => true
  "a.conf.bak.12" => true
  "a.conf"        => false
  "a.conf.1"      => false
  "a.bak.conf"    => false
  "a.bak."        => false
  "a.bak/conf"    => false
  "bak"           => false
}

// A save writes a hidden draft, and publishes it once it's durable. The copy's draft comes from
// `draft_like`, and the replacement's from `draft_in_turn`.
test "each backup is written before its original is replaced" {
  for name in ["a", "b"] {
    Fs.files[name] = "old {name}".bytes
    replace_file(".", name, "old {name}", "new {name}")
  }

  expect Disk.draft_in_turn.calls.map(call => call.args.name.utf8_lossy()) == ["a", "b"]
  expect before Disk.draft_in_turn(_, name) {
    Disk.draft_like(name: concat([name, ".bak"])) called
      and Disk.publish.calls.size == Disk.draft_like.calls.size + Disk.draft_in_turn.calls.size
      and last Disk.publish returned :done
  }

  expect io.read_text("a") == "new a" and io.read_text("a.bak") == "old a"
  expect io.read_text("b") == "new b" and io.read_text("b.bak") == "old b"
}

test "a file whose backup fails isn't replaced" {
  Fs.files["a"] = "old".bytes
  Disk.publish.answer_next(:failed(:full))
  expect replace_file(".", "a", "old", "new") fails io.Error { reason: :full, .. }
  expect io.read_text("a") == "old"
}

test "an earlier backup is kept" {
  Fs.files["a"] = "one".bytes
  replace_file(".", "a", "one", "two")
  replace_file(".", "a", "two", "three")
  replace_file(".", "a", "three", "four")
  expect io.read_text("a.bak") == "one"
  expect io.read_text("a.bak.1") == "two"
  expect io.read_text("a.bak.2") == "three"
}

test "a file that was edited after it was read isn't replaced" {
  Fs.files["a"] = "edited".bytes
  expect replace_file(".", "a", "old", "new") fails io.Error { reason: :changed, .. }
  expect io.read_text("a") == "edited"
}

test "a backup that's already a copy is reused, but a link to the file isn't" {
  Fs.files["a"] = "old".bytes
  Fs.files["a.bak"] = "old".bytes
  replace_file(".", "a", "old", "new")
  expect not io.exists("a.bak.1")

  Fs.files["b"] = "1".bytes  // The link's own size is 1 too.
  file_details.make_symlink("b", "b.bak")
  replace_file(".", "b", "1", "2")
  expect io.read_text("b.bak.1") == "1"
}

test "after a power cut, the file is the old one, or the new one with its backup" {
  io.save("a", "old")

  // Somebody may have just made a copy, which the disk hasn't saved yet.
  if each(false, true) { io.save("a.bak", "old", durable: false) }

  changes = each(0..=20)
  Disk.power_loss_after = Disk.changes_tried + changes
  replace_file(".", "a", "old", "new") catch _ {}
  Disk.restart(each(0..10))

  contents = io.read_text("a")
  expect contents == "old" or (contents == "new" and io.read_text("a.bak") == "old")
  if changes == 20 { expect contents == "new" }  // So no step was left out.
}

// If the edit were then undone, the file would be replaced with no backup of what it held.
test "a copy of a file that was edited after it was read doesn't count as its backup" {
  Fs.files["a"] = each("edited", "odd").bytes
  expect back_up(".", "a", "old") fails io.Error { reason: :changed, .. }
}

test "a backup with other bytes of the same size isn't reused" {
  Fs.files["a"] = "old".bytes
  Fs.files["a.bak"] = "odd".bytes
  replace_file(".", "a", "old", "new")
  expect io.read_text("a.bak") == "odd" and io.read_text("a.bak.1") == "old"
}

// What may already have a backup's name.
type Occupant = file(Contents, Access) | folder | link | broken_link

table Contents | text: Str {
  same         | "old"
  same_size    | "odd"
  longer       | "older"
  empty        | ""
}

table Access | mode: Int {
  full       | 0o644
  read_only  | 0o444
  write_only | 0o200
  no_access  | 0
}

fn occupy(path: Path, occupant: Occupant) {
  match occupant {
    :file(contents, access) => {
      io.save(path, contents.text)
      file_details.chmod(path, access.mode)
    }
    :folder => io.make_folders(path)
    :link => file_details.make_symlink("a", path)
    :broken_link => file_details.make_symlink("missing", path)
  }
}

test "whatever has its backups' names, a file is replaced and has a backup that can be read" (
  occupants: [Occupant],
) {
  io.save("a", "old")
  for number, occupant in occupants { occupy("./{backup_name("a", number)}", occupant) }
  earlier = io.list(".").filter(entry => entry.name != "a")

  replace_file(".", "a", "old", "new")

  is_reused = occupants.last() is some(:file(:same, :full | :read_only))
  number = if is_reused { occupants.size - 1 } else { occupants.size }
  expect io.read_text("a") == "new" and io.read_text("./{backup_name("a", number)}") == "old"
  expect not io.exists("./{backup_name("a", number + 1)}")
  for entry in earlier { expect io.stat_no_follow("./{entry.name}") == entry.stat }
}
