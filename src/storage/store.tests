import system { FakeDisk }

with Fs, Disk, FileInfo, FileControl = FakeDisk.new()

fn write_value(edit target: Tree, value: [u8]) {
  target.write([tree.Write { key: copy "key".bytes, value: copy value }])
}

fn put(value: [u8]) {
  change("db", (edit target) => write_value(edit target, value))
}

fn saved_value() -> List<u8>? {
  var current = snapshot("db")
  current.get("key")
}

test "a change is seen by later snapshots, and not by earlier ones" {
  create("db")
  expect saved_value() is none

  put("one")
  var earlier = snapshot("db")
  put("two")
  expect saved_value() == "two".bytes
  expect earlier.get("key") == "one".bytes
}

test "garbage is reclaimed, even under a snapshot" {
  create("db")
  put("one")
  var earlier = snapshot("db")

  for round in 0..50 { put("{round}".repeat(5000)) }
  expect saved_value() == "49".repeat(5000).bytes
  expect earlier.get("key") == "one".bytes
  expect io.list_names("db").size == 2
  expect io.list("db").sum(file => file.stat.size) < 25_000 + tolerated_garbage_bytes
}

test "a change removes the pages that an interrupted compaction left, and nothing else" {
  create("db")
  for name in ["pages.0", "pages.2", "pages.txt"] { io.save("db/{name}", "left over") }
  put("one")
  expect io.list_names("db") == ["head", "pages.1", "pages.txt"]
}

data Refused {}

test "a change that fails saves nothing" {
  create("db")
  put("one")
  expect change("db", (edit target) => {
    write_value(edit target, "x".repeat(2_000_000))
    if target.root.page is not none { fail Refused {} }
  }) fails Refused {}

  expect saved_value() == "one".bytes
}

test "a store has to be created, and only once" {
  expect put("one") fails Unusable.no_store
  create("db")
  expect create("db") fails Unusable.occupied

  put("one")
  io.remove("db/head")
  expect create("db") fails Unusable.occupied
}

test "a power cut leaves the old value or the new, and the new once it's acknowledged" {
  create("db")

  // Replacing the long value leaves so much garbage that the change compacts the store.
  first = "one".repeat(each(1, tolerated_garbage_bytes))
  put(first)

  Disk.power_loss_after = each(0..16)
  var is_acknowledged = true
  put("two") catch _ { is_acknowledged = false }
  Disk.restart(each(0..10))

  expect saved_value() == "two".bytes or (not is_acknowledged and saved_value() == first.bytes)
  put("three")
  expect saved_value() == "three".bytes
}

test "damage to any byte of a store is noticed" {
  create("db")
  put("one")

  path: Path = if each(true, false) { "db/head" } else { "db/pages.1" }
  saved = io.read(path)
  for at in 0..saved.size {
    var flipped = copy saved
    flipped[at] ^= 1
    for damaged in [flipped, copy saved[..at]] {
      io.save(path, damaged)
      expect saved_value() fails Damaged { .. }
    }
  }
}
