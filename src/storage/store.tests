import file_details
import system { FakeDisk }

with Fs, Disk, FileInfo, FileControl = FakeDisk.new()

fn write_value(edit target: Tree, value: [u8]) {
  target.write([tree.Write { key: copy "key".bytes, value: copy value }])
}

fn put(value: [u8], path: Path = "db") {
  change(path, (edit target) => write_value(edit target, value))
}

fn saved_value(path: Path = "db") -> List<u8>? {
  var current = snapshot(path)
  current.get("key")
}

const long_value = List.filled(2 * tolerated_garbage_bytes, u8('x'))

// Saves `long_value` and any `others`. Replacing that value leaves so much garbage that the change
// compacts the store.
fn make_compaction_due(others: [tree.Write] = []) {
  write = tree.Write { key: copy "key".bytes, value: long_value }
  change("db", (edit target) => target.write(others + [write]))
}

test "a change is seen by later snapshots, and not by earlier ones" {
  create("db")
  expect saved_value() is none

  put("one")
  var earlier = snapshot("db")
  put("two")
  expect saved_value() == "two".bytes
  expect earlier.get("key") == "one".bytes
}

test "garbage is reclaimed, even under a snapshot" {
  create("db")
  put("one")
  var earlier = snapshot("db")

  for round in 0..50 { put("{round}".repeat(5000)) }
  expect saved_value() == "49".repeat(5000).bytes
  expect earlier.get("key") == "one".bytes
  expect io.list_names("db").size == 2
  expect io.list("db").sum(file => file.stat.size) < 25_000 + tolerated_garbage_bytes
}

test "a private store is still private after compaction" {
  create("db")
  file_details.chmod("db/pages.1", 0o600)
  make_compaction_due()
  put("short")
  expect file_details.metadata("db/pages.2", follow: false)?.mode == 0o600
}

type Access = u8 where it < 0o100

test "no change, finished or not, alters who may read or write the rows" (
  others: Access,
  group: u8,
  has_leftover: Bool,
) {
  create("db")
  (mode, everyone) = (0o600 + Int(others), Int((others >> 3) & others))
  folder = io.Folder.open_to_edit("db")
  for name in folder.list_names() {
    file_details.set_metadata(folder, name, mode: mode, group: Int(group))
  }

  make_compaction_due()
  if has_leftover { io.save("db/pages.2", "") }
  Fs.failing_changes = [if each(true, false) { each(0..20) } else { Int.max_value() }]
  var has_failed = false
  for value in ["first try", "second try"] {
    put(value) catch _ { has_failed = true }

    // If the call that sets a file's group or mode is the one that fails, the change goes on, and
    // logs that. Nobody but the owner then has a right that anyone lacked.
    has_outlived_fault = Fs.failing_changes.is_empty() and not has_failed
    for file in folder.list().filter(each => each.stat.size > 0) {
      found = file_details.metadata_in(folder, file.name) else panic("it was just listed")
      is_narrowed = (found.mode & ~(0o11 * everyone)) == 0o600
      expect (found.mode, found.group) == (mode, Int(group)) or (has_outlived_fault and is_narrowed)
    }
  }
}

test "a change removes the pages that an interrupted compaction left, and nothing else" {
  create("db")
  for name in ["pages.0", "pages.2", "pages.txt"] { io.save("db/{name}", "left over") }
  put("one")
  expect io.list_names("db") == ["head", "pages.1", "pages.txt"]
}

test "a backup that takes a store's place during a change is left alone" {
  create("db")
  create("backup")
  put("backed up", "backup")

  change("db", (edit target) => {
    write_value(edit target, "new")
    io.rename("db", "moved")
    io.rename("backup", "db")
  })

  expect saved_value() == "backed up".bytes
  expect saved_value("moved") == "new".bytes
}

data Refused {}

test "a change that fails saves nothing" {
  create("db")
  put("one")
  expect change("db", (edit target) => {
    write_value(edit target, "x".repeat(2_000_000))
    if target.root.page is not none { fail Refused {} }
  }) fails Refused {}

  expect saved_value() == "one".bytes
}

test "a store has to be created, and only once" {
  expect put("one") fails Unusable.no_store
  create("db")
  expect create("db") fails Unusable.occupied

  put("one")
  io.remove("db/head")
  expect create("db") fails Unusable.occupied
}

test "whatever is left of its files, a store is only called missing if one can be made there" {
  create("db")
  put("one")
  for name in io.list_names("db") {
    match each("keep", "empty", "remove") {
      "empty" => io.save("db/{name}", "")
      "remove" => io.remove("db/{name}")
      else => {}
    }
  }

  var is_missing = false, is_made = true
  {
    if each(true, false) { put("two") } else { _ = saved_value() }
  } catch e {
    is_missing = e is Unusable(:no_store)
  }

  create("db") catch Unusable(:occupied) { is_made = false }
  expect is_missing == is_made
}

test "a power cut leaves the old value or the new, and the new once it's acknowledged" {
  create("db")
  is_compacting = each(false, true)
  if is_compacting { make_compaction_due() } else { put("one") }
  first: [u8] = if is_compacting { long_value } else { "one" }

  Disk.power_loss_after = each(0..16)
  var is_acknowledged = true
  put("two") catch _ { is_acknowledged = false }
  Disk.restart(each(0..10))

  expect saved_value() == "two".bytes or (not is_acknowledged and saved_value() == first)
  put("three")
  expect saved_value() == "three".bytes
}

test "damage to any byte of a store is noticed" {
  create("db")
  put("one")

  path: Path = if each(true, false) { "db/head" } else { "db/pages.1" }
  saved = io.read(path)
  for at in 0..saved.size {
    var flipped = copy saved
    flipped[at] ^= 1
    for damaged in [flipped, copy saved[..at]] {
      io.save(path, damaged)
      expect saved_value() fails Damaged { .. }
    }
  }
}

// Four leaves under two branches, since each key fills half a page. Returns their entries.
fn make_three_levels() -> List<tree.Entry> {
  entries = List.filled_by(7, at => tree.Entry { key: List.filled(2100, u8(at)), value: [u8(at)] })
  create("db")
  change("db", (edit target) => target.write(entries.map(entry => tree.Write {
    key: entry.key,
    value: entry.value,
  })))

  entries
}

fn flip(file: io.File, at: Size) {
  saved = file.read_exact(at, 1) else panic("the file has that byte")
  file.write_at(at, [saved[0] ^ (u8(1) << (at % 8))])
}

test "damage to any byte of a tree of three levels is noticed, and is never copied or shown" {
  set_time_limit(120s)
  entries = make_three_levels()
  file = io.open_to_write("db/pages.1")

  // The bytes are shared out among several runs.
  for at in each(0..16)..file.size() by 16 {
    flip(file, at)
    var damaged = snapshot("db"), seen = List<tree.Entry>()
    expect damaged.each([], [255], entry => seen.push(entry)) fails Damaged { .. }
    expect seen == entries[..seen.size]
    expect damaged.compacted(empty_pages(io.Folder.open_to_edit("db"), 2)) fails Damaged { .. }
    flip(file, at)
  }

  var sound = snapshot("db")
  expect entries.all(entry => sound.get(entry.key) == entry.value)
}

// These fill several leaves, none of which a change to "key" has to read.
const bystanders =
  List.filled_by(6, at => tree.Write { key: [u8(at)], value: List.filled(4096, u8(at)) })

fn file_size(name: Str) -> Int {
  io.stat("db/{name}")?.size else panic("the store has that file")
}

// Returns the room that `put("two")` takes in the old file, and the size of the compacted one.
fn room_for_change_and_copy() -> (Int, Int) {
  create("db")
  make_compaction_due(bystanders)
  var grown = 0
  change("db", (edit target) => {
    size_before = target.file_bytes()
    write_value(edit target, "two")
    grown = target.file_bytes() - size_before
  })

  copied = file_size("pages.2")
  io.remove_tree("db")
  (grown, copied)
}

test "a change that there's room for is saved, whether or not there's room to compact"
    with Log = system.FakeLog.new() {
  (grown, copied) = room_for_change_and_copy()
  create("db")
  make_compaction_due(bystanders)

  // The last few leave room for all of the copy, but not for a head that names it.
  for_head = file_size("head") + 8
  spare =
    each(List.filled_by(8, at => at * copied / 8) + List.filled_by(12, at => copied - 88 + 8 * at))
  Fs.free_bytes = grown + for_head + spare

  // A compaction that was killed may have taken that room.
  if each(true, false) { io.save("db/pages.2", List.filled(Fs.free_bytes, u8(0))) }

  put("two")
  expect saved_value() == "two".bytes
  is_compacted = io.exists("db/pages.2")
  expect io.list_names("db") == ["head", if is_compacted { "pages.2" } else { "pages.1" }]
  expect Log.line.calls.size == if is_compacted { 0 } else { 1 }

  Fs.free_bytes = 1_000_000
  put("three")
  expect saved_value() == "three".bytes and io.list_names("db") == ["head", "pages.2"]
}

test "damage to any page that a change doesn't need neither stops it nor gets hidden" {
  create("db")
  make_compaction_due(bystanders)
  harmed = bystanders[each(0..bystanders.size)]
  at = io.read("db/pages.1").find_bytes(harmed.value else []) else panic("it's saved")
  flip(io.open_to_write("db/pages.1"), at + 100)

  for value in ["two", "three"] {
    put(value)
    expect saved_value() == value.bytes
    expect io.list_names("db") == ["head", "pages.1"]

    var current = snapshot("db")
    for other in bystanders {
      if other == harmed {
        expect current.get(other.key) fails Damaged { .. }
      } else {
        expect current.get(other.key) == other.value
      }
    }
  }
}
