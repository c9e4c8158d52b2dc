import system { FakeDisk }
import ./fixtures { harvest }
import ./rows { end_of_time, start_of_time }
import ./storage/store

with Fs, Disk, FileInfo, FileControl = FakeDisk.new()

fn saved(writes: [Write]) -> Tree {
  store.create("db")
  store.change("db", (edit db) => db.write(copy writes))
  store.snapshot("db")
}

test "any row reads back, by its id and from its table" (record: Record) {
  var db = saved(put_record(record))
  day = record.row.key.day
  expect find_record(edit db, record.kind, record.row.key.id) == record
  expect last_row_day(edit db, record.variety) == day

  found = rows_between(edit db, record.variety, day, day)
  expect found.harvests + found.shipments == [record.row]
}

test "rows are in order of date and id, apart from those of a variety with a longer name" {
  records = [
    harvest("a", end_of_time, 1),
    harvest("c", 0, 1),
    harvest("b", 0, 1),
    harvest("d", 0, 1, "Red Naomi"),
    harvest("e", -1, 1),
    harvest("f", start_of_time, 1),
  ]

  var db = saved(records.flat_map(record => copy put_record(record)[..]))
  found = rows_between(edit db, "Red", start_of_time, end_of_time)
  expect found.harvests.map(row => row.key.id).join(" ") == "f e b c a"
  expect last_row_day(edit db, "Red Naomi") == 0
  expect last_row_day(edit db, "White") is none
}

fn change_with_report(number: ChangeNumber, pieces: Int) -> List<Write> {
  change = SavedChange { number, cause: Cause { command: "load", subject: "-" }, pairings: 0 }
  put_change(change, List.filled(pieces, "x".repeat(4096)))
}

test "changes are in order of number, and one more appends a few pages, whatever is kept" {
  var db = saved(List.filled_by(300, at => change_with_report(at + 1, 3)).flat_map(each => each))
  size_before = db.file_bytes()
  db.write(change_with_report(301, 1))
  expect db.file_bytes() - size_before < 10 * 4096

  var numbers = List<Int>()
  each_change(edit db, change => numbers.push(change.number))
  expect numbers == List.filled_by(301, at => at + 1)
  expect latest_change(edit db)?.number == 301
}

test "a marker is at the end of its day" {
  ends = [("Pink", end_of_time), ("Red", 10), ("Red", 20), ("Red", end_of_time)]
  var db = saved(ends.map(((variety, through)) => put_stretch(variety, Stretch { through })))
  expect stretch_before(edit db, "Red", 10) is none
  expect stretch_before(edit db, "Red", 11)?.through == 10
  expect stretch_at(edit db, "Red", 10).through == 10
  expect stretch_at(edit db, "Red", 21).through == end_of_time
}
