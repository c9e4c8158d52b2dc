import system { FakeDisk }
import ./fixtures { harvest, shipment }
import ./rows { Record, RowKey }
import ./storage/tree { empty_tree }

with Fs, Disk, FileInfo, FileControl = FakeDisk.new()

const red = Variety { name: "Red", shelf_life: 7, spacing: 4 }

fn put(edit db: Tree, records: [Record], variety: Variety = red) -> Repaired {
  for each in records { db.write(copy tables.put_record(each)[..]) }
  repair(edit db, variety, records.map(each => each.row.key.day), variety.shelf_life, 100)
}

fn empty_view() -> Tree {
  var db = empty_tree()
  db.write([tables.put_stretch("Red", Stretch { through: end_of_time })])
  db
}

// On each of days 1 to 100, ten stems are cut and ten are shipped. Every even day has a marker.
fn steady_trade() -> Tree {
  var db = empty_view(), records = List<Record>()
  for day in 1..=100 {
    records += [harvest("H{day}", day, 10), shipment("S{day}", day, 10)]
  }

  _ = put(edit db, records)
  db
}

fn markers(edit db: Tree) -> List<Stretch> {
  var found = List<Stretch>()
  tables.each_stretch(edit db, "Red", start_of_time, end_of_time, each => found.push(each))
  found
}

test "a correction replays from the nearest marker, and stops at the first that matches" {
  var db = steady_trade()
  expect put(edit db, [shipment("S51", 51, 12)]) == Repaired {
    variety: "Red",
    replays: [Replay { after: 50, rows: 4, stopped_at: 52 }],
    differences: [Difference { link: :short(RowKey { day: 51, id: "S51" }), before: 0, after: 2 }],
  }
}

test "replay doesn't stop where only the total in stock matches" {
  var db = steady_trade()
  _ = put(edit db, [harvest("A", 52, 15), shipment("T", 55, 15)])

  // Five stems move between two harvests of day 52, whose marker still has 15 in all.
  repaired = put(edit db, [harvest("A", 52, 20), harvest("H52", 52, 5)])
  expect repaired.replays == [Replay { after: 50, rows: 9, stopped_at: 54 }]
}

test "a surplus that never clears is replayed to the end" {
  var db = steady_trade()
  repaired = put(edit db, [harvest("H91", 91, 11)])
  expect repaired.replays == [Replay { after: 90, rows: 20, stopped_at: none }]
  expect repaired.differences.last()
    == Difference { link: :in_stock(RowKey { day: 100, id: "H100" }), before: 0, after: 1 }
}

test "the rows between two distant corrections aren't replayed" {
  var db = steady_trade()
  repaired = put(edit db, [shipment("S81", 81, 11), shipment("S1", 1, 11)])
  expect repaired.replays == [
    Replay { after: none, rows: 4, stopped_at: 2 },
    Replay { after: 80, rows: 4, stopped_at: 82 },
  ]
}

test "rows that arrive one at a time get evenly spaced markers" {
  var db = empty_view()
  for day in 1..=20 { _ = put(edit db, [shipment("S{day}", day, 1)]) }
  expect markers(edit db).map(each => each.through) == [4, 8, 12, 16, end_of_time]
}

test "markers thin out when stock starts to pile up" {
  var db = empty_view()
  harvests = List.filled_by(1000, day => harvest("H{day}", day, 1))
  _ = put(edit db, harvests, Variety { ..red, shelf_life: 0 })
  expect markers(edit db).size == 250

  _ = put(edit db, harvests, Variety { ..red, shelf_life: 1000 })
  expect markers(edit db).sum(each => each.marker.size) < 4 * harvests.size
}
