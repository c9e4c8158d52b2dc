import system { FakeDisk }
import ./fixtures { drafts, harvest, shipment }
import ./ledger
import ./rows { Record, RowKey }
import ./storage/tree { empty_tree }
import ./tables { Cause, ChangeNumber, Stretch }

with Fs, Disk, FileInfo, FileControl = FakeDisk.new()

test "a write that skips the ledger is found" {
  var db = empty_tree()
  _ = ledger.set_variety(edit db, "Red", 7, none)
  _ = ledger.record(edit db, drafts([harvest("H1", 1, 10)]), :add)
  expect audit(edit db) == Audited { rows: 1, markers: 1 }

  red = ledger.known_variety(edit db, "Red")
  [row_write, index_write] = tables.put_record(harvest("H1", 1, 11))
  stray_writes: List<List<tree.Write>> = [
    [row_write],
    [index_write],
    [row_write, index_write],
    [tables.put_record(shipment("H1", 1, 1, "Blue"))[1]],
    [tables.put_variety(Variety { ..red, last_day: 2 })],
    [tables.put_stretch("Red", Stretch { through: end_of_time })],
    [tables.remove_stretch("Red", end_of_time)],
  ]

  db.write(stray_writes[each(0..stray_writes.size)])
  expect audit(edit db) fails Damaged { .. }
}

fn saved_change(number: ChangeNumber) -> List<tree.Write> {
  change = SavedChange { number, cause: Cause { command: "load", subject: "-" }, pairings: 2 }
  tables.put_change(change, ["header\none\n", "two\n"])
}

test "a gap in the changes is found, and so is a report that has lost a piece" {
  var db = empty_tree()
  db.write(saved_change(1) + saved_change(2))
  expect audit(edit db) == Audited {}

  db.write([tree.Write { key: saved_change(1)[each(0..3)].key, value: none }])
  expect audit(edit db) fails Damaged { .. }
}

type Slip =
  | wrong_quantity
  | wrong_outcome
  | lost_pairing
  | repeated_pairing
  | wrong_stock
  | wrong_lot

test "wrong pairings are found beside a right marker, and a wrong marker beside right pairings" {
  var db = empty_tree()
  _ = ledger.set_variety(edit db, "Red", 7, 2)
  var records = List<Record>()
  for day in 1..=3 {
    records += [harvest("{day}", day, 10), shipment("{day}", day, 7)]
  }

  _ = ledger.record(edit db, drafts(records), :add)
  expect audit(edit db) == Audited { rows: 6, markers: 3 }

  // Day 3 is in the last stretch, so no later one can give its marker away.
  var stretch = tables.stretch_at(edit db, "Red", each(1, 3))
  match each(Slip.all) {
    :wrong_quantity => stretch.pairings[0].stems += 1
    :wrong_outcome => stretch.pairings[0].link = :short(RowKey { day: 1, id: "1" })
    :lost_pairing => _ = stretch.pairings.pop()
    :repeated_pairing => stretch.pairings.push(stretch.pairings[0])
    :wrong_stock => stretch.marker[0].stems += 1
    :wrong_lot => stretch.marker[0].key.id = "other"
  }

  db.write([tables.put_stretch("Red", stretch)])
  expect audit(edit db) fails Damaged { .. }
}
