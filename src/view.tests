import system { FakeDisk }
import ./fixtures { Small, Trade, drafts }
import ./ledger
import ./storage/tree { empty_tree }

with Fs, Disk, FileInfo, FileControl = FakeDisk.new()

fn Trade.stored(self) -> (Tree, Variety) {
  var db = empty_tree()
  _ = ledger.set_variety(edit db, "Red", @shelf_life, 2)
  _ = ledger.record(edit db, drafts(@records("Red")), :add)
  variety = ledger.known_variety(edit db, "Red")
  (db, variety)
}

test "any run of days reads as the model has it" (trade: Trade, from: Small, days: Small) {
  var (db, variety) = trade.stored()
  var found = List<Pairing>()
  each_pairing(edit db, variety, from, from + days, pairing => found.push(pairing))

  earlier = trade.pairings("Red", from - 1).count(pairing => pairing.link is not :in_stock(_))
  expect found == trade.pairings("Red", from + days)[earlier..]
}

test "the books balance on every day" (trade: Trade) {
  var (db, variety) = trade.stored()
  for on in -1..=26 {
    totals = balance(edit db, variety, on)
    expect totals.harvested == totals.shipped + totals.expired + totals.in_stock
    expect totals.ordered == totals.shipped + totals.short
    expect totals.in_stock
      == trade.pairings("Red", on).filter(each => each.link is :in_stock(_)).sum(each => each.stems)
  }
}

test "the usable stock is just what one more shipment takes, if it wants everything" (
  trade: Trade,
  on: Small,
  min_days_left: Small,
) {
  var (db, variety) = trade.stored()
  listed = usable_stock(edit db, variety, on, min_days_left)

  // Its id comes after those of the day's other shipments.
  row = Row { key: rows.RowKey { day: on, id: "last" }, stems: Int.max_value(), min_days_left }
  extra = Record { kind: :shipment, variety: "Red", row }
  _ = ledger.record(edit db, drafts([extra]), :add)
  variety = ledger.known_variety(edit db, "Red")
  taken = trace_row(edit db, variety, extra, on).filter(each => each.link is :shipped(_, _))
  expect taken == listed.map(lot => Pairing { link: :shipped(row.key, lot.key), stems: lot.stems })
}

test "a trace accounts for every stem of its row" (trade: Trade, days_later: Small) {
  var (db, variety) = trade.stored()
  expected = trade.pairings("Red", 12 + days_later)
  for record in trade.records("Red") {
    found = trace_row(edit db, variety, record, 12 + days_later)
    expect found.sum(pairing => pairing.stems) == record.row.stems
    expect found.all(pairing => expected.has(pairing))
  }
}
