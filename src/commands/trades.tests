// Generated books, for the tests that compare a listing with the model.
import ../fixtures { Trade }
import ../main { dump_header, january, make_store, succeed }
import ../rows { Kind }

// Few enough rows to take through the whole program.
pub type ShortTrade = Trade where it.cut.size <= 6 and it.sent.size <= 6

// Makes a store with a variety for each, and returns the day of its latest row.
pub fn load_trades(trades: [(Text, Trade)]) -> Int {
  make_store("db", trades.map(((name, trade)) => "{name} {trade.shelf_life} --marker-every 2"))
  var file = copy dump_header, latest = 0
  for (name, trade) in trades {
    for kind in Kind.all {
      for row in trade.table(kind, name) {
        days_left = if kind == :shipment { "{row.min_days_left}" } else { "" }
        file.add("{kind},{row.key.id},{name},{january(row.key.day)},{row.stems},{days_left}\n")
        latest = max(latest, row.key.day)
      }
    }
  }

  _ = succeed("load -", input: file)
  expect succeed("dump") == file
  latest
}
