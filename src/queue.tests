import ./fixtures { Small, table_of }

test "taking stems agrees with searching a plain list" (
  cut: List<(Small, Small)>,
  wanted: List<(Small, Small, Small)>,
) {
  var lots = table_of("H", cut), queue = Queue(lots)
  for (from, days, extra) in wanted {
    taken = queue.take_oldest(from, from + days, 1 + extra)
    if lots.find_where(lot => from <= lot.key.day <= from + days) is some(at) {
      stems = min(1 + extra, lots[at].stems)
      expect taken == Row { key: lots[at].key, stems }
      if stems == lots[at].stems { _ = lots.remove(at) } else { lots[at].stems -= stems }
    } else {
      expect taken is none
    }
  }

  expect queue.into_lots() == lots
}

test "a long run of lots that are gone is crossed in a few steps" {
  var queue =
    Queue(List.filled_by(1000, day => Row { key: rows.RowKey { day, id: "H" }, stems: 1 }))
  for day in 500..1000 {
    var at = 500, steps = 0
    while queue.slots[at].skip > 0 { (at, steps) = (at + queue.slots[at].skip, steps + 1) }
    expect steps <= 10
    expect queue.take_oldest(500, 999, 1)?.key.day == day
  }
}
