// Proves that a marker changes nothing: joining in two stretches gives what joining in one does.
// None of this is built.
import ./fifo { Run, advanced, aged, filled, joined }
import ./queue { after_taking }
import ./rows { Day, Row, Rows, ShelfLife, is_by_date, last_day_of, within }

// Joining the rows through `marker_day`, and then the later ones from the stock that's left, gives
// the same pairings in the same order, and the same stock, as joining them all at once.
pub proof fn two_make_one(
  stock: [Row],
  harvests: [Row],
  shipments: [Row],
  later_harvests: [Row],
  later_shipments: [Row],
  shelf_life: ShelfLife,
  marker_day: Day,
) {
  require is_by_date(shipments)
  require every row in harvests { row.key.day <= marker_day }
  require every row in shipments { row.key.day <= marker_day }
  require every row in later_harvests { row.key.day > marker_day }
  require every row in later_shipments { row.key.day > marker_day }

  spec first = advanced(stock, harvests, shipments, shelf_life)
  claim first.then(advanced(first.stock, later_harvests, later_shipments, shelf_life))
    == advanced(stock, harvests + later_harvests, shipments + later_shipments, shelf_life)

  pause = last_day_of(harvests, shipments)
  today = last_day_of(later_harvests, later_shipments)
  if later_harvests.size + later_shipments.size > 0 {
    pausing_changes_nothing(
      stock + harvests,
      shipments,
      later_harvests,
      later_shipments,
      shelf_life,
      pause,
      today,
    )
  }
}

// One run over those of the rows that have these dates.
pub spec fn over_days(
  stock: [Row],
  all: Rows,
  from: Int,
  through: Int,
  shelf_life: ShelfLife,
) -> Run {
  advanced(
    stock,
    within(all.harvests, from, through),
    within(all.shipments, from, through),
    shelf_life,
  )
}

// So a marker may go at the end of any day.
pub proof fn cut_anywhere(
  stock: [Row],
  all: Rows,
  from: Int,
  day: Day,
  through: Int,
  shelf_life: ShelfLife,
) {
  require is_by_date(all.harvests), is_by_date(all.shipments), from <= day <= through

  spec first = over_days(stock, all, from, day, shelf_life)
  claim first.then(over_days(first.stock, all, day + 1, through, shelf_life))
    == over_days(stock, all, from, through, shelf_life)

  cutting_keeps_every_row(all.harvests, from, day, through)
  cutting_keeps_every_row(all.shipments, from, day, through)
  two_make_one(
    stock,
    within(all.harvests, from, day),
    within(all.shipments, from, day),
    within(all.harvests, day + 1, through),
    within(all.shipments, day + 1, through),
    shelf_life,
    day,
  )
}

proof fn cutting_keeps_every_row(all: [Row], from: Int, day: Int, through: Int) {
  require is_by_date(all), from <= day <= through
  claim within(all, from, through) == within(all, from, day) + within(all, day + 1, through)

  if all.size > 0 {
    cutting_keeps_every_row(all[..all.size - 1], from, day, through)
  }
}

proof fn pausing_changes_nothing(
  lots: [Row],
  shipments: [Row],
  later_lots: [Row],
  later_shipments: [Row],
  shelf_life: ShelfLife,
  pause: Day,
  today: Day,
) {
  require pause <= today
  require every row in shipments { row.key.day <= pause }
  require every row in later_lots { row.key.day > pause }
  require every row in later_shipments { row.key.day > pause }
  decreases shipments.size

  spec first = joined(lots, shipments, shelf_life, pause)
  claim first.then(joined(first.stock + later_lots, later_shipments, shelf_life, today))
    == joined(lots + later_lots, shipments + later_shipments, shelf_life, today)

  if shipments.size == 0 {
    // The pause ages only the earlier lots, and the next step would have set those aside anyway.
    later_lots_dont_age(lots, later_lots, shelf_life, pause)
    aging_in_two_steps(
      lots + later_lots,
      shelf_life,
      pause,
      later_shipments.first()?.key.day else today,
    )
  } else {
    usable = aged(lots, shelf_life, shipments[0].key.day)
    left = filled(usable.stock, shipments[0], shelf_life).stock
    later_lots_dont_age(lots, later_lots, shelf_life, shipments[0].key.day)
    later_lots_dont_ship(usable.stock, later_lots, shipments[0], shelf_life)
    pausing_changes_nothing(
      left,
      shipments[1..],
      later_lots,
      later_shipments,
      shelf_life,
      pause,
      today,
    )
  }
}

proof fn aging_in_two_steps(lots: [Row], shelf_life: ShelfLife, pause: Day, today: Day) {
  require pause <= today

  spec first = aged(lots, shelf_life, pause)
  claim first.then(aged(first.stock, shelf_life, today)) == aged(lots, shelf_life, today)

  if lots.size > 0 { aging_in_two_steps(lots[1..], shelf_life, pause, today) }
}

proof fn later_lots_dont_age(lots: [Row], later: [Row], shelf_life: ShelfLife, today: Day) {
  require every lot in later { lot.key.day > today }

  spec alone = aged(lots, shelf_life, today)
  claim aged(lots + later, shelf_life, today) == Run { ..alone, stock: alone.stock + later }

  if lots.size > 0 { later_lots_dont_age(lots[1..], later, shelf_life, today) }
}

proof fn later_lots_dont_ship(lots: [Row], later: [Row], shipment: Row, shelf_life: ShelfLife) {
  require every lot in later { lot.key.day > shipment.key.day }
  decreases shipment.stems

  spec alone = filled(lots, shipment, shelf_life)
  claim filled(lots + later, shipment, shelf_life) == Run { ..alone, stock: alone.stock + later }

  found = lots.find_where(lot => fifo.can_fill(lot, shipment, shelf_life))
  prove (lots + later).find_where(lot => fifo.can_fill(lot, shipment, shelf_life)) == found
  if found is some(at) {
    left = after_taking(lots, at, shipment.stems)
    if shipment.stems > lots[at].stems {
      later_lots_dont_ship(
        left,
        later,
        Row { ..shipment, stems: shipment.stems - lots[at].stems },
        shelf_life,
      )
    }
  }
}
