// Defines what a run of the join gives, for claims to use. None of this is built.
import ./join { Pairing }
import ./queue { after_taking }
import ./rows { Day, Row, ShelfLife, days_left, last_day_of }

// What has happened, in order, and the lots that remain.
pub spec data Run { pairings: List<Pairing>, stock: List<Row> }

// `next` has to have started from this run's stock.
pub spec fn Run.then(self, next: Run) -> Run {
  Run { pairings: @pairings + next.pairings, stock: next.stock }
}

// Sets aside the lots at the front that have aged out by `today`.
pub spec fn aged(lots: [Row], shelf_life: ShelfLife, today: Day) -> Run {
  if lots.size == 0 or today - lots[0].key.day <= shelf_life {
    return Run { pairings: [], stock: lots }
  }

  lot = lots[0]
  expired = Pairing { link: :expired(lot.key, lot.key.day + shelf_life + 1), stems: lot.stems }
  Run { pairings: [expired], stock: lots[1..] }.then(aged(lots[1..], shelf_life, today))
}

// Whether the lot has been cut by the shipment's day, and has the days left that it asks for.
pub spec fn can_fill(lot: Row, shipment: Row, shelf_life: ShelfLife) -> Bool {
  lot.key.day <= shipment.key.day
    and days_left(lot.key, shelf_life, shipment.key.day) >= shipment.min_days_left
}

// Takes the stems that a shipment still needs from the first lots that can fill it.
pub spec fn filled(lots: [Row], shipment: Row, shelf_life: ShelfLife) -> Run {
  decreases shipment.stems

  at = lots.find_where(lot => can_fill(lot, shipment, shelf_life)) else return Run {
    pairings: [Pairing { link: :short(shipment.key), stems: shipment.stems }],
    stock: lots,
  }

  lot = lots[at]
  pairing = Pairing { link: :shipped(shipment.key, lot.key), stems: min(lot.stems, shipment.stems) }
  first = Run { pairings: [pairing], stock: after_taking(lots, at, shipment.stems) }
  if lot.stems >= shipment.stems { return first }
  first.then(filled(first.stock, Row { ..shipment, stems: shipment.stems - lot.stems }, shelf_life))
}

// Fills each shipment in turn, from the lots that haven't aged out by its day.
pub spec fn joined(lots: [Row], shipments: [Row], shelf_life: ShelfLife, today: Day) -> Run {
  decreases shipments.size

  if shipments.size == 0 { return aged(lots, shelf_life, today) }
  usable = aged(lots, shelf_life, shipments[0].key.day)
  first = usable.then(filled(usable.stock, shipments[0], shelf_life))
  first.then(joined(first.stock, shipments[1..], shelf_life, today))
}

// Carries on from `stock`, as far as the last of these rows.
pub spec fn advanced(
  stock: [Row],
  harvests: [Row],
  shipments: [Row],
  shelf_life: ShelfLife,
) -> Run {
  joined(stock + harvests, shipments, shelf_life, last_day_of(harvests, shipments))
}
