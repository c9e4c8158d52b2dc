// The join operator: it pairs one variety's harvests with its shipments, oldest first.
import ./rows { Day, Row, RowKey, Rows, ShelfLife, Stems }

// What became of some stems.
pub type Link =
  | shipped(shipment: RowKey, harvest: RowKey)
  | short(shipment: RowKey)
  | expired(harvest: RowKey, day: Day)
  | in_stock(harvest: RowKey)

pub data Pairing { link: Link, stems: Stems }

// A lot is what remains of a harvest. `stock` has the lots that were neither used up nor set aside.
pub data Joined { pairings: List<Pairing>, stock: List<Row> }

// Fills `shipments` from `lots`, and then sets aside what has aged out by `today`. Both lists are
// in order of date. A lot may be later than a shipment, which then doesn't see it.
pub fn join(take lots: List<Row>, shipments: [Row], shelf_life: ShelfLife, today: Day) -> Joined {
  // Every harvested stem is exactly one of shipped, expired or still in stock.
  claim every harvest: RowKey {
    stems_of(old lots, harvest)
      == stems_from(result.pairings, harvest) + stems_of(result.stock, harvest)
  }

  // Every stem that a shipment needed is either traced to a harvest or shown as short.
  claim every shipment: RowKey {
    stems_of(shipments, shipment) == stems_for(result.pairings, shipment)
  }

  var queue = Queue { lots, front: 0 }, pairings = List<Pairing>()
  for at, shipment in shipments {
    invariant every harvest: RowKey {
      stems_of(old lots, harvest)
        == stems_from(pairings, harvest) + stems_of(queue.remaining(), harvest)
    }

    invariant every key: RowKey { stems_of(shipments[..at], key) == stems_for(pairings, key) }

    queue.set_aside(shipment.key.day, shelf_life, edit pairings)
    queue.fill(shipment, edit pairings)
  }

  queue.set_aside(today, shelf_life, edit pairings)
  Joined { pairings, stock: copy queue.lots[queue.front..] }
}

// Carries on from a marker's `stock`, as far as the last of `next`.
pub fn advance(take stock: List<Row>, next: Rows, shelf_life: ShelfLife) -> Joined {
  claim every harvest: RowKey {
    stems_of(old stock, harvest) + stems_of(next.harvests, harvest)
      == stems_from(result.pairings, harvest) + stems_of(result.stock, harvest)
  }

  claim every shipment: RowKey {
    stems_of(next.shipments, shipment) == stems_for(result.pairings, shipment)
  }

  today = next.last_day() else return Joined { pairings: [], stock }
  join(stock + next.harvests, next.shipments, shelf_life, today)
}

// Says what has become of `stock` by `today`, if nothing more is shipped.
pub fn settle(take stock: List<Row>, shelf_life: ShelfLife, today: Day) -> List<Pairing> {
  claim every harvest: RowKey { stems_from(result, harvest) == stems_of(old stock, harvest) }

  aged = join(stock, [], shelf_life, today)
  aged.pairings + aged.stock.map(lot => Pairing { link: :in_stock(lot.key), stems: lot.stems })
}

// The lots before `front` are gone.
type Queue { lots: List<Row>, front: Size }
  claim @front <= @lots.size

spec fn Queue.remaining(self) -> [Row] { @lots[@front..] }

fn Queue.set_aside(edit self, today: Day, shelf_life: ShelfLife, edit pairings: List<Pairing>) {
  claim every harvest: RowKey {
    stems_from(pairings, harvest) + stems_of(@remaining(), harvest)
      == stems_from(old pairings, harvest) + stems_of((old self).remaining(), harvest)
  }

  claim every key: RowKey { stems_for(pairings, key) == stems_for(old pairings, key) }

  while @front < @lots.size and today - @lots[@front].key.day > shelf_life {
    lot = @lots[@front]
    pairings.push(Pairing {
      link: :expired(lot.key, lot.key.day + shelf_life + 1),
      stems: lot.stems,
    })

    @front += 1
  }
}

fn Queue.fill(edit self, shipment: Row, edit pairings: List<Pairing>) {
  claim every harvest: RowKey {
    stems_from(pairings, harvest) + stems_of(@remaining(), harvest)
      == stems_from(old pairings, harvest) + stems_of((old self).remaining(), harvest)
  }

  claim every key: RowKey {
    stems_for(pairings, key) == stems_for(old pairings, key) + stems_of([shipment], key)
  }

  var needed: Int = shipment.stems
  while needed > 0 and @front < @lots.size and @lots[@front].key.day <= shipment.key.day {
    invariant needed >= 0
    invariant every harvest: RowKey {
      stems_from(pairings, harvest) + stems_of(@remaining(), harvest)
        == stems_from(old pairings, harvest) + stems_of((old self).remaining(), harvest)
    }

    invariant every key: RowKey {
      stems_for(pairings, key)
        == stems_for(old pairings, key)
          + if key == shipment.key { shipment.stems - needed } else { 0 }
    }

    edit lot = @lots[@front]
    stems = min(needed, lot.stems)
    pairings.push(Pairing { link: :shipped(shipment.key, lot.key), stems })
    needed -= stems
    if stems == lot.stems { @front += 1 } else { lot.stems -= stems }
  }

  if needed > 0 {
    pairings.push(Pairing { link: :short(shipment.key), stems: needed })
  }
}

// The terms of the claims

spec fn stems_of(all: [Row], key: RowKey) -> Int {
  all.sum(row => if row.key == key { row.stems } else { 0 })
}

// How many of a harvest's stems the pairings account for.
spec fn stems_from(pairings: [Pairing], key: RowKey) -> Int {
  pairings.sum(pairing => match pairing.link {
    :shipped(_, harvest) | :expired(harvest, _) | :in_stock(harvest) if harvest == key =>
      pairing.stems
    else => 0
  })
}

// How many of a shipment's stems the pairings account for.
spec fn stems_for(pairings: [Pairing], key: RowKey) -> Int {
  pairings.sum(pairing => match pairing.link {
    :shipped(shipment, _) | :short(shipment) if shipment == key => pairing.stems
    else => 0
  })
}
