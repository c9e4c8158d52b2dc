// The join operator: it pairs one variety's harvests with its shipments, oldest first.
import ./rows { Day, Row, RowKey, Rows, ShelfLife, Stems }

// What became of some stems.
pub type Link =
  | shipped(shipment: RowKey, harvest: RowKey)
  | short(shipment: RowKey)
  | expired(harvest: RowKey, day: Day)
  | in_stock(harvest: RowKey)

pub data Pairing { link: Link, stems: Stems }

// A lot is what remains of a harvest. `stock` has the lots that were neither used up nor set aside.
pub data Joined { pairings: List<Pairing>, stock: List<Row> }

// Fills `shipments` from `lots`, and then sets aside what has aged out by `today`. Both lists are
// in order of date. A lot may be later than a shipment, which then doesn't see it.
pub fn join(take lots: List<Row>, shipments: [Row], shelf_life: ShelfLife, today: Day) -> Joined {
  var queue = Queue { lots, front: 0 }, pairings = List<Pairing>()
  for shipment in shipments {
    queue.set_aside(shipment.key.day, shelf_life, edit pairings)
    queue.fill(shipment, edit pairings)
  }

  queue.set_aside(today, shelf_life, edit pairings)
  Joined { pairings, stock: copy queue.lots[queue.front..] }
}

// Carries on from a marker's `stock`, as far as the last of `next`.
pub fn advance(take stock: List<Row>, next: Rows, shelf_life: ShelfLife) -> Joined {
  today = next.last_day() else return Joined { pairings: [], stock }
  join(stock + next.harvests, next.shipments, shelf_life, today)
}

// Says what has become of `stock` by `today`, if nothing more is shipped.
pub fn settle(take stock: List<Row>, shelf_life: ShelfLife, today: Day) -> List<Pairing> {
  aged = join(stock, [], shelf_life, today)
  aged.pairings + aged.stock.map(lot => Pairing { link: :in_stock(lot.key), stems: lot.stems })
}

// The lots before `front` are gone.
type Queue { lots: List<Row>, front: Size }

fn Queue.set_aside(edit self, today: Day, shelf_life: ShelfLife, edit pairings: List<Pairing>) {
  while @front < @lots.size and today - @lots[@front].key.day > shelf_life {
    lot = @lots[@front]
    pairings.push(Pairing {
      link: :expired(lot.key, lot.key.day + shelf_life + 1),
      stems: lot.stems,
    })

    @front += 1
  }
}

fn Queue.fill(edit self, shipment: Row, edit pairings: List<Pairing>) {
  var needed: Int = shipment.stems
  while needed > 0 and @front < @lots.size and @lots[@front].key.day <= shipment.key.day {
    edit lot = @lots[@front]
    stems = min(needed, lot.stems)
    pairings.push(Pairing { link: :shipped(shipment.key, lot.key), stems })
    needed -= stems
    if stems == lot.stems { @front += 1 } else { lot.stems -= stems }
  }

  if needed > 0 {
    pairings.push(Pairing { link: :short(shipment.key), stems: needed })
  }
}
