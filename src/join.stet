// The join operator: it pairs one variety's harvests with its shipments, oldest first.
import ./fifo { Run }
import ./rows { Day, Row, RowKey, Rows, ShelfLife, Stems, latest_day }

// What became of some stems.
pub type Link =
  | shipped(shipment: RowKey, harvest: RowKey)
  | short(shipment: RowKey)
  | expired(harvest: RowKey, day: Day)
  | in_stock(harvest: RowKey)

pub data Pairing { link: Link, stems: Stems }

// A lot is what remains of a harvest. `stock` has the lots that were neither used up nor set aside.
pub data Joined { pairings: List<Pairing>, stock: List<Row> }

pub spec fn Joined.run(self) -> Run { Run { pairings: @pairings, stock: @stock } }

// Fills `shipments` from `lots`, and then sets aside what has aged out by `today`. Both lists are
// in order of date. A lot may be later than a shipment, which then doesn't see it.
pub fn join(take lots: List<Row>, shipments: [Row], shelf_life: ShelfLife, today: Day) -> Joined {
  require is_by_date(lots), is_by_date(shipments)
  require every shipment in shipments { shipment.key.day <= today }

  // Every harvested stem is exactly one of shipped, expired or still in stock.
  claim every harvest: RowKey {
    stems_of(old lots, harvest)
      == stems_from(result.pairings, harvest) + stems_of(result.stock, harvest)
  }

  // Every stem that a shipment needed is either traced to a harvest or shown as short.
  claim every shipment: RowKey {
    stems_of(shipments, shipment) == stems_for(result.pairings, shipment)
  }

  // No shipment draws on a later harvest or on aged stems, and stems expire on the right day.
  claim every pairing in result.pairings { is_timely(pairing.link, shelf_life, today) }
  claim every lot in result.stock { today <= lot.key.day + shelf_life }

  // The oldest usable stems go first, and nothing is short while usable stems remain.
  claim is_first_in_first_out(result.pairings, result.stock)

  // This fixes the whole result, so that one run can be compared with another.
  claim result.run() == fifo.joined(old lots, shipments, shelf_life, today)

  var queue = Queue { lots, shelf_life, front: 0 }, pairings = List<Pairing>()
  for at, shipment in shipments {
    invariant queue.run(pairings)
        .then(fifo.joined(queue.remaining(), shipments[at..], shelf_life, today))
      == fifo.joined(old lots, shipments, shelf_life, today)

    queue.set_aside(shipment.key.day, edit pairings)
    queue.fill(shipment, edit pairings)
  }

  queue.set_aside(today, edit pairings)
  Joined { pairings, stock: copy queue.lots[queue.front..] }
}

// Carries on from a marker's `stock`, as far as the last of `next`.
pub fn advance(take stock: List<Row>, next: Rows, shelf_life: ShelfLife) -> Joined {
  claim every harvest: RowKey {
    stems_of(old stock, harvest) + stems_of(next.harvests, harvest)
      == stems_from(result.pairings, harvest) + stems_of(result.stock, harvest)
  }

  claim every shipment: RowKey {
    stems_of(next.shipments, shipment) == stems_for(result.pairings, shipment)
  }

  claim every pairing in result.pairings {
    is_timely(pairing.link, shelf_life, latest_day(next.harvests, next.shipments))
  }

  claim every lot in result.stock {
    latest_day(next.harvests, next.shipments) <= lot.key.day + shelf_life
  }

  claim is_first_in_first_out(result.pairings, result.stock)
  claim result.run() == fifo.advanced(old stock, next.harvests, next.shipments, shelf_life)

  today = next.last_day() else return Joined { pairings: [], stock }
  join(stock + next.harvests, next.shipments, shelf_life, today)
}

// Says what has become of `stock` by `today`, if nothing more is shipped.
pub fn settle(take stock: List<Row>, shelf_life: ShelfLife, today: Day) -> List<Pairing> {
  claim every harvest: RowKey { stems_from(result, harvest) == stems_of(old stock, harvest) }

  // Nothing ships, and a lot is in stock until the day after its shelf life, when it expires.
  claim every pairing in result {
    match pairing.link {
      :in_stock(harvest) => today <= harvest.day + shelf_life
      :expired(_, _) => is_timely(pairing.link, shelf_life, today)
      :shipped(_, _) | :short(_) => false
    }
  }

  aged = join(stock, [], shelf_life, today)
  aged.pairings + aged.stock.map(lot => Pairing { link: :in_stock(lot.key), stems: lot.stems })
}

// The lots before `front` are gone.
type Queue { lots: List<Row>, shelf_life: ShelfLife, front: Size }
  claim @front <= @lots.size
  claim every j in 0..@lots.size {
    every i in 0..j { @lots[i].key.day <= @lots[j].key.day }
  }

spec fn Queue.remaining(self) -> [Row] { @lots[@front..] }

spec fn Queue.run(self, pairings: [Pairing]) -> Run { Run { pairings, stock: @remaining() } }

fn Queue.set_aside(edit self, today: Day, edit pairings: List<Pairing>) {
  proved require every pairing in pairings { is_timely(pairing.link, @shelf_life, today) }
  proved require is_first_in_first_out(pairings, @remaining())
  claim every pairing in pairings { is_timely(pairing.link, @shelf_life, today) }
  claim is_first_in_first_out(pairings, @remaining())
  claim every lot in @remaining() { today <= lot.key.day + @shelf_life }
  claim every harvest: RowKey {
    stems_from(pairings, harvest) + stems_of(@remaining(), harvest)
      == stems_from(old pairings, harvest) + stems_of((old self).remaining(), harvest)
  }

  claim every key: RowKey { stems_for(pairings, key) == stems_for(old pairings, key) }
  claim @run(pairings)
    == (old self).run(old pairings).then(fifo.aged((old self).remaining(), @shelf_life, today))

  spec whole = @run(pairings).then(fifo.aged(@remaining(), @shelf_life, today))
  while @front < @lots.size and today - @lots[@front].key.day > @shelf_life {
    invariant @run(pairings).then(fifo.aged(@remaining(), @shelf_life, today)) == whole

    lot = @lots[@front]
    pairings.push(Pairing {
      link: :expired(lot.key, lot.key.day + @shelf_life + 1),
      stems: lot.stems,
    })

    @front += 1
  }
}

fn Queue.fill(edit self, shipment: Row, edit pairings: List<Pairing>) {
  proved require every pairing in pairings {
    is_timely(pairing.link, @shelf_life, shipment.key.day)
  }

  proved require is_first_in_first_out(pairings, @remaining())
  proved require every lot in @remaining() { shipment.key.day <= lot.key.day + @shelf_life }
  claim every pairing in pairings { is_timely(pairing.link, @shelf_life, shipment.key.day) }
  claim is_first_in_first_out(pairings, @remaining())
  claim every harvest: RowKey {
    stems_from(pairings, harvest) + stems_of(@remaining(), harvest)
      == stems_from(old pairings, harvest) + stems_of((old self).remaining(), harvest)
  }

  claim every key: RowKey {
    stems_for(pairings, key) == stems_for(old pairings, key) + stems_of([shipment], key)
  }

  claim @run(pairings)
    == (old self).run(old pairings).then(fifo.filled((old self).remaining(), shipment))

  spec whole = @run(pairings).then(fifo.filled(@remaining(), shipment))
  var needed: Int = shipment.stems
  while needed > 0 and @front < @lots.size and @lots[@front].key.day <= shipment.key.day {
    invariant every pairing in pairings { is_timely(pairing.link, @shelf_life, shipment.key.day) }
    invariant is_first_in_first_out(pairings, @remaining())
    invariant every harvest: RowKey {
      stems_from(pairings, harvest) + stems_of(@remaining(), harvest)
        == stems_from(old pairings, harvest) + stems_of((old self).remaining(), harvest)
    }

    invariant every key: RowKey {
      stems_for(pairings, key)
        == stems_for(old pairings, key)
          + if key == shipment.key { shipment.stems - needed } else { 0 }
    }

    invariant whole
      == if needed > 0 {
        @run(pairings).then(fifo.filled(@remaining(), Row { key: shipment.key, stems: needed }))
      } else {
        @run(pairings)
      }

    edit lot = @lots[@front]
    stems = min(needed, lot.stems)
    pairings.push(Pairing { link: :shipped(shipment.key, lot.key), stems })
    needed -= stems
    if stems == lot.stems { @front += 1 } else { lot.stems -= stems }
  }

  if needed > 0 {
    pairings.push(Pairing { link: :short(shipment.key), stems: needed })
  }
}

fn is_by_date(all: [Row]) -> Bool {
  every i in 1..all.size { all[i - 1].key.day <= all[i].key.day }
}

// The terms of the claims

spec fn stems_of(all: [Row], key: RowKey) -> Int {
  all.sum(row => if row.key == key { row.stems } else { 0 })
}

// How many of a harvest's stems the pairings account for.
spec fn stems_from(pairings: [Pairing], key: RowKey) -> Int {
  pairings.sum(pairing => match pairing.link {
    :shipped(_, harvest) | :expired(harvest, _) | :in_stock(harvest) if harvest == key =>
      pairing.stems
    else => 0
  })
}

// How many of a shipment's stems the pairings account for.
spec fn stems_for(pairings: [Pairing], key: RowKey) -> Int {
  pairings.sum(pairing => match pairing.link {
    :shipped(shipment, _) | :short(shipment) if shipment == key => pairing.stems
    else => 0
  })
}

// Whether this could rightly have happened by `today`.
pub spec fn is_timely(link: Link, shelf_life: Int, today: Int) -> Bool {
  match link {
    :shipped(shipment, harvest) => harvest.day <= shipment.day <= harvest.day + shelf_life
    :short(_) => true
    :expired(harvest, day) => day == harvest.day + shelf_life + 1 and day <= today
    :in_stock(_) => false
  }
}

pub spec fn is_first_in_first_out(pairings: [Pairing], stock: [Row]) -> Bool {
  (every j in 0..pairings.size {
    every i in 0..j { may_precede(pairings[i].link, pairings[j].link) }
  })
    and every pairing in pairings {
      every lot in stock { not passes_over(pairing.link, lot.key) }
    }
}

// Stems that are still there after `first` weren't passed over, and none are set aside while a
// later shipment could still use them.
spec fn may_precede(first: Link, second: Link) -> Bool {
  was_passed_over =
    second is :shipped(_, harvest) | :expired(harvest, _) and passes_over(first, harvest)
  is_premature = first is :expired(_, day)
    and second is :shipped(shipment, _) | :short(shipment)
    and shipment.day < day
  not was_passed_over and not is_premature
}

// Whether a shipment took newer stems than `other`'s, or went short although `other` had been cut.
spec fn passes_over(link: Link, other: RowKey) -> Bool {
  match link {
    :shipped(_, harvest) => other.day < harvest.day
    :short(shipment) => other.day <= shipment.day
    :expired(_, _) | :in_stock(_) => false
  }
}
