// The join operator: it pairs one variety's harvests with its shipments, oldest first.
import ./fifo { Run }
import ./queue { Queue }
import ./rows {
  Day, DaysLeft, Row, RowKey, Rows, ShelfLife, Stems, days_left, last_day_of, start_of_time,
  stems_of,
}

// What became of some stems.
pub type Link =
  | shipped(shipment: RowKey, harvest: RowKey)
  | short(shipment: RowKey)
  | expired(harvest: RowKey, day: Day)
  | in_stock(harvest: RowKey)

pub data Pairing { link: Link, stems: Stems }

// A lot is what remains of a harvest. `stock` has the lots that were neither used up nor set aside.
pub data Joined { pairings: List<Pairing>, stock: List<Row> }

pub spec fn Joined.run(self) -> Run { Run { pairings: @pairings, stock: @stock } }

// Fills `shipments` from `lots`, and then sets aside what has aged out by `today`. Both lists are
// in order of date, and a day's shipments in order of id. A shipment doesn't see a lot that's later
// than it, or has too few days left.
pub fn join(take lots: List<Row>, shipments: [Row], shelf_life: ShelfLife, today: Day) -> Joined {
  require is_by_date(lots), is_by_date_and_id(shipments)
  require every shipment in shipments { shipment.key.day <= today }

  // Every harvested stem is exactly one of shipped, expired or still in stock.
  claim every harvest: RowKey {
    stems_of(old lots, harvest)
      == stems_from(result.pairings, harvest) + stems_of(result.stock, harvest)
  }

  // Every stem that a shipment needed is either traced to a harvest or shown as short.
  claim every shipment: RowKey {
    stems_of(shipments, shipment) == stems_for(result.pairings, shipment)
  }

  // No shipment draws on a later harvest or on aged stems, and stems expire on the right day.
  claim every pairing in result.pairings { is_timely(pairing.link, shelf_life, today) }
  claim every lot in result.stock { today <= lot.key.day + shelf_life }

  // No shipment gets a stem with fewer days left than it asked for.
  claim are_fresh_enough(result.pairings, shipments, shelf_life)

  // From the buyer's side: every stem that it's sent outlasts the days that its own row asks for.
  claim every shipment in shipments {
    every pairing in result.pairings {
      if pairing.link is :shipped(key, harvest) and key == shipment.key {
        key.day + shipment.min_days_left <= harvest.day + shelf_life
      }
    }
  }

  // A shipment takes the oldest stems that it can use, and isn't short while any of those remain.
  claim is_first_in_first_out(result.pairings, result.stock, shipments, shelf_life)

  // This fixes the whole result, so that one run can be compared with another.
  claim result.run() == fifo.joined(old lots, shipments, shelf_life, today)

  proof each_asks_for_its_own(shipments)
  var stock = Queue(lots), pairings = List<Pairing>()
  for at, shipment in shipments {
    invariant so_far(pairings, stock)
        .then(fifo.joined(stock.remaining(), shipments[at..], shelf_life, today))
      == fifo.joined(old lots, shipments, shelf_life, today)
    invariant every harvest: RowKey {
      stems_of(old lots, harvest)
        == stems_from(pairings, harvest) + stems_of(stock.remaining(), harvest)
    }

    set_aside(edit stock, shelf_life, shipment.key.day, edit pairings, proof_only(shipments))
    fill(edit stock, shelf_life, shipment, edit pairings, proof_only(shipments))
  }

  set_aside(edit stock, shelf_life, today, edit pairings, proof_only(shipments))
  Joined { pairings, stock: stock.into_lots() }
}

// Carries on from a marker's `stock`, as far as the last of `next`.
pub fn advance(take stock: List<Row>, next: Rows, shelf_life: ShelfLife) -> Joined {
  claim every harvest: RowKey {
    stems_of(old stock, harvest) + stems_of(next.harvests, harvest)
      == stems_from(result.pairings, harvest) + stems_of(result.stock, harvest)
  }

  claim every shipment: RowKey {
    stems_of(next.shipments, shipment) == stems_for(result.pairings, shipment)
  }

  claim every pairing in result.pairings {
    is_timely(pairing.link, shelf_life, last_day_of(next.harvests, next.shipments))
  }

  claim every lot in result.stock {
    last_day_of(next.harvests, next.shipments) <= lot.key.day + shelf_life
  }

  claim are_fresh_enough(result.pairings, next.shipments, shelf_life)
  claim is_first_in_first_out(result.pairings, result.stock, next.shipments, shelf_life)
  claim result.run() == fifo.advanced(old stock, next.harvests, next.shipments, shelf_life)

  today = next.last_day() else return Joined { pairings: [], stock }
  join(stock + next.harvests, next.shipments, shelf_life, today)
}

// Says what has become of `stock` by `today`, if nothing more is shipped.
pub fn settle(take stock: List<Row>, shelf_life: ShelfLife, today: Day) -> List<Pairing> {
  claim every harvest: RowKey { stems_from(result, harvest) == stems_of(old stock, harvest) }

  // Nothing ships, and a lot is in stock until the day after its shelf life, when it expires.
  claim every pairing in result {
    match pairing.link {
      :in_stock(harvest) => today <= harvest.day + shelf_life
      :expired(_, _) => is_timely(pairing.link, shelf_life, today)
      :shipped(_, _) | :short(_) => false
    }
  }

  aged = join(stock, [], shelf_life, today)
  aged.pairings + aged.stock.map(lot => Pairing { link: :in_stock(lot.key), stems: lot.stems })
}

// Returns the lots of `stock` that a shipment on `today` could draw on.
pub fn usable(
  stock: [Row],
  shelf_life: ShelfLife,
  today: Day,
  min_days_left: DaysLeft,
) -> List<Row> {
  claim result == stock.filter(
    lot => lot.key.day <= today and days_left(lot.key, shelf_life, today) >= min_days_left
  )

  first_day = first_usable_day(shelf_life, today, min_days_left)
  stock.filter(lot => first_day <= lot.key.day <= today)
}

// The earliest harvest date whose stems still have `min_days_left` on `today`.
fn first_usable_day(shelf_life: ShelfLife, today: Day, min_days_left: DaysLeft) -> i128 {
  i128(today) - shelf_life + min_days_left
}

// Here and in `fill`, the claims look up what each earlier shipment asked for in `shipments`.
fn set_aside(
  edit stock: Queue,
  shelf_life: ShelfLife,
  today: Day,
  edit pairings: List<Pairing>,
  shipments: ProofOnly<List<Row>>,
) {
  proved require every pairing in pairings { is_timely(pairing.link, shelf_life, today) }
  proved require is_first_in_first_out(pairings, stock.remaining(), shipments, shelf_life)
  proved require are_fresh_enough(pairings, shipments, shelf_life)
  claim every pairing in pairings { is_timely(pairing.link, shelf_life, today) }
  claim is_first_in_first_out(pairings, stock.remaining(), shipments, shelf_life)
  claim are_fresh_enough(pairings, shipments, shelf_life)
  claim every lot in stock.remaining() { today <= lot.key.day + shelf_life }
  claim every harvest: RowKey {
    stems_from(pairings, harvest) + stems_of(stock.remaining(), harvest)
      == stems_from(old pairings, harvest) + stems_of((old stock).remaining(), harvest)
  }

  claim every key: RowKey { stems_for(pairings, key) == stems_for(old pairings, key) }
  claim so_far(pairings, stock)
    == so_far(old pairings, old stock).then(fifo.aged((old stock).remaining(), shelf_life, today))

  spec whole = so_far(pairings, stock).then(fifo.aged(stock.remaining(), shelf_life, today))
  last_aged = i128(today) - shelf_life - 1
  loop {
    invariant so_far(pairings, stock).then(fifo.aged(stock.remaining(), shelf_life, today)) == whole

    lot = stock.take_oldest(start_of_time, last_aged, Int.max_value()) else return
    pairings.push(Pairing {
      link: :expired(lot.key, lot.key.day + shelf_life + 1),
      stems: lot.stems,
    })
  }
}

fn fill(
  edit stock: Queue,
  shelf_life: ShelfLife,
  shipment: Row,
  edit pairings: List<Pairing>,
  shipments: ProofOnly<List<Row>>,
) {
  proved require every pairing in pairings { is_timely(pairing.link, shelf_life, shipment.key.day) }

  proved require is_first_in_first_out(pairings, stock.remaining(), shipments, shelf_life)
  proved require are_fresh_enough(pairings, shipments, shelf_life)
  proved require asked(shipments, shipment.key) == shipment.min_days_left
  proved require every lot in stock.remaining() { shipment.key.day <= lot.key.day + shelf_life }
  claim every pairing in pairings { is_timely(pairing.link, shelf_life, shipment.key.day) }
  claim is_first_in_first_out(pairings, stock.remaining(), shipments, shelf_life)
  claim are_fresh_enough(pairings, shipments, shelf_life)
  claim every harvest: RowKey {
    stems_from(pairings, harvest) + stems_of(stock.remaining(), harvest)
      == stems_from(old pairings, harvest) + stems_of((old stock).remaining(), harvest)
  }

  claim every key: RowKey {
    stems_for(pairings, key) == stems_for(old pairings, key) + stems_of([shipment], key)
  }

  claim so_far(pairings, stock) == so_far(old pairings, old stock)
    .then(fifo.filled((old stock).remaining(), shipment, shelf_life))

  spec whole = so_far(pairings, stock).then(fifo.filled(stock.remaining(), shipment, shelf_life))
  first_day = first_usable_day(shelf_life, shipment.key.day, shipment.min_days_left)
  var needed: Int = shipment.stems
  while needed > 0 {
    invariant every pairing in pairings { is_timely(pairing.link, shelf_life, shipment.key.day) }
    invariant is_first_in_first_out(pairings, stock.remaining(), shipments, shelf_life)
    invariant are_fresh_enough(pairings, shipments, shelf_life)
    invariant every harvest: RowKey {
      stems_from(pairings, harvest) + stems_of(stock.remaining(), harvest)
        == stems_from(old pairings, harvest) + stems_of((old stock).remaining(), harvest)
    }

    invariant every key: RowKey {
      stems_for(pairings, key)
        == stems_for(old pairings, key)
          + if key == shipment.key { shipment.stems - needed } else { 0 }
    }

    invariant whole
      == if needed > 0 {
        so_far(pairings, stock)
          .then(fifo.filled(stock.remaining(), Row { ..shipment, stems: needed }, shelf_life))
      } else {
        so_far(pairings, stock)
      }

    prove stock.remaining()
        .find_where(lot => fifo.can_fill(lot, Row { ..shipment, stems: needed }, shelf_life))
      == queue.oldest(stock.remaining(), first_day, shipment.key.day)
    taken = stock.take_oldest(first_day, shipment.key.day, needed) else break
    pairings.push(Pairing { link: :shipped(shipment.key, taken.key), stems: taken.stems })
    needed -= taken.stems
  }

  if needed > 0 {
    pairings.push(Pairing { link: :short(shipment.key), stems: needed })
  }
}

fn is_by_date(all: [Row]) -> Bool {
  every i in 1..all.size { all[i - 1].key.day <= all[i].key.day }
}

fn is_by_date_and_id(all: [Row]) -> Bool {
  claim if result { is_ascending(all) }

  every i in 1..all.size { place(all[i - 1].key) < place(all[i].key) }
}

fn place(key: RowKey) -> (Int, Str) { (key.day, key.id) }

// The terms of the claims

spec fn so_far(pairings: [Pairing], stock: Queue) -> Run {
  Run { pairings, stock: stock.remaining() }
}

// How many of a harvest's stems the pairings account for.
spec fn stems_from(pairings: [Pairing], key: RowKey) -> Int {
  pairings.sum(pairing => match pairing.link {
    :shipped(_, harvest) | :expired(harvest, _) | :in_stock(harvest) if harvest == key =>
      pairing.stems
    else => 0
  })
}

// How many of a shipment's stems the pairings account for.
spec fn stems_for(pairings: [Pairing], key: RowKey) -> Int {
  pairings.sum(pairing => match pairing.link {
    :shipped(shipment, _) | :short(shipment) if shipment == key => pairing.stems
    else => 0
  })
}

// Whether this could rightly have happened by `today`.
pub spec fn is_timely(link: Link, shelf_life: Int, today: Int) -> Bool {
  match link {
    :shipped(shipment, harvest) => harvest.day <= shipment.day <= harvest.day + shelf_life
    :short(_) => true
    :expired(harvest, day) => day == harvest.day + shelf_life + 1 and day <= today
    :in_stock(_) => false
  }
}

// The days left that the shipment with this key asks for.
spec fn asked(shipments: [Row], key: RowKey) -> Int {
  shipments.first_where(shipment => shipment.key == key)?.min_days_left else 0
}

spec fn is_ascending(all: [Row]) -> Bool {
  every j in 0..all.size {
    every i in 0..j { place(all[i].key) < place(all[j].key) }
  }
}

proof fn each_asks_for_its_own(shipments: [Row]) {
  require is_ascending(shipments)
  claim every shipment in shipments { asked(shipments, shipment.key) == shipment.min_days_left }
}

pub spec fn are_fresh_enough(pairings: [Pairing], shipments: [Row], shelf_life: Int) -> Bool {
  every pairing in pairings {
    if pairing.link is :shipped(shipment, harvest) {
      days_left(harvest, shelf_life, shipment.day) >= asked(shipments, shipment)
    }
  }
}

pub spec fn is_first_in_first_out(
  pairings: [Pairing],
  stock: [Row],
  shipments: [Row],
  shelf_life: Int,
) -> Bool {
  (every j in 0..pairings.size {
    every i in 0..j {
      may_precede(pairings[i].link, pairings[j].link, shipments, shelf_life)
    }
  })
    and every pairing in pairings {
      every lot in stock {
        not wrongly_passes_over(pairing.link, lot.key, shipments, shelf_life)
      }
    }
}

// Stems that are still there after `first` weren't wrongly passed over, and none are set aside
// while a later shipment could still use them.
spec fn may_precede(first: Link, second: Link, shipments: [Row], shelf_life: Int) -> Bool {
  was_passed_over = second is :shipped(_, harvest) | :expired(harvest, _)
    and wrongly_passes_over(first, harvest, shipments, shelf_life)
  is_premature = first is :expired(_, day)
    and second is :shipped(shipment, _) | :short(shipment)
    and shipment.day < day
  not was_passed_over and not is_premature
}

// Whether a shipment took newer stems than `other`'s, or went short although `other` had been cut.
// The only excuse is that `other` had fewer days left than it asked for, and hadn't yet aged out.
spec fn wrongly_passes_over(link: Link, other: RowKey, shipments: [Row], shelf_life: Int) -> Bool {
  is_excused = link is :shipped(shipment, _) | :short(shipment)
    and 0 <= days_left(other, shelf_life, shipment.day) < asked(shipments, shipment)
  passes_over(link, other) and not is_excused
}

spec fn passes_over(link: Link, other: RowKey) -> Bool {
  match link {
    :shipped(_, harvest) => other.day < harvest.day
    :short(shipment) => other.day <= shipment.day
    :expired(_, _) | :in_stock(_) => false
  }
}
