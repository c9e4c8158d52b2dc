// Answers questions from the stored view, as things stood at the end of a given day.
import ./join { Link, Pairing }
import ./rows { Day, DaysLeft, Record, Row, end_of_time, start_of_time }
import ./storage/tree { Tree }
import ./tables { Variety }

// Visits what happened from `from` through `on`, in order, and then the lots that were in stock.
pub fn each_pairing<E>(
  edit db: Tree,
  variety: Variety,
  from: Day,
  on: Day,
  visit: fn(Pairing) fails E,
) {
  // The stored pairings serve up to a marker that no row after `on` has affected.
  nearest = if variety.last_day is some(last_day) and last_day > on {
    tables.stretch_before(edit db, variety.name, on)
  } else {
    some(tables.stretch_at(edit db, variety.name, end_of_time))
  }

  var stock = List<Row>(), unread: Int = start_of_time
  if nearest is some(last) {
    tables.each_stretch(
      edit db,
      variety.name,
      from,
      last.through,
      stretch => visit_since(from, stretch.pairings, visit),
    )
    (stock, unread) = (last.marker, last.through + 1)
  }

  if unread <= on {
    rest = tables.rows_between(edit db, variety.name, unread, on)
    joined = join.advance(stock, rest, variety.shelf_life)
    visit_since(from, joined.pairings, visit)
    stock = joined.stock
  }

  visit_since(from, join.settle(stock, variety.shelf_life, on), visit)
}

fn visit_since<E>(from: Day, pairings: [Pairing], visit: fn(Pairing) fails E) {
  for pairing in pairings {
    is_wanted = match pairing.link {
      :shipped(shipment, _) | :short(shipment) => shipment.day >= from
      :expired(_, day) => day >= from
      :in_stock(_) => true
    }

    if is_wanted { visit(pairing) }
  }
}

// Returns the lots that one more shipment, last on the day `on`, could draw on.
pub fn usable_stock(
  edit db: Tree,
  variety: Variety,
  on: Day,
  min_days_left: DaysLeft,
) -> List<Row> {
  var stock = List<Row>()
  each_pairing(edit db, variety, on, on, pairing => {
    if pairing.link is :in_stock(key) { stock.push(Row { key, stems: pairing.stems }) }
  })

  join.usable(stock, variety.shelf_life, on, min_days_left)
}

// Counts the stems that shipments after the day `on` take from `lots`, which are oldest first.
pub fn shipped_later(edit db: Tree, variety: Variety, lots: [Row], on: Day) -> i128 {
  newest = lots.last() else return 0
  last_row_day = variety.last_day else return 0

  // None of them ships once the newest has aged out.
  last_day: Day = newest.key.day + min(variety.shelf_life, last_row_day - newest.key.day)
  if last_day <= on { return 0 }

  keys = Set.of(lots.map(lot => lot.key))
  var stems: i128 = 0
  each_pairing(edit db, variety, on + 1, last_day, pairing => {
    if pairing.link is :shipped(_, harvest) and keys.has(harvest) { stems += pairing.stems }
  })

  stems
}

// Returns where a shipment's stems came from, or where a harvest's had gone by `today`.
pub fn trace_row(edit db: Tree, variety: Variety, record: Record, today: Day) -> List<Pairing> {
  key = record.row.key
  last_day: Day = match record.kind {
    :shipment => key.day
    :harvest if today - key.day > variety.shelf_life => key.day + variety.shelf_life + 1
    :harvest => today
  }

  var found = List<Pairing>()
  each_pairing(edit db, variety, key.day, last_day, pairing => {
    if is_about(pairing.link, record) { found.push(pairing) }
  })

  found
}

fn is_about(link: Link, record: Record) -> Bool {
  key = record.row.key
  match link {
    :shipped(shipment, harvest) => key == if record.kind == :harvest { harvest } else { shipment }
    :short(shipment) => record.kind == :shipment and shipment == key
    :expired(harvest, _) | :in_stock(harvest) => record.kind == :harvest and harvest == key
  }
}

// One row's stems can fill an Int, so a total needs more.
pub data Balance {
  harvested: i128 = 0,
  shipped: i128 = 0,
  expired: i128 = 0,
  in_stock: i128 = 0,
  ordered: i128 = 0,
  short: i128 = 0,
}

// `harvested` and `ordered` come from the tables and the rest from the view, so each checks the
// other.
pub fn balance(edit db: Tree, variety: Variety, on: Day) -> Balance {
  var totals = Balance {}
  name = variety.name
  tables.each_row(edit db, :harvest, name, start_of_time, on, row => totals.harvested += row.stems)
  tables.each_row(edit db, :shipment, name, start_of_time, on, row => totals.ordered += row.stems)
  each_pairing(edit db, variety, start_of_time, on, pairing => match pairing.link {
    :shipped(_, _) => totals.shipped += pairing.stems
    :short(_) => totals.short += pairing.stems
    :expired(_, _) => totals.expired += pairing.stems
    :in_stock(_) => totals.in_stock += pairing.stems
  })

  totals
}
