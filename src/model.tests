// A slow model of SPEC.md, which moves one stem at a time, a day at a time. It shares only its
// types with the program.
import ./join { Link, Pairing }
import ./rows { Day, Row, RowKey }

// Returns all that has happened by the end of `today`, in order, and then what's still in stock.
pub fn pairings(harvests: [Row], shipments: [Row], shelf_life: Int, today: Day) -> List<Pairing> {
  var bucket = List<RowKey>(), tally = Map<Link, Int>()
  first_day = (harvests + shipments).map(row => row.key.day).min() else today
  for day in first_day..=today {
    for stem in bucket {
      if stem.day + shelf_life < day { tally.increment(:expired(stem, day)) }
    }

    bucket.retain(stem => stem.day + shelf_life >= day)
    for harvest in rows_of_day(harvests, day) { bucket.grow_by(harvest.stems, harvest.key) }

    for shipment in rows_of_day(shipments, day) {
      for _ in 0..shipment.stems {
        if bucket.is_empty() {
          tally.increment(:short(shipment.key))
        } else {
          tally.increment(:shipped(shipment.key, bucket.remove(0)))
        }
      }
    }
  }

  for stem in bucket { tally.increment(:in_stock(stem)) }
  tally.map((link, stems) => Pairing { link, stems })
}

fn rows_of_day(rows: [Row], day: Int) -> List<Row> {
  rows.filter(row => row.key.day == day).sorted_by(row => row.key.id[..])
}
