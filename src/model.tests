// A slow model of the rules, which moves one stem at a time, a day at a time. It shares only its
// types with the program.
import ./differences { Difference }
import ./join { Link, Pairing }
import ./rows { Day, Row, RowKey }

// Returns all that has happened by the end of `today`, in order, and then what's still in stock.
pub fn pairings(harvests: [Row], shipments: [Row], shelf_life: Int, today: Day) -> List<Pairing> {
  var bucket = List<RowKey>(), tally = Map<Link, Int>()
  first_day = (harvests + shipments).map(row => row.key.day).min() else today
  for day in first_day..=today {
    for stem in bucket {
      if stem.day + shelf_life < day { tally.increment(:expired(stem, day)) }
    }

    bucket.retain(stem => stem.day + shelf_life >= day)
    for harvest in rows_of_day(harvests, day) { bucket.grow_by(harvest.stems, harvest.key) }

    for shipment in rows_of_day(shipments, day) {
      for _ in 0..shipment.stems {
        match bucket.find_where(stem => stem.day + shelf_life - day >= shipment.min_days_left) {
          some(at) => tally.increment(:shipped(shipment.key, bucket.remove(at)))
          none => tally.increment(:short(shipment.key))
        }
      }
    }
  }

  for stem in bucket { tally.increment(:in_stock(stem)) }
  tally.map((link, stems) => Pairing { link, stems })
}

fn rows_of_day(rows: [Row], day: Int) -> List<Row> {
  rows.filter(row => row.key.day == day).sorted_by(row => row.key.id[..])
}

// Returns the pairings that differ, in no particular order.
pub fn differences(before: [Pairing], after: [Pairing]) -> Set<Difference> {
  var found = Set<Difference>()
  for pairing in before + after {
    stems_in_before = before.filter(each => each.link == pairing.link).sum(each => each.stems)
    stems_in_after = after.filter(each => each.link == pairing.link).sum(each => each.stems)
    if stems_in_before != stems_in_after {
      found.add(Difference { link: pairing.link, before: stems_in_before, after: stems_in_after })
    }
  }

  found
}
