// Brings a variety's view up to date after its rows have changed, by replaying the join from the
// nearest marker until the stock is what it was before.
import ./differences { Difference }
import ./fifo { Run }
import ./join { Pairing }
import ./rows {
  Day, Name, Row, Rows, ShelfLife, end_of_time, is_ordered_through, start_of_time, within,
}
import ./storage/tree { Tree, Write }
import ./stretches
import ./tables { Stretch, Variety }

// One run of the join. It began at the marker of the day `after`, or with the first row, and it
// stopped at the marker of the day `stopped_at`, or after the last row.
pub data Replay { after: Day?, rows: Int, stopped_at: Day? }

pub data Repaired { variety: Name, replays: List<Replay>, differences: List<Difference> }

// Every stretch that has one of the `disturbed` days is replayed. The view was made with
// `old_shelf_life`. Stock is reported as it stands on `today`, so that time passing isn't a change.
pub fn repair(
  edit db: Tree,
  variety: Variety,
  disturbed: [Day],
  old_shelf_life: ShelfLife,
  today: Day,
) -> Repaired {
  var work = Repair { variety, old_shelf_life, today }, replays = List<Replay>()
  var repaired_through: Int = start_of_time - 1
  for day in disturbed.sorted() {
    if day <= repaired_through { continue }
    replay = work.replay(edit db, day)
    repaired_through = replay.stopped_at else end_of_time
    replays.push(replay)
  }

  db.write(take work.writes)
  before = without_expiries_after(today, take work.before)
  Repaired { variety: variety.name, replays, differences: differences.between(before, work.after) }
}

// If the latest row has just been voided or moved back, the old view had aged past `today`. The
// stems that it set aside after that day go back in stock, which comes last.
fn without_expiries_after(today: Day, take pairings: List<Pairing>) -> List<Pairing> {
  var earlier = List<Pairing>(), stock = List<Pairing>()
  for pairing in take pairings {
    match pairing.link {
      :expired(harvest, day) if day > today =>
        stock.push(Pairing { link: :in_stock(harvest), stems: pairing.stems })
      :in_stock(_) => stock.push(pairing)
      :expired(_, _) | :shipped(_, _) | :short(_) => earlier.push(pairing)
    }
  }

  earlier + stock
}

// `before` and `after` are the pairings of the stretches that have been replayed. The writes can
// wait until the end, because no replay reads anything that an earlier one has changed.
type Repair {
  variety: Variety,
  old_shelf_life: ShelfLife,
  today: Day,
  before: List<Pairing> = [],
  after: List<Pairing> = [],
  writes: List<Write> = [],
}

fn Repair.replay(edit self, edit db: Tree, disturbed: Day) -> Replay {
  // Replay stops early only where the remaining stock matches the saved marker exactly.
  claim if succeeds and result.stopped_at is some(day) {
    last tables.stretch_at returned saved
      and last Repair.rebuild(through: day) returned remaining
      and saved.through == day
      and remaining == saved.marker
  }

  claim if succeeds and result.stopped_at is none {
    last tables.stretch_at returned saved and saved.through == end_of_time
  }

  // It starts from the saved marker before `disturbed`, and carries on from the stock it rebuilds.
  claim before Repair.rebuild(opening: opening) {
    if Repair.rebuild called {
      last Repair.rebuild returned remaining and opening == remaining
    } else {
      last tables.stretch_before(day: disturbed) returned start
        and opening == (start?.marker else [])
    }
  }

  name = @variety.name
  start = tables.stretch_before(edit db, name, disturbed)
  var stock: List<Row> = start?.marker else [], waiting = Rows {}, replayed = 0
  var from: Day = if start is some(earlier) { earlier.through + 1 } else { start_of_time }
  loop {
    Stretch { through, pairings, marker } = take tables.stretch_at(edit db, name, from)
    @before.append(pairings)
    @writes.push(tables.remove_stretch(name, through))
    waiting.append(tables.rows_between(edit db, name, from, through))

    // A marker that's now too close to the one before is dropped, and its rows go with the next.
    if through == end_of_time or 2 * waiting.size() >= @spacing(stock) {
      replayed += waiting.size()
      stock = @rebuild(stock, replace(edit waiting, Rows {}), through)

      if through == end_of_time {
        @before.append(join.settle(marker, @old_shelf_life, @today))
        @after.append(join.settle(stock, @variety.shelf_life, @today))
        return Replay { after: start?.through, rows: replayed, stopped_at: none }
      }

      // The lots have to match one by one. An equal total could be of other harvests, or other
      // ages.
      if stock == marker {
        return Replay { after: start?.through, rows: replayed, stopped_at: through }
      }
    }

    from = through + 1
  }
}

// Joins `next` into a stretch that ends with `through`, or into several if it's long. Returns the
// stock that remains.
fn Repair.rebuild(edit self, take opening: List<Row>, next: Rows, through: Day) -> List<Row> {
  require is_ordered_through(next.harvests, through), is_ordered_through(next.shipments, through)

  // Wherever the new markers fall, the pairings and the stock are those of one run over the rows.
  claim @run(result) == (old self).run(old opening)
    .then(fifo.advanced(old opening, next.harvests, next.shipments, @variety.shelf_life))
  claim @variety == old @variety

  spec shelf_life = @variety.shelf_life
  spec whole = @run(opening).then(fifo.advanced(opening, next.harvests, next.shipments, shelf_life))
  prove within(next.harvests, start_of_time, through) == next.harvests
  prove within(next.shipments, start_of_time, through) == next.shipments

  days = next.days()
  var stock = opening, from = start_of_time, done = 0
  while (days.size - done) / 2 >= @spacing(stock) {
    // The rows before `from` are done, and each new marker falls on that day or later.
    invariant every at in done..days.size { days[at] >= from }
    invariant @run(stock).then(stretches.over_days(stock, next, from, through, shelf_life)) == whole

    marker_day = days[done + @spacing(stock) - 1]
    if marker_day == days.last() { break }

    proof stretches.cut_anywhere(stock, next, from, marker_day, through, shelf_life)
    stock = @add_stretch(stock, next.between(from, marker_day), marker_day)
    from = marker_day + 1
    done = days.partition_point(day => day <= marker_day)
  }

  @add_stretch(stock, next.between(from, through), through)
}

fn Repair.add_stretch(edit self, take opening: List<Row>, next: Rows, through: Day) -> List<Row> {
  proved require every row in next.harvests + next.shipments { row.key.day <= through }
  spec added = fifo.advanced(old opening, next.harvests, next.shipments, old @variety.shelf_life)
  claim @run(result) == (old self).run(old opening).then(added)
  claim @variety == old @variety

  // What's saved is what's reported, and its marker is the stock that the replay goes on with.
  claim @writes
    == old @writes + [
      tables.put_stretch(@variety.name, Stretch {
        through,
        pairings: @after[(old @after).size..],
        marker: result,
      }),
    ]

  joined = join.advance(opening, next, @variety.shelf_life)
  var stretch = Stretch { through, pairings: take joined.pairings, marker: take joined.stock }
  @writes.push(tables.put_stretch(@variety.name, stretch))
  @after.append(take stretch.pairings)
  take stretch.marker
}

// A marker lists every lot, so where lots pile up the markers are further apart. That keeps their
// size in proportion to the rows.
fn Repair.spacing(self, stock: [Row]) -> Int { max(@variety.spacing, stock.size) }

// The terms of the claims

spec fn Repair.run(self, stock: [Row]) -> Run { Run { pairings: @after, stock } }
