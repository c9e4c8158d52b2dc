// The commands that only read. Each prints from one snapshot, so it keeps no writer waiting.
import io
import time
import ./audit
import ./history { Numeral }
import ./ledger
import ./output
import ./rows { Day, DaysLeft, Kind, Name, end_of_time, start_of_time }
import ./storage/store
import ./storage/tree { Tree }
import ./tables { Variety }
import ./view

pub fn print_pairings(folder: Path, only: Name?, from: time.Date?, on: time.Date?) {
  var db = store.snapshot(folder)
  varieties = chosen_varieties(edit db, only)
  first_day = from?.day_number() else start_of_time
  last_day = choose_day(edit db, on, first_day)
  io.with_stdout(add => {
    add(output.pairings_header)
    for variety in varieties {
      view.each_pairing(
        edit db,
        variety,
        first_day,
        last_day,
        pairing => add(output.pairing_line(variety.name, pairing)),
      )
    }
  })
}

pub fn print_trace(folder: Path, kind: Kind, id: Name) {
  var db = store.snapshot(folder)
  record = ledger.known_record(edit db, kind, id)
  variety = ledger.known_variety(edit db, record.variety)
  today = choose_day(edit db, none)
  pairings = view.trace_row(edit db, variety, record, today)
  io.with_stdout(add => {
    add(output.pairings_header)
    for pairing in pairings { add(output.pairing_line(variety.name, pairing)) }
  })
}

pub fn print_balance(folder: Path, only: Name?, on: time.Date?) {
  var db = store.snapshot(folder)
  varieties = chosen_varieties(edit db, only)
  day = choose_day(edit db, on)
  io.with_stdout(add => {
    add(output.balance_header)
    for variety in varieties {
      add(output.balance_line(variety.name, view.balance(edit db, variety, day)))
    }
  })
}

pub fn print_stock(folder: Path, only: Name?, on: time.Date?, min_days_left: DaysLeft) {
  var db = store.snapshot(folder)
  varieties = chosen_varieties(edit db, only)
  day = choose_day(edit db, on)
  var warnings = List<Text>()
  io.with_stdout(add => {
    add(output.stock_header)
    for variety in varieties {
      lots = view.usable_stock(edit db, variety, day, min_days_left)
      for lot in lots { add(output.stock_line(variety, lot, day)) }

      booked = view.shipped_later(edit db, variety, lots, day)
      if booked > 0 {
        warnings.push("{variety.name}: later shipments take {booked} of these stems")
      }
    }
  })

  for warning in warnings { io.print_error(warning) }
}

pub fn print_varieties(folder: Path) {
  var db = store.snapshot(folder)
  varieties = tables.varieties(edit db)
  io.with_stdout(add => {
    add(output.varieties_header)
    for variety in varieties { add(output.variety_line(variety)) }
  })
}

pub fn print_dump(folder: Path) {
  var db = store.snapshot(folder)
  varieties = tables.varieties(edit db)
  io.with_stdout(add => {
    add(output.dump_header)
    for variety in varieties {
      for kind in Kind.all {
        tables.each_row(
          edit db,
          kind,
          variety.name,
          start_of_time,
          end_of_time,
          row => add(output.row_line(kind, variety.name, row)),
        )
      }
    }
  })
}

pub fn print_history(folder: Path) {
  var db = store.snapshot(folder)
  io.with_stdout(add => {
    add(output.history_header)
    tables.each_change(edit db, change => add(output.history_line(change)))
  })
}

pub fn print_report(folder: Path, wanted: Numeral?) {
  var db = store.snapshot(folder)
  change = history.known_change(edit db, wanted)
  io.with_stdout(add => tables.each_report_piece(edit db, change.number, add))
}

pub fn print_audit(folder: Path) {
  var db = store.snapshot(folder)
  audited = audit.audit(edit db)
  row_count = audited.rows.with_noun("row", "rows")
  marker_count = audited.markers.with_noun("marker", "markers")
  io.with_stdout(add => add("ok: {row_count}, {marker_count}\n"))
}

fn chosen_varieties(edit db: Tree, only: Name?) -> List<Variety> {
  if only is some(name) { [ledger.known_variety(edit db, name)] } else { tables.varieties(edit db) }
}

// Returns the day that a listing is as of, and names it if the user didn't. One mistyped year can
// make that a day when all the stock has expired.
fn choose_day(edit db: Tree, on: time.Date?, from: Day = start_of_time) -> Day {
  if on is some(given) { return given.day_number() }

  latest = ledger.latest_day_in_store(edit db) else return from
  day = max(latest, from)
  io.print_error("as of {output.date(day)}")
  day
}
