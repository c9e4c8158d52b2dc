// Checks a whole store, by reading every page and replaying every variety from its first row.
import ./join
import ./output
import ./rows { Kind, Name, Row, end_of_time, start_of_time }
import ./storage/pages { Damaged }
import ./storage/tree { Tree }
import ./tables { SavedChange, Variety }

pub data Audited { rows: Int = 0, markers: Int = 0 }

// Fails with the first fault that it finds.
pub fn audit(edit db: Tree) -> Audited {
  var indexed = Map<(Kind, Name), List<Row>>()
  tables.each_indexed(
    edit db,
    record => indexed.get_or_insert((record.kind, record.variety), []).push(record.row),
  )

  var audited = Audited {}
  for variety in tables.varieties(edit db) {
    for kind in Kind.all {
      var expected: List<Row> = indexed.swap_remove((kind, variety.name)) else []
      expected.sort_by(row => (row.key.day, row.key.id[..]))
      audit_table(edit db, kind, variety.name, expected)
      audited.rows += expected.size
    }

    if variety.last_day != tables.last_row_day(edit db, variety.name) {
      fail Damaged { detail: "the date of the latest row of {variety.name} is wrong" }
    }

    audited.markers += audit_view(edit db, variety)
  }

  if not indexed.is_empty() {
    fail Damaged { detail: "the index has rows of an unknown variety" }
  }

  audit_history(edit db)
  audited
}

// A report can't be worked out again, so it's read for its checksums and its length.
fn audit_history(edit db: Tree) {
  var saved = List<SavedChange>()
  tables.each_change(edit db, change => saved.push(change))
  for at, change in saved {
    if change.number != at + 1 { fail Damaged { detail: "change {at + 1} is missing" } }

    var lines = 0
    tables.each_report_piece(
      edit db,
      change.number,
      piece => lines += piece.count(byte => byte == '\n'),
    )
    if lines - 1 != change.pairings {
      fail Damaged { detail: "the report of change {change.number} has the wrong length" }
    }
  }
}

fn audit_table(edit db: Tree, kind: Kind, variety: Name, indexed: [Row]) {
  var stored = List<Row>()
  tables.each_row(edit db, kind, variety, start_of_time, end_of_time, row => stored.push(row))
  if stored != indexed {
    fail Damaged { detail: "the {kind}s of {variety} don't match the index" }
  }
}

// Returns how many markers the view has.
fn audit_view(edit db: Tree, variety: Variety) -> Int {
  var stock = List<Row>(), markers = 0, from: Int = start_of_time
  while from <= end_of_time {
    saved = tables.stretch_at(edit db, variety.name, from)
    next = tables.rows_between(edit db, variety.name, from, saved.through)
    joined = join.advance(stock, next, variety.shelf_life)
    if joined.pairings != saved.pairings or joined.stock != saved.marker {
      fail Damaged {
        detail: "the view of {variety.name} through {output.date(saved.through)} doesn't follow from its rows",
      }
    }

    (stock, from) = (joined.stock, saved.through + 1)
    markers += 1
  }

  markers
}
