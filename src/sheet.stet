// Reads harvests and shipments from CSV.
import csv
import time
import ./rows { DaysLeft, Draft, Kind, Name, NewName, Stems }

data Line {
  kind: Kind,
  id: NewName,
  variety: Name,
  date: time.Date,
  stems: Stems,
  days_left: DaysLeft?,
}

Line is csv.Csv

pub data BadSheet { problem: Text }

// Columns are found by name, and any others are ignored.
pub fn parse(contents: [u8]) -> List<Draft> {
  text = contents.utf8() else fail BadSheet { problem: "it isn't UTF-8" }
  repeated = repeated_column(text) catch e { fail BadSheet { problem: "{e}" } }
  if repeated is some(name) { fail BadSheet { problem: "two columns are called {name}" } }

  options = csv.Options {
    header_rules: csv.HeaderRules { duplicate_names: :first },
    max_row_bytes: text.size,
  }

  records = csv.RecordOptions { allow_missing: ["days_left"] }
  lines = csv.decode_with<Line>(text, options, records: records) catch e {
    fail BadSheet { problem: "{e}" }
  }

  if lines.first_where(each => each.kind == :harvest and each.days_left is not none) is some(bad) {
    fail BadSheet { problem: "harvest {bad.id} has days_left, which is only for shipments" }
  }

  lines.map(
    each => Draft.new(each.kind, each.id, each.variety, each.date, each.stems, each.days_left)
  )
}

// Returns a column that's read, and that the header has more than once.
fn repeated_column(text: Str) -> Text? {
  var header = csv.reader(text, ',')
  if not header.next() { return none }
  csv.column_names<Line>().first_where(name => header.row.count(cell => cell == name) > 1)
}
