// Reads harvests and shipments from CSV.
import csv
import time
import ./rows { DaysLeft, Draft, Kind, Name, NewName, Stems }

data Line {
  kind: Kind,
  id: NewName,
  variety: Name,
  date: time.Date,
  stems: Stems,
  days_left: DaysLeft?,
}

Line is csv.Csv

pub data BadSheet { problem: Text }

// Columns are found by name, and any others are ignored, unless they look meant for days_left.
pub fn parse(contents: [u8]) -> List<Draft> {
  text = contents.utf8() else fail BadSheet { problem: "it isn't UTF-8" }
  check_header(text)

  options = csv.Options {
    header_rules: csv.HeaderRules { duplicate_names: :first },
    max_row_bytes: text.size,
  }

  records = csv.RecordOptions { allow_missing: ["days_left"] }
  lines = csv.decode_with<Line>(text, options, records: records) catch e {
    fail BadSheet { problem: "{e}" }
  }

  if lines.first_where(each => each.kind == :harvest and each.days_left is not none) is some(bad) {
    fail BadSheet { problem: "harvest {bad.id} has days_left, which is only for shipments" }
  }

  lines.map(
    each => Draft.new(each.kind, each.id, each.variety, each.date, each.stems, each.days_left)
  )
}

fn check_header(text: Str) {
  var header = csv.reader(text, ',')
  has_header = header.next() catch e { fail BadSheet { problem: "{e}" } }
  if not has_header { return }

  for name in csv.column_names<Line>() {
    if header.row.count(cell => cell == name) > 1 {
      fail BadSheet { problem: "two columns are called {name}" }
    }
  }

  // A file needn't have this column, so nothing else would notice that it's misspelled.
  for heading in header.row {
    if heading != "days_left" and squeezed(heading) == "daysleft" {
      fail BadSheet { problem: "the heading \"{heading}\" has to be spelled days_left" }
    }
  }
}

// Lowers capitals, and drops underscores and any kind of space or hyphen.
fn squeezed(heading: Str) -> Text {
  var kept = ""
  for c in heading.chars {
    is_gap = c.is_space() or c is '_' | '-' | '\u{2010}' | '\u{2011}'
    if not is_gap { kept.push_char(c.lower_ascii()) }
  }

  kept
}
