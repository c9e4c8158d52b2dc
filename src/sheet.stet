// Reads harvests and shipments from CSV.
import csv
import time
import ./rows { Kind, Name, NewName, Record, Stems }

data Line { kind: Kind, id: NewName, variety: Name, date: time.Date, stems: Stems }
Line is csv.Csv

pub data BadSheet { problem: Text }

// Columns are found by name, and any others are ignored.
pub fn parse(contents: [u8]) -> List<Record> {
  text = contents.utf8() else fail BadSheet { problem: "it isn't UTF-8" }
  lines = csv.decode<Line>(text, ',') catch e { fail BadSheet { problem: "{e}" } }
  lines.map(each => Record.new(each.kind, each.id, each.variety, each.date, each.stems))
}
