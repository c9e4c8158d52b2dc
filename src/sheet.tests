const needed: List<(Text, Text)> = [
  ("kind", "harvest"),
  ("id", "H1"),
  ("variety", "Red"),
  ("date", "1970-01-02"),
  ("stems", "5"),
]

const headings: List<Text> = ["", "note", "Stems", "a,b", "kind", "id", "variety", "date", "stems"]
type Heading = Int where 0 <= it < 9
type Extras = List<(Heading, u8)> where it.size <= 4

test "extra columns change nothing, unless one has the name of a column that's needed" (
  extras: Extras,
) {
  var columns = copy needed
  for (heading, at) in extras {
    columns.insert(Int(at) % (columns.size + 1), (headings[heading], "9"))
  }

  header = columns.map(((heading, _)) => "\"{heading}\"").join(",")
  file = each("", "\u{feff}", "\n") + header + "\n" + columns.map(column => column.1).join(",")
  if columns.count(column => needed.any(other => other.0 == column.0)) > needed.size {
    expect parse(file) fails BadSheet { .. }
  } else {
    key = rows.RowKey { day: 1, id: "H1" }
    expect parse(file)
      == [Draft { kind: :harvest, variety: "Red", key, stems: 5, min_days_left: none }]
  }
}
