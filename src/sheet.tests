const needed: List<(Text, Text)> = [
  ("kind", "harvest"),
  ("id", "H1"),
  ("variety", "Red"),
  ("date", "1970-01-02"),
  ("stems", "5"),
]

const headings: List<Text> = ["", "note", "Stems", "a,b", "kind", "id", "variety", "date", "stems"]
type Heading = Int where 0 <= it < 9
type Extras = List<(Heading, u8)> where it.size <= 4

test "extra columns change nothing, unless one has the name of a column that's needed" (
  extras: Extras,
) {
  var columns = copy needed
  for (heading, at) in extras {
    columns.insert(Int(at) % (columns.size + 1), (headings[heading], "9"))
  }

  header = columns.map(((heading, _)) => "\"{heading}\"").join(",")
  file = each("", "\u{feff}", "\n") + header + "\n" + columns.map(column => column.1).join(",")
  if columns.count(column => needed.any(other => other.0 == column.0)) > needed.size {
    expect parse(file) fails BadSheet { .. }
  } else {
    key = rows.RowKey { day: 1, id: "H1" }
    expect parse(file)
      == [Draft { kind: :harvest, variety: "Red", key, stems: 5, min_days_left: none }]
  }
}

fn with_days_left(kind: Kind, cell: Str) -> Text {
  "id,days_left,kind,variety,date,stems\nR1,{cell},{kind},Red,1970-01-02,5\n"
}

test "a shipment's days left are a whole number from 0 up, or aren't given" (number: DaysLeft) {
  expect parse(with_days_left(:shipment, "{number}"))[0].min_days_left == number
  for kind in Kind.all {
    for blank in ["", `""`] {
      expect parse(with_days_left(kind, blank))[0].min_days_left is none
    }

    for bad in ["-1", "1.5", "four", "null", "NA", "-", " ", "9223372036854775808"] {
      expect parse(with_days_left(kind, bad)) fails BadSheet { .. }
    }
  }
}

test "a harvest can't have days left, not even 0" {
  expect parse(with_days_left(:harvest, each("0", "4"))) fails BadSheet {
    problem: "harvest R1 has days_left, which is only for shipments",
  }
}

test "days_left can't be there twice, even if it's blank" {
  header = "kind,id,variety,date,stems,days_left,days_left\n"
  expect parse(header + each("", "shipment,S1,Red,1970-01-02,5,,\n")) fails BadSheet {
    problem: "two columns are called days_left",
  }
}

const gaps: List<Text> = ["", "_", "-", " ", "_ -", "\u{a0}", "\t", "\n", "\u{2010}", "\u{2011}"]
type Gap = Int where 0 <= it < 10

// Each letter of "daysleft" may be a capital, and may have a gap before it. One more gap ends it.
data Spelling { capitals: [Bool; 8], gaps: [Gap; 9] }

fn Spelling.heading(self) -> Text {
  var heading = ""
  for at, letter in "daysleft".bytes {
    heading.add("{gaps[@gaps[at]]}{Char(if @capitals[at] { letter - 32 } else { letter })}")
  }

  heading + gaps[@gaps[8]]
}

// The shipment has 4 under each of these headings.
fn with_headings(extra: [Text], is_first: Bool) -> Text {
  added: List<(Text, Text)> = extra.map(heading => (heading, "4"))
  own: List<(Text, Text)> = [("kind", "shipment")] + needed[1..]
  columns = if is_first { added + own } else { own + added }
  header = columns.map(((heading, _)) => "\"{heading}\"").join(",")
  "\u{feff}{header}\n" + columns.map(column => column.1).join(",")
}

test "however days left are headed, they're either read or the file is refused" (
  drawn: Spelling,
  is_first: Bool,
) {
  for heading in [drawn.heading(), "days_left", "daysleft", "Days_left", " days_left"] {
    if heading == "days_left" {
      expect parse(with_headings([heading], is_first))[0].min_days_left == 4
      continue
    }

    problem = "the heading \"{heading}\" has to be spelled days_left"
    choices: List<List<Text>> = [[heading], [heading, "days_left"], ["days_left", heading]]
    for extra in choices {
      expect parse(with_headings(extra, is_first)) fails BadSheet { problem: found }
        and found == problem
    }
  }
}

test "a heading with anything more or less than those letters is ignored" (
  drawn: Spelling,
  is_first: Bool,
) {
  near = drawn.heading()
  for heading in ["{near}2", "min{near}", "{near}.", "day_left", "days.left", "left_days", "_"] {
    expect parse(with_headings([heading], is_first))[0].min_days_left is none
  }
}
