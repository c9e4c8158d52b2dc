// What the commands print: tables as CSV, and a sentence about each repair.
import csv
import system
import time
import ./differences { Difference }
import ./join { Link, Pairing }
import ./repair { Repaired }
import ./rows { Day, Kind, Name, Row }
import ./tables { SavedChange, Variety }
import ./view { Balance }

const link_columns = "variety,date,outcome,shipment,harvest,harvested_on"
const report_header = "{link_columns},before,after\n"
pub const pairings_header = "{link_columns},stems\n"
pub const balance_header = "variety,harvested,shipped,expired,in_stock,ordered,short\n"
pub const stock_header = "variety,harvest,harvested_on,days_left,stems\n"
pub const varieties_header = "variety,shelf_days,marker_every\n"
pub const dump_header = "kind,id,variety,date,stems,days_left\n"
pub const history_header = "change,command,subject,pairings\n"

// What a change prints, in pieces of whole lines. `pairings` counts the lines below the header.
pub data Report { pieces: List<Text>, pairings: Size }

// About a page of the store, so that a write beside a huge report rewrites little of it.
const piece_bytes = 4096

pub fn report(repairs: [Repaired]) -> Report {
  var pieces = List<Text>(), piece = copy report_header
  for repaired in repairs {
    for each in repaired.differences {
      if piece.size >= piece_bytes { pieces.push(replace(edit piece, "")) }
      piece.add(difference_line(repaired.variety, each))
    }
  }

  pieces.push(piece)
  Report { pieces, pairings: repairs.sum(repaired => repaired.differences.size) }
}

fn difference_line(variety: Name, difference: Difference) -> Text {
  line(link_cells(variety, difference.link) + ["{difference.before}", "{difference.after}"])
}

pub fn pairing_line(variety: Name, pairing: Pairing) -> Text {
  line(link_cells(variety, pairing.link) + ["{pairing.stems}"])
}

pub fn balance_line(variety: Name, totals: Balance) -> Text {
  Balance { harvested, shipped, expired, in_stock, ordered, short } = totals
  line([variety, "{harvested}", "{shipped}", "{expired}", "{in_stock}", "{ordered}", "{short}"])
}

pub fn stock_line(variety: Variety, lot: Row, on: Day) -> Text {
  days_left = variety.shelf_life - (on - lot.key.day)
  line([variety.name, lot.key.id, date(lot.key.day), "{days_left}", "{lot.stems}"])
}

pub fn variety_line(variety: Variety) -> Text {
  line([variety.name, "{variety.shelf_life}", "{variety.spacing}"])
}

pub fn row_line(kind: Kind, variety: Name, row: Row) -> Text {
  days_left = if kind == :shipment { "{row.min_days_left}" } else { "" }
  line([kind.name, row.key.id, variety, date(row.key.day), "{row.stems}", days_left])
}

// A file's name needn't be UTF-8, and is printed as it was given.
pub fn history_line(change: SavedChange) -> List<u8> {
  SavedChange { number, cause, pairings } = change
  system.raw_name_bytes(line(["{number}", cause.command, cause.subject, "{pairings}"]))
}

fn link_cells(variety: Name, link: Link) -> List<Text> {
  match link {
    :shipped(shipment, harvest) => [
      variety,
      date(shipment.day),
      "shipped",
      shipment.id,
      harvest.id,
      date(harvest.day),
    ]
    :short(shipment) => [variety, date(shipment.day), "short", shipment.id, "", ""]
    :expired(harvest, day) => [variety, date(day), "expired", "", harvest.id, date(harvest.day)]
    :in_stock(harvest) => [variety, "", "in_stock", "", harvest.id, date(harvest.day)]
  }
}

pub fn summary(repaired: Repaired) -> Text {
  rows_replayed = repaired.replays.sum(replay => replay.rows).with_noun("row", "rows")
  changed = repaired.differences.size.with_noun("pairing", "pairings")
  span = match repaired.replays[..] {
    [only] => {
      start = only.after.map(day => "the marker of {date(day)}") else "the start"
      end = only.stopped_at.map(day => "the marker of {date(day)}, which matched") else "the end"
      "from {start} to {end}"
    }
    else => "in {repaired.replays.size} runs"
  }

  "{repaired.variety}: replayed {rows_replayed} {span}; {changed} changed"
}

pub fn date(day: Day) -> Text { time.Date.from_day_number(day).text() }

fn line(cells: [Text]) -> Text {
  var text = ""
  csv.add_exact_row(edit text, cells, ',', :lf)
  text
}
