// Lays the tables out in a store's tree. A key starts with its table's letter:
//
//   c number               the SavedChange that has this number
//   d variety              its Variety
//   h variety 0 day id     a harvest's stems
//   i kind id              the Indexed copy of the row that has this id
//   r number piece         a piece of that change's report, as it was printed
//   s variety 0 day id     a shipment's stems, and then the days left that it asks for, unless that's 0
//   v variety 0 day        the Stretch of the view that ends with this day
import bytes { Bytes }
import ./join { Pairing }
import ./rows { Day, DaysLeft, Kind, Name, Record, Row, RowKey, Rows, ShelfLife, Stems }
import ./storage/pages { Damaged }
import ./storage/tree { Entry, Tree, Write }

// The fewest rows that are meant to lie between two markers.
pub type Spacing = Int where it >= 1, "must be at least 1"

// `last_day` is the date of its latest row.
pub data Variety { name: Name, shelf_life: ShelfLife, spacing: Spacing, last_day: Day? = none }
Variety is Bytes { is_saved = true }

// A piece of a variety's view: the pairings from the rows after the previous stretch, up to the end
// of the day `through`. `marker` is the stock that remains after the last of those rows. Every
// variety has a stretch that runs to the end of time.
pub data Stretch { through: Day, pairings: List<Pairing> = [], marker: List<Row> = [] }
Stretch is Bytes { is_saved = true }

// It has the whole row, so that looking up many ids in order reads pages in order.
data Indexed { variety: Name, day: Day, stems: Stems, min_days_left: DaysLeft = 0 }
Indexed is Bytes { is_saved = true }

pub type ChangeNumber = Int where it >= 1

// The command that made a change, and the name, id or file that it was given.
pub data Cause { command: Text, subject: Text }

// `pairings` counts the lines of its report below the header. The report has keys of its own, so
// that changes can be listed without reading it.
pub data SavedChange { number: ChangeNumber, cause: Cause, pairings: Size }
SavedChange is Bytes { is_saved = true }

table letter_of(kind: Kind) -> u8 {
  :harvest  => 'h'
  :shipment => 's'
}

const view_letter: u8 = 'v'
const day_bytes = 4
const stems_bytes = 8

// Varieties

pub fn find_variety(edit db: Tree, name: Str) -> Variety? {
  decode<Variety>(try db.get(variety_key(name)))
}

// Returns them in order of name.
pub fn varieties(edit db: Tree) -> List<Variety> {
  var found = List<Variety>()
  db.each("d", "e", entry => found.push(decode<Variety>(entry.value)))
  found
}

pub fn put_variety(variety: Variety) -> Write {
  Write { key: variety_key(variety.name), value: bytes.encode(variety) }
}

fn variety_key(name: Str) -> List<u8> { concat(["d", name]) }

// Harvests and shipments

pub fn find_record(edit db: Tree, kind: Kind, id: Str) -> Record? {
  decode_indexed(kind, id, try db.get(id_key(kind, id)))
}

// Visits the index's copy of every row.
pub fn each_indexed(edit db: Tree, visit: fn(Record)) {
  for kind in Kind.all {
    prefix = id_key(kind, "")
    past_any_text = [u8(0xff)]
    db.each(prefix, prefix + past_any_text, entry => {
      id = entry.key[prefix.size..].utf8() else fail unreadable()
      visit(decode_indexed(kind, id, entry.value))
    })
  }
}

pub fn each_row<E>(
  edit db: Tree,
  kind: Kind,
  variety: Name,
  from: Day,
  through: Day,
  visit: fn(Row) fails E,
) {
  letter = letter_of(kind)
  db.each(
    day_key(letter, variety, from),
    day_key(letter, variety, through + 1),
    entry => visit(decode_row(variety, entry)),
  )
}

pub fn rows_between(edit db: Tree, variety: Name, from: Day, through: Day) -> Rows {
  var found = Rows {}
  each_row(edit db, :harvest, variety, from, through, row => found.harvests.push(row))
  each_row(edit db, :shipment, variety, from, through, row => found.shipments.push(row))
  found
}

pub fn last_row_day(edit db: Tree, variety: Name) -> Day? {
  days = Kind.all.filter_map(kind => {
    entry = try last_before(edit db, letter_of(kind), variety, rows.end_of_time + 1)
    some(decode_row(variety, entry).key.day)
  })

  days.max()
}

pub fn put_record(record: Record) -> [Write; 2] {
  Record { kind, variety, row } = record
  indexed = Indexed {
    variety,
    day: row.key.day,
    stems: row.stems,
    min_days_left: row.min_days_left,
  }

  [
    Write { key: row_key(kind, variety, row.key), value: row_value(row) },
    Write { key: id_key(kind, row.key.id), value: bytes.encode(indexed) },
  ]
}

pub fn remove_record(record: Record) -> [Write; 2] {
  [
    Write { key: row_key(record.kind, record.variety, record.row.key), value: none },
    Write { key: id_key(record.kind, record.row.key.id), value: none },
  ]
}

fn id_key(kind: Kind, id: Str) -> List<u8> { concat([['i', letter_of(kind)], id]) }

fn row_key(kind: Kind, variety: Name, key: RowKey) -> List<u8> {
  day_key(letter_of(kind), variety, key.day) + key.id.bytes
}

fn row_value(row: Row) -> List<u8> {
  var value = List<u8>()
  value.put_be64(u64(row.stems))
  if row.min_days_left > 0 { value.put_be64(u64(row.min_days_left)) }
  value
}

fn decode_indexed(kind: Kind, id: Str, value: [u8]) -> Record {
  Indexed { variety, day, stems, min_days_left } = take decode<Indexed>(value)
  Record { kind, variety, row: Row { key: RowKey { day, id }, stems, min_days_left } }
}

fn decode_row(variety: Name, entry: Entry) -> Row {
  key = decode_row_key(entry.key[variety.size + 2..]) else fail unreadable()
  Row { key, stems: decode_stems(entry.value), min_days_left: decode_min_days_left(entry.value) }
}

fn decode_row_key(day_and_id: [u8]) -> RowKey? {
  day = try Day.of(Int(try day_and_id.be32(0)) + rows.start_of_time)
  RowKey { day, id: try day_and_id[day_bytes..].utf8() }
}

fn decode_stems(value: [u8]) -> Stems {
  Stems.of(value.be64(0) else fail unreadable()) else fail unreadable()
}

fn decode_min_days_left(value: [u8]) -> DaysLeft {
  if value.size == stems_bytes { return 0 }
  DaysLeft.of(value.be64(stems_bytes) else fail unreadable()) else fail unreadable()
}

// The view

// Returns the stretch whose marker is the nearest one before `day`.
pub fn stretch_before(edit db: Tree, variety: Name, day: Day) -> Stretch? {
  decode<Stretch>((try last_before(edit db, view_letter, variety, day)).value)
}

// Returns the stretch that `day` is in.
pub fn stretch_at(edit db: Tree, variety: Name, day: Day) -> Stretch {
  until = day_key(view_letter, variety, rows.end_of_time + 1)
  entry = db.first(day_key(view_letter, variety, day), until)
    else fail Damaged { detail: "the pairings of {variety} end too soon" }
  decode<Stretch>(entry.value)
}

// Visits the stretches that end on one of these days.
pub fn each_stretch<E>(
  edit db: Tree,
  variety: Name,
  from: Day,
  through: Day,
  visit: fn(Stretch) fails E,
) {
  db.each(
    day_key(view_letter, variety, from),
    day_key(view_letter, variety, through + 1),
    entry => visit(decode<Stretch>(entry.value)),
  )
}

pub fn put_stretch(variety: Name, stretch: Stretch) -> Write {
  Write { key: day_key(view_letter, variety, stretch.through), value: bytes.encode(stretch) }
}

pub fn remove_stretch(variety: Name, through: Day) -> Write {
  Write { key: day_key(view_letter, variety, through), value: none }
}

// Changes and their reports

pub fn find_change(edit db: Tree, number: ChangeNumber) -> SavedChange? {
  decode<SavedChange>(try db.get(change_key(number)))
}

pub fn latest_change(edit db: Tree) -> SavedChange? {
  entry = try db.last_before("d")
  if entry.key.starts_with("c") { decode<SavedChange>(entry.value) } else { none }
}

// Visits them oldest first.
pub fn each_change<E>(edit db: Tree, visit: fn(SavedChange) fails E) {
  db.each("c", "d", entry => visit(decode<SavedChange>(entry.value)))
}

pub fn each_report_piece<E>(edit db: Tree, number: ChangeNumber, visit: fn([u8]) fails E) {
  db.each(piece_key(number, 0), piece_key(number, Int.max_value()), entry => visit(entry.value))
}

pub fn put_change(change: SavedChange, report_pieces: [Text]) -> List<Write> {
  var writes: List<Write> = [Write { key: change_key(change.number), value: bytes.encode(change) }]
  for at, piece in report_pieces {
    writes.push(Write { key: piece_key(change.number, at), value: copy piece.bytes })
  }

  writes
}

fn change_key(number: ChangeNumber) -> List<u8> { concat(["c", u64(number).be_bytes()]) }

fn piece_key(number: ChangeNumber, piece: Int) -> List<u8> {
  concat(["r", u64(number).be_bytes(), u64(piece).be_bytes()])
}

// What the tables share

// The keys of one variety sort by day, and lie together.
fn day_key(letter: u8, variety: Name, day: Int) -> List<u8> {
  concat([[letter], variety, [0], u32(day - rows.start_of_time).be_bytes()])
}

fn last_before(edit db: Tree, letter: u8, variety: Name, day: Int) -> Entry? {
  entry = try db.last_before(day_key(letter, variety, day))
  if entry.key >= day_key(letter, variety, rows.start_of_time) { entry } else { none }
}

fn decode<T: Bytes<bytes.Anywhere> + Owned>(value: [u8]) -> T {
  bytes.try_decode<T>(value) else fail unreadable()
}

fn unreadable() -> Damaged { Damaged { detail: "a saved value can't be read" } }
