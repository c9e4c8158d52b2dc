// The rows of the two tables that are joined. Harvests and shipments have the same shape.
import time
import unicode

pub type Day = time.DayNumber
pub const start_of_time: Day = -719_528
pub const end_of_time: Day = 2_932_896

pub type Stems = Int where it >= 1, "must be at least 1"

// How many days after its harvest a stem can still ship.
pub type ShelfLife = Int where it >= 0, "can't be negative"

// How many days of its shelf life a stem still has.
pub type DaysLeft = Int where it >= 0, "can't be negative"

// A variety's name, or a row's id. Keys rely on it having no zero byte.
pub type Name = Text
  where is_name(it), "can't be empty, have a space at either end or hold a control character"

fn is_name(text: Str) -> Bool {
  not text.is_empty() and text.trim() == text and not text.chars.any(c => c.is_unsafe_to_print())
}

// A name that's being added. A Name only rules out ASCII spaces, and a store may hold any Name.
pub type NewName = Name where unicode.trim(it) == it, "can't have any kind of space at either end"

pub type Kind = harvest | shipment

// A row's identity, and its place in its table.
pub data RowKey { day: Day, id: Text }

// `min_days_left` is what a shipment asks of its stems. It's 0 for a harvest.
pub data Row { key: RowKey, stems: Stems, min_days_left: DaysLeft = 0 }

// A row, and the table that it's in. No two rows of one kind share an id, whatever their varieties.
pub data Record { kind: Kind, variety: Name, row: Row }

// A row as it was entered, which needn't give its days left.
pub data Draft { kind: Kind, variety: Name, key: RowKey, stems: Stems, min_days_left: DaysLeft? }

pub fn Draft.new(
  kind: Kind,
  id: NewName,
  variety: Name,
  date: time.Date,
  stems: Stems,
  min_days_left: DaysLeft? = none,
) -> Draft {
  Draft { kind, variety, key: RowKey { day: date.day_number(), id }, stems, min_days_left }
}

// `existing` is the row that already has this id. It keeps its days left unless others are given.
pub fn Draft.into_record(take self, existing: Record?) -> Record {
  Draft { kind, variety, key, stems, min_days_left } = take self
  kept = existing?.row.min_days_left else 0
  Record { kind, variety, row: Row { key, stems, min_days_left: min_days_left else kept } }
}

// One variety's rows for a run of days, each list in order of date and then of id.
pub data Rows { harvests: List<Row> = [], shipments: List<Row> = [] }

pub fn Rows.size(self) -> Int { @harvests.size + @shipments.size }

pub fn Rows.append(edit self, take later: Rows) {
  @harvests.append(take later.harvests)
  @shipments.append(take later.shipments)
}

pub fn Rows.last_day(self) -> Day? {
  claim (result is none) == (@harvests.is_empty() and @shipments.is_empty())
  claim (result else start_of_time) == last_day_of(@harvests, @shipments)

  [@harvests.last(), @shipments.last()].filter_map(row => row?.key.day).max()
}

// Returns the date of each row, in order.
pub fn Rows.days(self) -> List<Day> {
  claim every j in 0..result.size {
    every i in 0..j { result[i] <= result[j] }
  }

  claim every day in result {
    any row in @harvests + @shipments { row.key.day == day }
  }

  (@harvests.map(row => row.key.day) + @shipments.map(row => row.key.day)).sorted()
}

pub fn Rows.between(self, from: Day, through: Day) -> Rows {
  proved require is_by_date(@harvests), is_by_date(@shipments)
  claim result.harvests == within(@harvests, from, through)
  claim result.shipments == within(@shipments, from, through)

  Rows {
    harvests: copy dated(@harvests, from, through),
    shipments: copy dated(@shipments, from, through),
  }
}

fn dated(all: [Row], from: Day, through: Day) -> [Row] {
  proved require is_by_date(all)
  claim result == within(all, from, through)

  early = all[..all.partition_point(row => row.key.day <= through)]
  early[early.partition_point(row => row.key.day < from)..]
}

// Whether the rows are in order of date, and none is after `through`.
pub fn is_ordered_through(all: [Row], through: Day) -> Bool {
  claim result == (is_by_date(all) and is_within(all, start_of_time, through))

  (every i in 1..all.size { all[i - 1].key.day <= all[i].key.day })
    and all.all(row => row.key.day <= through)
}

// The terms of the claims

pub spec fn stems_of(all: [Row], key: RowKey) -> Int {
  all.sum(row => if row.key == key { row.stems } else { 0 })
}

pub spec fn days_left(harvest: RowKey, shelf_life: Int, day: Int) -> Int {
  harvest.day + shelf_life - day
}

// The date of the last row of two tables. Nothing has aged by the start of time.
pub spec fn last_day_of(harvests: [Row], shipments: [Row]) -> Day {
  max(harvests.last()?.key.day else start_of_time, shipments.last()?.key.day else start_of_time)
}

pub spec fn is_by_date(all: [Row]) -> Bool {
  every j in 0..all.size {
    every i in 0..j { all[i].key.day <= all[j].key.day }
  }
}

pub spec fn is_within(all: [Row], from: Int, through: Int) -> Bool {
  every row in all { from <= row.key.day <= through }
}

pub spec fn within(all: [Row], from: Int, through: Int) -> [Row] {
  all.filter(row => from <= row.key.day <= through)
}
