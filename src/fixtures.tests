// The rows that tests enter, written by hand or generated.
import ./join { Pairing }
import ./model
import ./rows { Day, Draft, Kind, Name, Record, Row, RowKey, Stems }

pub fn harvest(id: Str, day: Day, stems: Stems, variety: Name = "Red") -> Record {
  Record { kind: :harvest, variety, row: Row { key: RowKey { day, id }, stems } }
}

pub fn shipment(id: Str, day: Day, stems: Stems, variety: Name = "Red") -> Record {
  Record { ..harvest(id, day, stems, variety), kind: :shipment }
}

// Enters these rows in full, with each shipment's days left.
pub fn drafts(records: [Record]) -> List<Draft> {
  records.map(each => Draft {
    kind: each.kind,
    variety: each.variety,
    key: each.row.key,
    stems: each.row.stems,
    min_days_left: if each.kind == :shipment { each.row.min_days_left } else { none },
  })
}

// Few values, so that generated rows often share a day or use up a lot exactly.
pub type Small = Int where 0 <= it <= 12

pub fn table_of(prefix: Str, drawn: [(Small, Small)]) -> List<Row> {
  var rows = List<Row>()
  for at, (day, extra) in drawn {
    rows.push(Row { key: RowKey { day, id: "{prefix}{at}" }, stems: 1 + extra })
  }

  rows.sorted_by(row => (row.key.day, row.key.id[..]))
}

// Has the first shipments ask for these days left. The rest ask for none.
pub fn asking(take shipments: List<Row>, asked: [Small]) -> List<Row> {
  for at, edit shipment in shipments { shipment.min_days_left = asked.get(at) else 0 }
  shipments
}

// One variety's books. Each pair is a row's day and its stems less one.
pub data Trade {
  cut: List<(Small, Small)>,
  sent: List<(Small, Small)>,
  asked: List<Small>,
  shelf_life: Small,
}

// Each id is the variety's name and a number.
pub fn Trade.table(self, kind: Kind, variety: Name) -> List<Row> {
  if kind == :harvest { table_of(variety, @cut) } else { asking(table_of(variety, @sent), @asked) }
}

pub fn Trade.records(self, variety: Name) -> List<Record> {
  Kind.all.flat_map(kind => @table(kind, variety).map(row => Record { kind, variety, row }))
}

// What the model makes of it by the end of the day `on`.
pub fn Trade.pairings(self, variety: Name, on: Day) -> List<Pairing> {
  model.pairings(@table(:harvest, variety), @table(:shipment, variety), @shelf_life, on)
}
