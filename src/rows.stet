// The rows of the two tables that are joined. Harvests and shipments have the same shape.
import time

pub type Day = time.DayNumber
pub type Stems = Int where it >= 1

// How many days after its harvest a stem can still ship.
pub type ShelfLife = Int where it >= 0

// A row's identity, and its place in its table.
pub data RowKey { day: Day, id: Text }

pub data Row { key: RowKey, stems: Stems }
