// The lots that the join draws on, oldest first. Stems can be taken from any run of days, without
// walking past the older lots or the ones that are gone.
import ./rows { Row, Stems, is_by_date }

// A lot that's gone keeps its slot, so that no other has to move. `skip` is 0 until then.
// Afterwards it counts some slots, from this one on, whose lots are all gone.
data Slot { lot: Row, skip: Size = 0 }

pub type Queue { slots: List<Slot> }
  claim every j in 0..@slots.size {
    every i in 0..j { @slots[i].lot.key.day <= @slots[j].lot.key.day }
  }

  claim every i in 0..@slots.size { i + @slots[i].skip <= @slots.size }
  claim every j in 0..@slots.size {
    every i in 0..j {
      if j < i + @slots[i].skip { @slots[j].skip > 0 }
    }
  }

pub fn Queue.new(take lots: List<Row>) -> Queue {
  proved require is_by_date(lots)
  claim result.remaining() == old lots

  var slots = List<Slot>()
  for lot in take lots { slots.push(Slot { lot }) }
  Queue { slots }
}

pub fn Queue.into_lots(take self) -> List<Row> {
  claim result == (old self).remaining()

  var lots = List<Row>()
  for slot in take @slots {
    if slot.skip == 0 { lots.push(take slot.lot) }
  }

  lots
}

// Takes up to `most` stems from the oldest lot that was cut on one of these days, and returns them.
// A shelf life can fill an Int, so a day that's worked out from one needs more.
pub fn Queue.take_oldest(edit self, from: i128, through: i128, most: Stems) -> Row? {
  spec lots = (old self).remaining()
  claim match oldest(lots, from, through) {
    none => result is none and @remaining() == lots
    some(at) => result == Row { ..lots[at], stems: min(most, lots[at].stems) }
      and @remaining() == after_taking(lots, at, most)
  }

  at = @first_present(@slots.partition_point(slot => slot.lot.key.day < from))
  if at == @slots.size or @slots[at].lot.key.day > through { return none }

  edit slot = @slots[at]
  taken = Row { ..slot.lot, stems: min(most, slot.lot.stems) }
  if most < slot.lot.stems { slot.lot.stems -= most } else { slot.skip = 1 }
  taken
}

// Returns the first slot from `start` on whose lot isn't gone, or else the number of slots.
fn Queue.first_present(edit self, start: Size) -> Size {
  proved require start <= @slots.size

  var at = start
  while at < @slots.size and @slots[at].skip > 0 {
    // Joining each skip to the next halves the steps that the next search takes.
    next = at + @slots[at].skip
    if next < @slots.size { @slots[at].skip += @slots[next].skip }
    at = next
  }

  at
}

// The terms of the claims

pub spec fn Queue.remaining(self) -> [Row] { present(@slots) }

spec fn present(slots: [Slot]) -> [Row] {
  slots.filter(slot => slot.skip == 0).map(slot => slot.lot)
}

pub spec fn oldest(lots: [Row], from: Int, through: Int) -> Int? {
  lots.find_where(lot => from <= lot.key.day <= through)
}

pub spec fn after_taking(lots: [Row], at: Int, most: Stems) -> [Row] {
  require 0 <= at < lots.size

  if most >= lots[at].stems { return lots.without(at) }
  lots.with_item_at(at, Row { ..lots[at], stems: lots[at].stems - most })
}
