// The lots that the join draws on, oldest first. Stems can be taken from any run of days, without
// walking past the older lots or the ones that are gone.
import ./rows { Row, RowKey, Stems, is_by_date, stems_of }

// A lot that's gone keeps its slot, so that no other has to move. `skip` is 0 until then.
// Afterwards it counts some slots, from this one on, whose lots are all gone.
data Slot { lot: Row, skip: Size = 0 }

pub type Queue { slots: List<Slot> }
  claim every j in 0..@slots.size {
    every i in 0..j { @slots[i].lot.key.day <= @slots[j].lot.key.day }
  }

  claim every i in 0..@slots.size { i + @slots[i].skip <= @slots.size }
  claim every j in 0..@slots.size {
    every i in 0..j {
      if j < i + @slots[i].skip { @slots[j].skip > 0 }
    }
  }

pub fn Queue.new(take lots: List<Row>) -> Queue {
  proved require is_by_date(lots)
  claim result.remaining() == old lots

  var slots = List<Slot>()
  for lot in take lots { slots.push(Slot { lot }) }
  Queue { slots }
}

pub fn Queue.into_lots(take self) -> List<Row> {
  claim result == (old self).remaining()

  var lots = List<Row>()
  for slot in take @slots {
    if slot.skip == 0 { lots.push(take slot.lot) }
  }

  lots
}

// Takes up to `most` stems from the oldest lot that was cut on one of these days, and returns them.
// A shelf life can fill an Int, so a day that's worked out from one needs more.
pub fn Queue.take_oldest(edit self, from: i128, through: i128, most: Stems) -> Row? {
  spec lots = (old self).remaining()
  claim match oldest(lots, from, through) {
    none => result is none and @remaining() == lots
    some(at) => result == Row { ..lots[at], stems: min(most, lots[at].stems) }
      and @remaining() == after_taking(lots, at, most)
  }

  claim every key: RowKey {
    stems_of(lots, key)
      == stems_of(@remaining(), key)
        + if result is some(taken) and taken.key == key { taken.stems } else { 0 }
  }

  // No older lot of those days is left behind, and none at all if nothing is taken.
  claim every lot in lots {
    if from <= lot.key.day <= through { result is some(taken) and taken.key.day <= lot.key.day }
  }

  claim every lot in @remaining() {
    any earlier in lots { earlier.key == lot.key }
  }

  proof stays_in_order(@slots)
  proof if oldest(lots, from, through) is some(place) { taking_loses_nothing(lots, place, most) }
  start = @slots.partition_point(slot => slot.lot.key.day < from)
  prove every i in 0..@slots.size { (@slots[i].lot.key.day < from) == (i < start) }
  at = @first_present(start)
  spec slots = @slots
  proof finds_the_oldest(slots, at, from, through)
  if at == @slots.size or @slots[at].lot.key.day > through { return none }

  edit slot = @slots[at]
  taken = Row { ..slot.lot, stems: min(most, slot.lot.stems) }
  if most < slot.lot.stems { slot.lot.stems -= most } else { slot.skip = 1 }
  proof editing_one_slot(slots, at, @slots[at])
  prove @slots == slots.with_item_at(at, @slots[at])
  taken
}

// Returns the first slot from `start` on whose lot isn't gone, or else the number of slots.
fn Queue.first_present(edit self, start: Size) -> Size {
  proved require start <= @slots.size
  claim start <= result <= @slots.size
  claim every i in start..result { @slots[i].skip > 0 }
  claim result == @slots.size or @slots[result].skip == 0
  claim have_same_lots(@slots, old @slots)
  claim @remaining() == (old self).remaining()

  var at = start
  while at < @slots.size and @slots[at].skip > 0 {
    invariant start <= at <= @slots.size
    invariant every i in start..at { @slots[i].skip > 0 }
    invariant have_same_lots(@slots, old @slots)

    // Joining each skip to the next halves the steps that the next search takes.
    next = at + @slots[at].skip
    if next < @slots.size { @slots[at].skip += @slots[next].skip }
    at = next
  }

  proof skips_dont_matter(@slots, old @slots)
  at
}

// The terms of the claims

pub spec fn Queue.remaining(self) -> [Row] { present(@slots) }

spec fn present(slots: [Slot]) -> [Row] {
  slots.filter(slot => slot.skip == 0).map(slot => slot.lot)
}

pub spec fn oldest(lots: [Row], from: Int, through: Int) -> Int? {
  lots.find_where(lot => from <= lot.key.day <= through)
}

pub spec fn after_taking(lots: [Row], at: Int, most: Stems) -> [Row] {
  require 0 <= at < lots.size

  if most >= lots[at].stems { return lots.without(at) }
  lots.with_item_at(at, Row { ..lots[at], stems: lots[at].stems - most })
}

spec fn have_same_lots(a: [Slot], b: [Slot]) -> Bool {
  a.size == b.size and every i in 0..a.size {
    a[i].lot == b[i].lot and (a[i].skip == 0) == (b[i].skip == 0)
  }
}

proof fn skips_dont_matter(a: [Slot], b: [Slot]) {
  require have_same_lots(a, b)
  claim present(a) == present(b)

  if a.size > 0 { skips_dont_matter(a[..a.size - 1], b[..b.size - 1]) }
}

proof fn split_at(slots: [Slot], at: Int) {
  require 0 <= at < slots.size
  claim present(slots)
    == present(slots[..at])
      + (if slots[at].skip == 0 { [slots[at].lot] } else { [] })
      + present(slots[at + 1..])
}

proof fn finds_the_oldest(slots: [Slot], at: Int, from: Int, through: Int) {
  require 0 <= at <= slots.size
  require every i in 0..at { slots[i].skip > 0 or slots[i].lot.key.day < from }
  require every i in at..slots.size { slots[i].lot.key.day >= slots[at].lot.key.day >= from }
  require at == slots.size or slots[at].skip == 0
  claim if at == slots.size or slots[at].lot.key.day > through {
    oldest(present(slots), from, through) is none
  } else {
    oldest(present(slots), from, through) == present(slots[..at]).size
  }

  if at < slots.size { split_at(slots, at) }
}

proof fn editing_one_slot(slots: [Slot], at: Int, slot: Slot) {
  require 0 <= at < slots.size and slots[at].skip == 0

  spec place = present(slots[..at]).size
  claim place < present(slots).size and present(slots)[place] == slots[at].lot
  claim present(slots.with_item_at(at, slot))
    == if slot.skip == 0 {
      present(slots).with_item_at(place, slot.lot)
    } else {
      present(slots).without(place)
    }

  split_at(slots, at)
}

proof fn stays_in_order(slots: [Slot]) {
  require every j in 0..slots.size {
    every i in 0..j { slots[i].lot.key.day <= slots[j].lot.key.day }
  }

  claim is_by_date(present(slots))
}

proof fn taking_loses_nothing(lots: [Row], at: Int, most: Stems) {
  require 0 <= at < lots.size
  claim every key: RowKey {
    stems_of(lots, key)
      == stems_of(after_taking(lots, at, most), key)
        + if lots[at].key == key { min(most, lots[at].stems) } else { 0 }
  }

  claim every lot in after_taking(lots, at, most) {
    any earlier in lots { earlier.key == lot.key }
  }
}
