// Proves that one more shipment could take the stock that's listed as usable, and no more. None of
// this is built.
import ./fifo { can_fill, filled }
import ./join { Pairing }
import ./rows { Row, ShelfLife }

// One more shipment, if it's large enough, gets every stem that's listed, and is short of the rest.
pub proof fn usable_is_what_ships(stock: [Row], extra: Row, shelf_life: ShelfLife) {
  claim if join.usable(stock, shelf_life, extra.key.day, extra.min_days_left) returns listed {
    if extra.stems > total(listed) {
      takes_all(filled(stock, extra, shelf_life).pairings, listed, extra)
    }
  }

  large_shipment_takes_all(stock, extra, shelf_life)
}

spec fn total(lots: [Row]) -> Int {
  claim result >= 0

  lots.sum(lot => lot.stems)
}

spec fn takes_all(pairings: [Pairing], lots: [Row], shipment: Row) -> Bool {
  total(lots) < shipment.stems
    and pairings
      == lots.map(lot => Pairing { link: :shipped(shipment.key, lot.key), stems: lot.stems })
        + [Pairing { link: :short(shipment.key), stems: shipment.stems - total(lots) }]
}

spec fn fitting(stock: [Row], shipment: Row, shelf_life: ShelfLife) -> [Row] {
  stock.filter(lot => can_fill(lot, shipment, shelf_life))
}

proof fn large_shipment_takes_all(stock: [Row], extra: Row, shelf_life: ShelfLife) {
  decreases stock.size

  spec listed = fitting(stock, extra, shelf_life)
  claim if extra.stems > total(listed) {
    takes_all(filled(stock, extra, shelf_life).pairings, listed, extra)
  }

  if extra.stems > total(listed)
      and stock.find_where(lot => can_fill(lot, extra, shelf_life)) is some(at) {
    left = stock.without(at)
    prove fitting(stock[..at], extra, shelf_life) == []
    prove stock == stock[..at] + [stock[at]] + stock[at + 1..]
    prove listed == [stock[at]] + fitting(left, extra, shelf_life)
    prove total(listed) == stock[at].stems + total(fitting(left, extra, shelf_life))
    rest = Row { ..extra, stems: extra.stems - stock[at].stems }
    prove fitting(left, rest, shelf_life) == fitting(left, extra, shelf_life)
    large_shipment_takes_all(left, rest, shelf_life)
  }
}
