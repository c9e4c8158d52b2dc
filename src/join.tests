import ./model { Small, table_of }

fn row(id: Str, day: Day, stems: Stems) -> Row { Row { key: RowKey { day, id }, stems } }

fn describe(joined: Joined) -> Text {
  lines = joined.pairings.map(pairing => match pairing.link {
    :shipped(shipment, harvest) => "{shipment.id} takes {pairing.stems} of {harvest.id}"
    :short(shipment) => "{shipment.id} lacks {pairing.stems}"
    :expired(harvest, day) => "{pairing.stems} of {harvest.id} expire on {day}"
    :in_stock(_) => panic("the join leaves its stock in `stock`")
  })

  (lines + joined.stock.map(lot => "{lot.stems} of {lot.key.id} remain")).join("; ")
}

test "quantities are split across rows on both sides" {
  joined = join([row("H1", 1, 10), row("H2", 2, 10)], [row("S1", 2, 4), row("S2", 3, 9)], 7, 3)
  expect describe(joined) == "S1 takes 4 of H1; S2 takes 6 of H1; S2 takes 3 of H2; 7 of H2 remain"
}

test "a shortage isn't filled by a later harvest" {
  joined = join([row("H1", 1, 3), row("H2", 3, 10)], [row("S1", 2, 5)], 7, 3)
  expect describe(joined) == "S1 takes 3 of H1; S1 lacks 2; 10 of H2 remain"
}

test "a stem ships on the last day of its shelf life, and not on the next" {
  joined = join([row("H1", 1, 10)], [row("S1", 8, 4), row("S2", 9, 4)], 7, 9)
  expect describe(joined) == "S1 takes 4 of H1; 6 of H1 expire on 9; S2 lacks 4"
}

test "the largest quantities, dates and shelf life don't overflow" {
  most = Int.max_value()
  lots: List<Row> = [row("H1", -719_528, most), row("H2", 0, most)]
  joined = join(lots, [row("S1", 2_932_896, most)], most, 2_932_896)
  expect describe(joined) == "S1 takes {most} of H1; {most} of H2 remain"
}

test "the join agrees with moving one stem at a time" (
  cut: List<(Small, Small)>,
  sent: List<(Small, Small)>,
  shelf_life: Small,
  days_later: Small,
) {
  (harvests, shipments) = (table_of("H", cut), table_of("S", sent))
  joined = join(harvests, shipments, shelf_life, 12 + days_later)
  remaining = joined.stock.map(lot => Pairing { link: :in_stock(lot.key), stems: lot.stems })
  expect joined.pairings + remaining
    == model.pairings(harvests, shipments, shelf_life, 12 + days_later)
}
