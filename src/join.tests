import ./fixtures { Small, asking, table_of }
import ./model

fn row(id: Str, day: Day, stems: Stems, min_days_left: rows.DaysLeft = 0) -> Row {
  Row { key: RowKey { day, id }, stems, min_days_left }
}

fn describe(joined: Joined) -> Text {
  lines = joined.pairings.map(pairing => match pairing.link {
    :shipped(shipment, harvest) => "{shipment.id} takes {pairing.stems} of {harvest.id}"
    :short(shipment) => "{shipment.id} lacks {pairing.stems}"
    :expired(harvest, day) => "{pairing.stems} of {harvest.id} expire on {day}"
    :in_stock(_) => panic("the join leaves its stock in `stock`")
  })

  (lines + joined.stock.map(lot => "{lot.stems} of {lot.key.id} remain")).join("; ")
}

test "quantities are split across rows on both sides" {
  joined = join([row("H1", 1, 10), row("H2", 2, 10)], [row("S1", 2, 4), row("S2", 3, 9)], 7, 3)
  expect describe(joined) == "S1 takes 4 of H1; S2 takes 6 of H1; S2 takes 3 of H2; 7 of H2 remain"
}

test "a shortage isn't filled by a later harvest" {
  joined = join([row("H1", 1, 3), row("H2", 3, 10)], [row("S1", 2, 5)], 7, 3)
  expect describe(joined) == "S1 takes 3 of H1; S1 lacks 2; 10 of H2 remain"
}

test "a stem ships on the last day of its shelf life, and not on the next" {
  joined = join([row("H1", 1, 10)], [row("S1", 8, 4), row("S2", 9, 4)], 7, 9)
  expect describe(joined) == "S1 takes 4 of H1; 6 of H1 expire on 9; S2 lacks 4"
}

test "a stem with just the days left that are asked for is taken, and one with fewer isn't" {
  expect describe(join([row("H1", 1, 10)], [row("S1", 6, 4, 2), row("S2", 6, 4, 3)], 7, 6))
    == "S1 takes 4 of H1; S2 lacks 4; 6 of H1 remain"
}

test "stems that are passed over go to a later shipment, or expire as usual" {
  lots: List<Row> = [row("H1", 1, 10), row("H2", 3, 4), row("H3", 5, 10)]
  joined = join(lots, [row("S1", 6, 6, 4), row("S2", 6, 3), row("S3", 9, 1)], 7, 9)
  expect describe(joined)
    == "S1 takes 4 of H2; S1 takes 2 of H3; S2 takes 3 of H1; "
      + "7 of H1 expire on 9; S3 takes 1 of H3; 7 of H3 remain"
}

test "a shipment that asks for more than the shelf life is wholly short, on any date" {
  most = Int.max_value()
  day = each(start_of_time, 0, rows.end_of_time)
  (shelf_life, asked) = each((0, 1), (7, 8), (0, most), (most - 1, most))
  expect describe(join([row("H1", day, 10)], [row("S1", day, 4, asked)], shelf_life, day))
    == "S1 lacks 4; 10 of H1 remain"
  expect describe(join([row("H1", day, 10)], [row("S1", day, 4, asked)], asked, day))
    == "S1 takes 4 of H1; 6 of H1 remain"
}

test "the largest quantities, dates and shelf life don't overflow" {
  most = Int.max_value()
  lots: List<Row> = [row("H1", -719_528, most), row("H2", 0, most)]
  joined = join(lots, [row("S1", 2_932_896, most)], most, 2_932_896)
  expect describe(joined) == "S1 takes {most} of H1; {most} of H2 remain"
}

test "the join agrees with moving one stem at a time" (
  cut: List<(Small, Small)>,
  sent: List<(Small, Small)>,
  asked: List<Small>,
  shelf_life: Small,
  days_later: Small,
) {
  (harvests, shipments) = (table_of("H", cut), asking(table_of("S", sent), asked))
  joined = join(harvests, shipments, shelf_life, 12 + days_later)
  remaining = joined.stock.map(lot => Pairing { link: :in_stock(lot.key), stems: lot.stems })
  expect joined.pairings + remaining
    == model.pairings(harvests, shipments, shelf_life, 12 + days_later)
}
