import ./fixtures { Small, asking, table_of }
import ./model

test "just the pairings that differ are reported, each once" (
  cut: List<(Small, Small)>,
  sent: List<(Small, Small)>,
  asked: List<Small>,
  late: (Small, Small),
  shelf_life: Small,
  new_shelf_life: Small?,
) {
  shipments = asking(table_of("S", sent), asked)
  before = model.pairings(table_of("H", cut), shipments, shelf_life, 12)
  after = model.pairings(table_of("H", cut + [late]), shipments, new_shelf_life else shelf_life, 12)

  for (from, to) in [(before, after), (after, before), (before, before)] {
    expected = model.differences(from, to)
    expect Set.of(between(from, to)) == expected
    expect between(from, to).size == expected.size
  }
}
