import ./model { Small, table_of }

test "just the pairings that differ are reported, each once" (
  cut: List<(Small, Small)>,
  sent: List<(Small, Small)>,
  late: (Small, Small),
  shelf_life: Small,
  new_shelf_life: Small?,
) {
  shipments = table_of("S", sent)
  before = model.pairings(table_of("H", cut), shipments, shelf_life, 12)
  after = model.pairings(table_of("H", cut + [late]), shipments, new_shelf_life else shelf_life, 12)

  for (from, to) in [(before, after), (after, before), (before, before)] {
    expected = model.differences(from, to)
    expect Set.of(between(from, to)) == expected
    expect between(from, to).size == expected.size
  }
}
