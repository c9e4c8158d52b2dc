// Proves that a view whose stretches each follow from the marker before is what starting over would
// give, and that it stays so when a replay stops at a matching marker. None of this is built.
import ./fifo { Run, advanced }
import ./join { are_fresh_enough, is_first_in_first_out, is_timely }
import ./rows { Day, Row, Rows, ShelfLife, is_by_date, is_within, last_day_of, start_of_time }
import ./stretches

// A stretch of a view, with the rows of its days. `saved` has its pairings and its marker.
pub spec data Piece { through: Day, harvests: List<Row>, shipments: List<Row>, saved: Run }

// Whether each piece is what the join makes of its rows and the marker before it, as `check` tests.
// The first begins on the day `from`, with the stock `opening`.
pub spec fn is_sound(view: [Piece], opening: [Row], from: Int, shelf_life: ShelfLife) -> Bool {
  if view.size == 0 { return true }
  first = view[0]
  from <= first.through
    and is_within(first.harvests, from, first.through)
    and is_within(first.shipments, from, first.through)
    and is_by_date(first.shipments)
    and first.saved == advanced(opening, first.harvests, first.shipments, shelf_life)
    and is_sound(view[1..], first.saved.stock, first.through + 1, shelf_life)
}

pub spec fn harvests_of(view: [Piece]) -> [Row] { view.flat_map(piece => piece.harvests) }

pub spec fn shipments_of(view: [Piece]) -> [Row] { view.flat_map(piece => piece.shipments) }

pub spec fn last_marker(view: [Piece], opening: [Row]) -> [Row] {
  if view.size == 0 { opening } else { view[view.size - 1].saved.stock }
}

pub spec fn next_day(view: [Piece], from: Int) -> Int {
  if view.size == 0 { from } else { view[view.size - 1].through + 1 }
}

// All of a view's pairings, and its last marker.
pub spec fn read_whole(view: [Piece], opening: [Row]) -> Run {
  Run { pairings: view.flat_map(piece => piece.saved.pairings), stock: last_marker(view, opening) }
}

// However many markers a sound view has, it keeps the rules of age and order across all of them.
pub proof fn sound_view_keeps_the_rules(view: [Piece], all: Rows, shelf_life: ShelfLife) {
  require is_sound(view, [], start_of_time, shelf_life)
  require all.harvests == harvests_of(view), all.shipments == shipments_of(view)

  spec whole = read_whole(view, [])
  claim if join.advance([], all, shelf_life) returns starting_over {
    whole == starting_over.run()
      and is_first_in_first_out(whole.pairings, whole.stock, all.shipments, shelf_life)
      and are_fresh_enough(whole.pairings, all.shipments, shelf_life)
      and every pairing in whole.pairings {
        is_timely(pairing.link, shelf_life, last_day_of(all.harvests, all.shipments))
      }
  }

  sound_view_is_one_run(view, [], start_of_time, shelf_life)
}

// A replay puts `fresh` in place of `stale`, with whatever rows those days now have, and leaves the
// rest alone. That's safe if it reached the end, or if both end on the same day with the same
// stock.
pub proof fn stopping_is_safe(
  earlier: [Piece],
  stale: [Piece],
  fresh: [Piece],
  later: [Piece],
  shelf_life: ShelfLife,
) {
  spec opening = last_marker(earlier, [])
  spec from = next_day(earlier, start_of_time)

  require is_sound(earlier + stale + later, [], start_of_time, shelf_life)
  require is_sound(fresh, opening, from, shelf_life)
  require later.size == 0
    or (next_day(fresh, from) == next_day(stale, from)
      and last_marker(fresh, opening) == last_marker(stale, opening))

  spec repaired = earlier + fresh + later
  claim is_sound(repaired, [], start_of_time, shelf_life)
  claim read_whole(repaired, [])
    == advanced([], harvests_of(repaired), shipments_of(repaired), shelf_life)

  sound_in_parts(earlier, stale + later, [], start_of_time, shelf_life)
  sound_in_parts(stale, later, opening, from, shelf_life)
  sound_in_parts(fresh, later, opening, from, shelf_life)
  sound_in_parts(earlier, fresh + later, [], start_of_time, shelf_life)
  sound_view_is_one_run(repaired, [], start_of_time, shelf_life)
}

proof fn sound_view_is_one_run(view: [Piece], opening: [Row], from: Int, shelf_life: ShelfLife) {
  require is_sound(view, opening, from, shelf_life)
  decreases view.size

  claim every row in harvests_of(view) { row.key.day >= from }
  claim every row in shipments_of(view) { row.key.day >= from }
  claim read_whole(view, opening)
    == advanced(opening, harvests_of(view), shipments_of(view), shelf_life)

  if view.size > 0 {
    (first, rest) = (view[0], view[1..])
    sound_view_is_one_run(rest, first.saved.stock, first.through + 1, shelf_life)
    prove harvests_of(view) == first.harvests + harvests_of(rest)
    prove shipments_of(view) == first.shipments + shipments_of(rest)
    prove read_whole(view, opening) == first.saved.then(read_whole(rest, first.saved.stock))
    stretches.two_make_one(
      opening,
      first.harvests,
      first.shipments,
      harvests_of(rest),
      shipments_of(rest),
      shelf_life,
      first.through,
    )
  }
}

proof fn sound_in_parts(
  front: [Piece],
  back: [Piece],
  opening: [Row],
  from: Int,
  shelf_life: ShelfLife,
) {
  decreases front.size

  claim is_sound(front + back, opening, from, shelf_life)
    == (is_sound(front, opening, from, shelf_life)
      and is_sound(back, last_marker(front, opening), next_day(front, from), shelf_life))

  if front.size > 0 {
    sound_in_parts(front[1..], back, front[0].saved.stock, front[0].through + 1, shelf_life)
  }
}
