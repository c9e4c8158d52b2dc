import random
import system { FakeDisk }
import ./audit
import ./fixtures { Small, drafts, harvest, shipment }
import ./join { Pairing }
import ./model
import ./rows { Row, RowKey }
import ./storage/store
import ./storage/tree { empty_tree }

with Fs, Disk, FileInfo, FileControl = FakeDisk.new()

fn two_varieties(spacing: Spacing) -> Tree {
  var db = empty_tree()
  for name in ["Red", "White"] { _ = set_variety(edit db, name, 2, spacing) }
  db
}

test "what would lose or misfile a row is refused" {
  var db = two_varieties(1)
  first = harvest("H1", 1, 10)
  _ = record(edit db, drafts([first]), :add)

  expect record(edit db, drafts([first]), :add) == []
  expect record(edit db, drafts([harvest("H1", 1, 10, "White")]), :add) fails Refusal.row_differs(
    _, _,
  )
  expect record(
    edit db,
    drafts([first, harvest("H1", 2, 5)]),
    :add_or_replace,
  ) fails Refusal.repeated_id(_, _)
  expect record(
    edit db,
    drafts([harvest("H1", 1, 10, "Blue")]),
    :add_or_replace,
  ) fails Refusal.unknown_variety(_)
  expect void(edit db, :shipment, "H1") fails Refusal.unknown_id(_, _)
  expect known_record(edit db, :harvest, "H1") == first
}

test "a row that differs in any one way only replaces the old one as a correction" {
  var db = two_varieties(1)
  _ = record(edit db, drafts([harvest("H1", 1, 10)]), :add)

  other = each(harvest("H1", 1, 10, "White"), harvest("H1", 2, 10), harvest("H1", 1, 11))
  expect record(edit db, drafts([other]), :add) fails Refusal.row_differs(_, _)
  _ = record(edit db, drafts([other]), each(Way.replace, Way.add_or_replace))
  expect known_record(edit db, :harvest, "H1") == other
}

test "a new id is refused only when replacing, and a repeated row never is" {
  var db = two_varieties(1)
  first = harvest("H1", 1, 10)
  expect record(edit db, drafts([first]), :replace) fails Refusal.unknown_id(:harvest, "H1")

  _ = record(edit db, drafts([first]), each(Way.add, Way.add_or_replace))
  expect known_record(edit db, :harvest, "H1") == first
  for way in Way.all { expect record(edit db, drafts([first]), way) == [] }
}

test "a repeated id is refused, whatever lies between the two rows" {
  var db = two_varieties(1)
  between = each(harvest("H2", 1, 5), shipment("H1", 1, 5))
  batch: List<Record> = [harvest("H1", 1, 10), between, harvest("H1", 2, 5, "White")]
  expect record(edit db, drafts(batch), each(Way.all)) fails Refusal.repeated_id(:harvest, "H1")
}

// What the store should hold, kept in the plainest way.
data Books { records: List<Record> = [], shelf_lives: Map<Text, Int> }

// Rows after `today` count too, but stems that expire after it are still in stock.
fn Books.pairings(self, variety: Str, today: Day) -> List<Pairing> {
  own = @records.filter(each => each.variety == variety)
  all = model.pairings(
    own.filter(each => each.kind == :harvest).map(each => each.row),
    own.filter(each => each.kind == :shipment).map(each => each.row),
    @shelf_lives[variety],
    own.map(each => each.row.key.day).max().map(day => max(day, today)) else today,
  )
  all.map(pairing => match pairing.link {
    :expired(lot, day) if day > today => Pairing { ..pairing, link: :in_stock(lot) }
    else => pairing
  })
}

fn Books.remove(edit self, kind: Kind, id: Str) {
  @records.retain(each => each.kind != kind or each.row.key.id != id)
}

fn Books.enter(edit self, draft: Draft) {
  var row = Row { key: draft.key, stems: draft.stems }
  for each in @records {
    if each.kind == draft.kind and each.row.key.id == draft.key.id {
      row.min_days_left = each.row.min_days_left
    }
  }

  if draft.min_days_left is some(given) { row.min_days_left = given }
  @remove(draft.kind, draft.key.id)
  @records.push(Record { kind: draft.kind, variety: draft.variety, row })
}

fn stored_pairings(edit db: Tree, name: Name, today: Day) -> List<Pairing> {
  var pairings = List<Pairing>(), stock = List<Row>()
  tables.each_stretch(edit db, name, start_of_time, end_of_time, stretch => {
    pairings += stretch.pairings
    stock = stretch.marker
  })

  pairings + join.settle(stock, known_variety(edit db, name).shelf_life, today)
}

fn any_variety(edit rng: random.Rng) -> Name {
  if rng.below(5) == 0 { "White" } else { "Red" }
}

// Makes the same change to both.
fn random_change(edit rng: random.Rng, edit db: Tree, edit books: Books) -> List<Repaired> {
  choice = rng.below(10)
  if choice == 0 {
    name = any_variety(edit rng)
    books.shelf_lives[name] = rng.below(8)
    return set_variety(edit db, name, books.shelf_lives[name], Spacing.of(rng.below(5)))
  }

  if choice <= 2 and rng.choice(books.records) is some(chosen) {
    books.remove(chosen.kind, chosen.row.key.id)
    return void(edit db, chosen.kind, chosen.row.key.id)
  }

  var batch = Map<(Kind, Text), Draft>()
  for _ in 0..if choice == 3 { 15 } else { 1 } {
    (kind, id) = (Kind.all[rng.below(2)], "{rng.below(20)}")
    batch[(kind, id)] = Draft {
      kind,
      variety: any_variety(edit rng),
      key: RowKey { day: rng.below(30), id },
      stems: 1 + rng.below(4),
      min_days_left: if kind == :shipment and rng.below(2) == 0 { rng.below(6) } else { none },
    }
  }

  for _, draft in batch { books.enter(draft) }
  record(edit db, batch.values(), :add_or_replace)
}

test "after any corrections, the view and the report match starting over" (
  seed: u64,
  extra: Small,
) {
  var rng = random.new(seed), db = two_varieties(1 + extra % 4)
  var books = Books { shelf_lives: Map.of_pairs([("Red", 2), ("White", 2)]) }
  for _ in 0..25 {
    earlier = copy books
    repairs = random_change(edit rng, edit db, edit books)
    today = books.records.map(each => each.row.key.day).max() else start_of_time
    expect report_day(edit db) == today
    expect audit.audit(edit db).rows == books.records.size
    for each in books.records {
      expect known_record(edit db, each.kind, each.row.key.id) == each
    }

    for name in ["Red", "White"] {
      expected = books.pairings(name, today)
      expect stored_pairings(edit db, name, today) == expected

      differences = model.differences(earlier.pairings(name, today), expected)
      reported = repairs.filter(each => each.variety == name).flat_map(each => each.differences)
      expect Set.of(reported) == differences and reported.size == differences.size
    }
  }
}

// How many stems went where, with the row `hidden` given no id.
fn Books.pairings_hiding(self, hidden: Record, today: Day) -> Set<Pairing> {
  Set.of(@pairings(hidden.variety, today).map(pairing => Pairing {
    ..pairing,
    link: match pairing.link {
      :shipped(shipment, lot) =>
        :shipped(hide(hidden, :shipment, shipment), hide(hidden, :harvest, lot))
      :short(shipment) => :short(hide(hidden, :shipment, shipment))
      :expired(lot, day) => :expired(hide(hidden, :harvest, lot), day)
      :in_stock(lot) => :in_stock(hide(hidden, :harvest, lot))
    },
  }))
}

fn hide(hidden: Record, kind: Kind, key: RowKey) -> RowKey {
  if kind == hidden.kind and key.id == hidden.row.key.id { RowKey { ..key, id: "" } } else { key }
}

// There are few days and few ids, so most rows tie with another, and harvests share shipments' ids.
fn crowded_books(edit rng: random.Rng) -> Books {
  var books = Books { shelf_lives: Map.of_pairs([("Red", rng.below(5)), ("White", 2)]) }
  for _ in 0..24 {
    kind = Kind.all[rng.below(2)]
    books.enter(Draft {
      kind,
      variety: any_variety(edit rng),
      key: RowKey { day: rng.below(6), id: "{rng.below(40)}" },
      stems: 1 + rng.below(4),
      min_days_left: if kind == :shipment { rng.below(3) } else { none },
    })
  }

  books
}

test "a rename is refused just when its id is taken or the model's stems would move" (
  seed: u64,
  extra: Small,
) {
  var rng = random.new(seed)
  var books = crowded_books(edit rng)
  today: Day = books.records.map(each => each.row.key.day).max() else start_of_time
  store.create("db")
  store.change("db", (edit db) => {
    for name in ["Red", "White"] {
      _ = set_variety(edit db, name, books.shelf_lives[name], 1 + extra)
    }

    _ = record(edit db, drafts(books.records), :add)
  })

  for _ in 0..15 {
    (at, new_id) = (rng.below(books.records.size), "{rng.below(40)}")
    chosen = books.records[at]
    (kind, id) = (chosen.kind, chosen.row.key.id)
    var renamed = copy books
    renamed.records[at].row.key.id = new_id

    if renamed.records.count(each => each.kind == kind and each.row.key.id == new_id) > 1 {
      expect rename_in_store(kind, id, new_id) fails Refusal.new_id_taken(_)
    } else if renamed.pairings_hiding(renamed.records[at], today)
        != books.pairings_hiding(chosen, today) {
      expect rename_in_store(kind, id, new_id) fails Refusal.moves_stems(_, _)
    } else {
      rename_in_store(kind, id, new_id)
      books = renamed
    }

    var db = store.snapshot("db")
    expect audit.audit(edit db).rows == books.records.size
    for each in books.records {
      expect known_record(edit db, each.kind, each.row.key.id) == each
    }

    for name in ["Red", "White"] {
      expect stored_pairings(edit db, name, today) == books.pairings(name, today)
    }
  }
}

fn rename_in_store(kind: Kind, id: Str, new_id: NewName) {
  store.change("db", (edit db) => rename(edit db, kind, id, new_id))
}
