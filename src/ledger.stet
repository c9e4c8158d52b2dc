// The changes that a user can make. Each one updates the tables and then repairs the views that it
// has disturbed.
import ./renaming { Renaming }
import ./repair { Repaired }
import ./rows {
  Day, Draft, Kind, Name, NewName, Record, Row, RowKey, ShelfLife, end_of_time, start_of_time,
}
import ./storage/tree { Tree, Write }
import ./tables { Spacing, Stretch, Variety }

pub type Refusal =
  | unknown_variety(Text)
  | unknown_id(Kind, Text)
  | repeated_id(Kind, Text)
  | row_differs(existing: Record, wanted: Record)
  | new_id_taken(by: Record)
  | moves_stems(existing: Record, new_id: Text)
  | unknown_change(Text)
  | no_changes

const default_spacing = 64

// Adds a variety, or changes its terms. With no `spacing`, an existing one keeps what it has.
pub fn set_variety(
  edit db: Tree,
  name: Name,
  shelf_life: ShelfLife,
  spacing: Spacing?,
) -> List<Repaired> {
  was = tables.find_variety(edit db, name) else {
    db.write([
      tables.put_variety(Variety { name, shelf_life, spacing: spacing else default_spacing }),
      tables.put_stretch(name, Stretch { through: end_of_time }),
    ])
    return []
  }

  variety = Variety { ..was, shelf_life, spacing: spacing else was.spacing }
  if variety == was { return [] }
  db.write([tables.put_variety(variety)])

  // Under new terms, equal stock doesn't mean an equal future, so every stretch is disturbed.
  var disturbed = List<Day>()
  tables.each_stretch(
    edit db,
    name,
    start_of_time,
    end_of_time,
    each => disturbed.push(each.through),
  )
  today = report_day(edit db)
  [repair.repair(edit db, variety, disturbed, was.shelf_life, today)]
}

// The three ways to enter a row: whether it may have a new id, and whether it may differ from the
// row that has its id.
pub table Way    | may_add: Bool | may_replace: Bool {
  add            | true          | false  // `harvest`, `shipment` and `load`
  replace        | false         | true   // `harvest` and `shipment` with --correct
  add_or_replace | true          | true   // `load` with --correct
}

// Enters all the rows, or refuses them all. In every way, one that's already there is left alone,
// so it's safe to repeat this.
pub fn record(edit db: Tree, take drafts: List<Draft>, way: Way) -> List<Repaired> {
  // Replacing puts in as many rows as it takes out.
  claim before apply(_, removed, added) { way != :replace or added.size == removed.size }

  drafts.sort_by(each => (Int(each.kind), each.key.id[..]))
  for at in 1..drafts.size {
    (kind, id) = (drafts[at].kind, drafts[at].key.id)
    if kind == drafts[at - 1].kind and id == drafts[at - 1].key.id {
      fail Refusal.repeated_id(kind, id)
    }
  }

  var removed = List<Record>(), added = List<Record>()
  for draft in take drafts {
    // Replacing refuses a new id, so a row is only added once its old self has been removed.
    invariant way != :replace or added.size == removed.size

    found = tables.find_record(edit db, draft.kind, draft.key.id)
    wanted = draft.into_record(found)
    if found is some(existing) {
      if existing == wanted { continue }
      if not way.may_replace { fail Refusal.row_differs(existing, wanted) }
      removed.push(existing)
    } else if not way.may_add {
      fail Refusal.unknown_id(wanted.kind, wanted.row.key.id)
    }

    added.push(wanted)
  }

  // A correction that finds its row already right reads no more, so other damage can't fail it.
  if way == :replace and added.is_empty() { return [] }
  apply(edit db, removed, added)
}

pub fn void(edit db: Tree, kind: Kind, id: Str) -> List<Repaired> {
  existing = known_record(edit db, kind, id)
  apply(edit db, [existing], [])
}

// Gives a row a new id, unless that would move any stems. Only a replay can tell, so after that
// refusal the tree has to be thrown away, as `store.change` does.
pub fn rename(edit db: Tree, kind: Kind, id: Str, new_id: NewName) {
  // It only takes an id that it has found to be free among the rows of that kind.
  claim before apply(_, _, _) {
    last tables.find_record(kind: kind, id: new_id) returned none
  }

  // One row goes and one comes, and they differ only in their ids.
  claim before apply(_, removed, added) {
    last known_record(kind: kind, id: id) returned was
      and removed == [was]
      and added
        == [Record { ..was, row: Row { ..was.row, key: RowKey { ..was.row.key, id: new_id } } }]
  }

  claim if succeeds and new_id != id {
    last apply(_, removed, added) returned repairs and every repaired in repairs {
      Renaming { kind, from: removed[0].row.key, to: added[0].row.key }.moves_no_stems(
        repaired.differences
      )
    }
  }

  claim if new_id == id { Tree.write never called }

  existing = known_record(edit db, kind, id)
  if new_id == id { return }
  if tables.find_record(edit db, kind, new_id) is some(other) { fail Refusal.new_id_taken(other) }

  var renamed = copy existing
  renamed.row.key.id = new_id
  wanted = Renaming { kind, from: existing.row.key, to: renamed.row.key }
  repairs = apply(edit db, [existing], [renamed])
  if not repairs.all(repaired => wanted.moves_no_stems(repaired.differences)) {
    fail Refusal.moves_stems(existing, new_id)
  }
}

pub fn known_variety(edit db: Tree, name: Str) -> Variety {
  tables.find_variety(edit db, name) else fail Refusal.unknown_variety(name)
}

pub fn known_record(edit db: Tree, kind: Kind, id: Str) -> Record {
  tables.find_record(edit db, kind, id) else fail Refusal.unknown_id(kind, id)
}

// The day that a change's report is as of. The store's latest row stands in for today.
pub fn report_day(edit db: Tree) -> Day { latest_day_in_store(edit db) else start_of_time }

// The date of the latest row of any variety, or none if the store has no rows.
pub fn latest_day_in_store(edit db: Tree) -> Day? {
  tables.varieties(edit db).filter_map(variety => variety.last_day).max()
}

fn apply(edit db: Tree, removed: [Record], added: [Record]) -> List<Repaired> {
  // A row that moves disturbs both the day that it leaves and the day that it joins.
  var writes = List<Write>(), disturbed = Map<Name, List<Day>>()
  for each in removed {
    writes.extend(tables.remove_record(each))
    disturbed.get_or_insert(each.variety, []).push(each.row.key.day)
  }

  for each in added {
    writes.extend(tables.put_record(each))
    disturbed.get_or_insert(each.variety, []).push(each.row.key.day)
  }

  var varieties = disturbed.keys().sorted().map(name => known_variety(edit db, name))
  db.write(writes)
  for edit variety in varieties {
    variety.last_day = tables.last_row_day(edit db, variety.name)
  }

  db.write(varieties.map(tables.put_variety))

  today = report_day(edit db)
  varieties.map(
    variety => repair.repair(edit db, variety, disturbed[variety.name], variety.shelf_life, today)
  )
}
