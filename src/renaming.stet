// Tells whether a row's new id is only a new label. A day's rows go in order of id, so it may also
// give the row another turn, and with it other stems.
import ./changes { Change }
import ./join { Link }
import ./rows { Kind, RowKey }

pub data Renaming { kind: Kind, from: RowKey, to: RowKey }

// `found` is what a replay changed. It moved no stems if all that one id lost, the other gained.
pub fn Renaming.moves_no_stems(self, found: [Change]) -> Bool {
  listed = Set.of(found)
  found.all(each => listed.has(Change {
    link: @swap_ids(each.link),
    before: each.after,
    after: each.before,
  }))
}

fn Renaming.swap_ids(self, link: Link) -> Link {
  match link {
    :shipped(shipment, harvest) =>
      :shipped(@swap_id(:shipment, shipment), @swap_id(:harvest, harvest))
    :short(shipment) => :short(@swap_id(:shipment, shipment))
    :expired(harvest, day) => :expired(@swap_id(:harvest, harvest), day)
    :in_stock(harvest) => :in_stock(@swap_id(:harvest, harvest))
  }
}

fn Renaming.swap_id(self, kind: Kind, key: RowKey) -> RowKey {
  if kind != @kind { return key }
  if key == @from { @to } else if key == @to { @from } else { key }
}
