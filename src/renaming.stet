// Tells whether a row's new id is only a new label. A day's rows go in order of id, so it may also
// give the row another turn, and with it other stems.
import ./differences { Difference, stems_in }
import ./join { Link, Pairing }
import ./rows { Kind, RowKey }

pub data Renaming { kind: Kind, from: RowKey, to: RowKey }

// `found` is what a replay changed. It moved no stems if all that one id lost, the other gained.
pub fn Renaming.moves_no_stems(self, found: [Difference]) -> Bool {
  listed = Set.of(found)
  found.all(each => listed.has(Difference {
    link: @swap_ids(each.link),
    before: each.after,
    after: each.before,
  }))
}

fn Renaming.swap_ids(self, link: Link) -> Link {
  match link {
    :shipped(shipment, harvest) =>
      :shipped(@swap_id(:shipment, shipment), @swap_id(:harvest, harvest))
    :short(shipment) => :short(@swap_id(:shipment, shipment))
    :expired(harvest, day) => :expired(@swap_id(:harvest, harvest), day)
    :in_stock(harvest) => :in_stock(@swap_id(:harvest, harvest))
  }
}

fn Renaming.swap_id(self, kind: Kind, key: RowKey) -> RowKey {
  if kind != @kind { return key }
  if key == @from { @to } else if key == @to { @from } else { key }
}

// The pairings that differ are enough to judge by: a rename passes just when every pairing has the
// stems that it had before, under the row's new id.
pub proof fn passes_just_a_new_label(wanted: Renaming, before: [Pairing], after: [Pairing]) {
  require differences.is_ascending(before), differences.is_ascending(after)
  require every pairing in before { not names(pairing.link, wanted.kind, wanted.to) }
  require every pairing in after { not names(pairing.link, wanted.kind, wanted.from) }

  claim if differences.between(before, after) returns found {
    wanted.moves_no_stems(found) == keeps_every_pairing(wanted, before, after)
  }

  if keeps_every_pairing(wanted, before, after) {
    prove every link: Link { is_mirrored(link, wanted, before, after) } by {
      new_label_mirrors(link, wanted, before, after)
    }
  } else if differences.between(before, after) returns found and wanted.moves_no_stems(found) {
    prove every link: Link { is_kept(link, wanted, before, after) } by {
      passing_keeps(link, wanted, before, after)
    }
  }
}

proof fn passing_keeps(link: Link, wanted: Renaming, before: [Pairing], after: [Pairing]) {
  require differences.is_ascending(before), differences.is_ascending(after)
  require every pairing in before { not names(pairing.link, wanted.kind, wanted.to) }
  require every pairing in after { not names(pairing.link, wanted.kind, wanted.from) }
  claim if differences.between(before, after) returns found and wanted.moves_no_stems(found) {
    is_kept(link, wanted, before, after)
  }

  if differences.between(before, after) returns found
      and wanted.moves_no_stems(found)
      and not names(link, wanted.kind, wanted.to) {
    other = wanted.swap_ids(link)
    prove relabelled(link, wanted) == other and wanted.swap_ids(other) == link
    if stems_in(before, link) != stems_in(after, link) {
      prove any each in found { each.link == link }
    } else if other != link {
      prove every each in found { each.link != other }
    }
  }
}

proof fn new_label_mirrors(link: Link, wanted: Renaming, before: [Pairing], after: [Pairing]) {
  require every pairing in before { not names(pairing.link, wanted.kind, wanted.to) }
  require every pairing in after { not names(pairing.link, wanted.kind, wanted.from) }
  require keeps_every_pairing(wanted, before, after)
  claim is_mirrored(link, wanted, before, after)
}

// The terms of the claims

spec fn keeps_every_pairing(wanted: Renaming, before: [Pairing], after: [Pairing]) -> Bool {
  every link: Link { is_kept(link, wanted, before, after) }
}

spec fn is_kept(link: Link, wanted: Renaming, before: [Pairing], after: [Pairing]) -> Bool {
  names(link, wanted.kind, wanted.to)
    or stems_in(after, relabelled(link, wanted)) == stems_in(before, link)
}

spec fn is_mirrored(link: Link, wanted: Renaming, before: [Pairing], after: [Pairing]) -> Bool {
  stems_in(after, wanted.swap_ids(link)) == stems_in(before, link)
    and stems_in(before, wanted.swap_ids(link)) == stems_in(after, link)
}

spec fn names(link: Link, kind: Kind, key: RowKey) -> Bool {
  match kind {
    :harvest =>
      link is :shipped(_, harvest) | :expired(harvest, _) | :in_stock(harvest) and harvest == key
    :shipment => link is :shipped(shipment, _) | :short(shipment) and shipment == key
  }
}

spec fn relabelled(link: Link, wanted: Renaming) -> Link {
  if not names(link, wanted.kind, wanted.from) { return link }
  match link {
    :shipped(shipment, _) if wanted.kind == :harvest => :shipped(shipment, wanted.to)
    :shipped(_, harvest) => :shipped(wanted.to, harvest)
    :short(_) => :short(wanted.to)
    :expired(_, day) => :expired(wanted.to, day)
    :in_stock(_) => :in_stock(wanted.to)
  }
}
