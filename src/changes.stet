// Works out which pairings a repair changed.
import ./join { Link, Pairing }

// A pairing that's new has 0 `before`, and one that's gone has 0 `after`.
pub data Change { link: Link, before: Int, after: Int }

// Both lists are in the order that the join makes them, with any stock last.
pub fn between(before: [Pairing], after: [Pairing]) -> List<Change> {
  // Applying the changes to the old pairings gives the new ones.
  claim every link: Link {
    stems_in(before, link) + net_change(result, link) == stems_in(after, link)
  }

  claim every change in result { change.before != change.after }

  var changes = List<Change>(), i = 0, j = 0
  while i < before.size or j < after.size {
    invariant 0 <= i <= before.size and 0 <= j <= after.size
    invariant every link: Link {
      stems_in(before[..i], link) + net_change(changes, link) == stems_in(after[..j], link)
    }

    if i < before.size and j < after.size and before[i].link == after[j].link {
      if before[i].stems != after[j].stems {
        changes.push(Change {
          link: before[i].link,
          before: before[i].stems,
          after: after[j].stems,
        })
      }

      i += 1
      j += 1
    } else if j == after.size
        or (i < before.size and place(before[i].link) < place(after[j].link)) {
      changes.push(Change { link: before[i].link, before: before[i].stems, after: 0 })
      i += 1
    } else {
      changes.push(Change { link: after[j].link, before: 0, after: after[j].stems })
      j += 1
    }
  }

  changes
}

// A link's place in the join's output: by day, then by shipment, then by harvest. A day's expiries
// have no shipment, and so come first. A shortage follows its shipment's harvests.
fn place(link: Link) -> (Int, Str, Int, Str) {
  last = Int.max_value()
  match link {
    :expired(harvest, day) => (day, "", harvest.day, harvest.id)
    :shipped(shipment, harvest) => (shipment.day, shipment.id, harvest.day, harvest.id)
    :short(shipment) => (shipment.day, shipment.id, last, "")
    :in_stock(harvest) => (last, "", harvest.day, harvest.id)
  }
}

spec fn stems_in(pairings: [Pairing], link: Link) -> Int {
  pairings.sum(pairing => if pairing.link == link { pairing.stems } else { 0 })
}

spec fn net_change(changes: [Change], link: Link) -> Int {
  changes.sum(change => if change.link == link { change.after - change.before } else { 0 })
}
