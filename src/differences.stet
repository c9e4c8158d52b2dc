// Works out which pairings a repair changed.
import ./join { Link, Pairing }

// A pairing that's new has 0 `before`, and one that's gone has 0 `after`.
pub data Difference { link: Link, before: Int, after: Int }

// Both lists are in the order that the join makes them, with any stock last.
pub fn between(before: [Pairing], after: [Pairing]) -> List<Difference> {
  require is_in_order(before), is_in_order(after)

  // Applying the differences to the old pairings gives the new ones.
  claim every link: Link {
    stems_in(before, link) + net_difference(result, link) == stems_in(after, link)
  }

  claim every difference in result { difference.before != difference.after }

  // Each has its pairing's real stems on both sides, so one that's unchanged isn't reported.
  claim every difference in result { is_exact(difference, before, after) }

  // No pairing is reported twice.
  claim every later in 0..result.size {
    every earlier in 0..later { result[earlier].link != result[later].link }
  }

  var found = List<Difference>(), i = 0, j = 0
  while i < before.size or j < after.size {
    invariant 0 <= i <= before.size and 0 <= j <= after.size
    invariant every link: Link {
      stems_in(before[..i], link) + net_difference(found, link) == stems_in(after[..j], link)
    }

    invariant every difference in found { is_exact(difference, before, after) }
    invariant every later in 0..found.size {
      every earlier in 0..later { found[earlier].link != found[later].link }
    }

    // What's been passed in one list isn't still to come in the other, and nor is what's reported.
    invariant every passed in 0..i {
      every ahead in j..after.size { before[passed].link != after[ahead].link }
    }

    invariant every passed in 0..j {
      every ahead in i..before.size { after[passed].link != before[ahead].link }
    }

    invariant every difference in found {
      (every ahead in i..before.size { difference.link != before[ahead].link })
        and every ahead in j..after.size { difference.link != after[ahead].link }
    }

    prove if i < before.size { stems_in(before, before[i].link) == before[i].stems } by {
      listed_once(before, i)
    }

    prove if j < after.size { stems_in(after, after[j].link) == after[j].stems } by {
      listed_once(after, j)
    }

    if i < before.size and j < after.size and before[i].link == after[j].link {
      if before[i].stems != after[j].stems {
        found.push(Difference {
          link: before[i].link,
          before: before[i].stems,
          after: after[j].stems,
        })
      }

      i += 1
      j += 1
    } else if j == after.size
        or (i < before.size and place(before[i].link) < place(after[j].link)) {
      found.push(Difference { link: before[i].link, before: before[i].stems, after: 0 })
      i += 1
    } else {
      found.push(Difference { link: after[j].link, before: 0, after: after[j].stems })
      j += 1
    }
  }

  found
}

// A link's place in the join's output: by day, then by shipment, then by harvest. A day's expiries
// have no shipment, and so come first. A shortage follows its shipment's harvests.
fn place(link: Link) -> (Int, Str, Int, Str) {
  last = Int.max_value()
  match link {
    :expired(harvest, day) => (day, "", harvest.day, harvest.id)
    :shipped(shipment, harvest) => (shipment.day, shipment.id, harvest.day, harvest.id)
    :short(shipment) => (shipment.day, shipment.id, last, "")
    :in_stock(harvest) => (last, "", harvest.day, harvest.id)
  }
}

fn is_in_order(pairings: [Pairing]) -> Bool {
  claim result == is_ascending(pairings)

  every i in 1..pairings.size { place(pairings[i - 1].link) < place(pairings[i].link) }
}

// The terms of the claims

pub spec fn is_ascending(pairings: [Pairing]) -> Bool {
  every j in 0..pairings.size {
    every i in 0..j { place(pairings[i].link) < place(pairings[j].link) }
  }
}

spec fn is_exact(difference: Difference, before: [Pairing], after: [Pairing]) -> Bool {
  difference.before == stems_in(before, difference.link)
    and difference.after == stems_in(after, difference.link)
}

proof fn listed_once(pairings: [Pairing], at: Int) {
  require is_ascending(pairings), 0 <= at < pairings.size
  claim stems_in(pairings, pairings[at].link) == pairings[at].stems
}

pub spec fn stems_in(pairings: [Pairing], link: Link) -> Int {
  pairings.sum(pairing => if pairing.link == link { pairing.stems } else { 0 })
}

spec fn net_difference(found: [Difference], link: Link) -> Int {
  found.sum(each => if each.link == link { each.after - each.before } else { 0 })
}
