// The draft, which merges the teams' lists into one batch.
//
// Teams take turns in laps, and every other lap runs backward, so that going first is no lasting
// advantage. A turn gets a team the next compound on its list that the batch can hold. If a rival
// has ordered that one already, sharing it is the turn. So all lists are tested about equally deep.
import ./catalog { Catalog, RankedList }
import ./plate { Batch, has_room, is_within, Obstacle, Plate }
import ./round { Limits }

// What the draft did with one entry of a list.
pub type Fate = ordered | shared | left_out(Obstacle)

// `fates` has a fate for each entry of each list.
pub data Draft { batch: Batch, fates: List<List<Fate>> }

// Whether a compound isn't in the batch, and adding it would break a limit.
spec fn is_barred(limits: Limits, catalog: Catalog, batch: Batch, code: Text) -> Bool {
  not batch.has(code)
    and catalog.get(code) is some(compound)
    and not has_room(limits, batch, compound)
}

// Whether the fates that a list has so far are true of the batch.
spec fn tells_truth(
  limits: Limits,
  catalog: Catalog,
  batch: Batch,
  list: [Text],
  fates: [Fate],
) -> Bool {
  fates.size <= list.size and every at in 0..fates.size {
    if fates[at] is :left_out(_) {
      is_barred(limits, catalog, batch, list[at])
    } else {
      batch.has(list[at])
    }
  }
}

// Whether what was in the batch still is, and what was barred from it still is.
spec fn only_fills(limits: Limits, catalog: Catalog, before: Batch, after: Batch) -> Bool {
  (every code: Text {
    if before.has(code) { after.get(code) == before.get(code) }
  })
    and every code: Text {
      if is_barred(limits, catalog, before, code) { is_barred(limits, catalog, after, code) }
    }
}

spec fn gained(fates: [Fate]) -> Int { fates.count(fate => fate is not :left_out(_)) }
spec fn places_taken(fates: [Fate]) -> Int { fates.count(fate => fate is :ordered) }
spec fn lacked_a_place(fates: [Fate]) -> Bool { fates.has(:left_out(:no_place)) }

// Whether each of a team's turns has gained it one compound, until its list ran out.
spec fn has_had_turns(list: [Text], fates: [Fate], turns: Int) -> Bool {
  places_taken(fates) <= turns
    and if fates.size < list.size { gained(fates) == turns } else { true }
}

// Whether no rival has taken over one place more than a team that lacked one has gained.
spec fn is_even(fates: [List<Fate>]) -> Bool {
  every team in 0..fates.size {
    if lacked_a_place(fates[team]) {
      every rival in 0..fates.size { places_taken(fates[rival]) <= gained(fates[team]) + 1 }
    }
  }
}

spec fn holds_between_turns(
  plate: Plate,
  catalog: Catalog,
  lists: [RankedList],
  fates: [List<Fate>],
) -> Bool {
  fates.size == lists.size
    and (every team in 0..lists.size {
      tells_truth(plate.limits, catalog, plate.compounds, lists[team], fates[team])
    })
    and is_even(fates)
    and fates.sum(own => places_taken(own)) == plate.compounds.size
    and (plate.is_full() or every team in 0..lists.size { not lacked_a_place(fates[team]) })
}

// `lists` are in the order of the first lap, and name only compounds that are in the catalog.
pub fn run(limits: Limits, catalog: Catalog, lists: [RankedList]) -> Draft {
  claim is_within(limits, result.batch)

  // Nothing is ordered that no team asked for, and prices and stocks are the catalog's.
  claim every code, compound in result.batch {
    catalog.get(code) == compound and any list in lists { list.has(code) }
  }

  // Each entry of each list is in the batch, or else it wouldn't fit, and its fate says which.
  claim result.fates.size == lists.size and every team in 0..lists.size {
    result.fates[team].size == lists[team].size
      and tells_truth(limits, catalog, result.batch, lists[team], result.fates[team])
  }

  // No rival crowds a team off the plate.
  claim is_even(result.fates)
  claim result.fates.sum(fates => places_taken(fates)) == result.batch.size

  spec var laps = 0
  var plate = Plate(limits), fates = List.filled(lists.size, List<Fate>()), is_backward = false
  while (any team in 0..lists.size { fates[team].size < lists[team].size }) {
    invariant plate.limits == limits and holds_between_turns(plate, catalog, lists, fates)
    invariant every team in 0..lists.size { has_had_turns(lists[team], fates[team], laps) }

    for turn in 0..lists.size {
      invariant plate.limits == limits and holds_between_turns(plate, catalog, lists, fates)
      invariant every team in 0..lists.size {
        has_gone = if is_backward { team >= lists.size - turn } else { team < turn }
        has_had_turns(lists[team], fates[team], if has_gone { laps + 1 } else { laps })
      }

      team = if is_backward { lists.size - 1 - turn } else { turn }
      take_turn(edit plate, catalog, lists[team], edit fates[team])
    }

    is_backward = not is_backward
    spec laps += 1
  }

  Draft { batch: plate.compounds, fates }
}

// Goes on down the list until the team gains a compound, or the list ends. What's left out stays
// out, since the plate only gets fuller.
fn take_turn(edit plate: Plate, catalog: Catalog, list: [Text], edit fates: List<Fate>) {
  proved require tells_truth(plate.limits, catalog, plate.compounds, list, fates)
  claim plate.limits == old plate.limits
  claim tells_truth(plate.limits, catalog, plate.compounds, list, fates)
  claim only_fills(plate.limits, catalog, old plate.compounds, plate.compounds)
  claim every code, compound in plate.compounds {
    (old plate.compounds).has(code) or (catalog.get(code) == compound and list.has(code))
  }

  claim gained(fates) >= gained(old fates)
  claim if fates.size < list.size { gained(fates) == gained(old fates) + 1 }
  claim fates.size >= (old fates).size
  claim places_taken(fates) <= places_taken(old fates) + 1
  claim places_taken(fates) - places_taken(old fates)
    == plate.compounds.size - (old plate.compounds).size
  claim if (old plate).is_full() {
    plate.is_full() and places_taken(fates) == places_taken(old fates)
  }

  claim if lacked_a_place(fates) and not lacked_a_place(old fates) {
    (old plate).is_full() and (old fates).size < list.size
  }

  while fates.size < list.size {
    invariant gained(fates) == gained(old fates) and places_taken(fates) == places_taken(old fates)
    invariant fates.size >= (old fates).size
    invariant if lacked_a_place(fates) and not lacked_a_place(old fates) {
      plate.is_full() and (old fates).size < list.size
    }

    invariant identical(plate, old plate)
    invariant tells_truth(plate.limits, catalog, plate.compounds, list, fates)

    fate = offer(edit plate, catalog, list[fates.size])
    fates.push(fate)
    if fate is not :left_out(_) { return }
  }
}

fn offer(edit plate: Plate, catalog: Catalog, code: Str) -> Fate {
  if plate.compounds.has(code) { return :shared }
  compound = catalog.get(code) else panic("a sealed list names only the catalog's compounds")
  if plate.add(code, compound) is some(obstacle) { :left_out(obstacle) } else { :ordered }
}
