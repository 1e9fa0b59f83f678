// The draft, which merges the teams' lists into one batch.
//
// Teams take turns in laps, and every other lap runs backward, so that going first is no lasting
// advantage. A turn gets a team the next compound on its list that the batch can hold. If a rival
// has ordered that one already, sharing it is the turn. So all lists are tested about equally deep.
// The controls are in the batch before the first turn, and are shared in the same way.
part turns, proofs/turns

import ./catalog { Catalog, Compound, RankedList }
import ./plate { Batch, family_size, has_room, is_stopped, is_within, Obstacle, Plate, total_cost }
import ./round { Limits }

// What the draft did with one entry of a list.
pub type Fate = ordered | shared | left_out(Obstacle)

// `controls` are the ids of those in the batch, and `fates` has a fate for each entry of each list.
pub data Draft { batch: Batch, controls: List<Text>, fates: List<List<Fate>> }

// Whether a compound isn't in the batch, and adding it would break a limit.
spec fn is_barred(limits: Limits, catalog: Catalog, batch: Batch, code: Text) -> Bool {
  not batch.has(code)
    and catalog.get(code) is some(compound)
    and not has_room(limits, batch, compound)
}

// Whether the fates that a list has so far are true of the batch.
spec fn tells_truth(
  limits: Limits,
  catalog: Catalog,
  batch: Batch,
  list: [Text],
  fates: [Fate],
) -> Bool {
  fates.size <= list.size and every at in 0..fates.size {
    if fates[at] is :left_out(_) {
      is_barred(limits, catalog, batch, list[at])
    } else {
      batch.has(list[at])
    }
  }
}

// Whether what was in the batch still is, and what was barred from it still is.
spec fn only_fills(limits: Limits, catalog: Catalog, before: Batch, after: Batch) -> Bool {
  (every code: Text {
    if before.has(code) { after.get(code) == before.get(code) }
  })
    and every code: Text {
      if is_barred(limits, catalog, before, code) { is_barred(limits, catalog, after, code) }
    }
}

spec fn gained(fates: [Fate]) -> Int { fates.count(fate => fate is not :left_out(_)) }
spec fn places_taken(fates: [Fate]) -> Int { fates.count(fate => fate is :ordered) }

// Whether each of a team's turns has gained it one compound, until its list ran out.
spec fn has_had_turns(list: [Text], fates: [Fate], turns: Int) -> Bool {
  if fates.size < list.size { gained(fates) == turns }
}

spec fn has_ordered(list: [Text], fates: [Fate], code: Text) -> Bool {
  any at in 0..min(list.size, fates.size) { list[at] == code and fates[at] is :ordered }
}

spec fn was_ordered(lists: [RankedList], fates: [List<Fate>], code: Text) -> Bool {
  any team in 0..min(lists.size, fates.size) { has_ordered(lists[team], fates[team], code) }
}

// Whether a list has shared each control that it has reached.
spec fn shares_controls(controls: Batch, list: [Text], fates: [Fate]) -> Bool {
  every at in 0..min(list.size, fates.size) {
    if controls.has(list[at]) { fates[at] is :shared }
  }
}

spec fn holds_between_turns(
  plate: Plate,
  controls: Batch,
  catalog: Catalog,
  lists: [RankedList],
  fates: [List<Fate>],
) -> Bool {
  fates.size == lists.size
    and (every team in 0..lists.size {
      tells_truth(plate.limits, catalog, plate.compounds, lists[team], fates[team])
    })
    and (every code, _ in plate.compounds { controls.has(code) or was_ordered(lists, fates, code) })
    and (every code, compound in controls { plate.compounds.get(code) == compound })
    and (every team in 0..lists.size { shares_controls(controls, lists[team], fates[team]) })
    and fates.sum(own => places_taken(own)) == plate.compounds.size - controls.size
}

// `start` holds the controls. `lists` are in the order of the first lap, and name only compounds
// that are in the catalog.
pub fn run(start: Plate, catalog: Catalog, lists: [RankedList]) -> Draft {
  spec limits = start.limits
  spec controls = start.compounds
  claim is_within(limits, result.batch)

  // No list changes the controls, and a team that names one shares it.
  claim result.controls == controls.keys()
  claim every code, compound in controls { result.batch.get(code) == compound }
  claim every team in 0..min(lists.size, result.fates.size) {
    shares_controls(controls, lists[team], result.fates[team])
  }

  // Nothing else is ordered that no team asked for, and prices and stocks are the catalog's.
  claim every code, compound in result.batch {
    controls.has(code) or (catalog.get(code) == compound and any list in lists { list.has(code) })
  }

  // Each entry of each list is in the batch, or else it wouldn't fit, and its fate says which.
  claim result.fates.size == lists.size and every team in 0..lists.size {
    result.fates[team].size == lists[team].size
      and tells_truth(limits, catalog, result.batch, lists[team], result.fates[team])
  }

  // Each compound of the batch but the controls is marked as ordered on just one list.
  claim every code, _ in result.batch {
    controls.has(code) or was_ordered(lists, result.fates, code)
  }

  claim result.fates.sum(fates => places_taken(fates)) == result.batch.size - controls.size

  // No rival crowds a team off the plate, or out of the budget or a family. A compound gives way
  // only to the controls and to those of earlier turns, and by then no rival has had over one turn
  // more than its team.
  claim loses_only_to_earlier_turns(limits, controls, catalog, lists, result.fates)

  spec var laps = 0
  var plate = copy start, fates = List.filled(lists.size, List<Fate>()), is_backward = false
  while (any team in 0..lists.size { fates[team].size < lists[team].size }) {
    invariant plate.limits == limits and holds_between_turns(plate, controls, catalog, lists, fates)
    invariant every team in 0..lists.size { has_had_turns(lists[team], fates[team], laps) }
    invariant laps >= 0 and is_backward == (laps % 2 == 1)
    invariant is_fair_so_far(
      plate,
      controls,
      catalog,
      lists,
      fates,
      team_at(0, laps, lists.size),
      laps,
    )

    for turn in 0..lists.size {
      invariant plate.limits == limits
        and holds_between_turns(plate, controls, catalog, lists, fates)
      invariant every team in 0..lists.size {
        has_gone = if is_backward { team >= lists.size - turn } else { team < turn }
        has_had_turns(lists[team], fates[team], if has_gone { laps + 1 } else { laps })
      }

      invariant is_fair_so_far(
        plate,
        controls,
        catalog,
        lists,
        fates,
        team_at(turn, laps, lists.size),
        laps,
      )

      team = if is_backward { lists.size - 1 - turn } else { turn }
      spec had = fates
      spec before = plate
      take_turn(edit plate, catalog, lists[team], edit fates[team])
      proof a_turn_keeps_it_fair(controls, catalog, lists, had, fates, before, plate, team, laps)
    }

    is_backward = not is_backward
    spec laps += 1
  }

  Draft { batch: plate.compounds, controls: start.compounds.keys(), fates }
}

// Goes on down the list until the team gains a compound, or the list ends. What's left out stays
// out, since the plate only gets fuller.
fn take_turn(edit plate: Plate, catalog: Catalog, list: [Text], edit fates: List<Fate>) {
  proved require tells_truth(plate.limits, catalog, plate.compounds, list, fates)
  claim plate.limits == old plate.limits
  claim tells_truth(plate.limits, catalog, plate.compounds, list, fates)
  claim only_fills(plate.limits, catalog, old plate.compounds, plate.compounds)
  claim every code, compound in plate.compounds {
    (old plate.compounds).has(code)
      or (catalog.get(code) == compound and has_ordered(list, fates, code))
  }

  claim is_one_turn(catalog, list, old fates, fates, old plate, plate)
  claim every at in (old fates).size..fates.size {
    if (old plate.compounds).has(list[at]) { fates[at] is :shared }
  }

  claim if fates.size < list.size { gained(fates) == gained(old fates) + 1 }
  claim fates.size >= (old fates).size
  claim places_taken(fates) - places_taken(old fates)
    == plate.compounds.size - (old plate.compounds).size

  while fates.size < list.size {
    invariant gained(fates) == gained(old fates) and places_taken(fates) == places_taken(old fates)
    invariant identical(plate, old plate)
    invariant is_one_turn(catalog, list, old fates, fates, plate, plate)

    fate = offer(edit plate, catalog, list[fates.size])
    fates.push(fate)
    if fate is not :left_out(_) { return }
  }
}

fn offer(edit plate: Plate, catalog: Catalog, code: Str) -> Fate {
  if plate.compounds.has(code) { return :shared }
  compound = catalog.get(code) else panic("a sealed list names only the catalog's compounds")
  if plate.add(code, compound) is some(obstacle) { :left_out(obstacle) } else { :ordered }
}
