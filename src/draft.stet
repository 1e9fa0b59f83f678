// The draft, which merges the teams' lists into one batch.
//
// Teams take turns in laps, and every other lap runs backward, so that going first is no lasting
// advantage. A turn gets a team the next compound on its list that the batch can hold. If a rival
// has ordered that one already, sharing it is the turn. So all lists are tested about equally deep.
import ./catalog { Catalog, RankedList }
import ./plate { Batch, has_room, is_within, Obstacle, Plate }
import ./round { Limits }

// What the draft did with one entry of a list.
pub type Fate = ordered | shared | left_out(Obstacle)

// `fates` has a fate for each entry of each list.
pub data Draft { batch: Batch, fates: List<List<Fate>> }

// `lists` are in the order of the first lap, and name only compounds that are in the catalog.
pub fn run(limits: Limits, catalog: Catalog, lists: [RankedList]) -> Draft {
  claim is_within(limits, result.batch)

  var plate = Plate(limits), fates = List.filled(lists.size, List<Fate>()), is_backward = false
  while (any team in 0..lists.size { fates[team].size < lists[team].size }) {
    for turn in 0..lists.size {
      team = if is_backward { lists.size - 1 - turn } else { turn }
      take_turn(edit plate, catalog, lists[team], edit fates[team])
    }

    is_backward = not is_backward
  }

  Draft { batch: plate.compounds, fates }
}

// Goes on down the list until the team gains a compound, or the list ends. What's left out stays
// out, since the plate only gets fuller.
fn take_turn(edit plate: Plate, catalog: Catalog, list: [Text], edit fates: List<Fate>) {
  while fates.size < list.size {
    fate = offer(edit plate, catalog, list[fates.size])
    fates.push(fate)
    if fate is not :left_out(_) { return }
  }
}

fn offer(edit plate: Plate, catalog: Catalog, code: Str) -> Fate {
  if plate.compounds.has(code) { return :shared }
  compound = catalog.get(code) else panic("a sealed list names only the catalog's compounds")
  if plate.add(code, compound) is some(obstacle) { :left_out(obstacle) } else { :ordered }
}
