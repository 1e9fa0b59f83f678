// The proof that the draft keeps to `loses_only_to_earlier_turns`, one turn at a time.
part of draft

// The team that has this turn of a lap. Once the lap is over, it's one past the end.
spec fn team_at(turn: Int, lap: Int, teams: Int) -> Int {
  if lap % 2 == 0 { turn } else { teams - 1 - turn }
}

spec fn next_team(team: Int, lap: Int) -> Int {
  if lap % 2 == 0 { team + 1 } else { team - 1 }
}

spec fn used(resource: Resource, batch: Batch) -> Int {
  match resource {
    :places => batch.size
    :money => total_cost(batch)
    :places_for(family) => family_size(batch, family)
  }
}

// What holds as a team's turn in `lap` begins. All that's used up went to the controls or to
// earlier turns, so whatever stops a compound now is their doing.
spec fn is_fair_so_far(
  plate: Plate,
  controls: Batch,
  catalog: Catalog,
  lists: [RankedList],
  fates: [List<Fate>],
  team: Int,
  lap: Int,
) -> Bool {
  loses_only_to_earlier_turns(plate.limits, controls, catalog, lists, fates)
    and every resource: Resource {
      used(resource, plate.compounds)
        <= used(resource, controls) + taken_before(resource, catalog, lists, fates, team, lap)
    }
}

// Whether one turn takes a list's fates from `had` to `fates`, and the plate from `before` to
// `after`.
spec fn is_one_turn(
  catalog: Catalog,
  list: [Text],
  had: [Fate],
  fates: [Fate],
  before: Plate,
  after: Plate,
) -> Bool {
  after.limits == before.limits
    and had.is_prefix_of(fates)
    and fates.size <= list.size
    and (every at in had.size..fates.size {
      gained(fates[..at]) == gained(had)
        and if fates[at] is :left_out(obstacle) {
          catalog.get(list[at]) is some(compound)
            and is_stopped(before.limits, before.compounds, compound, obstacle)
        }
    })
    and every resource: Resource {
      is_new_order = fates.size > had.size and fates[fates.size - 1] is :ordered
      used(resource, after.compounds)
        == used(resource, before.compounds)
          + if is_new_order { entry_needs(resource, catalog, list, fates.size - 1) } else { 0 }
    }
}

proof fn a_turn_keeps_it_fair(
  controls: Batch,
  catalog: Catalog,
  lists: [RankedList],
  had: [List<Fate>],
  fates: [List<Fate>],
  before: Plate,
  after: Plate,
  team: Int,
  lap: Int,
) {
  require had.size == lists.size, fates.size == lists.size, 0 <= team < lists.size
  require every rival in 0..lists.size { rival == team or fates[rival] == had[rival] }
  require is_one_turn(catalog, lists[team], had[team], fates[team], before, after)
  require if had[team].size < lists[team].size { gained(had[team]) == lap }
  require is_fair_so_far(before, controls, catalog, lists, had, team, lap)
  claim is_fair_so_far(after, controls, catalog, lists, fates, next_team(team, lap), lap)

  // What this turn used is charged to its team from the next turn on.
  prove every resource: Resource {
    used(resource, after.compounds)
      <= used(resource, controls)
        + taken_before(resource, catalog, lists, fates, next_team(team, lap), lap)
  } by {
    list = lists[team]
    own = fates[team]
    prove taken(resource, catalog, list, had[team], lap)
          + used(resource, after.compounds)
          - used(resource, before.compounds)
        <= taken(resource, catalog, list, own, lap + 1) by {
      if own.size > had[team].size {
        taken_only_grows(resource, catalog, list, had[team], own[..own.size - 1], lap, lap + 1)
      }
    }

    one_team_moves(resource, catalog, lists, had, fates, team, lap)
  }

  // What was in an entry's way before this turn still is.
  prove every other in 0..lists.size {
    every at in 0..fates[other].size {
      if fates[other][at] is :left_out(obstacle) {
        own_lap = gained(fates[other][..at])
        catalog.get(lists[other][at]) is some(compound)
          and was_in_the_way(
            obstacle, before.limits, controls, catalog, lists, fates, other, own_lap, compound,
          )
      }
    }
  } by {
    if fates[other][at] is :left_out(obstacle) and catalog.get(lists[other][at]) is some(compound) {
      own_lap = gained(fates[other][..at])
      prove was_in_the_way(
        obstacle, before.limits, controls, catalog, lists, had, other, own_lap, compound,
      ) by {
        if at < had[other].size { prove fates[other][..at] == had[other][..at] }
      }

      total_only_grows(:places, catalog, lists, had, fates, other, own_lap)
      total_only_grows(:money, catalog, lists, had, fates, other, own_lap)
      total_only_grows(:places_for(compound.family), catalog, lists, had, fates, other, own_lap)
    }
  }
}

proof fn one_team_moves(
  resource: Resource,
  catalog: Catalog,
  lists: [RankedList],
  had: [List<Fate>],
  fates: [List<Fate>],
  team: Int,
  lap: Int,
) {
  require had.size == lists.size, fates.size == lists.size, 0 <= team < lists.size
  require every rival in 0..lists.size { rival == team or fates[rival] == had[rival] }
  claim taken_before(resource, catalog, lists, fates, next_team(team, lap), lap)
      - taken(resource, catalog, lists[team], fates[team], lap + 1)
    == taken_before(resource, catalog, lists, had, team, lap)
      - taken(resource, catalog, lists[team], had[team], lap)

  sum_differs_at(
    range_list(0, lists.size),
    team,
    rival => taken(
      resource,
      catalog,
      lists.get(rival) else [],
      fates.get(rival) else [],
      turns_before(rival, next_team(team, lap), lap),
    ),
    rival => taken(
      resource,
      catalog,
      lists.get(rival) else [],
      had.get(rival) else [],
      turns_before(rival, team, lap),
    ),
  )
}

proof fn total_only_grows(
  resource: Resource,
  catalog: Catalog,
  lists: [RankedList],
  had: [List<Fate>],
  fates: [List<Fate>],
  team: Int,
  lap: Int,
) {
  require had.size == lists.size, fates.size == lists.size
  require every rival in 0..lists.size { had[rival].is_prefix_of(fates[rival]) }
  claim taken_before(resource, catalog, lists, had, team, lap)
    <= taken_before(resource, catalog, lists, fates, team, lap)

  prove every rival in 0..lists.size {
    turns = turns_before(rival, team, lap)
    taken(resource, catalog, lists[rival], had[rival], turns)
      <= taken(resource, catalog, lists[rival], fates[rival], turns)
  }
}

proof fn taken_only_grows(
  resource: Resource,
  catalog: Catalog,
  list: [Text],
  had: [Fate],
  fates: [Fate],
  turns: Int,
  more_turns: Int,
) {
  require had.is_prefix_of(fates), turns <= more_turns
  claim taken(resource, catalog, list, had, turns)
    <= taken(resource, catalog, list, fates, more_turns)
  decreases fates.size

  if fates.size > had.size {
    taken_only_grows(resource, catalog, list, had, fates[..fates.size - 1], turns, more_turns)
  } else if fates.size > 0 {
    above = fates[..fates.size - 1]
    taken_only_grows(resource, catalog, list, above, above, turns, more_turns)
  }
}
