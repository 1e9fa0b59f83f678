// What it means for teams to take equal turns, whichever limit runs out first.
part of draft

// Something that the teams compete for.
type Resource = places | money | places_for(Text)

spec fn needs(resource: Resource, compound: Compound) -> Int {
  claim result >= 0

  match resource {
    :places => 1
    :money => compound.cost_cents
    :places_for(family) => if compound.family == family { 1 } else { 0 }
  }
}

// What a team ordered in its first `turns` turns takes this much of a resource. A turn ends with
// the compound that it gains.
spec fn taken(
  resource: Resource,
  catalog: Catalog,
  list: [Text],
  fates: [Fate],
  turns: Int,
) -> Int {
  claim result >= 0

  last = fates.last() else return 0
  above = fates[..fates.size - 1]
  is_charged = last is :ordered and gained(above) < turns
  taken(resource, catalog, list, above, turns)
    + if is_charged { entry_needs(resource, catalog, list, above.size) } else { 0 }
}

spec fn entry_needs(resource: Resource, catalog: Catalog, list: [Text], at: Int) -> Int {
  claim result >= 0

  code = list.get(at) else return 0
  compound = catalog.get(code) else return 0
  needs(resource, compound)
}

// The turns that `rival` has had when `team` begins its own in `lap`. Lap 0 runs forward, lap 1
// backward, and so on.
spec fn turns_before(rival: Int, team: Int, lap: Int) -> Int {
  goes_earlier = if lap % 2 == 0 { rival < team } else { rival > team }
  if goes_earlier { lap + 1 } else { lap }
}

// What all the teams have taken of a resource by then.
spec fn taken_before(
  resource: Resource,
  catalog: Catalog,
  lists: [RankedList],
  fates: [List<Fate>],
  team: Int,
  lap: Int,
) -> Int {
  range_list(0, lists.size).sum(rival => {
    taken(
      resource,
      catalog,
      lists.get(rival) else [],
      fates.get(rival) else [],
      turns_before(rival, team, lap),
    )
  })
}

// Whether `obstacle` was in the way of a compound at a team's turn in `lap`, counting only the
// controls and what was ordered in the turns before that one.
spec fn was_in_the_way(
  obstacle: Obstacle,
  limits: Limits,
  controls: Batch,
  catalog: Catalog,
  lists: [RankedList],
  fates: [List<Fate>],
  team: Int,
  lap: Int,
  compound: Compound,
) -> Bool {
  match obstacle {
    :out_of_stock => compound.stock_mg < limits.sample_mg
    :no_place =>
      controls.size + taken_before(:places, catalog, lists, fates, team, lap) >= limits.places
    :family_full => family_size(controls, compound.family)
        + taken_before(:places_for(compound.family), catalog, lists, fates, team, lap)
      >= limits.max_per_family
    :over_budget => total_cost(controls)
        + taken_before(:money, catalog, lists, fates, team, lap)
        + compound.cost_cents
      > limits.budget_cents
  }
}

// Whether each entry that's left out was already stopped, for the reason given, when its own turn
// came. That's in the lap after its team gained the compound above it.
spec fn loses_only_to_earlier_turns(
  limits: Limits,
  controls: Batch,
  catalog: Catalog,
  lists: [RankedList],
  fates: [List<Fate>],
) -> Bool {
  fates.size == lists.size and every team in 0..lists.size {
    fates[team].size <= lists[team].size and every at in 0..fates[team].size {
      if fates[team][at] is :left_out(obstacle) {
        lap = gained(fates[team][..at])
        catalog.get(lists[team][at]) is some(compound)
          and was_in_the_way(obstacle, limits, controls, catalog, lists, fates, team, lap, compound)
      }
    }
  }
}
