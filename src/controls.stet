// The controls, which are compounds that the seed picks before the first turn. They show how well
// guessing does. Nothing here is given a list, so no team can change them.
import ./catalog { Catalog, Compound }
import ./plate { Plate }
import ./round { ControlCount, Limits }
import ./seed

spec fn count_in(family: Text, codes: [Text], catalog: Catalog) -> Int {
  codes.count(code => catalog.get(code) is some(compound) and compound.family == family)
}

// The compounds that a walk down `codes` would take if they were all free, and all were wanted.
spec fn candidates(codes: [Text], limits: Limits, catalog: Catalog) -> [Text] {
  last = codes.last() else return []
  above = candidates(codes[..codes.size - 1], limits, catalog)
  compound = catalog.get(last) else return above
  is_available = compound.stock_mg >= limits.sample_mg
    and count_in(compound.family, above, catalog) < limits.max_per_family
  if is_available { above + [last] } else { above }
}

spec fn begins_with(codes: [Text], start: [Text]) -> Bool {
  start.size <= codes.size and codes[..start.size] == start
}

proof fn candidates_only_grow(codes: [Text], end: Int, limits: Limits, catalog: Catalog) {
  require 0 <= end <= codes.size
  claim begins_with(candidates(codes, limits, catalog), candidates(codes[..end], limits, catalog))

  if end < codes.size {
    candidates_only_grow(codes[..codes.size - 1], end, limits, catalog)
  }
}

// Returns a plate that holds just the controls, of which there may be fewer than are wanted.
pub fn draw(round_seed: Str, limits: Limits, wanted: ControlCount, catalog: Catalog) -> Plate {
  require wanted < limits.places
  claim result.limits == limits
  claim every code, compound in result.compounds { catalog.get(code) == compound }

  // Prices decide only how many controls there are, and never favor a cheap one over a dear one.
  spec in_line = candidates(seed.draw_order(round_seed, catalog.keys()), limits, catalog)
  claim begins_with(in_line, result.compounds.keys())

  // They leave the teams a place, and take no more of the budget than their share of the places.
  claim result.compounds.size <= wanted and not result.is_full()
  claim plate.total_cost(result.compounds) * limits.places <= limits.budget_cents * wanted

  // The draw ends early only where the next in line would go over that share.
  claim if result.compounds.size < wanted and in_line.get(result.compounds.size) is some(next) {
    plate.total_cost(result.compounds) + (catalog.get(next)?.cost_cents else 0)
      > limits.budget_cents * wanted / limits.places
  }

  var drawn = Plate(limits), cents_left = limits.budget_cents * wanted / limits.places
  prove cents_left <= limits.budget_cents
  order = seed.draw_order(round_seed, catalog.keys())
  for at, code in order {
    spec taken = candidates(order[..at], limits, catalog)

    invariant drawn.limits == limits and drawn.compounds.keys() == taken and taken.size <= wanted
    invariant every done, compound in drawn.compounds { catalog.get(done) == compound }
    invariant cents_left >= 0
      and cents_left
        == limits.budget_cents * wanted / limits.places - plate.total_cost(drawn.compounds)
    invariant every family: Text {
      plate.family_size(drawn.compounds, family) == count_in(family, taken, catalog)
    }

    prove order[..at + 1][..at] == order[..at]
    proof candidates_only_grow(order, at, limits, catalog)
    proof candidates_only_grow(order, at + 1, limits, catalog)

    compound = catalog[code]
    if drawn.obstacle_to(compound) is some(:out_of_stock | :family_full) { continue }

    // Going on past a dear compound would fill the controls with cheap ones.
    if drawn.compounds.size == wanted or compound.cost_cents > cents_left { break }
    _ = drawn.add(code, compound)  // The invariants show that it fits.
    cents_left -= compound.cost_cents
  }

  drawn
}
