// The controls, which are compounds that the seed picks before the first turn. They show how well
// guessing does. Nothing here is given a list, so no team can change them.
import ./catalog { Catalog, Compound }
import ./plate { Plate }
import ./round { ControlCount, Limits }
import ./seed

spec fn cost_of(codes: [Text], catalog: Catalog) -> Int {
  codes.sum(code => catalog.get(code)?.cost_cents else 0)
}

spec fn count_in(family: Text, codes: [Text], catalog: Catalog) -> Int {
  codes.count(code => catalog.get(code) is some(compound) and compound.family == family)
}

// The compounds that a walk down `codes` takes. Each is weighed against those taken above it.
spec fn taken_from(codes: [Text], limits: Limits, wanted: Int, catalog: Catalog) -> [Text] {
  last = codes.last() else return []
  above = taken_from(codes[..codes.size - 1], limits, wanted, catalog)
  compound = catalog.get(last) else return above
  is_taken = above.size < wanted
    and cost_of(above, catalog) + compound.cost_cents
      <= limits.budget_cents * wanted / limits.places
    and compound.stock_mg >= limits.sample_mg
    and count_in(compound.family, above, catalog) < limits.max_per_family
  if is_taken { above + [last] } else { above }
}

// The compounds that a walk down `codes` would take if they were all free, and all were wanted.
spec fn candidates(codes: [Text], limits: Limits, catalog: Catalog) -> [Text] {
  last = codes.last() else return []
  above = candidates(codes[..codes.size - 1], limits, catalog)
  compound = catalog.get(last) else return above
  is_available = compound.stock_mg >= limits.sample_mg
    and count_in(compound.family, above, catalog) < limits.max_per_family
  if is_available { above + [last] } else { above }
}

spec fn begins_with(codes: [Text], start: [Text]) -> Bool {
  start.size <= codes.size and codes[..start.size] == start
}

// Returns a plate that holds just the controls, of which there may be fewer than are wanted.
pub fn draw(round_seed: Str, limits: Limits, wanted: ControlCount, catalog: Catalog) -> Plate {
  require wanted < limits.places
  claim result.limits == limits
  claim result.compounds.keys()
    == taken_from(seed.draw_order(round_seed, catalog.keys()), limits, wanted, catalog)

  // Prices decide only how many controls there are, and never favor a cheap one over a dear one.
  spec in_line = candidates(seed.draw_order(round_seed, catalog.keys()), limits, catalog)
  claim begins_with(in_line, result.compounds.keys())

  claim every code, compound in result.compounds { catalog.get(code) == compound }

  // They leave the teams a place, and take no more of the budget than their share of the places.
  claim result.compounds.size <= wanted and not result.is_full()
  claim plate.total_cost(result.compounds) * limits.places <= limits.budget_cents * wanted

  var drawn = Plate(limits), cents_left = limits.budget_cents * wanted / limits.places
  prove cents_left <= limits.budget_cents
  order = seed.draw_order(round_seed, catalog.keys())
  for at, code in order {
    spec taken = taken_from(order[..at], limits, wanted, catalog)

    invariant drawn.limits == limits and drawn.compounds.keys() == taken and taken.size <= wanted
    invariant every done, compound in drawn.compounds { catalog.get(done) == compound }
    invariant cents_left >= 0
      and cents_left
        == limits.budget_cents * wanted / limits.places - plate.total_cost(drawn.compounds)
    invariant plate.total_cost(drawn.compounds) == cost_of(taken, catalog)
    invariant every family: Text {
      plate.family_size(drawn.compounds, family) == count_in(family, taken, catalog)
    }

    compound = catalog[code]
    prove order[..at + 1][..at] == order[..at]
    prove if drawn.compounds.size < wanted and compound.cost_cents <= cents_left {
      plate.has_room(limits, drawn.compounds, compound)
        == (compound.stock_mg >= limits.sample_mg
          and count_in(compound.family, taken, catalog) < limits.max_per_family)
    }

    is_wanted = drawn.compounds.size < wanted and compound.cost_cents <= cents_left
    if is_wanted and drawn.add(code, compound) is none { cents_left -= compound.cost_cents }
  }

  drawn
}
