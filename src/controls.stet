// The controls, which are compounds that the seed picks before the first turn. They show how well
// guessing does. Nothing here is given a list, so no team can change them.
import ./catalog { Catalog, Compound }
import ./plate { Plate }
import ./round { ControlCount, Limits }
import ./seed

// The compounds that a walk down `codes` takes. Each is weighed against those taken above it.
spec fn taken_from(codes: [Text], limits: Limits, wanted: Int, catalog: Catalog) -> [Text] {
  last = codes.last() else return []
  above = taken_from(codes[..codes.size - 1], limits, wanted, catalog)
  compound = catalog.get(last) else return above
  cost = above.sum(code => catalog.get(code)?.cost_cents else 0) + compound.cost_cents
  similar = above.count(code => catalog.get(code)?.family == compound.family)
  is_taken = above.size < wanted
    and cost <= limits.budget_cents * wanted / limits.places
    and compound.stock_mg >= limits.sample_mg
    and similar < limits.max_per_family
  if is_taken { above + [last] } else { above }
}

// Returns a plate that holds just the controls, of which there may be fewer than are wanted.
pub fn draw(round_seed: Str, limits: Limits, wanted: ControlCount, catalog: Catalog) -> Plate {
  require wanted < limits.places
  claim result.limits == limits
  claim result.compounds.keys()
    == taken_from(seed.draw_order(round_seed, catalog.keys()), limits, wanted, catalog)

  claim every code, compound in result.compounds { catalog.get(code) == compound }

  // They leave the teams a place, and take no more of the budget than their share of the places.
  claim result.compounds.size <= wanted and not result.is_full()
  claim plate.total_cost(result.compounds) * limits.places <= limits.budget_cents * wanted

  var drawn = Plate(limits), cents_left = limits.budget_cents * wanted / limits.places
  for code in seed.draw_order(round_seed, catalog.keys()) {
    compound = catalog[code]
    is_wanted = drawn.compounds.size < wanted and compound.cost_cents <= cents_left
    if is_wanted and drawn.add(code, compound) is none { cents_left -= compound.cost_cents }
  }

  drawn
}
