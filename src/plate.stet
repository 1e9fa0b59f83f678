// The batch while it's being filled. No code can put it over its limits.
import ./catalog { Compound }
import ./round { Cents, Limits }

// Why a compound can't be added.
pub type Obstacle = out_of_stock | no_place | family_full | over_budget

// The compounds to test, by id, so each is there once.
pub type Batch = Map<Text, Compound>

pub type Plate {
  pub readonly limits: Limits,
  pub readonly compounds: Batch = Map(),
  spent_cents: Cents = 0,
  family_sizes: Map<Text, Int> = Map(),
}
  claim is_within(@limits, @compounds)
  claim @spent_cents == total_cost(@compounds)
  claim every family: Text {
    (@family_sizes.get(family) else 0) == family_size(@compounds, family)
  }

pub spec fn total_cost(compounds: Batch) -> Int {
  compounds.values().sum(compound => compound.cost_cents)
}

pub spec fn family_size(compounds: Batch, family: Text) -> Int {
  compounds.values().count(compound => compound.family == family)
}

// Whether a batch of these compounds respects the places, the budget, the stock and the limit on
// similar compounds.
pub spec fn is_within(limits: Limits, compounds: Batch) -> Bool {
  compounds.size <= limits.places
    and total_cost(compounds) <= limits.budget_cents
    and (every _, compound in compounds { compound.stock_mg >= limits.sample_mg })
    and (every family: Text { family_size(compounds, family) <= limits.max_per_family })
}

// Whether the batch would still respect them with one more compound.
pub spec fn has_room(limits: Limits, compounds: Batch, extra: Compound) -> Bool {
  compounds.size + 1 <= limits.places
    and total_cost(compounds) + extra.cost_cents <= limits.budget_cents
    and extra.stock_mg >= limits.sample_mg
    and family_size(compounds, extra.family) + 1 <= limits.max_per_family
}

// Whether this obstacle is a true reason that the batch can't take one more compound.
pub spec fn is_stopped(
  limits: Limits,
  compounds: Batch,
  extra: Compound,
  obstacle: Obstacle,
) -> Bool {
  match obstacle {
    :out_of_stock => extra.stock_mg < limits.sample_mg
    :no_place => compounds.size >= limits.places
    :family_full => family_size(compounds, extra.family) >= limits.max_per_family
    :over_budget => total_cost(compounds) + extra.cost_cents > limits.budget_cents
  }
}

pub fn Plate.new(limits: Limits) -> Plate {
  claim result.limits == limits and result.compounds.is_empty()

  Plate { limits }
}

pub fn Plate.is_full(self) -> Bool { @compounds.size >= @limits.places }

// What's in the way of one more compound, if anything is.
pub fn Plate.obstacle_to(self, compound: Compound) -> Obstacle? {
  if compound.stock_mg < @limits.sample_mg { return :out_of_stock }
  if @is_full() { return :no_place }
  if (@family_sizes.get(compound.family) else 0) >= @limits.max_per_family { return :family_full }
  if @spent_cents + compound.cost_cents > @limits.budget_cents { return :over_budget }
  none
}

// Adds a compound that isn't on the plate yet, or returns what's in its way.
pub fn Plate.add(edit self, code: Str, compound: Compound) -> Obstacle? {
  require not @compounds.has(code)
  claim @limits == old @limits
  claim (result is none) == has_room(@limits, old @compounds, compound)
  claim if result is some(obstacle) { is_stopped(@limits, old @compounds, compound, obstacle) }
  claim if result is none { @compounds.get(code) == compound } else { identical(self, old self) }
  claim if result is none {
    @compounds.keys() == (old @compounds).keys() + [code]
      and total_cost(@compounds) == total_cost(old @compounds) + compound.cost_cents
      and every family: Text {
        family_size(@compounds, family)
          == family_size(old @compounds, family) + if family == compound.family { 1 } else { 0 }
      }
  }

  claim every other: Text {
    other == code or @compounds.get(other) == (old @compounds).get(other)
  }

  if @obstacle_to(compound) is some(obstacle) { return obstacle }

  @compounds[code] = compound
  @spent_cents += compound.cost_cents
  @family_sizes[compound.family] = (@family_sizes.get(compound.family) else 0) + 1
  none
}
