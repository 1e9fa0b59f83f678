import ./catalog { Code }
import ./round { Milligrams }

fn compound(family: Code, cost_cents: Cents, stock_mg: Milligrams = 5) -> Compound {
  Compound { family, cost_cents, stock_mg }
}

fn empty_plate() -> Plate {
  Plate(Limits { places: 3, budget_cents: 100, max_per_family: 2, sample_mg: 5 })
}

test "the budget can be spent to the last cent, and no further" {
  var plate = empty_plate()
  expect plate.add("a", compound("x", 60)) is none
  expect plate.add("b", compound("y", 41)) == :over_budget
  expect plate.add("c", compound("y", 40)) is none
  expect plate.add("d", compound("z", 0)) is none
}

test "a compound needs a whole sample in stock" {
  var plate = empty_plate()
  expect plate.add("a", compound("x", 1, stock_mg: 4)) == :out_of_stock
  expect plate.add("b", compound("x", 1, stock_mg: 5)) is none
}

test "a full family leaves room for others, until the places run out" {
  var plate = empty_plate()
  for code in ["a", "b"] { expect plate.add(code, compound("x", 1)) is none }
  expect plate.add("c", compound("x", 1)) == :family_full
  expect plate.add("d", compound("y", 1)) is none
  expect plate.add("e", compound("z", 0)) == :no_place
  expect plate.compounds.keys() == ["a", "b", "d"]
}
