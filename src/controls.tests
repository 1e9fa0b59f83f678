import codec
import random
import sha256
import ./catalog { Code, RankedList }
import ./draft
import ./leads
import ./scoring { Outcomes }

// The seed "00" puts these compounds in the order c, a2, a3, a1, b, and `costs` are in that order.
// A compound's family is its first letter. There are 10 places, and room for 2 of each family.
fn drawn(wanted: ControlCount, budget_cents: Int, costs: [Int], stock_of_c: Int = 1) -> Text {
  var catalog = Catalog()
  for (code, at) in [("a1", 3), ("a2", 1), ("a3", 2), ("b", 4), ("c", 0)] {
    stock_mg = if code == "c" { stock_of_c } else { 1 }
    catalog[code] = Compound { family: Code(code[..1]), cost_cents: costs[at], stock_mg }
  }

  limits = Limits { places: 10, budget_cents, max_per_family: 2, sample_mg: 1 }
  draw("00", limits, wanted, catalog).compounds.keys().join(" ")
}

test "the draw ends when it has enough controls, or the catalog ends" {
  expect drawn(0, 1_000, [0; 5]) == ""
  expect drawn(2, 1_000, [1; 5]) == "c a2"
  expect drawn(9, 1_000, [1; 5]) == "c a2 a3 b"  // The family of a1 is full.
}

test "a compound that's out of stock is passed over, and costs nothing" {
  expect drawn(2, 100, [10; 5], stock_of_c: 0) == "a2 a3"
}

test "the controls can spend their share of the budget to the last cent, and no further" {
  expect drawn(2, 100, [10, 10, 9, 9, 9]) == "c a2"
  expect drawn(2, 99, [10, 10, 9, 9, 9]) == "c"
  expect drawn(3, 100, [31, 20, 11, 10, 0]) == ""
  expect drawn(4, 100, [20, 20, 0, 0, 0]) == "c a2 a3 b"
}

test "a compound that's out of stock or in a full family doesn't end the draw, whatever its price" {
  price = each(91, 101)  // These are over the share, and over the whole budget.
  expect drawn(2, 100, [price, 10, 10, 10, 10], stock_of_c: 0) == "a2 a3"
  expect drawn(9, 100, [1, 1, 1, price, 1]) == "c a2 a3 b"
}

// Small ranges, so that every limit is often reached.
type Few = Int where 0 <= it <= 3
type Number = Int where 0 <= it <= 7
data Sample { family: Few, cost: Few, stock: Few }

// The model tries each compound with those that it has, and keeps no totals.
test "the draw agrees with a plain model" (
  round_seed: u8,
  samples: [Sample; 8],
  wanted: Number,
  spare_places: Few,
  budget: Number,
  similar: Few,
) {
  limits = Limits {
    places: wanted + spare_places + 1,
    budget_cents: budget * 2,
    max_per_family: similar + 1,
    sample_mg: 1,
  }

  var catalog = Catalog(), expected = List<Text>()
  for number, sample in samples {
    catalog["{number}"] = Compound {
      family: Code("{sample.family}"),
      cost_cents: sample.cost,
      stock_mg: sample.stock,
    }
  }

  for code in catalog.keys().sorted_by(code => codec.hex(sha256.sha256("{round_seed}/{code}"))) {
    chosen = (expected + [code]).map(each_code => catalog[each_code])
    is_available = chosen.all(one => one.stock_mg >= 1)
      and chosen.all(a => chosen.count(b => a.family == b.family) <= limits.max_per_family)
    if not is_available { continue }
    if chosen.sum(one => one.cost_cents) * limits.places > limits.budget_cents * wanted { break }
    if chosen.size <= wanted { expected.push(code) }
  }

  expect draw("{round_seed}", limits, wanted, catalog).compounds.keys() == expected
}

// A quarter of the catalog is free, and succeeds a third as often as the rest.
test "with a tight budget, the controls are like the catalog, and guessing seldom beats them" {
  set_time_limit(2m)
  limits = Limits { places: 384, budget_cents: 600_000, max_per_family: 2, sample_mg: 2 }
  var catalog = Catalog(), rng = random.new(1), are_free = List<Bool>(), lucky_teams = 0
  for number in 0..400 {
    cost_cents = if number < 100 { 0 } else { 10_000 }
    catalog["{number}"] = Compound { family: Code("{number}"), cost_cents, stock_mg: 10 }
  }

  var codes = catalog.keys()
  for round in 0..500 {
    var lists = List<RankedList>(), outcomes = Outcomes()
    for _ in 0..2 {
      rng.shuffle(edit codes)
      lists.push(RankedList(copy codes[..100]))
    }

    drafted = draft.run(draw("{round}", limits, 96, catalog), catalog, lists)
    for code, compound in drafted.batch {
      percent = if compound.cost_cents == 0 { 20 } else { 60 }
      outcomes[code] = if rng.below(100) < percent { :success } else { :miss }
    }

    are_free.append(drafted.controls.map(code => catalog[code].cost_cents == 0))
    for team, list in lists {
      top_size = leads.top_size(list, drafted.fates[team], outcomes)
      if leads.Pool(outcomes).over_controls(list, top_size, drafted.controls) == true {
        lucky_teams += 1
      }
    }
  }

  expect lucky_teams < 50
  expect 23 <= are_free.count(is_free => is_free) * 100 / are_free.size <= 27
}
