import ./catalog { Code, Compound }

// Each compound costs 10, and its family is the first letter of its id.
fn priced(code: Str) -> Compound {
  Compound { family: Code(code[..1]), cost_cents: 10, stock_mg: 1 }
}

fn drafted(places: Int, budget_cents: Int, lists: [Str], controls: Str = "") -> Draft {
  ranked = lists.map(list => RankedList(list.words().map(code => Text(code))))
  var catalog = Catalog()
  for list in ranked {
    for code in list { catalog[code] = priced(code) }
  }

  var start = Plate(Limits { places, budget_cents, max_per_family: 2, sample_mg: 1 })
  for code in controls.words() { expect start.add(code, priced(code)) is none }
  run(start, catalog, ranked)
}

test "every other lap runs backward" {
  draft = drafted(7, 1_000, ["a b c", "d e f", "g h i"])
  expect draft.batch.keys() == ["a", "d", "g", "h", "e", "b", "c"]
  expect draft.fates[2] == [:ordered, :ordered, :left_out(:no_place)]
}

test "a compound that two teams name is ordered and paid for once, and takes a turn of each" {
  draft = drafted(9, 30, ["a b c", "a d e"])
  expect draft.batch.keys() == ["a", "d", "b"]
  expect draft.fates[1] == [:shared, :ordered, :left_out(:over_budget)]
}

test "when the budget runs out first, it has gone to the earliest turns" {
  draft = drafted(9, 40, ["a b c", "d e f", "g h i"])
  expect draft.batch.keys() == ["a", "d", "g", "h"]
  expect draft.fates[0] == [:ordered, :left_out(:over_budget), :left_out(:over_budget)]
}

test "a compound that's left out doesn't cost its team a turn" {
  draft = drafted(3, 1_000, ["a1 b", "a2 a3 c"])
  expect draft.batch.keys() == ["a1", "a2", "c"]
  expect draft.fates[1] == [:ordered, :left_out(:family_full), :ordered]
}

test "a team shares a rival's compound even after the plate is full" {
  expect drafted(1, 1_000, ["a", "b a"]).fates[1] == [:left_out(:no_place), :shared]
}

test "the draft goes on when a list ends, and is empty if there are none" {
  expect drafted(9, 1_000, ["a", "b c d"]).batch.size == 4
  expect drafted(9, 1_000, []).batch.is_empty()
}

test "controls use places, money and room in their families" {
  expect drafted(3, 1_000, ["a b"], controls: "x y").fates[0] == [:ordered, :left_out(:no_place)]
  expect drafted(9, 30, ["a b"], controls: "x y").fates[0] == [:ordered, :left_out(:over_budget)]
  expect drafted(9, 1_000, ["x2 x3"], controls: "x1").fates[0]
    == [:ordered, :left_out(:family_full)]
}

test "naming a control shares it and takes a turn, and it's still a control" {
  draft = drafted(3, 1_000, ["x a", "b c"], controls: "x")
  expect draft.batch.keys() == ["x", "b", "c"] and draft.controls == ["x"]
  expect draft.fates[0] == [:shared, :left_out(:no_place)]
}

// Small ranges, so that generated lists overlap and every limit is often reached.
type Few = Int where 0 <= it <= 3
type Number = Int where 0 <= it <= 7
type Numbers = List<Number> where it.size <= 8
type FewNumbers = List<Number> where it.size <= 3
type Wishes = List<Numbers> where it.size <= 4
data Sample { family: Few, cost: Few, stock: Few }

fn is_allowed(limits: Limits, samples: [Sample], batch: [Int]) -> Bool {
  chosen = batch.map(number => samples[number])
  chosen.size <= limits.places
    and chosen.sum(sample => sample.cost) <= limits.budget_cents
    and chosen.all(sample => sample.stock >= limits.sample_mg)
    and chosen.all(a => chosen.count(b => a.family == b.family) <= limits.max_per_family)
}

// The draft as README.md words it. On its nth turn, a team sees to it that its top n possible
// compounds are in the batch. It keeps no places in the lists, and no totals.
fn model(limits: Limits, samples: [Sample], controls: [Int], lists: [List<Int>]) -> List<Int> {
  var batch = copy controls, order = copy lists
  for lap in 0..samples.size {
    for list in order {
      possible =
        list.filter(number => batch.has(number) or is_allowed(limits, samples, batch + [number]))
      if possible.get(lap) is some(number) { _ = batch.push_unique(number) }
    }

    order.reverse()
  }

  batch
}

test "the draft agrees with a plain model" (
  samples: [Sample; 8],
  wishes: Wishes,
  tried_as_controls: FewNumbers,
  places: Number,
  budget: Number,
  similar: Few,
) {
  limits = Limits {
    places: places + 1,
    budget_cents: budget * 2,
    max_per_family: similar + 1,
    sample_mg: 1,
  }

  var catalog = Catalog(), lists = List<List<Int>>()
  for number, sample in samples {
    catalog["{number}"] = Compound {
      family: Code("{sample.family}"),
      cost_cents: sample.cost,
      stock_mg: sample.stock,
    }
  }

  for wish in wishes {
    var list = List<Int>()
    for number in wish { _ = list.push_unique(number) }
    lists.push(list)
  }

  var start = Plate(limits), controls = List<Int>()
  for number in Set.of(tried_as_controls) {
    if start.add("{number}", catalog["{number}"]) is none { controls.push(number) }
  }

  draft = run(start, catalog, lists.map(list => RankedList(list.map(number => "{number}"))))
  expect draft.batch.keys() == model(limits, samples, controls, lists).map(number => "{number}")

  // The fates tell the same story as the batch.
  expect draft.fates.sum(fates => fates.count(fate => fate is :ordered))
    == draft.batch.size - controls.size
  for team, list in lists {
    is_left_out = draft.fates[team].map(fate => fate is :left_out(_))
    expect is_left_out == list.map(number => not draft.batch.has("{number}"))
  }
}
