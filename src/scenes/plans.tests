// What the people of a round send in a scene.
import json { Json }

// These types have no limits, so that a test can send what the server has to refuse.
pub data Entry is Json {
  id: Text,
  family: Text,
  cost_cents: Int,
  stock_mg: Int = 10,
  structure: Text? = none,
}

pub data ResultLine is Json { compound: Text, solubility_um: F64? = none, failed: Bool? = none }

pub fn measured(compound: Str, solubility_um: F64) -> ResultLine {
  ResultLine { compound, solubility_um }
}

pub fn failed(compound: Str) -> ResultLine { ResultLine { compound, failed: true } }

pub const example_catalog: List<Entry> = [
  Entry { id: "A1", family: "amides", cost_cents: 9_000, structure: "CC(N)=O" },
  Entry { id: "A2", family: "amides", cost_cents: 9_000, stock_mg: 1 },
  Entry { id: "E1", family: "esters", cost_cents: 12_000 },
  Entry { id: "K1", family: "ketones", cost_cents: 15_000 },
  Entry { id: "P1", family: "phenols", cost_cents: 5_000 },
]

pub const example_results: List<ResultLine> = [
  measured("A1", 250.5),
  failed("E1"),
  measured("K1", 140),
  measured("P1", 3.2),
]

// A round's terms, lists and results. The defaults are README.md's first example, which orders A1,
// E1, K1 and P1. A test gives just what differs, as in `Plan { places: 2 }`.
pub data Plan {
  title: Text = "Spring plate",
  lab: Text = "lab",
  teams: List<Text> = ["ann", "bo"],
  closes_at: Text = "2027-03-02T09:00:00Z",  // A scene begins a day before this.
  places: Int = 4,
  budget_cents: Int = 50_000,
  max_per_family: Int = 2,
  sample_mg: Int = 2,
  success_um: Int = 100,
  min_depth: Int = 2,
  controls: Int? = none,
  earlier_rounds: List<Text>? = none,
  catalog: List<Entry> = example_catalog,

  // Each team's compounds, separated by spaces. A team with none seals no list.
  ann: Text = "A1 E1 K1",
  bo: Text = "A2 P1 A1",
  cy: Text = "",
  results: List<ResultLine> = example_results,
}

// A plan's JSON is the body of its announcement.
pub Plan is Json {
  skip ann
  skip bo
  skip cy
  skip results
}

// The announcement with this JSON in one field, for a value that a Plan can't hold.
pub fn Plan.json_with(self, field: Str, value: Str) -> Text {
  var body = json.decode<json.Tree>(json.encode(self))
  expect body.put(field, json.decode<json.Tree>(value))
  body.json()
}

pub fn Plan.with_entry(self, at: Int, change: fn(edit Entry)) -> Plan {
  var plan = copy self
  change(edit plan.catalog[at])
  plan
}

// Three teams compete for five places, and get A1, A2, E1, K1 and P1 in any order of turns. E2 is
// short of stock, and K2 is over the budget.
pub const crowded = Plan {
  teams: ["ann", "bo", "cy"],
  places: 5,
  budget_cents: 1_000,
  catalog: [
    Entry { id: "A1", family: "amides", cost_cents: 100, structure: "CC(N)=O" },
    Entry { id: "A2", family: "amides", cost_cents: 100, stock_mg: 2 },
    Entry { id: "A3", family: "amides", cost_cents: 100 },
    Entry { id: "E1", family: "esters", cost_cents: 200 },
    Entry { id: "E2", family: "esters", cost_cents: 200, stock_mg: 1 },
    Entry { id: "K1", family: "ketones", cost_cents: 150 },
    Entry { id: "K2", family: "ketones", cost_cents: 1_001 },
    Entry { id: "P1", family: "phenols", cost_cents: 50 },
    Entry { id: "P2", family: "phenols", cost_cents: 50 },
  ],
  ann: "A1 E1 K1",
  bo: "A1 E2 A2 A3",
  cy: "K2 P1 K1 P2 A2",

  // A1 and K1 are successes, and A2 and P1 are misses.
  results: [
    measured("A1", 250.5),
    measured("A2", 99.999),
    failed("E1"),
    measured("K1", 100),
    measured("P1", 0),
  ],
}

// Compounds at one price, each in a family of its own.
pub fn priced(codes: Str, cost_cents: Int) -> List<Entry> {
  codes.words().map(code => Entry { id: code, family: code, cost_cents })
}

// As in "C1 C2 C3".
pub fn numbered(letter: Str, count: Size) -> Text {
  List.filled_by(count, at => "{letter}{at + 1}").join(" ")
}

// Lists of six, and five controls that may cost 6,500 cents. Z is over the whole budget.
pub const trial = Plan {
  places: 100,
  budget_cents: 130_000,
  controls: 5,
  catalog: priced("A1 A2 A3 A4 A5 A6 B1 B2 B3 B4 B5 B6", 10_000)
    + priced("C1 C2 C3 C4 C5", 100)
    + priced("Z", 200_000),
  ann: "A1 A2 A3 A4 A5 A6",
  bo: "B1 B2 B3 B4 B5 B6",
  results: [],  // They depend on the draw, so a scene sends them with `Cast.report`.
}

// Each of these draws C1 to C5 as the trial's controls, in an order of its own.
pub const trial_seeds = [5_063, 8_863, 12_856, 17_473, 20_638, 29_946, 43_377, 52_899]

// These compounds, from the example's catalog and two nitriles that it doesn't have.
pub fn compounds(codes: Str) -> List<Entry> {
  known =
    example_catalog + ["N1", "N2"].map(id => Entry { id, family: "nitriles", cost_cents: 7_000 })
  codes.words().map(code => known.first_where(entry => entry.id == code) else panic("no such id"))
}

// A catalog's JSON in a reply, where every compound has a structure.
pub fn as_shown(catalog: [Entry]) -> Text {
  json.encode(catalog.map(entry => Entry { ..entry, structure: entry.structure else "" }))
}

pub const all_seven = "A1 A2 E1 K1 N1 N2 P1"

// A round with these compounds that lists the rounds at these paths. After the example, all seven
// come down to A2, E1, N1 and N2, and its lists order the last three.
pub fn sequel(rounds: [Str], codes: Str = all_seven) -> Plan {
  Plan {
    earlier_rounds: rounds.map(round => id_of(round)),
    catalog: compounds(codes),
    ann: "E1 N1",
    bo: "N2 E1",
    results: [measured("E1", 150), failed("N1"), measured("N2", 3)],
  }
}

pub fn id_of(round: Str) -> Text { round.trim_prefix("/rounds/") }
