// Has a stranger store more than the built server's memory could hold, which anyone can do by
// signing up. Other people still have to be able to log in and run a round.
import exec
import json { Json }
import ./built_server { join, log_in, start, stop_cleanly }

const memory_limit = exec.EnvVar { name: "STET_MEMORY", value: "256M" }
const compound_count = 5_000  // A catalog is then 3 MB, and an organizer may have 100.

data Compound is Json { id: Text, family: Text, cost_cents: Int, stock_mg: Int, structure: Text }

fn new_round() -> Text {
  catalog = List.filled_by(compound_count, number => Compound {
    id: "C{number}",
    family: "F",
    cost_cents: 1,
    stock_mg: 1,
    structure: "C".repeat(500),
  })

  teams: List<Text> = ["ann", "bo"]
  json.object()
    .put("title", "A plate")
    .put("lab", "lab")
    .put("teams", teams)
    .put("closes_at", "{Clock.now() + 24h}")
    .put("places", 1)
    .put("budget_cents", 1)
    .put("max_per_family", 1)
    .put("sample_mg", 1)
    .put("success_um", 100)
    .put("min_depth", 1)
    .put("catalog", catalog)
    .finish()
}

fn run_round(terms: Str) {
  (organizer, lab) = (log_in("olga"), log_in("lab"))
  id = json.parse(organizer.post("/rounds", :json(terms)).body).at("id").text()
  for team in ["ann", "bo"] {
    _ = log_in(team).post("/rounds/{id}/lists", :json(`{"compounds": ["C1"]}`))
  }

  _ = organizer.post("/rounds/{id}/close", :empty)
  results = `{"results": [{"compound": "C1", "solubility_um": 100}]}`
  _ = lab.post("/rounds/{id}/results", :json(results))
  report = json.parse(lab.get("/rounds/{id}/report").body)
  if report.at("depth").int() != 1 { panic("the depth is wrong") }
}

fn main() {
  var server = start([memory_limit])
  for name in ["olga", "lab", "ann", "bo"] { _ = join(name) }

  // Whether the stranger is refused doesn't matter, so long as nobody else is.
  (stranger, terms) = (join("stranger"), new_round())
  for _ in 0..100 {
    _ = stranger.post("/rounds", :json(terms)) catch _ { break }
  }

  run_round(terms)

  _ = exec.stop(server, :kill, 0s)
  server = start([memory_limit])
  run_round(terms)
  stop_cleanly(server)
}
