// Runs the largest round that the limits allow through the built server, on real sockets and
// files: 50 teams that each rank all of 10,000 compounds, for 1,536 places, with and without
// controls. It also announces the largest catalog after as many full plates as can be listed.
import exec
import json { Json }
import random
import tasks
import web
import ./built_server { join, start, stop_cleanly }

const memory_limit = exec.EnvVar { name: "STET_MEMORY", value: "1G" }
const timeout = 60s
const team_count = 50
const compound_count = 10_000
const places = 1_536
const most_cents = 1_000_000_000_000

data Compound is Json { id: Text, family: Text, cost_cents: Int, stock_mg: Int, structure: Text }
data ResultLine is Json { compound: Text, solubility_um: Int?, failed: Bool }

fn code(number: Int) -> Text { number.zero_pad(64) }

fn announce(
  organizer: web.Client,
  teams: [Text],
  closes_at: Moment,
  controls: Int = 0,
  size: Size = compound_count,
  earlier_rounds: [Text] = [],
) -> Text {
  catalog = List.filled_by(size, number => Compound {
    id: code(number),
    family: code(number / 4),
    cost_cents: most_cents / places - number,
    stock_mg: number % 50,
    structure: "C".repeat(500),
  })

  terms = json.object()
    .put("title", "The largest plate")
    .put("lab", "lab")
    .put("teams", teams)
    .put("closes_at", "{closes_at}")
    .put("places", places)
    .put("budget_cents", most_cents)
    .put("max_per_family", 2)
    .put("sample_mg", 1)
    .put("success_um", 100)
    .put("min_depth", 10)
    .put("controls", controls)
    .put("catalog", catalog)
    .put("earlier_rounds", earlier_rounds)

  json.parse(organizer.post("/rounds", :json(terms.finish())).body).at("id").text()
}

fn seal_all(teams: [web.Client], id: Str, size: Size = compound_count) {
  var codes = List.filled_by(size, code), rng = random.new(1)
  for team in teams {
    rng.shuffle(edit codes)
    _ = team.post("/rounds/{id}/lists", :json(json.object().put("compounds", codes).finish()))
  }
}

fn ordered_codes(lab: web.Client, id: Str) -> List<Text> {
  order = json.parse(lab.get("/rounds/{id}/order").body)
  var codes = List<Text>()
  for line in order.at("lines").items() { codes.push(line.at("compound").text()) }
  if codes.size != places or Set.of(codes).size != places { panic("the plate isn't exactly full") }
  if order.at("total_cents").int() > most_cents { panic("the order is over its budget") }
  codes
}

fn has_failed(line_number: Int) -> Bool { line_number % 12 == 0 }

fn send_results(lab: web.Client, id: Str) {
  var lines = List<ResultLine>()
  for at, compound in ordered_codes(lab, id) {
    failed = has_failed(at)
    lines.push(ResultLine { compound, solubility_um: if failed { none } else { at % 200 }, failed })
  }

  _ = lab.post("/rounds/{id}/results", :json(json.object().put("results", lines).finish()))
}

fn controls_in(report: [u8]) -> Int {
  parsed = json.parse(report)
  ["successes", "misses", "failed"].sum(outcome => parsed.at("controls").at(outcome).int())
}

// An organizer's 100th round lists the other 99. Two of the teams play those, and two play it.
fn announce_after_full_plates(lab: web.Client, names: [Text], teams: [web.Client]) {
  (organizer, closes_at) = (join("pat", timeout), Clock.now() + 24h)
  var ids = List<Text>(), spent = Set<Text>()
  for number in 0..99 {
    size = 3_200 + number  // That fills a plate, which can hold two of each four compounds.
    id = announce(organizer, names[..2], closes_at, size: size)
    seal_all(teams[..2], id, size)
    _ = organizer.post("/rounds/{id}/close", :empty)
    send_results(lab, id)
    for at, compound in ordered_codes(lab, id) {
      if not has_failed(at) { _ = spent.add(compound) }
    }

    ids.push(id)
  }

  last = announce(organizer, names[2..4], closes_at, earlier_rounds: ids)
  catalog = json.parse(lab.get("/rounds/{last}/catalog").body)
  var left = List<Text>()
  for entry in catalog.at("catalog").items() { left.push(entry.at("id").text()) }
  if left != List.filled_by(compound_count, code).filter(compound => not spent.has(compound)) {
    panic("the wrong compounds were left out")
  }
}

fn main() {
  var server = start([memory_limit])
  names = List.filled_by(team_count, number => "team{number}")
  (organizer, lab, teams) =
    (join("olga", timeout), join("lab", timeout), names.map(name => join(name, timeout)))

  // One round closes by itself, and the organizer closes the other meanwhile.
  deadline = Clock.now() + 30s
  timed = announce(organizer, names, deadline, controls: 0)
  seal_all(teams, timed)

  id = announce(organizer, names, deadline + 24h, controls: places / 2)
  seal_all(teams, id)
  _ = organizer.post("/rounds/{id}/close", :empty)
  send_results(lab, id)

  report = teams[0].get("/rounds/{id}/report").body
  if json.parse(report).at("depth").int() != places - places / 12 { panic("the depth is wrong") }
  if controls_in(report) != places / 2 { panic("the number of controls is wrong") }

  // Every team asks for it at once.
  copies = tasks.map(teams, team => team.get("/rounds/{id}/report").body == report)
  if copies.has(false) { panic("the teams got different reports") }

  _ = teams[0].get("/rounds/{id}/catalog")
  _ = teams[0].get("/rounds/{id}/lists/team1")

  _ = exec.stop(server, :kill, 0s)
  server = start([memory_limit])
  if teams[1].get("/rounds/{id}/report").body != report { panic("a restart changed the report") }

  announce_after_full_plates(lab, names, teams)

  while json.parse(lab.get("/rounds/{timed}").body).at("stage").text() == "open" {
    if Clock.now() > deadline + 60s { panic("the round didn't close at its deadline") }
    _ = tasks.sleep(250ms)
  }

  _ = ordered_codes(lab, timed)
  stop_cleanly(server)
}
