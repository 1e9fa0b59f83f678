// These tests run the real server on a simulated network, disk and clock.
import json
import tasks
import server/access_test { Customer }
import server/request_search
import server/scenarios { Reply, TestClient, anonymous, as_user, day, hour, kill, start, wait }
import server/two_worlds
import ./catalog { Code, Structure }
import ./round { Cents, Milligrams }
import ./routes/rounds { CatalogEntry }

with scenarios

fn with_server(scenario: fn()) { scenarios.run(main, scenario) }

fn sign_up(name: Str) -> TestClient {
  as_user(name).with_login(anonymous().post("/join", "name={name}&password={name}+password", :form))
}

// The people of a round: an organizer, a laboratory and three teams.
data Cast { olga: TestClient, lab: TestClient, ann: TestClient, bo: TestClient, cy: TestClient }

fn sign_up_cast() -> Cast {
  Cast {
    olga: sign_up("olga"),
    lab: sign_up("lab"),
    ann: sign_up("ann"),
    bo: sign_up("bo"),
    cy: sign_up("cy"),
  }
}

// A scene begins on 2027-03-01 at 09:00, so this closes a day later.
const new_round = """
  \{"title": "Spring plate", "lab": "lab", "teams": ["ann", "bo", "cy"],
   "closes_at": "2027-03-02T09:00:00Z", "places": 5, "budget_cents": 1000, "max_per_family": 2,
   "sample_mg": 2, "success_um": 100, "min_depth": 2,
   "catalog": [
     \{"id": "A1", "family": "amides", "cost_cents": 100, "stock_mg": 10, "structure": "CC(N)=O"},
     \{"id": "A2", "family": "amides", "cost_cents": 100, "stock_mg": 2},
     \{"id": "A3", "family": "amides", "cost_cents": 100, "stock_mg": 10},
     \{"id": "E1", "family": "esters", "cost_cents": 200, "stock_mg": 10},
     \{"id": "E2", "family": "esters", "cost_cents": 200, "stock_mg": 1},
     \{"id": "K1", "family": "ketones", "cost_cents": 150, "stock_mg": 10},
     \{"id": "K2", "family": "ketones", "cost_cents": 1001, "stock_mg": 10},
     \{"id": "P1", "family": "phenols", "cost_cents": 50, "stock_mg": 10},
     \{"id": "P2", "family": "phenols", "cost_cents": 50, "stock_mg": 10}
   ]}
  """

// Announces the usual round, and returns its path.
fn Cast.announce(self) -> Text { "/rounds/{@olga.post("/rounds", new_round).text_at("id")}" }

// `codes` are separated by spaces.
fn seal(team: TestClient, round: Str, codes: Str) -> Reply {
  team.post(
    "{round}/lists",
    json.object().put("compounds", codes.words().map(code => Text(code))).finish(),
  )
}

// These lists give the same batch in any order of turns: A1, A2, E1, K1 and P1.
fn Cast.seal_all(self, round: Str) {
  expect seal(@ann, round, "A1 E1 K1").status() == 201
  expect seal(@bo, round, "A1 E2 A2 A3").status() == 201
  expect seal(@cy, round, "K2 P1 K1 P2 A2").status() == 201
}

fn ordered_codes(order: Reply) -> Text {
  List.filled_by(order.int_at("lines.size"), i => order.text_at("lines.{i}.compound")).join(" ")
}

// A1 and K1 are successes, A2 and P1 are misses, and E1 failed.
const usual_results = """
  \{"results": [
    \{"compound": "A1", "solubility_um": 250.5},
    \{"compound": "A2", "solubility_um": 99.999},
    \{"compound": "E1", "failed": true},
    \{"compound": "K1", "solubility_um": 100},
    \{"compound": "P1", "solubility_um": 0}
  ]}
  """

// Has everyone send every request that the server has a route for, apart from those about accounts.
// The writes have no body, so none is accepted unless it's a close.
fn Cast.try_every_route(self, round: Str) -> List<Reply> {
  values: List<Text> = [round.trim_prefix("/rounds/"), "ann", "bo"]
  var replies = List<Reply>()
  for (method, pattern) in scenarios.served_routes() {
    if pattern is "/join" | "/login" | "/logout" { continue }
    for path in scenarios.fill_in_path(pattern, values) {
      for client in [@olga, @lab, @ann, @bo, anonymous()] {
        replies.push(client.call(method, path, ""))
      }
    }
  }

  replies
}

test "no reply has the seed before the results, and it's never logged" {
  with_server(() => {
    since = scenarios.checkpoint()
    cast = sign_up_cast()
    var replies: List<Reply> = [cast.olga.post("/rounds", new_round)]
    round = "/rounds/{replies[0].text_at("id")}"
    replies.append(cast.try_every_route(round))

    for team in [cast.ann, cast.bo, cast.cy] { replies.push(seal(team, round, "A1 E1")) }
    replies.push(cast.olga.post("{round}/close", ""))
    replies.append(cast.try_every_route(round))
    results =
      `{"results": [{"compound": "A1", "failed": true}, {"compound": "E1", "failed": true}]}`
    expect cast.lab.post("{round}/results", results).status() == 204

    seed = cast.ann.get("{round}/report").text_at("seed")
    expect seed.size == 32
    expect not replies.any(reply => reply.contains(seed))
    expect since.places_reached(seed).is_empty()

    // The same search does find it once it's public.
    expect cast.try_every_route(round).any(reply => reply.contains(seed))
  })
}

// The terms of README.md's example, but with a deadline that a scene can wait for.
const example_round = """
  \{"title": "Spring plate", "lab": "lab", "teams": ["ann", "bo"],
   "closes_at": "2027-03-02T09:00:00Z", "places": 4, "budget_cents": 50000, "max_per_family": 2,
   "sample_mg": 2, "success_um": 100, "min_depth": 2,
   "catalog": [
     \{"id": "A1", "family": "amides", "cost_cents": 9000, "stock_mg": 10, "structure": "CC(N)=O"},
     \{"id": "A2", "family": "amides", "cost_cents": 9000, "stock_mg": 1},
     \{"id": "E1", "family": "esters", "cost_cents": 12000, "stock_mg": 10},
     \{"id": "K1", "family": "ketones", "cost_cents": 15000, "stock_mg": 10},
     \{"id": "P1", "family": "phenols", "cost_cents": 5000, "stock_mg": 10}
   ]}
  """

fn Cast.announce_example(self, budget_cents: Int = 50_000, teams: Str = `["ann", "bo"]`) -> Text {
  terms = example_round.replace("50000", "{budget_cents}").replace(`["ann", "bo"]`, teams)
  "/rounds/{@olga.post("/rounds", terms).text_at("id")}"
}

fn Cast.seal_example(self, round: Str) {
  expect seal(@ann, round, "A1 E1 K1").status() == 201
  expect seal(@bo, round, "A2 P1 A1").status() == 201
}

// The example's terms, with this JSON for `controls`.
fn example_with(controls: Str) -> Text {
  example_round.replace(`"min_depth": 2`, `"min_depth": 2, "controls": ` + controls)
}

// Sends a result for each line of the order, and returns the report. Compounds that are in neither
// `successes` nor `failed` are misses.
fn Cast.report(self, round: Str, successes: Str = "A1 A2 A3 A4", failed: Str = "") -> Reply {
  lines = ordered_codes(@lab.get("{round}/order")).words().map(code => {
    line = json.object().put("compound", code)
    if failed.words().has(code) { return line.put("failed", true).finish() }
    line.put("solubility_um", if successes.words().has(code) { 200 } else { 1 }).finish()
  })

  expect @lab.post("{round}/results", `{"results": [` + lines.join(",") + "]}").status() == 204
  @bo.get("{round}/report")
}

// The compounds that a report marks as controls, by id.
fn controls_in(report: Reply) -> Text {
  var codes = List<Text>()
  for at in 0..report.int_at("compounds.size") {
    if report.json_at("compounds.{at}.control") == "true" {
      codes.push(report.text_at("compounds.{at}.compound"))
    }
  }

  codes.join(" ")
}

test "until the results are in, no reply tells which controls were drawn, or how many" {
  with_server(() => {
    cast = sign_up_cast()

    // Each of these rounds orders A1, E1, K1 and P1. The controls may cost 30,750 cents, which
    // pays for two or three of those, as the seed has it.
    terms = example_with("3").replace("50000", "41000")
    var seen = Set<Text>(), counts = Set<Int>()
    for _ in 0..100 {
      round = "/rounds/{cast.olga.post("/rounds", terms).text_at("id")}"
      cast.seal_example(round)
      closed = cast.olga.post("{round}/close", "")
      replies = cast.try_every_route(round).filter(reply => not reply.contains(`"rounds":`))
      text = (replies + [closed]).map(reply => "{reply.status()} {reply.body}").join("\n")
      _ = seen.add(
        text.replace(closed.text_at("id"), "").replace(closed.text_at("seed_sha256"), "")
      )
      _ = counts.add(controls_in(cast.report(round)).words().count())
      if counts.size == 2 { break }
    }

    expect seen.size == 1 and counts == Set.of([2, 3])
  })
}

// The example's terms, with this JSON for `earlier_rounds`.
fn example_after(earlier: Str) -> Text {
  example_round.replace(`"min_depth": 2`, `"min_depth": 2, "earlier_rounds": ` + earlier)
}

// The JSON list of the ids in these rounds' paths.
fn ids_of(rounds: [Str]) -> Text {
  json.encode(rounds.map(round => Text(round.trim_prefix("/rounds/"))))
}

const the_seven = "A1 A2 E1 K1 N1 N2 P1"

fn entry_of(code: Str) -> CatalogEntry {
  (family, cost_cents): (Code, Cents) = match code {
    "A1" | "A2" | "a1" => ("amides", 9_000)
    "E1" => ("esters", 12_000)
    "K1" => ("ketones", 15_000)
    "N1" | "N2" => ("nitriles", 7_000)
    "P1" => ("phenols", 5_000)
    "Z" => ("Z", 6_000)
    else => (Code(code), 100)
  }

  structure: Structure = if code == "A1" { "CC(N)=O" } else { "" }
  stock_mg: Milligrams = if code == "A2" { 1 } else { 10 }
  CatalogEntry { id: Code(code), family, cost_cents, stock_mg, structure }
}

// The example's terms, with these earlier rounds and a catalog of these compounds.
fn terms_after(rounds: [Str], codes: Str = the_seven) -> Text {
  (terms, _) = example_after(ids_of(rounds)).cut_text(`"catalog"`)
  terms + `"catalog": ` + json.encode(codes.words().map(entry_of)) + "}"
}

// Every write of a round, each under a key of its own, so that sending them all again is safe.
fn Cast.play(self, round: Str) -> List<Reply> {
  [
    seal(@ann.with_header("idempotency-key", "seal"), round, "A1 E1 K1"),
    @olga.with_header("idempotency-key", "close").post("{round}/close", ""),
    @lab.with_header("idempotency-key", "results").post("{round}/results", usual_results),
  ]
}

test "whatever fails, what was acknowledged is kept, and retries finish the round" {
  set_time_limit(2m)
  with_server(() => {
    cast = sign_up_cast()
    round = cast.announce()
    expect seal(cast.bo, round, "A1 E2 A2 A3").status() == 201
    expect seal(cast.cy, round, "K2 P1 K1 P2 A2").status() == 201
    replies = simulate(() => cast.play(round))

    saved = cast.olga.get(round)
    if replies[0].end is :status(201) { expect saved.int_at("sealed.size") == 3 }
    if replies[1].end is :status(200) { expect saved.text_at("stage") != "open" }
    if replies[2].end is :status(204) { expect saved.text_at("stage") == "reported" }

    expect cast.play(round).map(reply => reply.status()) == [201, 200, 204]
    expect ordered_codes(cast.lab.get("{round}/order")) == "A1 A2 E1 K1 P1"
    expect cast.lab.get("{round}/report").int_at("teams.0.points") == 3
  })
}

test "while a round is open, nobody else can tell what a team sealed" {
  set_time_limit(2m)
  two_worlds.run(with_server, worlds => {
    cast = sign_up_cast()
    round = cast.announce()
    _ = worlds.secretly_either(
      owner: cast.ann,
      outsiders: [cast.olga, cast.lab, cast.bo, anonymous()],
      () => seal(cast.ann, round, "A1 E1 K1"),
      () => seal(cast.ann, round, "P2 P1"),
    )

    expect cast.olga.post("{round}/close", "").status() == 409
    expect cast.lab.post("{round}/results", usual_results).status() == 409
    for outsider in [cast.lab, cast.bo] {
      expect outsider.post("{round}/close", "").status() == 403
    }

    for outsider in [cast.olga, cast.bo] {
      expect outsider.post("{round}/results", usual_results).status() == 403
    }

    worlds.also_get(["{round}/lists/ann"])
  })
}

test "after closing, the order doesn't tell who wanted what, or how much" {
  set_time_limit(2m)
  two_worlds.run(with_server, worlds => {
    cast = sign_up_cast()
    round = cast.announce()
    expect seal(cast.bo, round, "A1 P1").status() == 201
    expect seal(cast.cy, round, "P1 A2").status() == 201
    _ = worlds.secretly_either(
      owner: cast.ann,
      outsiders: [cast.olga, cast.lab, cast.bo],
      () => seal(cast.ann, round, "A1 E1 K1"),
      () => seal(cast.ann, round, "K1 E2 E1 P1 A2"),
    )

    expect cast.olga.post("{round}/close", "").status() == 200
    expect cast.lab.post("{round}/results", usual_results.replace("P1", "E2")).status() == 400
    for outsider in [cast.olga, cast.bo] {
      expect outsider.post("{round}/results", usual_results).status() == 403
    }

    worlds.also_get(["{round}/lists/ann", "{round}/lists/bo", "{round}/order"])
  })
}

test "nobody else can tell what a team sealed in a void round" {
  set_time_limit(2m)
  two_worlds.run(with_server, worlds => {
    cast = sign_up_cast()
    round = cast.announce_example(budget_cents: 500)
    expect seal(cast.bo, round, "A2 P1 A1").status() == 201
    _ = worlds.secretly_either(
      owner: cast.ann,
      outsiders: [cast.olga, cast.lab, cast.bo],
      () => seal(cast.ann, round, "A1 E1 K1"),
      () => seal(cast.ann, round, "P1 A2"),
    )

    expect cast.olga.post("{round}/close", "").text_at("stage") == "void"
    for outsider in [cast.olga, cast.lab, cast.bo] {
      _ = outsider.post("{round}/results", `{"results": []}`)
      _ = outsider.post("{round}/close", "")
    }

    worlds.also_get(["{round}/lists/ann", "{round}/order", "{round}/report"])
  })
}

test "until the results are in, a team can't tell what a rival's list did to the batch" {
  set_time_limit(2m)
  two_worlds.run(with_server, worlds => {
    cast = sign_up_cast()
    round = cast.announce()
    expect seal(cast.bo, round, "A1 A2 P1 K1").status() == 201
    expect seal(cast.cy, round, "K2 E2").status() == 201

    // Bo gets all that he named in one world, and loses A2 to the limit on amides in the other.
    _ = worlds.secretly_either(
      owner: cast.ann,
      outsiders: [cast.bo, cast.cy, anonymous()],
      () => seal(cast.ann, round, "A1 P1"),
      () => seal(cast.ann, round, "A3 E1 P2"),
    )

    expect cast.olga.post("{round}/close", "").text_at("stage") == "testing"

    // Nor can it tell from a new round that would leave out the batch.
    for codes in [the_seven, "E1 N1"] {
      expect cast.olga.post("/rounds", terms_after([round], codes)).status() == 409
    }

    // These results fit the first world's batch alone.
    results = usual_results.replace(`{"compound": "E1", "failed": true},`, "")
    for team in [cast.bo, cast.cy] {
      expect team.post("{round}/results", results).status() == 403
      expect team.post("{round}/close", "").status() == 403
      expect seal(team, round, "A3 E1").status() == 409
    }

    worlds.also_get(["{round}/lists/ann", "{round}/lists/bo", "{round}/order", "{round}/report"])
  })
}

// A customer is the people of some rounds, which here are one at each stage.
fn set_up_customer(name: Str) -> Customer {
  cast = Cast {
    olga: sign_up("{name}-olga"),
    lab: sign_up("{name}-lab"),
    ann: sign_up("{name}-ann"),
    bo: sign_up("{name}-bo"),
    cy: sign_up("{name}-cy"),
  }

  var terms = new_round.replace("Spring", name).replace(`"lab": "lab"`, `"lab": "` + name + `-lab"`)
  for team in ["ann", "bo", "cy"] {
    terms = terms.replace(json.quote(team), json.quote("{name}-{team}"))
  }

  void = "/rounds/{cast.olga.post("/rounds", terms.replace(": 1000,", ": 0,")).text_at("id")}"
  cast.seal_all(void)
  expect cast.olga.post("{void}/close", "").text_at("stage") == "void"

  terms = terms.replace(`"catalog"`, `"earlier_rounds": ` + ids_of([void]) + `, "catalog"`)
  for steps in reverse 0..4 {
    round = "/rounds/{cast.olga.post("/rounds", terms).text_at("id")}"
    if steps >= 1 { cast.seal_all(round) }
    if steps >= 2 { expect cast.olga.post("{round}/close", "").status() == 200 }
    if steps >= 3 {
      expect cast.lab.post("{round}/results", usual_results).status() == 204
      expect cast.bo.get("{round}/lists/{name}-ann").status() == 200
    }
  }

  Customer { people: [cast.olga, cast.lab, cast.ann, cast.bo, cast.cy] }
}

test "no route lets the people of one round see or change another" {
  set_time_limit(5m)

  // An organizer may name any member, since one laboratory or team can serve many organizers.
  // This also lets off the ids in `earlier_rounds`, which have a scene of their own.
  access_test.run(with_server, set_up_customer, [:shared("POST /rounds")])
}

test "no sequence of requests breaks a rule or causes a panic" (seed: request_search.Seed) {
  set_time_limit(5m)
  request_search.run(with_server, seed, set_up_customer)
}
