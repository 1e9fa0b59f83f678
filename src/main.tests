// These tests run the real server on a simulated network, disk and clock.
import codec
import json
import sha256
import tasks
import server/access_test { Customer }
import server/request_search
import server/scenarios { Reply, TestClient, anonymous, as_user, day, hour, kill, start, wait }
import server/two_worlds
import ./catalog { Code, Structure }
import ./round { Cents, Milligrams }
import ./routes/rounds { CatalogEntry }

with scenarios

fn with_server(scenario: fn()) { scenarios.run(main, scenario) }

fn sign_up(name: Str) -> TestClient {
  as_user(name).with_login(anonymous().post("/join", "name={name}&password={name}+password", :form))
}

// The people of a round: an organizer, a laboratory and three teams.
data Cast { olga: TestClient, lab: TestClient, ann: TestClient, bo: TestClient, cy: TestClient }

fn sign_up_cast() -> Cast {
  Cast {
    olga: sign_up("olga"),
    lab: sign_up("lab"),
    ann: sign_up("ann"),
    bo: sign_up("bo"),
    cy: sign_up("cy"),
  }
}

// A scene begins on 2027-03-01 at 09:00, so this closes a day later.
const new_round = """
  \{"title": "Spring plate", "lab": "lab", "teams": ["ann", "bo", "cy"],
   "closes_at": "2027-03-02T09:00:00Z", "places": 5, "budget_cents": 1000, "max_per_family": 2,
   "sample_mg": 2, "success_um": 100, "min_depth": 2,
   "catalog": [
     \{"id": "A1", "family": "amides", "cost_cents": 100, "stock_mg": 10, "structure": "CC(N)=O"},
     \{"id": "A2", "family": "amides", "cost_cents": 100, "stock_mg": 2},
     \{"id": "A3", "family": "amides", "cost_cents": 100, "stock_mg": 10},
     \{"id": "E1", "family": "esters", "cost_cents": 200, "stock_mg": 10},
     \{"id": "E2", "family": "esters", "cost_cents": 200, "stock_mg": 1},
     \{"id": "K1", "family": "ketones", "cost_cents": 150, "stock_mg": 10},
     \{"id": "K2", "family": "ketones", "cost_cents": 1001, "stock_mg": 10},
     \{"id": "P1", "family": "phenols", "cost_cents": 50, "stock_mg": 10},
     \{"id": "P2", "family": "phenols", "cost_cents": 50, "stock_mg": 10}
   ]}
  """

// Announces the usual round, and returns its path.
fn Cast.announce(self) -> Text { "/rounds/{@olga.post("/rounds", new_round).text_at("id")}" }

// `codes` are separated by spaces.
fn seal(team: TestClient, round: Str, codes: Str) -> Reply {
  team.post(
    "{round}/lists",
    json.object().put("compounds", codes.words().map(code => Text(code))).finish(),
  )
}

// These lists give the same batch in any order of turns: A1, A2, E1, K1 and P1.
fn Cast.seal_all(self, round: Str) {
  expect seal(@ann, round, "A1 E1 K1").status() == 201
  expect seal(@bo, round, "A1 E2 A2 A3").status() == 201
  expect seal(@cy, round, "K2 P1 K1 P2 A2").status() == 201
}

fn ordered_codes(order: Reply) -> Text {
  List.filled_by(order.int_at("lines.size"), i => order.text_at("lines.{i}.compound")).join(" ")
}

// A1 and K1 are successes, A2 and P1 are misses, and E1 failed.
const usual_results = """
  \{"results": [
    \{"compound": "A1", "solubility_um": 250.5},
    \{"compound": "A2", "solubility_um": 99.999},
    \{"compound": "E1", "failed": true},
    \{"compound": "K1", "solubility_um": 100},
    \{"compound": "P1", "solubility_um": 0}
  ]}
  """

// Has everyone send every request that the server has a route for, apart from those about accounts.
// The writes have no body, so none is accepted unless it's a close.
fn Cast.try_every_route(self, round: Str) -> List<Reply> {
  values: List<Text> = [round.trim_prefix("/rounds/"), "ann", "bo"]
  var replies = List<Reply>()
  for (method, pattern) in scenarios.served_routes() {
    if pattern is "/join" | "/login" | "/logout" { continue }
    for path in scenarios.fill_in_path(pattern, values) {
      for client in [@olga, @lab, @ann, @bo, anonymous()] {
        replies.push(client.call(method, path, ""))
      }
    }
  }

  replies
}

test "no reply has the seed before the results, and it's never logged" {
  with_server(() => {
    since = scenarios.checkpoint()
    cast = sign_up_cast()
    var replies: List<Reply> = [cast.olga.post("/rounds", new_round)]
    round = "/rounds/{replies[0].text_at("id")}"
    replies.append(cast.try_every_route(round))

    for team in [cast.ann, cast.bo, cast.cy] { replies.push(seal(team, round, "A1 E1")) }
    replies.push(cast.olga.post("{round}/close", ""))
    replies.append(cast.try_every_route(round))
    results =
      `{"results": [{"compound": "A1", "failed": true}, {"compound": "E1", "failed": true}]}`
    expect cast.lab.post("{round}/results", results).status() == 204

    seed = cast.ann.get("{round}/report").text_at("seed")
    expect seed.size == 32
    expect not replies.any(reply => reply.contains(seed))
    expect since.places_reached(seed).is_empty()

    // The same search does find it once it's public.
    expect cast.try_every_route(round).any(reply => reply.contains(seed))
  })
}

// The terms of README.md's example, but with a deadline that a scene can wait for.
const example_round = """
  \{"title": "Spring plate", "lab": "lab", "teams": ["ann", "bo"],
   "closes_at": "2027-03-02T09:00:00Z", "places": 4, "budget_cents": 50000, "max_per_family": 2,
   "sample_mg": 2, "success_um": 100, "min_depth": 2,
   "catalog": [
     \{"id": "A1", "family": "amides", "cost_cents": 9000, "stock_mg": 10, "structure": "CC(N)=O"},
     \{"id": "A2", "family": "amides", "cost_cents": 9000, "stock_mg": 1},
     \{"id": "E1", "family": "esters", "cost_cents": 12000, "stock_mg": 10},
     \{"id": "K1", "family": "ketones", "cost_cents": 15000, "stock_mg": 10},
     \{"id": "P1", "family": "phenols", "cost_cents": 5000, "stock_mg": 10}
   ]}
  """

fn Cast.announce_example(self, budget_cents: Int = 50_000, teams: Str = `["ann", "bo"]`) -> Text {
  terms = example_round.replace("50000", "{budget_cents}").replace(`["ann", "bo"]`, teams)
  "/rounds/{@olga.post("/rounds", terms).text_at("id")}"
}

fn Cast.seal_example(self, round: Str) {
  expect seal(@ann, round, "A1 E1 K1").status() == 201
  expect seal(@bo, round, "A2 P1 A1").status() == 201
}

// A reply's status and error code, as in "403 sealed".
fn refusal_of(reply: Reply) -> Text {
  if reply.status() < 400 { "not refused" } else { "{reply.status()} {reply.text_at("error")}" }
}

// Tries each route of a void round, in which Ann sealed the example's list.
fn Cast.expect_void(self, round: Str) {
  for other in [@bo, @olga, @lab] {
    expect refusal_of(other.get("{round}/lists/ann")) == "403 sealed"
  }

  expect @ann.get("{round}/lists/ann").json_at("entries")
    == `[{"compound":"A1"},{"compound":"E1"},{"compound":"K1"}]`

  for client in [@ann, @bo, @olga, @lab] {
    expect client.get(round).text_at("stage") == "void"
    expect client.get("{round}/catalog").int_at("catalog.size") == 5
    expect refusal_of(client.get("{round}/order")) == "409 void"
    expect refusal_of(client.get("{round}/report")) == "409 void"
  }

  expect refusal_of(@lab.post("{round}/results", `{"results": []}`)) == "409 void"
  expect refusal_of(@ann.post("{round}/results", `{"results": []}`)) == "403 wrong_role"
  expect refusal_of(@olga.post("{round}/close", "")) == "409 closed"
  expect refusal_of(@ann.post("{round}/close", "")) == "403 wrong_role"
  expect refusal_of(seal(@ann, round, "P1 A1")) == "409 already_sealed"

  // Cy has no part in the example.
  for path in ["", "/catalog", "/lists/ann", "/order", "/report"] {
    expect @cy.get("{round}{path}").status() == 404
  }
}

// The example's terms, with this JSON for `controls`.
fn example_with(controls: Str) -> Text {
  example_round.replace(`"min_depth": 2`, `"min_depth": 2, "controls": ` + controls)
}

// Sends a result for each line of the order, and returns the report. Compounds that are in neither
// `successes` nor `failed` are misses.
fn Cast.report(self, round: Str, successes: Str = "A1 A2 A3 A4", failed: Str = "") -> Reply {
  lines = ordered_codes(@lab.get("{round}/order")).words().map(code => {
    line = json.object().put("compound", code)
    if failed.words().has(code) { return line.put("failed", true).finish() }
    line.put("solubility_um", if successes.words().has(code) { 200 } else { 1 }).finish()
  })

  expect @lab.post("{round}/results", `{"results": [` + lines.join(",") + "]}").status() == 204
  @bo.get("{round}/report")
}

// The compounds that a report marks as controls, by id.
fn controls_in(report: Reply) -> Text {
  var codes = List<Text>()
  for at in 0..report.int_at("compounds.size") {
    if report.json_at("compounds.{at}.control") == "true" {
      codes.push(report.text_at("compounds.{at}.compound"))
    }
  }

  codes.join(" ")
}

// These compounds in the order that README.md says they're tried as controls.
fn draw_order(seed: Str, codes: Str) -> List<Text> {
  codes.words().map(code => Text(code)).sorted_by(code => codec.hex(sha256.sha256("{seed}/{code}")))
}

fn by_hash(report: Reply, codes: Str) -> List<Text> { draw_order(report.text_at("seed"), codes) }

test "until the results are in, no reply tells which controls were drawn, or how many" {
  with_server(() => {
    cast = sign_up_cast()

    // Each of these rounds orders A1, E1, K1 and P1. The controls may cost 30,750 cents, which
    // pays for two or three of those, as the seed has it.
    terms = example_with("3").replace("50000", "41000")
    var seen = Set<Text>(), counts = Set<Int>()
    for _ in 0..100 {
      round = "/rounds/{cast.olga.post("/rounds", terms).text_at("id")}"
      cast.seal_example(round)
      closed = cast.olga.post("{round}/close", "")
      replies = cast.try_every_route(round).filter(reply => not reply.contains(`"rounds":`))
      text = (replies + [closed]).map(reply => "{reply.status()} {reply.body}").join("\n")
      _ = seen.add(
        text.replace(closed.text_at("id"), "").replace(closed.text_at("seed_sha256"), "")
      )
      _ = counts.add(controls_in(cast.report(round)).words().count())
      if counts.size == 2 { break }
    }

    expect seen.size == 1 and counts == Set.of([2, 3])
  })
}

// The example's terms, with this JSON for `earlier_rounds`.
fn example_after(earlier: Str) -> Text {
  example_round.replace(`"min_depth": 2`, `"min_depth": 2, "earlier_rounds": ` + earlier)
}

// The JSON list of the ids in these rounds' paths.
fn ids_of(rounds: [Str]) -> Text {
  json.encode(rounds.map(round => Text(round.trim_prefix("/rounds/"))))
}

// A refusal's status and field, as in "400 catalog".
fn fault_of(reply: Reply) -> Text {
  if reply.status() < 400 { "not refused" } else { "{reply.status()} {reply.text_at("field")}" }
}

const the_seven = "A1 A2 E1 K1 N1 N2 P1"

fn entry_of(code: Str) -> CatalogEntry {
  (family, cost_cents): (Code, Cents) = match code {
    "A1" | "A2" | "a1" => ("amides", 9_000)
    "E1" => ("esters", 12_000)
    "K1" => ("ketones", 15_000)
    "N1" | "N2" => ("nitriles", 7_000)
    "P1" => ("phenols", 5_000)
    "Z" => ("Z", 6_000)
    else => (Code(code), 100)
  }

  structure: Structure = if code == "A1" { "CC(N)=O" } else { "" }
  stock_mg: Milligrams = if code == "A2" { 1 } else { 10 }
  CatalogEntry { id: Code(code), family, cost_cents, stock_mg, structure }
}

// The example's terms, with these earlier rounds and a catalog of these compounds.
fn terms_after(rounds: [Str], codes: Str = the_seven) -> Text {
  (terms, _) = example_after(ids_of(rounds)).cut_text(`"catalog"`)
  terms + `"catalog": ` + json.encode(codes.words().map(entry_of)) + "}"
}

fn Cast.announce_on(self, terms: Str) -> Text {
  reply = @olga.post("/rounds", terms)
  expect reply.status() == 201
  "/rounds/{reply.text_at("id")}"
}

// Announces a round, and returns the ids in its catalog.
fn Cast.left_by(self, terms: Str) -> Text { @catalog_codes(@announce_on(terms)) }

fn Cast.catalog_codes(self, round: Str) -> Text {
  catalog = @olga.get("{round}/catalog")
  List.filled_by(catalog.int_at("catalog.size"), at => catalog.text_at("catalog.{at}.id")).join(" ")
}

const example_results = """
  \{"results": [
    \{"compound": "A1", "solubility_um": 250.5}, \{"compound": "E1", "failed": true},
    \{"compound": "K1", "solubility_um": 140}, \{"compound": "P1", "solubility_um": 3.2}
  ]}
  """

// As in "C1 C2 C3".
fn numbered(letter: Str, count: Size) -> Text {
  List.filled_by(count, at => "{letter}{at + 1}").join(" ")
}

// The same terms for Cy and Dee, who have no part in the example.
fn for_other_teams(terms: Str) -> Text { terms.replace(`["ann", "bo"]`, `["cy", "dee"]`) }

fn with_min_depth(terms: Str, min_depth: Int) -> Text {
  terms.replace(`"min_depth": 2`, `"min_depth": ` + "{min_depth}")
}

// The files that the last build with no void stage left in a scene, apart from its spare room. It
// ran three of the example's rounds until 2027-03-02 at 09:00. They can't be made again, since the
// store's rules now refuse two of them.
const data_before_void = embed "../test/data_before_void/"

const old_empty_round = "/rounds/0668a13e0a03b8069590359e87b3b789"
const old_lone_round = "/rounds/0668a13e0a75008797d9559a593df0cd"
const old_open_round = "/rounds/0668a13e0ab3805ee6f78e91489777de"  // It closes two days later.

fn log_in(name: Str) -> TestClient {
  as_user(name)
    .with_login(anonymous().post("/login", "name={name}&password={name}+password", :form))
}

fn with_old_data(files: [(Str, [u8])], scenario: fn(Cast)) {
  scenarios.run(main, autostart: false, () => {
    for (name, bytes) in files { scenarios.write_file("data/{name}", bytes) }
    scenarios.move_clock(day + hour)
    start([])
    scenario(Cast {
      olga: log_in("olga"),
      lab: log_in("lab"),
      ann: log_in("ann"),
      bo: log_in("bo"),
      cy: log_in("cy"),
    })
  })
}

test "an old round that was reported with an empty batch reads as it did" {
  with_old_data(data_before_void, cast => {
    expect cast.bo.get(old_empty_round).text_at("stage") == "reported"
    for (path, body) in [
      ("order", `{"sample_mg":2,"total_cents":0,"lines":[]}`),
      (
        "report",
        `{"seed":"d6199d74cd017905508be472af42e720","turn_order":["bo","ann"],"depth":0,"teams":[{"team":"ann","rank":null,"points":null,"successes_at_depth":null,"successes":0,"misses":0,"failed":0,"beats_controls":null,"clearly_ahead_of":[]},{"team":"bo","rank":null,"points":null,"successes_at_depth":null,"successes":0,"misses":0,"failed":0,"beats_controls":null,"clearly_ahead_of":[]}],"compounds":[],"controls":{"successes":0,"misses":0,"failed":0},"clear_winner":null}`,
      ),
      (
        "lists/ann",
        `{"team":"ann","entries":[{"compound":"A1","fate":"over_budget"},{"compound":"E1","fate":"over_budget"},{"compound":"K1","fate":"over_budget"}]}`,
      ),
      (
        "lists/bo",
        `{"team":"bo","entries":[{"compound":"A2","fate":"out_of_stock"},{"compound":"P1","fate":"over_budget"},{"compound":"A1","fate":"over_budget"}]}`,
      ),
    ] {
      expect cast.bo.get("{old_empty_round}/{path}").body == body
    }
  })
}

test "an old round that was drafted from a lone list keeps its order, and takes its results" {
  with_old_data(data_before_void, cast => {
    expect cast.lab.get(old_lone_round).text_at("stage") == "testing"
    order = cast.lab.get("{old_lone_round}/order")
    expect ordered_codes(order) == "A1 E1 K1" and order.int_at("total_cents") == 36_000

    results = """
      \{"results": [
        \{"compound": "A1", "solubility_um": 250.5},
        \{"compound": "E1", "failed": true},
        \{"compound": "K1", "solubility_um": 140}
      ]}
      """
    expect cast.lab.post("{old_lone_round}/results", results).status() == 204
    expect cast.bo.get("{old_lone_round}/report").int_at("teams.0.points") == 3
  })
}

test "an old round that's still open with a lone list becomes void at its deadline" {
  with_old_data(data_before_void, cast => {
    expect cast.lab.get(old_open_round).text_at("stage") == "open"
    wait(2 * day)
    cast.expect_void(old_open_round)
  })
}

// The files that the last build with no controls left in a scene, apart from its spare room. In
// both of its rounds Ann sealed A1 to A6, and Bo sealed B1 to B6. Only A1 to A4 were successes.
const data_before_controls = embed "../test/data_before_controls/"

const reported_without_controls = "/rounds/0668a13e0a03b8069590359e87b3b789"
const open_without_controls = "/rounds/0668a13e0a55c0f5a68c92451acad62d"

test "a report from before there were controls keeps every value" {
  with_old_data(data_before_controls, cast => {
    expect cast.bo.get(reported_without_controls).int_at("controls") == 0
    report = cast.bo.get("{reported_without_controls}/report")
    expect report.body.starts_with(
      `{"seed":"d6199d74cd017905508be472af42e720","turn_order":["bo","ann"],"depth":6,`
    )

    for at, team in [
      `{"team":"ann","rank":1,"points":18,"successes_at_depth":4,"successes":4,"misses":2,"failed":0,"beats_controls":null,"clearly_ahead_of":["bo"]}`,
      `{"team":"bo","rank":2,"points":0,"successes_at_depth":0,"successes":0,"misses":6,"failed":0,"beats_controls":null,"clearly_ahead_of":[]}`,
    ] {
      expect report.json_at("teams.{at}") == team
    }

    expect report.json_at("controls") == `{"successes":0,"misses":0,"failed":0}`
    expect report.text_at("clear_winner") == "ann"
    expect report.int_at("compounds.size") == 12
    for at, code in "A1 A2 A3 A4 A5 A6 B1 B2 B3 B4 B5 B6".words().list() {
      (outcome, solubility) = if at < 4 { ("success", "200") } else { ("miss", "1") }
      team = if at < 6 { "ann" } else { "bo" }
      expect report.json_at("compounds.{at}")
        == "\{\"compound\":\"{code}\",\"outcome\":\"{outcome}\","
          + "\"solubility_um\":{solubility}.000000,\"named_by\":[\"{team}\"],\"control\":false}"
    }
  })
}

test "a round that was open before there were controls closes with none" {
  with_old_data(data_before_controls, cast => {
    expect cast.olga.post("{open_without_controls}/close", "").text_at("stage") == "testing"
    expect ordered_codes(cast.lab.get("{open_without_controls}/order"))
      == "A1 A2 A3 A4 A5 A6 B1 B2 B3 B4 B5 B6"
  })
}

test "rounds that older builds saved can be listed" {
  with_old_data(data_before_void, cast => {
    terms = terms_after([old_empty_round, old_open_round]).replace("2027-03-02", "2027-03-09")
    expect fault_of(cast.olga.post("/rounds", terms)) == "409 earlier_rounds[1]"
    wait(2 * day)
    expect cast.left_by(terms) == the_seven
  })

  with_old_data(data_before_controls, cast => {
    terms = terms_after([reported_without_controls]).replace("2027-03-02", "2027-03-09")
    expect cast.left_by(terms) == "E1 K1 N1 N2 P1"
  })
}

// The files that were left in a scene, apart from its spare room, by the last build whose draw
// passed over dear compounds. It also took any listed round, and any `min_depth` up to `places`.
// Its open rounds close on 2027-03-04 at 09:00.
const data_with_old_draw = embed "../test/data_with_old_draw/"

// C1 to C20 cost 100 cents, and D1 to D5 cost 10,000, which is more than the controls' share. Ann
// sealed D1 to D5, and Bo sealed C1 and C2. Only D1 was a success.
const reported_with_old_draw = "/rounds/0668b55be17f10103843f7109746f9f8"

// It has C1 to C20 and Z, and asks for 10 controls with 5,000 cents as their share. Both teams have
// sealed.
const open_with_old_draw = "/rounds/0668b55be280e0e82179318be6cd033e"

// The first is the example, and the second listed it under the idempotency key "after".
const old_testing_round = "/rounds/0668b55be2d6d0626363c3b0c05a3ee1"
const old_round_after_testing = "/rounds/0668b55be353d09753d76f08d9eda43a"

// It has only A1, and a `min_depth` of 3. Its idempotency key was "short".
const old_short_round = "/rounds/0668b55be37310935d38482ddbd48b04"

test "a round whose draw passed over a dear compound keeps its order, controls and fates" {
  with_old_data(data_with_old_draw, cast => {
    round = reported_with_old_draw
    codes = "{numbered("C", 20)} {numbered("D", 5)}"
    order = cast.lab.get("{round}/order")
    expect ordered_codes(order) == codes.words().list().sorted().join(" ")
    expect order.int_at("total_cents") == 52_000

    report = cast.bo.get("{round}/report")
    expect by_hash(report, codes)[7] == "D1"
    expect controls_in(report) == numbered("C", 20).words().list().sorted().join(" ")

    expect cast.ann.get("{round}/lists/bo").json_at("entries")
      == `[{"compound":"C1","fate":"shared"},{"compound":"C2","fate":"shared"}]`
    list = cast.bo.get("{round}/lists/ann")
    for at in 0..5 { expect list.text_at("entries.{at}.fate") == "ordered" }
  })
}

test "an old report in which one success beat the controls says it didn't, and keeps all else" {
  with_old_data(data_with_old_draw, cast => {
    codes = "{numbered("C", 20)} {numbered("D", 5)}".words().list().sorted()
    rows = codes.map(code => {
      (outcome, solubility) = if code == "D1" { ("success", "200") } else { ("miss", "1") }
      is_control = code.starts_with("C")
      named_by = if code is "C1" | "C2" { `["bo"]` } else if is_control { "[]" } else { `["ann"]` }
      "\{\"compound\":\"{code}\",\"outcome\":\"{outcome}\",\"solubility_um\":{solubility}.000000,"
        + "\"named_by\":{named_by},\"control\":{is_control}}"
    })

    before = `{"seed":"7321b71468bbd3f1ff48794038ff7d69","turn_order":["ann","bo"],"depth":2,"teams":[{"team":"ann","rank":1,"points":2,"successes_at_depth":1,"successes":1,"misses":4,"failed":0,"beats_controls":true,"clearly_ahead_of":[]},{"team":"bo","rank":2,"points":0,"successes_at_depth":0,"successes":0,"misses":2,"failed":0,"beats_controls":null,"clearly_ahead_of":[]}],"compounds":[`
      + rows.join(",")
      + `],"controls":{"successes":0,"misses":20,"failed":0},"clear_winner":null}`
    expect cast.bo.get("{reported_with_old_draw}/report").body
      == before.replace(`"beats_controls":true`, `"beats_controls":false`)
  })
}

test "a round that was open while the draw passed over dear compounds closes with today's draw" {
  with_old_data(data_with_old_draw, cast => {
    expect cast.olga.post("{open_with_old_draw}/close", "").text_at("stage") == "testing"
    report = cast.report(open_with_old_draw)
    order = by_hash(report, "{numbered("C", 20)} Z")
    expect order[9] == "Z" and controls_in(report) == order[..9].sorted().join(" ")
  })
}

test "an old round that listed a testing one keeps its catalog, and a repeat gets its first reply" {
  with_old_data(data_with_old_draw, cast => {
    expect cast.catalog_codes(old_round_after_testing) == "A2 N1 N2"
    terms = for_other_teams(terms_after([old_testing_round])).replace("2027-03-02", "2027-03-04")
    repeat = cast.olga.with_header("idempotency-key", "after").post("/rounds", terms)
    expect repeat.status() == 201 and repeat.body == cast.olga.get(old_round_after_testing).body

    // E1 fails, and stays out.
    expect cast.lab.post("{old_testing_round}/results", example_results).status() == 204
    expect cast.cy.get("{old_round_after_testing}/catalog").json_at("catalog")
      == json.encode("A2 N1 N2".words().map(entry_of))
  })
}

test "an old round in which no list can be sealed reads as it did, and is void at its deadline" {
  with_old_data(data_with_old_draw, cast => {
    round = cast.olga.get(old_short_round)
    expect round.body
      == `{"id":"0668b55be37310935d38482ddbd48b04","stage":"open","your_role":"organizer","title":"Spring plate","organizer":"olga","lab":"lab","teams":["ann","bo"],"sealed":[],"closes_at":"2027-03-04T09:00:00.000Z","seed_sha256":"28db3e86f779c27b8f7bdfe4ab61e30b35ae3fac5b6cf0055f44ba2018c1ca78","places":4,"budget_cents":50000,"max_per_family":2,"sample_mg":2,"success_um":100.000000,"min_depth":3,"controls":0}`
    expect cast.catalog_codes(old_short_round) == "A1"

    terms = with_min_depth(terms_after([], "A1"), 3).replace("2027-03-02", "2027-03-04")
    expect cast.olga.with_header("idempotency-key", "short").post("/rounds", terms).body
      == round.body

    wait(2 * day)
    expect cast.olga.get(old_short_round).body == round.body.replace(`"open"`, `"void"`)
  })
}

// Every write of a round, each under a key of its own, so that sending them all again is safe.
fn Cast.play(self, round: Str) -> List<Reply> {
  [
    seal(@ann.with_header("idempotency-key", "seal"), round, "A1 E1 K1"),
    @olga.with_header("idempotency-key", "close").post("{round}/close", ""),
    @lab.with_header("idempotency-key", "results").post("{round}/results", usual_results),
  ]
}

test "whatever fails, what was acknowledged is kept, and retries finish the round" {
  set_time_limit(2m)
  with_server(() => {
    cast = sign_up_cast()
    round = cast.announce()
    expect seal(cast.bo, round, "A1 E2 A2 A3").status() == 201
    expect seal(cast.cy, round, "K2 P1 K1 P2 A2").status() == 201
    replies = simulate(() => cast.play(round))

    saved = cast.olga.get(round)
    if replies[0].end is :status(201) { expect saved.int_at("sealed.size") == 3 }
    if replies[1].end is :status(200) { expect saved.text_at("stage") != "open" }
    if replies[2].end is :status(204) { expect saved.text_at("stage") == "reported" }

    expect cast.play(round).map(reply => reply.status()) == [201, 200, 204]
    expect ordered_codes(cast.lab.get("{round}/order")) == "A1 A2 E1 K1 P1"
    expect cast.lab.get("{round}/report").int_at("teams.0.points") == 3
  })
}

test "while a round is open, nobody else can tell what a team sealed" {
  set_time_limit(2m)
  two_worlds.run(with_server, worlds => {
    cast = sign_up_cast()
    round = cast.announce()
    _ = worlds.secretly_either(
      owner: cast.ann,
      outsiders: [cast.olga, cast.lab, cast.bo, anonymous()],
      () => seal(cast.ann, round, "A1 E1 K1"),
      () => seal(cast.ann, round, "P2 P1"),
    )

    expect cast.olga.post("{round}/close", "").status() == 409
    expect cast.lab.post("{round}/results", usual_results).status() == 409
    for outsider in [cast.lab, cast.bo] {
      expect outsider.post("{round}/close", "").status() == 403
    }

    for outsider in [cast.olga, cast.bo] {
      expect outsider.post("{round}/results", usual_results).status() == 403
    }

    worlds.also_get(["{round}/lists/ann"])
  })
}

test "after closing, the order doesn't tell who wanted what, or how much" {
  set_time_limit(2m)
  two_worlds.run(with_server, worlds => {
    cast = sign_up_cast()
    round = cast.announce()
    expect seal(cast.bo, round, "A1 P1").status() == 201
    expect seal(cast.cy, round, "P1 A2").status() == 201
    _ = worlds.secretly_either(
      owner: cast.ann,
      outsiders: [cast.olga, cast.lab, cast.bo],
      () => seal(cast.ann, round, "A1 E1 K1"),
      () => seal(cast.ann, round, "K1 E2 E1 P1 A2"),
    )

    expect cast.olga.post("{round}/close", "").status() == 200
    expect cast.lab.post("{round}/results", usual_results.replace("P1", "E2")).status() == 400
    for outsider in [cast.olga, cast.bo] {
      expect outsider.post("{round}/results", usual_results).status() == 403
    }

    worlds.also_get(["{round}/lists/ann", "{round}/lists/bo", "{round}/order"])
  })
}

test "nobody else can tell what a team sealed in a void round" {
  set_time_limit(2m)
  two_worlds.run(with_server, worlds => {
    cast = sign_up_cast()
    round = cast.announce_example(budget_cents: 500)
    expect seal(cast.bo, round, "A2 P1 A1").status() == 201
    _ = worlds.secretly_either(
      owner: cast.ann,
      outsiders: [cast.olga, cast.lab, cast.bo],
      () => seal(cast.ann, round, "A1 E1 K1"),
      () => seal(cast.ann, round, "P1 A2"),
    )

    expect cast.olga.post("{round}/close", "").text_at("stage") == "void"
    for outsider in [cast.olga, cast.lab, cast.bo] {
      _ = outsider.post("{round}/results", `{"results": []}`)
      _ = outsider.post("{round}/close", "")
    }

    worlds.also_get(["{round}/lists/ann", "{round}/order", "{round}/report"])
  })
}

test "until the results are in, a team can't tell what a rival's list did to the batch" {
  set_time_limit(2m)
  two_worlds.run(with_server, worlds => {
    cast = sign_up_cast()
    round = cast.announce()
    expect seal(cast.bo, round, "A1 A2 P1 K1").status() == 201
    expect seal(cast.cy, round, "K2 E2").status() == 201

    // Bo gets all that he named in one world, and loses A2 to the limit on amides in the other.
    _ = worlds.secretly_either(
      owner: cast.ann,
      outsiders: [cast.bo, cast.cy, anonymous()],
      () => seal(cast.ann, round, "A1 P1"),
      () => seal(cast.ann, round, "A3 E1 P2"),
    )

    expect cast.olga.post("{round}/close", "").text_at("stage") == "testing"

    // Nor can it tell from a new round that would leave out the batch.
    for codes in [the_seven, "E1 N1"] {
      expect cast.olga.post("/rounds", terms_after([round], codes)).status() == 409
    }

    // These results fit the first world's batch alone.
    results = usual_results.replace(`{"compound": "E1", "failed": true},`, "")
    for team in [cast.bo, cast.cy] {
      expect team.post("{round}/results", results).status() == 403
      expect team.post("{round}/close", "").status() == 403
      expect seal(team, round, "A3 E1").status() == 409
    }

    worlds.also_get(["{round}/lists/ann", "{round}/lists/bo", "{round}/order", "{round}/report"])
  })
}

// A customer is the people of some rounds, which here are one at each stage.
fn set_up_customer(name: Str) -> Customer {
  cast = Cast {
    olga: sign_up("{name}-olga"),
    lab: sign_up("{name}-lab"),
    ann: sign_up("{name}-ann"),
    bo: sign_up("{name}-bo"),
    cy: sign_up("{name}-cy"),
  }

  var terms = new_round.replace("Spring", name).replace(`"lab": "lab"`, `"lab": "` + name + `-lab"`)
  for team in ["ann", "bo", "cy"] {
    terms = terms.replace(json.quote(team), json.quote("{name}-{team}"))
  }

  void = "/rounds/{cast.olga.post("/rounds", terms.replace(": 1000,", ": 0,")).text_at("id")}"
  cast.seal_all(void)
  expect cast.olga.post("{void}/close", "").text_at("stage") == "void"

  terms = terms.replace(`"catalog"`, `"earlier_rounds": ` + ids_of([void]) + `, "catalog"`)
  for steps in reverse 0..4 {
    round = "/rounds/{cast.olga.post("/rounds", terms).text_at("id")}"
    if steps >= 1 { cast.seal_all(round) }
    if steps >= 2 { expect cast.olga.post("{round}/close", "").status() == 200 }
    if steps >= 3 {
      expect cast.lab.post("{round}/results", usual_results).status() == 204
      expect cast.bo.get("{round}/lists/{name}-ann").status() == 200
    }
  }

  Customer { people: [cast.olga, cast.lab, cast.ann, cast.bo, cast.cy] }
}

test "no route lets the people of one round see or change another" {
  set_time_limit(5m)

  // An organizer may name any member, since one laboratory or team can serve many organizers.
  // This also lets off the ids in `earlier_rounds`, which have a scene of their own.
  access_test.run(with_server, set_up_customer, [:shared("POST /rounds")])
}

test "no sequence of requests breaks a rule or causes a panic" (seed: request_search.Seed) {
  set_time_limit(5m)
  request_search.run(with_server, seed, set_up_customer)
}
