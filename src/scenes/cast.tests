// The people of a round, and what they do. A scene runs the real server on a simulated network,
// disk and clock, and each file in this folder has the scenes on one subject.
import json
import server/scenarios { Reply, TestClient, anonymous, as_user }
import /src/main
import ./plans { failed, measured, Plan, ResultLine }
import ./replies { column, ordered_codes }

// An organizer, a laboratory and three teams.
pub data Cast { olga: TestClient, lab: TestClient, ann: TestClient, bo: TestClient, cy: TestClient }

pub fn cast_of(client_for: fn(Str) -> TestClient) -> Cast {
  Cast {
    olga: client_for("olga"),
    lab: client_for("lab"),
    ann: client_for("ann"),
    bo: client_for("bo"),
    cy: client_for("cy"),
  }
}

pub fn sign_up(name: Str) -> TestClient { enter("/join", name) }
pub fn log_in(name: Str) -> TestClient { enter("/login", name) }

fn enter(route: Str, name: Str) -> TestClient {
  as_user(name).with_login(anonymous().post(route, "name={name}&password={name}+password", :form))
}

pub fn with_server(scene: fn()) { scenarios.run(main.main, scene) }

// Starts a new server, on which the cast has joined.
pub fn with_cast(scene: fn(Cast)) { with_server(() => scene(cast_of(sign_up))) }

// These are the four writes of a round. A round is given by its path, and they check nothing.
pub fn announce(organizer: TestClient, plan: Plan = Plan {}) -> Reply {
  organizer.post("/rounds", json.encode(plan))
}

// `codes` are separated by spaces.
pub fn seal(team: TestClient, round: Str, codes: Str) -> Reply {
  compounds = codes.words().map(code => Text(code))
  team.post("{round}/lists", json.object().put("compounds", compounds).finish())
}

pub fn close(organizer: TestClient, round: Str) -> Reply { organizer.post("{round}/close", "") }

pub fn send_results(lab: TestClient, round: Str, lines: [ResultLine]) -> Reply {
  lab.post("{round}/results", json.object().put("results", lines).finish())
}

// The path of the round that an announcement saved.
pub fn path_of(announced: Reply) -> Text {
  expect announced.status() == 201
  "/rounds/{announced.text_at("id")}"
}

// These are a round's stages, and `sealed` is one that's open and has its plan's lists.
pub type Progress = open | sealed | void | testing | reported

// This is how a scene sets up a round. It plays the plan that far, and returns the round's path.
pub fn Cast.round_at(self, progress: Progress, plan: Plan = Plan {}) -> Text {
  round = path_of(announce(@olga, plan))
  if progress is :open { return round }

  @seal_lists(round, plan)
  if progress is :sealed { return round }

  closed = close(@olga, round)
  expect closed.status() == 200
  expect closed.text_at("stage") == if progress is :void { "void" } else { "testing" }
  if progress is :reported {
    expect send_results(@lab, round, plan.results).status() == 204
  }

  round
}

pub fn Cast.seal_lists(self, round: Str, plan: Plan = Plan {}) {
  for (team, codes) in [(@ann, plan.ann), (@bo, plan.bo), (@cy, plan.cy)] {
    if not codes.is_empty() { expect seal(team, round, codes).status() == 201 }
  }
}

// Sends a result for each line of the order, and returns the report. Compounds that are in neither
// `successes` nor `failures` are misses.
pub fn Cast.report(self, round: Str, successes: Str = "", failures: Str = "") -> Reply {
  lines = ordered_codes(@lab.get("{round}/order")).words().map(code => {
    if failures.words().has(code) { return failed(code) }
    measured(code, if successes.words().has(code) { 200 } else { 1 })
  })

  expect send_results(@lab, round, lines).status() == 204
  @bo.get("{round}/report")
}

pub fn Cast.catalog_codes(self, round: Str) -> Text {
  column(@olga.get("{round}/catalog"), "catalog", "id")
}

// Announces a round, and returns the ids in its catalog.
pub fn Cast.left_by(self, plan: Plan) -> Text { @catalog_codes(@round_at(:open, plan)) }
