// Starting on the data that older builds wrote, which is kept in test/.
import json
import server/scenarios { day, hour, start, wait }
import /src/main
import ./cast { announce, Cast, cast_of, close, log_in, send_results }
import ./plans {
  all_seven, as_shown, compounds, example_results, failed, measured, numbered, Plan, sequel,
}
import ./replies { body_with, controls_in, fault_of, ordered_codes }
import ./seeds { draw_order }
import ./void { expect_void }

with scenarios

fn with_old_data(files: [(Str, [u8])], scene: fn(Cast)) {
  scenarios.run(main.main, autostart: false, () => {
    for (name, bytes) in files { scenarios.write_file("data/{name}", bytes) }
    scenarios.move_clock(day + hour)
    start([])
    scene(cast_of(log_in))
  })
}

// The files that the last build with no void stage left in a scene, apart from its spare room. It
// ran three of the example's rounds until 2027-03-02 at 09:00. They can't be made again, since the
// store's rules now refuse two of them.
const data_before_void = embed "../../test/data_before_void/"

const old_empty_round = "/rounds/0668a13e0a03b8069590359e87b3b789"
const old_lone_round = "/rounds/0668a13e0a75008797d9559a593df0cd"
const old_open_round = "/rounds/0668a13e0ab3805ee6f78e91489777de"  // It closes two days later.

test "an old round that was reported with an empty batch reads as it did" {
  with_old_data(data_before_void, cast => {
    expect cast.bo.get(old_empty_round).text_at("stage") == "reported"
    for (path, body) in [
      ("order", `{"sample_mg":2,"total_cents":0,"lines":[]}`),
      (
        "report",
        `{"seed":"d6199d74cd017905508be472af42e720","turn_order":["bo","ann"],"depth":0,"teams":[{"team":"ann","rank":null,"points":null,"successes_at_depth":null,"successes":0,"misses":0,"failed":0,"beats_controls":null,"clearly_ahead_of":[]},{"team":"bo","rank":null,"points":null,"successes_at_depth":null,"successes":0,"misses":0,"failed":0,"beats_controls":null,"clearly_ahead_of":[]}],"compounds":[],"controls":{"successes":0,"misses":0,"failed":0},"clear_winner":null}`,
      ),
      (
        "lists/ann",
        `{"team":"ann","entries":[{"compound":"A1","fate":"over_budget"},{"compound":"E1","fate":"over_budget"},{"compound":"K1","fate":"over_budget"}]}`,
      ),
      (
        "lists/bo",
        `{"team":"bo","entries":[{"compound":"A2","fate":"out_of_stock"},{"compound":"P1","fate":"over_budget"},{"compound":"A1","fate":"over_budget"}]}`,
      ),
    ] {
      expect cast.bo.get("{old_empty_round}/{path}").body == body
    }
  })
}

test "an old round that was drafted from a lone list keeps its order, and takes its results" {
  with_old_data(data_before_void, cast => {
    expect cast.lab.get(old_lone_round).text_at("stage") == "testing"
    order = cast.lab.get("{old_lone_round}/order")
    expect ordered_codes(order) == "A1 E1 K1" and order.int_at("total_cents") == 36_000

    results = [measured("A1", 250.5), failed("E1"), measured("K1", 140)]
    expect send_results(cast.lab, old_lone_round, results).status() == 204
    expect cast.bo.get("{old_lone_round}/report").int_at("teams.0.points") == 3
  })
}

test "an old round that's still open with a lone list becomes void at its deadline" {
  with_old_data(data_before_void, cast => {
    expect cast.lab.get(old_open_round).text_at("stage") == "open"
    wait(2 * day)
    expect_void(cast, old_open_round)
  })
}

// The files that the last build with no controls left in a scene, apart from its spare room. In
// both of its rounds Ann sealed A1 to A6, and Bo sealed B1 to B6. Only A1 to A4 were successes.
const data_before_controls = embed "../../test/data_before_controls/"

const reported_without_controls = "/rounds/0668a13e0a03b8069590359e87b3b789"
const open_without_controls = "/rounds/0668a13e0a55c0f5a68c92451acad62d"

test "a report from before there were controls keeps every value" {
  with_old_data(data_before_controls, cast => {
    expect cast.bo.get(reported_without_controls).int_at("controls") == 0
    report = cast.bo.get("{reported_without_controls}/report")
    expect report.body.starts_with(
      `{"seed":"d6199d74cd017905508be472af42e720","turn_order":["bo","ann"],"depth":6,`
    )

    for at, team in [
      `{"team":"ann","rank":1,"points":18,"successes_at_depth":4,"successes":4,"misses":2,"failed":0,"beats_controls":null,"clearly_ahead_of":["bo"]}`,
      `{"team":"bo","rank":2,"points":0,"successes_at_depth":0,"successes":0,"misses":6,"failed":0,"beats_controls":null,"clearly_ahead_of":[]}`,
    ] {
      expect report.json_at("teams.{at}") == team
    }

    expect report.json_at("controls") == `{"successes":0,"misses":0,"failed":0}`
    expect report.text_at("clear_winner") == "ann"
    expect report.int_at("compounds.size") == 12
    for at, code in "A1 A2 A3 A4 A5 A6 B1 B2 B3 B4 B5 B6".words().list() {
      (outcome, solubility) = if at < 4 { ("success", "200") } else { ("miss", "1") }
      team = if at < 6 { "ann" } else { "bo" }
      expect report.json_at("compounds.{at}")
        == "\{\"compound\":\"{code}\",\"outcome\":\"{outcome}\","
          + "\"solubility_um\":{solubility}.000000,\"named_by\":[\"{team}\"],\"control\":false}"
    }
  })
}

test "a round that was open before there were controls closes with none" {
  with_old_data(data_before_controls, cast => {
    expect close(cast.olga, open_without_controls).text_at("stage") == "testing"
    expect ordered_codes(cast.lab.get("{open_without_controls}/order"))
      == "A1 A2 A3 A4 A5 A6 B1 B2 B3 B4 B5 B6"
  })
}

test "rounds that older builds saved can be listed" {
  closes_at = "2027-03-09T09:00:00Z"
  with_old_data(data_before_void, cast => {
    plan = Plan { ..sequel([old_empty_round, old_open_round]), closes_at }
    expect fault_of(announce(cast.olga, plan)) == "409 earlier_rounds[1]"
    wait(2 * day)
    expect cast.left_by(plan) == all_seven
  })

  with_old_data(data_before_controls, cast => {
    plan = Plan { ..sequel([reported_without_controls]), closes_at }
    expect cast.left_by(plan) == "E1 K1 N1 N2 P1"
  })
}

// The files that were left in a scene, apart from its spare room, by the last build whose draw
// passed over dear compounds. It also took any listed round, and any `min_depth` up to `places`.
// Its open rounds close on 2027-03-04 at 09:00.
const data_with_old_draw = embed "../../test/data_with_old_draw/"

// C1 to C20 cost 100 cents, and D1 to D5 cost 10,000, which is more than the controls' share. Ann
// sealed D1 to D5, and Bo sealed C1 and C2. Only D1 was a success.
const reported_with_old_draw = "/rounds/0668b55be17f10103843f7109746f9f8"

// It has C1 to C20 and Z, and asks for 10 controls with 5,000 cents as their share. Both teams have
// sealed.
const open_with_old_draw = "/rounds/0668b55be280e0e82179318be6cd033e"

// The first is the example, and the second listed it under the idempotency key "after".
const old_testing_round = "/rounds/0668b55be2d6d0626363c3b0c05a3ee1"
const old_round_after_testing = "/rounds/0668b55be353d09753d76f08d9eda43a"

// It has only A1, and a `min_depth` of 3. Its idempotency key was "short".
const old_short_round = "/rounds/0668b55be37310935d38482ddbd48b04"

// An announcement as that build got it. A repeat under the same key has to match it byte for byte.
fn as_first_sent(plan: Plan) -> Text {
  teams = plan.teams.map(team => json.quote(team)).join(", ")
  earlier = json.encode(plan.earlier_rounds else [])
  """
    \{"title": "Spring plate", "lab": "lab", "teams": [{teams}],
     "closes_at": "2027-03-04T09:00:00Z", "places": 4, "budget_cents": 50000, "max_per_family": 2,
     "sample_mg": 2, "success_um": 100, "min_depth": {plan.min_depth}, "earlier_rounds": {earlier},
     "catalog": {as_shown(plan.catalog)}}
    """
}

test "a round whose draw passed over a dear compound keeps its order, controls and fates" {
  with_old_data(data_with_old_draw, cast => {
    round = reported_with_old_draw
    codes = "{numbered("C", 20)} {numbered("D", 5)}"
    order = cast.lab.get("{round}/order")
    expect ordered_codes(order) == codes.words().list().sorted().join(" ")
    expect order.int_at("total_cents") == 52_000

    report = cast.bo.get("{round}/report")
    expect draw_order(report.text_at("seed"), codes)[7] == "D1"
    expect controls_in(report) == numbered("C", 20).words().list().sorted().join(" ")

    expect cast.ann.get("{round}/lists/bo").json_at("entries")
      == `[{"compound":"C1","fate":"shared"},{"compound":"C2","fate":"shared"}]`
    list = cast.bo.get("{round}/lists/ann")
    for at in 0..5 { expect list.text_at("entries.{at}.fate") == "ordered" }
  })
}

test "an old report in which one success beat the controls says it didn't, and keeps all else" {
  with_old_data(data_with_old_draw, cast => {
    codes = "{numbered("C", 20)} {numbered("D", 5)}".words().list().sorted()
    rows = codes.map(code => {
      (outcome, solubility) = if code == "D1" { ("success", "200") } else { ("miss", "1") }
      is_control = code.starts_with("C")
      named_by = if code is "C1" | "C2" { `["bo"]` } else if is_control { "[]" } else { `["ann"]` }
      "\{\"compound\":\"{code}\",\"outcome\":\"{outcome}\",\"solubility_um\":{solubility}.000000,"
        + "\"named_by\":{named_by},\"control\":{is_control}}"
    })

    before = `{"seed":"7321b71468bbd3f1ff48794038ff7d69","turn_order":["ann","bo"],"depth":2,"teams":[{"team":"ann","rank":1,"points":2,"successes_at_depth":1,"successes":1,"misses":4,"failed":0,"beats_controls":true,"clearly_ahead_of":[]},{"team":"bo","rank":2,"points":0,"successes_at_depth":0,"successes":0,"misses":2,"failed":0,"beats_controls":null,"clearly_ahead_of":[]}],"compounds":[`
      + rows.join(",")
      + `],"controls":{"successes":0,"misses":20,"failed":0},"clear_winner":null}`
    expect cast.bo.get("{reported_with_old_draw}/report").body
      == body_with(before, "beats_controls", "true", "false")
  })
}

test "a round that was open while the draw passed over dear compounds closes with today's draw" {
  with_old_data(data_with_old_draw, cast => {
    expect close(cast.olga, open_with_old_draw).text_at("stage") == "testing"
    report = cast.report(open_with_old_draw)
    order = draw_order(report.text_at("seed"), "{numbered("C", 20)} Z")
    expect order[9] == "Z" and controls_in(report) == order[..9].sorted().join(" ")
  })
}

test "an old round that listed a testing one keeps its catalog, and a repeat gets its first reply" {
  with_old_data(data_with_old_draw, cast => {
    expect cast.catalog_codes(old_round_after_testing) == "A2 N1 N2"
    terms = as_first_sent(Plan { ..sequel([old_testing_round]), teams: ["cy", "dee"] })
    repeat = cast.olga.with_header("idempotency-key", "after").post("/rounds", terms)
    expect repeat.status() == 201 and repeat.body == cast.olga.get(old_round_after_testing).body

    // E1 fails, and stays out.
    expect send_results(cast.lab, old_testing_round, example_results).status() == 204
    expect cast.cy.get("{old_round_after_testing}/catalog").json_at("catalog")
      == as_shown(compounds("A2 N1 N2"))
  })
}

test "an old round in which no list can be sealed reads as it did, and is void at its deadline" {
  with_old_data(data_with_old_draw, cast => {
    round = cast.olga.get(old_short_round)
    expect round.body
      == `{"id":"0668b55be37310935d38482ddbd48b04","stage":"open","your_role":"organizer","title":"Spring plate","organizer":"olga","lab":"lab","teams":["ann","bo"],"sealed":[],"closes_at":"2027-03-04T09:00:00.000Z","seed_sha256":"28db3e86f779c27b8f7bdfe4ab61e30b35ae3fac5b6cf0055f44ba2018c1ca78","places":4,"budget_cents":50000,"max_per_family":2,"sample_mg":2,"success_um":100.000000,"min_depth":3,"controls":0}`
    expect cast.catalog_codes(old_short_round) == "A1"

    terms = as_first_sent(Plan { ..sequel([], "A1"), min_depth: 3 })
    expect cast.olga.with_header("idempotency-key", "short").post("/rounds", terms).body
      == round.body

    wait(2 * day)
    expect cast.olga.get(old_short_round).body == body_with(round.body, "stage", `"open"`, `"void"`)
  })
}
