// Drawing the controls, and how the order and the report show them.
import json
import server/scenarios { kill, start }
import ./cast { with_cast }
import ./plans { Entry, numbered, Plan, priced, trial, trial_seeds }
import ./replies { controls_in, leads_in, ordered_codes, refusal_of }
import ./seeds { draw_order, with_seed }

with scenarios

test "the order lists the controls like any other line" {
  with_seed(trial_seeds[0], cast => {
    lines = "A1 A2 A3 A4 A5 A6 B1 B2 B3 B4 B5 B6 C1 C2 C3 C4 C5".words().map(code => {
      cost_cents = if code.starts_with("C") { 100 } else { 10_000 }
      json.object()
        .put("compound", code)
        .put("structure", "")
        .put("cost_cents", cost_cents)
        .finish()
    })

    expect cast.lab.get("{cast.round_at(:testing, trial)}/order").body
      == `{"sample_mg":2,"total_cents":120500,"lines":[` + lines.join(",") + "]}"
  })
}

test "the controls' share of the budget is rounded down" {
  with_seed(trial_seeds[0], cast => {
    for (places, lines, total_cents) in [(1_300, 17, 120_500), (1_301, 16, 120_400)] {
      order = cast.lab.get("{cast.round_at(:testing, Plan { ..trial, places })}/order")
      expect order.int_at("lines.size") == lines and order.int_at("total_cents") == total_cents
    }
  })
}

test "the controls end at the first compound that's in stock and over their share" {
  with_cast(cast => {
    cheap = numbered("C", 20)
    for (budget_cents, stock_mg, most) in [
      (10_000, 10, 10),
      (10_000, 0, 10),
      (1_000, 0, 5),
      (999, 0, 4),
    ] {
      dear = Entry { id: "Z", family: "Z", cost_cents: 6_000, stock_mg }
      catalog = priced(cheap, 100) + [dear]
      plan = Plan { places: 20, controls: 10, budget_cents, catalog, ann: "C1 C2", bo: "C1 C2" }
      for _ in 0..8 {
        report = cast.report(cast.round_at(:testing, plan))
        order = draw_order(report.text_at("seed"), if stock_mg > 0 { "{cheap} Z" } else { cheap })
        expect controls_in(report)
          == order[..min(order.find("Z") else most, most)].sorted().join(" ")
      }
    }
  })
}

test "controls follow the seed, and fill their family before the teams can" {
  with_seed(each(trial_seeds), cast => {
    var plan = Plan { ..trial, ann: "C1 C2 C3 C4 C5 A1" }
    for edit entry in plan.catalog {
      if entry.id.starts_with("C") { entry.family = "C" }
    }

    round = cast.round_at(:testing, plan)
    report = cast.report(round)
    lowest = draw_order(report.text_at("seed"), "C1 C2 C3 C4 C5")[..2].sorted()
    expect controls_in(report) == lowest.join(" ")

    list = cast.bo.get("{round}/lists/ann")
    for at in 0..5 {
      expect list.text_at("entries.{at}.fate")
        == if lowest.has("C{at + 1}") { "shared" } else { "family_full" }
    }

    expect list.text_at("entries.5.fate") == "ordered"
  })
}

test "controls alone are no contest, and one list with a compound in the batch is enough" {
  with_seed(trial_seeds[0], cast => {
    void = cast.round_at(:void, Plan { ..trial, budget_cents: 10_499 })
    expect cast.ann.get(void).text_at("stage") == "void"
    expect refusal_of(cast.lab.get("{void}/order")) == "409 void"

    round = cast.round_at(:testing, Plan { ..trial, budget_cents: 10_500 })
    expect cast.ann.get(round).text_at("stage") == "testing"
    expect ordered_codes(cast.lab.get("{round}/order")) is "A1 C1 C2 C3 C4 C5" | "B1 C1 C2 C3 C4 C5"

    // A control that a list names is that list's compound too.
    named = cast.round_at(:testing, Plan { ..trial, budget_cents: 10_499, bo: "B1 C3" })
    expect ordered_codes(cast.lab.get("{named}/order")) == "C1 C2 C3 C4 C5"
  })
}

test "the report marks the controls, and counts their outcomes" {
  with_seed(trial_seeds[0], cast => {
    round = cast.round_at(:testing, trial)
    report = cast.report(round, "A1 A2 A3 A4")
    expect report.json_at("controls") == `{"successes":0,"misses":5,"failed":0}`
    expect report.text_at("seed") == trial_seeds[0].hex(32)
    expect controls_in(report) == "C1 C2 C3 C4 C5"
    for at in 0..12 { expect report.json_at("compounds.{at}.control") == "false" }
    for at in 12..17 { expect report.json_at("compounds.{at}.named_by") == "[]" }
    expect report.int_at("depth") == 6
    expect report.int_at("teams.0.points") == 18 and report.int_at("teams.1.points") == 0

    kill()
    start([])
    expect cast.bo.get("{round}/report").body == report.body

    expect cast.report(cast.round_at(:testing, trial), "A1 A2 A3 A4", "C5").json_at("controls")
      == `{"successes":0,"misses":4,"failed":1}`
    expect cast.report(cast.round_at(:testing, trial), "C1 C2").json_at("controls")
      == `{"successes":2,"misses":3,"failed":0}`
  })
}

test "a team that names a control shares it and has the whole credit, and it's still a control" {
  with_seed(trial_seeds[0], cast => {
    round = cast.round_at(:testing, Plan { ..trial, ann: "A1 A2 A3 A4 A5 A6 C1" })
    expect ordered_codes(cast.lab.get("{round}/order")).count("C1") == 1
    report = cast.report(round, "A1 A2 A3 A4")
    expect cast.bo.get("{round}/lists/ann").text_at("entries.6.fate") == "shared"
    expect report.text_at("teams.0.team") == "ann" and report.int_at("teams.0.misses") == 3
    expect report.json_at("teams.0.beats_controls") == "true"
    expect report.json_at("compounds.12")
      == `{"compound":"C1","outcome":"miss","solubility_um":1.000000,"named_by":["ann"],"control":true}`
  })
}

test "a control that the teams wanted anyway changes neither the order nor the points" {
  (seed, lowest) = each((0, "A1"), (2, "E1"), (12, "K1"), (1, "P1"))
  with_seed(seed, cast => {
    round = cast.round_at(:testing, Plan { controls: 1 })
    order = cast.lab.get("{round}/order")
    expect ordered_codes(order) == "A1 E1 K1 P1" and order.int_at("total_cents") == 41_000

    report = cast.report(round, successes: "A1 K1", failures: "E1")
    expect draw_order(report.text_at("seed"), "A1 E1 K1 P1")[0] == lowest

    // The control may cost 12,500 cents, and K1 costs more.
    if lowest == "K1" {
      expect controls_in(report) == ""
      expect report.json_at("controls") == `{"successes":0,"misses":0,"failed":0}`
    } else {
      expect controls_in(report) == lowest
    }

    expect report.text_at("teams.0.team") == "ann" and report.int_at("teams.0.points") == 3
    expect report.int_at("teams.1.points") == 1
    expect leads_in(report) == "ann [] null, bo [] null, winner null"
  })
}
