// The report's standings, its seed, and which leads it calls clear.
import codec
import sha256
import server/scenarios
import ./cast { with_cast }
import ./plans { crowded, failed, measured, numbered, Plan, priced, trial, trial_seeds }
import ./replies { column, controls_in, leads_in }
import ./seeds { draw_order, with_seed }

with scenarios

test "the report compares the teams, and credits all who named a compound" {
  with_cast(cast => {
    testing = cast.round_at(:testing, crowded)
    expect cast.olga.get("{testing}/report").text_at("error") == "no_results"
    report = cast.cy.get("{cast.round_at(:reported, crowded)}/report")
    expect report.int_at("depth") == 2
    for at, team in [
      `{"team":"ann","rank":1,"points":3,"successes_at_depth":2,"successes":2,"misses":0,"failed":1,"beats_controls":null,"clearly_ahead_of":[]}`,
      `{"team":"bo","rank":2,"points":2,"successes_at_depth":1,"successes":1,"misses":1,"failed":0,"beats_controls":null,"clearly_ahead_of":[]}`,
      `{"team":"cy","rank":3,"points":1,"successes_at_depth":1,"successes":1,"misses":2,"failed":0,"beats_controls":null,"clearly_ahead_of":[]}`,
    ] {
      expect report.json_at("teams.{at}") == team
    }

    expect report.json_at("compounds.0")
      == `{"compound":"A1","outcome":"success","solubility_um":250.500000,"named_by":["ann","bo"],"control":false}`
    expect report.json_at("compounds.2")
      == `{"compound":"E1","outcome":"failed","solubility_um":null,"named_by":["ann"],"control":false}`
  })
}

test "a team with too few measurements comes last, with its credit and no rank" {
  with_cast(cast => {
    results = crowded.results.filter(line => line.compound != "K1") + [failed("K1")]
    round = cast.round_at(:reported, Plan { ..crowded, results })
    expect cast.ann.get("{round}/report").json_at("teams.2")
      == `{"team":"ann","rank":null,"points":null,"successes_at_depth":null,"successes":1,"misses":0,"failed":2,"beats_controls":null,"clearly_ahead_of":[]}`
  })
}

test "teams that tie keep the order that they were announced in, as `sealed` and `named_by` do" {
  with_cast(cast => {
    // Ann seals first, then Bo and then Cy.
    results = [measured("A1", 100), measured("E1", 0), measured("K1", 0), measured("P1", 0)]
    plan = Plan { teams: ["cy", "bo", "ann"], ann: "A1 E1", bo: "A1 P1", cy: "K1 A1", results }
    round = cast.round_at(:reported, plan)
    expect cast.ann.get(round).json_at("sealed") == `["cy","bo","ann"]`

    report = cast.ann.get("{round}/report")
    expect column(report, "teams", "team") == "bo ann cy"
    expect column(report, "teams", "rank") == "1 1 3"
    expect column(report, "teams", "points") == "2 2 1"
    expect report.text_at("compounds.0.compound") == "A1"
    expect report.json_at("compounds.0.named_by") == `["cy","bo","ann"]`
  })
}

test "the report's seed is the one that was committed to, and the draft followed it" {
  with_cast(cast => {
    for _ in 0..8 {
      round = cast.round_at(:reported, crowded)
      report = cast.bo.get("{round}/report")
      seed = report.text_at("seed")
      expect cast.bo.get(round).text_at("seed_sha256") == codec.hex(sha256.sha256(seed))

      order = ["ann", "bo", "cy"].sorted_by(name => codec.hex(sha256.sha256("{seed}:{name}")))
      for at, name in order { expect report.text_at("turn_order.{at}") == name }

      // Ann and Bo both put A1 first, so whichever of them goes earlier orders it.
      earlier = order.filter(name => name != "cy")[0]
      expect cast.cy.get("{round}/lists/{earlier}").text_at("entries.0.fate") == "ordered"
    }
  })
}

test "the report says which leads are clear" {
  with_seed(trial_seeds[0], cast => {
    for (successes, failures, points, leads) in [
      ("A1 A2 A3 A4", "", [18, 0], "ann [bo] true, bo [] false, winner ann"),
      ("A1 A2 A3 A4 B1", "", [18, 6], "ann [] true, bo [] false, winner null"),
      ("A1 A2 A3", "", [15, 0], "ann [bo] false, bo [] false, winner ann"),
      ("A1 A2 A3 A4", "C5", [18, 0], "ann [bo] null, bo [] null, winner ann"),
      ("A1 A2 A3 A4", "B5 B6", [10, 0], "ann [] true, bo [] null, winner null"),
      ("B1 B2 B3 B4", "", [18, 0], "bo [ann] true, ann [] false, winner bo"),
    ] {
      report = cast.report(cast.round_at(:testing, trial), successes, failures)
      expect [report.int_at("teams.0.points"), report.int_at("teams.1.points")] == points
      expect leads_in(report) == leads
    }
  })
}

test "a clear winner is ahead of every ranked team, and those are named in the report's order" {
  with_seed(trial_seeds[0], cast => {
    for (codes, leads) in [
      ("B1 B2 B3 B4 B5 A4", "ann [cy,bo] true, cy [] false, bo [] false, winner ann"),
      ("A1 A2 A3 B1 B2 B3", "ann [bo] true, cy [] false, bo [] false, winner null"),
      ("B1 Z", "ann [bo] true, bo [] false, cy [] null, winner ann"),
    ] {
      round = cast.round_at(:testing, Plan { ..trial, teams: ["bo", "cy", "ann"], cy: codes })
      expect leads_in(cast.report(round, "A1 A2 A3 A4")) == leads
    }
  })
}

test "an unranked team is compared with the controls, and with no team" {
  with_seed(trial_seeds[0], cast => {
    // Ann has five measured compounds and Bo has six, so he alone is ranked, and beats nobody.
    round = cast.round_at(:testing, Plan { ..trial, min_depth: 6 })
    report = cast.report(round, successes: "A1 A2 A3 A4 A5 B1 B2 B3 B4", failures: "A6")
    expect report.json_at("teams.1.rank") == "null"
    expect leads_in(report) == "bo [] true, ann [] true, winner null"
  })
}

test "a top ends at the first entry that lacked money" {
  with_seed(trial_seeds[0], cast => {
    round = cast.round_at(:testing, Plan { ..trial, ann: "A1 A2 A3 A4 Z A5 A6" })
    expect leads_in(cast.report(round, "A1 A2 A3 A4")) == "ann [bo] null, bo [] false, winner ann"
    expect cast.bo.get("{round}/lists/ann").text_at("entries.4.fate") == "over_budget"
  })
}

test "beating the controls takes three successes in the top, and three misses among them" {
  with_seed(1, cast => {
    codes = numbered("C", 25)
    order = draw_order(1.hex(32), codes)

    // The controls are the first in that order, and Ann's top is the last. Each + is a success.
    for (controls, top, outcomes, beats_controls) in [
      (20, 5, "--------------------+----", "false"),
      (20, 5, "--------------------++---", "false"),
      (20, 5, "--------------------+++--", "true"),
      (5, 20, "+++--++++++++++++++++++++", "false"),
      (5, 20, "++---++++++++++++++++++++", "true"),

      // One of the three is both a control and in her top.
      (20, 6, "-------------------+++---", "true"),
      (6, 20, "+++---+++++++++++++++++++", "true"),
    ] {
      (ann, bo) = (order.last_items(top).join(" "), order[..2].join(" "))
      plan = Plan { places: 30, controls, catalog: priced(codes, 100), ann, bo }
      successes = List.filled_by(25, at => if outcomes[at] == '+' { order[at] } else { "" })
      report = cast.report(cast.round_at(:testing, plan), successes.join(" "))
      expect controls_in(report) == order[..controls].sorted().join(" ")
      row = if report.text_at("teams.0.team") == "ann" { "teams.0" } else { "teams.1" }
      expect report.json_at("{row}.beats_controls") == beats_controls
    }
  })
}
