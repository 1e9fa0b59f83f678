// Sealing a list, and reading one.
import tasks
import server/scenarios { day, wait }
import ./cast { seal, send_results, sign_up, with_cast }
import ./plans { crowded, Entry, example_results, Plan }
import ./replies { column, fault_of, ordered_codes, refusal_of }

with scenarios

test "a sealed list is final, and only its team can read it" {
  with_cast(cast => {
    round = cast.round_at(:open, crowded)
    expect cast.ann.get("{round}/lists/ann").status() == 404
    expect seal(cast.ann, round, "E1 A1").status() == 201
    expect seal(cast.ann, round, "A1 E1").text_at("error") == "already_sealed"
    expect cast.ann.get("{round}/lists/ann").json_at("entries")
      == `[{"compound":"E1"},{"compound":"A1"}]`

    for other in [cast.olga, cast.lab, cast.bo] {
      expect other.get(round).json_at("sealed") == `["ann"]`
      expect other.get("{round}/lists/ann").text_at("error") == "sealed"
    }
  })
}

test "only a team can seal a list, and it has to be a usable one" {
  with_cast(cast => {
    round = cast.round_at(:open, crowded)
    expect seal(sign_up("stranger"), round, "A1 A2").status() == 404
    expect seal(cast.olga, round, "A1 A2").status() == 403
    expect seal(cast.lab, round, "A1 A2").status() == 403
    for (codes, field) in [
      ("", "compounds"),
      ("A1", "compounds"),
      ("A1 A2 A1", "compounds"),
      ("A1 a2", "compounds[1]"),
    ] {
      expect fault_of(seal(cast.ann, round, codes)) == "400 {field}"
    }
  })
}

test "when a team sends two lists at once, the one that's accepted is the one that's kept" {
  with_cast(cast => {
    round = cast.round_at(:open, crowded)
    firsts = ["A1", "E1"]
    statuses = simulate(only: [], () => {
      tasks.map_index(2, i => seal(cast.ann, round, "{firsts[i]} P1").status())
    })

    expect statuses.sorted() == [201, 409]
    kept = cast.ann.get("{round}/lists/ann").text_at("entries.0.compound")
    expect kept == if statuses[0] == 201 { firsts[0] } else { firsts[1] }
  })
}

test "a team's list is found under any spelling that the team can be named by" {
  with_cast(cast => {
    zoe = sign_up("Zo%C3%AB")
    spelling = each("Zoë", "zoë", "ZOË", "Zoe\u{308}")
    round = cast.round_at(:open, Plan { ..crowded, teams: ["ann", "bo", spelling] })
    expect seal(zoe, round, "A1 A2").status() == 201

    path = "{round}/lists/{spelling.percent_encode()}"
    expect zoe.get(path).status() == 200 and zoe.get(path).text_at("team") == "Zoë"
    expect cast.ann.get(path).text_at("error") == "sealed"

    // A member who isn't a team is as unknown here as a name that nobody has.
    expect zoe.get("{round}/lists/cy").body == zoe.get("{round}/lists/nobody").body
    expect zoe.get("{round}/lists/lab").status() == 404
  })
}

test "a list says what the draft did with each entry, but not before the results" {
  with_cast(cast => {
    expect not cast.cy.get("{cast.round_at(:testing, crowded)}/lists/cy").contains("fate")
    list = cast.cy.get("{cast.round_at(:reported, crowded)}/lists/cy")
    expect column(list, "entries", "fate") == "over_budget ordered ordered no_place shared"
  })
}

test "an entry that several limits stop is told of stock, then places, then family, then money" {
  (places, fates) = each(
    (3, "ordered out_of_stock family_full over_budget"),
    (2, "ordered out_of_stock no_place no_place"),
  )

  with_cast(cast => {
    catalog: List<Entry> = [
      Entry { id: "A1", family: "A", cost_cents: 100 },
      Entry { id: "A2", family: "A", cost_cents: 60_000 },
      Entry { id: "A3", family: "A", cost_cents: 60_000, stock_mg: 1 },
      Entry { id: "B1", family: "B", cost_cents: 100 },
      Entry { id: "Z", family: "Z", cost_cents: 60_000 },
    ]

    plan = Plan { places, max_per_family: 1, catalog, ann: "A1 A3 A2 Z", bo: "B1 A1" }
    round = cast.round_at(:testing, plan)
    expect ordered_codes(cast.lab.get("{round}/order")) == "A1 B1"
    _ = cast.report(round)
    expect column(cast.ann.get("{round}/lists/ann"), "entries", "fate") == fates
  })
}

test "an idempotency key is good for one list, and each team has its own keys" {
  with_cast(cast => {
    (round, ann) = (cast.round_at(:open), cast.ann.with_header("idempotency-key", "k"))
    for _ in 0..2 { expect seal(ann, round, "A1 E1 K1").status() == 201 }
    expect refusal_of(seal(ann, round, "P1 A1")) == "409 key_reused"
    expect column(ann.get("{round}/lists/ann"), "entries", "compound") == "A1 E1 K1"

    expect seal(cast.bo.with_header("idempotency-key", "k"), round, "A2 P1 A1").status() == 201
    expect column(cast.bo.get("{round}/lists/bo"), "entries", "compound") == "A2 P1 A1"
  })
}

test "a team that seals nothing has no list and no row, and can still read the report" {
  with_cast(cast => {
    round = cast.round_at(:sealed, Plan { teams: ["ann", "bo", "cy"] })
    wait(day)
    expect refusal_of(cast.ann.get("{round}/lists/cy")) == "403 sealed"
    expect cast.cy.get("{round}/lists/cy").status() == 404

    expect send_results(cast.lab, round, example_results).status() == 204
    for team in [cast.ann, cast.cy] { expect team.get("{round}/lists/cy").status() == 404 }
    expect column(cast.cy.get("{round}/lists/ann"), "entries", "compound") == "A1 E1 K1"

    report = cast.cy.get("{round}/report")
    expect column(report, "teams", "team") == "ann bo"
    expect column(report, "teams", "points") == "3 1"
    expect report.json_at("turn_order") is `["ann","bo"]` | `["bo","ann"]`
  })
}
