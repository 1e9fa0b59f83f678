// `earlier_rounds`: what it leaves out of a new catalog, and which rounds it may list.
import json
import tasks
import server/scenarios { kill, start }
import ./cast { announce, close, path_of, seal, send_results, sign_up, with_cast }
import ./plans {
  all_seven, as_shown, compounds, Entry, example_catalog, example_results, id_of, measured, Plan,
  priced, sequel,
}
import ./replies { controls_in, fault_of, ordered_codes, refusal_of }
import ./seeds { with_seed }

with scenarios

test "a second round goes on without what the first measured, and the first is as it was" {
  with_cast(cast => {
    first = cast.round_at(:reported)
    paths = ["", "/catalog", "/order", "/report", "/lists/ann"]
    before = paths.map(path => cast.olga.get("{first}{path}").body)

    plan = sequel([first])
    second = cast.round_at(:open, plan)
    left = as_shown(compounds("A2 E1 N1 N2"))
    expect cast.ann.get("{second}/catalog").json_at("catalog") == left
    kill()
    start([])
    expect cast.ann.get("{second}/catalog").json_at("catalog") == left
    expect not cast.olga.get(second).contains("earlier")

    expect fault_of(seal(cast.ann, second, "N1 A1")) == "400 compounds[1]"
    cast.seal_lists(second, plan)
    expect close(cast.olga, second).text_at("stage") == "testing"
    order = cast.lab.get("{second}/order")
    expect ordered_codes(order) == "E1 N1 N2" and order.int_at("total_cents") == 26_000
    expect paths.map(path => cast.olga.get("{first}{path}").body) == before
  })
}

test "each listed round leaves out what it measured, and the rounds that it listed don't count" {
  with_cast(cast => {
    first = cast.round_at(:reported)
    second = cast.round_at(:reported, sequel([first]))  // It measures E1 and N2, and N1 fails.
    expect cast.left_by(sequel([first, second])) == "A2 N1"
    expect cast.left_by(sequel([second, first])) == "A2 N1"
    expect cast.left_by(sequel([second])) == "A1 A2 K1 N1 P1"
    expect cast.left_by(sequel([])) == all_seven
    without_field = Plan { catalog: compounds(all_seven) }
    expect not json.encode(without_field).contains("earlier")
    expect cast.left_by(without_field) == all_seven
  })
}

test "a control that nobody named is left out too" {
  // This seed puts C1 first.
  with_seed(2, cast => {
    catalog = example_catalog + priced("C1", 100)
    results = example_results + [measured("C1", 1)]
    round = cast.round_at(:reported, Plan { places: 20, controls: 1, catalog, results })
    expect controls_in(cast.olga.get("{round}/report")) == "C1"
    expect cast.left_by(Plan { ..sequel([round]), catalog }) == "A2 E1"
  })
}

test "a compound that was left out isn't drawn as a control" {
  with_cast(cast => {
    // There's room and money for every compound to be a control.
    first = cast.round_at(:reported)
    plan = Plan { ..sequel([first]), places: 8, controls: 7, budget_cents: 500_000 }
    expect controls_in(cast.report(cast.round_at(:testing, plan))) == "E1 N1 N2"
  })
}

test "a void round leaves nothing out" {
  with_cast(cast => {
    void = cast.round_at(:void, Plan { budget_cents: 0 })
    expect cast.left_by(sequel([void])) == all_seven
    expect cast.left_by(sequel([void, cast.round_at(:reported)])) == "A2 E1 N1 N2"
  })
}

test "compounds match by their exact ids, and those that stay are as they were sent" {
  with_cast(cast => {
    first = cast.round_at(:reported)
    respelled = sequel([first], "A1 A1 N1")
      .with_entry(0, entry => entry.cost_cents = 9_500)
      .with_entry(1, entry => entry.id = "a1")
    expect cast.left_by(respelled) == "a1 N1"

    changed = sequel([first], "N2 A1 E1 A2")
      .with_entry(1, entry => entry = Entry { ..entry, family: "amines", structure: "CCN" })
      .with_entry(2, entry => entry.cost_cents = 11_000)
      .with_entry(3, entry => entry.family = "amines")
    expect cast.bo.get("{cast.round_at(:open, changed)}/catalog").json_at("catalog")
      == as_shown(changed.catalog.filter(entry => entry.id != "A1"))
  })
}

test "a catalog has to be valid as it's sent, and to have something left" {
  with_cast(cast => {
    first = cast.round_at(:reported)
    underpriced = sequel([first], "N1 A1").with_entry(1, entry => entry.cost_cents = -1)
    for (plan, field) in [
      (sequel([first], "A1 K1"), "catalog"),
      (sequel([first], "A1 N1 N2 A1"), "catalog[3].id"),
      (underpriced, "catalog[1].cost_cents"),
    ] {
      expect fault_of(announce(cast.olga, plan)) == "400 {field}"
    }

    expect cast.olga.get("/rounds").int_at("rounds.size") == 1
  })
}

test "a catalog has to have min_depth compounds left, whatever their stock or price" {
  with_cast(cast => {
    first = cast.round_at(:reported)
    again = Plan { ..sequel([first]), catalog: example_catalog }
    for (plan, min_depth, field) in [
      (copy again, 3, "min_depth"),
      (sequel([first], "A1 K1"), 2, "catalog"),
      (sequel([], "A1"), 2, "min_depth"),
      (sequel([], "A1"), 3, "min_depth"),
      (sequel([], "A1 A1"), 3, "catalog[1].id"),
      (sequel(["unknown"], "A1"), 3, "earlier_rounds[0]"),
    ] {
      expect fault_of(announce(cast.olga, Plan { ..plan, min_depth })) == "400 {field}"
    }

    expect cast.olga.get("/rounds").int_at("rounds.size") == 1

    // A2 is short of stock, and the last round can afford nothing.
    for (plan, codes) in [
      (again, "A2 E1"),
      (Plan { ..sequel([], "A1"), min_depth: 1 }, "A1"),
      (Plan { ..sequel([], "A1 K1"), budget_cents: 0 }, "A1 K1"),
    ] {
      round = cast.round_at(:open, plan)
      expect cast.catalog_codes(round) == codes and seal(cast.ann, round, codes).status() == 201
    }
  })
}

test "an announcement can list only rounds that its caller organized, once each" {
  with_cast(cast => {
    (own, pat) = (cast.round_at(:reported), sign_up("pat"))

    // Olga has no part in Pat's first round, is a team in the second, and tests the third.
    pats = [Plan {}, Plan { teams: ["ann", "olga"] }, Plan { lab: "olga" }].map(
      plan => path_of(announce(pat, plan))
    )

    before = cast.olga.get("/rounds")
    expect before.int_at("rounds.size") == 3
    unknown = announce(cast.olga, sequel(["0668a13e0a03b8069590359e87b30000"]))
    expect fault_of(unknown) == "400 earlier_rounds[0]"
    for other in pats + ["", "x".repeat(10_000)] {
      refusal = announce(cast.olga, sequel([other]))
      expect refusal.status() == 400 and refusal.body == unknown.body
    }

    for plan in [sequel([own, own]), sequel([own, pats[1], own])] {
      expect fault_of(announce(cast.olga, plan)) == "400 earlier_rounds[1]"
    }

    for (value, field) in [
      (json.quote(id_of(own)), "earlier_rounds"),
      (Text("null"), "earlier_rounds"),
      (Text("[1]"), "earlier_rounds[0]"),
    ] {
      refusal = cast.olga.post("/rounds", Plan {}.json_with("earlier_rounds", value))
      expect fault_of(refusal) == "400 {field}"
    }

    expect cast.olga.get("/rounds").body == before.body
    expect announce(cast.olga, sequel([own])).status() == 201
  })
}

test "a round that's open can't be listed, and a void one can" {
  with_cast(cast => {
    (reported, open) = (cast.round_at(:reported), cast.round_at(:open))
    void = cast.round_at(:void, Plan { budget_cents: 0 })
    five = "A1 A2 E1 K1 P1"
    before = cast.olga.get("/rounds").body
    for plan in [
      sequel([reported, open], five),
      Plan { ..sequel([reported, open], five), min_depth: 3 },
      sequel([reported, open], "A1 K1"),
    ] {
      refusal = announce(cast.olga, plan)
      expect refusal_of(refusal) == "409 no_results"
      expect refusal.text_at("field") == "earlier_rounds[1]"
    }

    expect fault_of(announce(cast.olga, sequel([open, "unknown"], five))) == "400 earlier_rounds[1]"
    expect cast.olga.get("/rounds").body == before
    expect cast.left_by(sequel([void, reported], five)) == "A2 E1"

    // The first of several is the one that's named.
    testing = cast.round_at(:testing)
    for plan in [sequel([open, testing]), sequel([testing, open])] {
      expect fault_of(announce(cast.olga, plan)) == "409 earlier_rounds[0]"
    }
  })
}

test "a round that's testing can't be listed, whoever is in the new one and whatever its catalog" {
  with_cast(cast => {
    _ = sign_up("dee")
    eight = priced("c0 c1 c2 c3 c4 c5 c6 c7", 100)
    first = cast.round_at(:testing, Plan { catalog: eight, ann: "c0 c1", bo: "c5 c7" })
    for_others = Plan { ..sequel([first]), teams: ["cy", "dee"] }

    before = cast.olga.get("/rounds").body
    for catalog in [copy eight, compounds("N1 N2")] {
      refusal = announce(cast.olga, Plan { ..for_others, catalog })
      expect refusal_of(refusal) == "409 no_results"
      expect refusal.text_at("field") == "earlier_rounds[0]"
    }

    expect cast.olga.get("/rounds").body == before
    expect cast.report(first).int_at("compounds.size") == 4
    expect cast.left_by(Plan { ..for_others, catalog: eight }) == "c2 c3 c4 c6"
  })
}

test "a new catalog can't show a round's teams its order before its results are in" {
  with_cast(cast => {
    _ = sign_up("dee")
    (void, first) = (cast.round_at(:void, Plan { budget_cents: 0 }), cast.round_at(:testing))
    plan = sequel([void, first])
    for_others = Plan { ..plan, teams: ["cy", "dee"] }
    before = cast.olga.get("/rounds").body
    for listing in [
      copy plan,
      Plan { ..plan, teams: ["cy", "BO"] },
      Plan { ..for_others, lab: "ann" },
      Plan { ..plan, lab: "dee", teams: ["cy", "lab"] },
      copy for_others,
      sequel([void, first], "A2 N1"),  // This would show that A2 wasn't ordered.
      sequel([void, first], "A1 E1"),  // This would have nothing left.
      sequel([void, first], "N1 N2"),
    ] {
      refusal = announce(cast.olga, listing)
      expect refusal_of(refusal) == "409 no_results"
      expect refusal.text_at("field") == "earlier_rounds[1]"
    }

    // An announcement that's at fault anyway is told so.
    for (faulty, field) in [
      (sequel([first, first]), "earlier_rounds[1]"),
      (sequel([first], "A1 N1 A1"), "catalog[2].id"),
      (Plan { ..sequel([first]), min_depth: 5 }, "min_depth"),
    ] {
      expect fault_of(announce(cast.olga, faulty)) == "400 {field}"
    }

    expect cast.olga.get("/rounds").body == before

    expect send_results(cast.lab, first, example_results).status() == 204
    expect cast.left_by(plan) == "A2 E1 N1 N2"
    second = cast.round_at(:open, for_others)
    expect cast.cy.get("{second}/catalog").json_at("catalog") == as_shown(compounds("A2 E1 N1 N2"))
    expect cast.ann.get("{second}/catalog").status() == 404
  })
}

test "an announcement that has to wait for results can be repeated under its key, and saves once" {
  with_cast(cast => {
    (olga, first) = (cast.olga.with_header("idempotency-key", "k"), cast.round_at(:open))
    plan = sequel([first])
    expect refusal_of(announce(olga, plan)) == "409 no_results"

    cast.seal_lists(first)
    expect close(cast.olga, first).status() == 200
    expect refusal_of(announce(olga, plan)) == "409 no_results"

    expect send_results(cast.lab, first, example_results).status() == 204
    reply = announce(olga, plan)
    expect reply.status() == 201 and announce(olga, plan).body == reply.body
    expect cast.catalog_codes(path_of(reply)) == "A2 E1 N1 N2"
    expect olga.get("/rounds").int_at("rounds.size") == 2
  })
}

test "an announcement that races a listed round's closing and results finds it at one stage" {
  with_cast(cast => {
    first = cast.round_at(:sealed)
    replies = simulate(only: [], () => {
      tasks.map_index(3, at => {
        if at > 0 { return announce(cast.olga, sequel([first])) }
        expect close(cast.olga, first).status() == 200
        send_results(cast.lab, first, example_results)
      })
    })

    expect replies[0].status() == 204
    for reply in replies[1..] {
      if reply.status() == 201 {
        expect cast.catalog_codes(path_of(reply)) == "A2 E1 N1 N2"
      } else {
        expect refusal_of(reply) == "409 no_results"
      }
    }

    expect cast.olga.get("/rounds").int_at("rounds.size")
      == 1 + replies.count(reply => reply.status() == 201)
  })
}

test "whatever fails, a retried announcement saves one round, with the shorter catalog" {
  set_time_limit(2m)
  with_cast(cast => {
    olga = cast.olga.with_header("idempotency-key", "k")
    plan = sequel([cast.round_at(:reported)])
    _ = simulate(() => announce(olga, plan))

    expect cast.catalog_codes(path_of(announce(olga, plan))) == "A2 E1 N1 N2"
    expect olga.get("/rounds").int_at("rounds.size") == 2
  })
}
