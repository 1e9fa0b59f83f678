// Reading a round's terms and catalog, and paging through one's rounds.
import time
import server/scenarios
import ./cast { sign_up, with_cast }
import ./plans { crowded, id_of, Plan }
import ./replies { column, fault_of }

with scenarios

test "a round's terms read back as they were announced" {
  with_cast(cast => {
    plan = Plan { ..crowded, sample_mg: 3, min_depth: 4, controls: 1 }
    round = cast.bo.get(cast.round_at(:open, plan))
    expect round.text_at("title") == "Spring plate" and round.text_at("lab") == "lab"
    expect time.parse(round.text_at("closes_at")) == time.parse("2027-03-02T09:00:00Z")
    expect round.body.ends_with(
      `"places":5,"budget_cents":1000,"max_per_family":2,"sample_mg":3,"success_um":100.000000,"min_depth":4,"controls":1}`
    )
  })
}

test "a round is shown only to those who take part in it" {
  with_cast(cast => {
    (round, stranger) = (cast.round_at(:open, crowded), sign_up("stranger"))
    for (client, role) in [(cast.olga, "organizer"), (cast.lab, "lab"), (cast.bo, "team")] {
      expect client.get(round).text_at("your_role") == role
      expect client.get("/rounds").text_at("rounds.0.your_role") == role
    }

    expect stranger.get(round).status() == 404
    expect stranger.get("/rounds").int_at("rounds.size") == 0
  })
}

test "everyone in a round reads the same catalog" {
  with_cast(cast => {
    round = cast.round_at(:open, crowded)
    catalog = cast.ann.get("{round}/catalog")
    expect catalog.int_at("catalog.size") == 9
    expect catalog.json_at("catalog.0")
      == `{"id":"A1","family":"amides","cost_cents":100,"stock_mg":10,"structure":"CC(N)=O"}`
    expect cast.bo.get("{round}/catalog").body == catalog.body
    expect sign_up("stranger").get("{round}/catalog").status() == 404
  })
}

test "rounds are listed in pages, from the newest" {
  with_cast(cast => {
    (older, newer) = (cast.round_at(:open), cast.round_at(:open))
    first = cast.ann.get("/rounds?limit=1")
    second = cast.ann.get("/rounds?limit=1&from={first.text_at("next")}")
    expect newer.ends_with(first.text_at("rounds.0.id"))
    expect older.ends_with(second.text_at("rounds.0.id")) and second.json_at("next") == "null"
  })
}

test "a page has 50 rounds, unless `limit` asks for 1 to 200" {
  with_cast(cast => {
    newest_first = List.filled_by(51, _ => id_of(cast.round_at(:open))).reversed()
    first = cast.ann.get("/rounds")
    expect column(first, "rounds", "id") == newest_first[..50].join(" ")
    second = cast.ann.get("/rounds?from={first.text_at("next")}")
    expect column(second, "rounds", "id") == newest_first[50] and second.json_at("next") == "null"

    expect column(cast.ann.get("/rounds?limit=200"), "rounds", "id") == newest_first.join(" ")
    for limit in ["0", "201", "x"] {
      expect fault_of(cast.ann.get("/rounds?limit={limit}")) == "400 limit"
    }
  })
}
