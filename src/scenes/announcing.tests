// Announcing a round, and the limits on its terms.
import json
import time
import server/scenarios { anonymous, kill, start }
import ./cast { announce, seal, sign_up, with_cast }
import ./plans { crowded, Plan }
import ./replies { fault_of, refusal_of }

with scenarios

test "a round is announced once for each idempotency key, even across a crash" {
  with_cast(cast => {
    olga = cast.olga.with_header("idempotency-key", "k")
    round = announce(olga, crowded)
    expect round.status() == 201 and round.text_at("stage") == "open"
    expect round.text_at("organizer") == "olga" and round.json_at("teams") == `["ann","bo","cy"]`

    kill()
    start([])
    expect announce(olga, crowded).text_at("id") == round.text_at("id")
    expect announce(anonymous(), crowded).status() == 401
  })
}

test "terms that can't work are refused, with the field at fault" {
  with_cast(cast => {
    for (plan, field) in [
      (Plan { ..crowded, closes_at: "2027-03-01T09:00:00Z" }, "closes_at"),
      (Plan { ..crowded, closes_at: "9999-12-31T23:59:59-05:00" }, "closes_at"),
      (Plan { ..crowded, min_depth: 6 }, "min_depth"),
      (Plan { ..crowded, places: 0 }, "places"),
      (Plan { ..crowded, budget_cents: -1 }, "budget_cents"),
      (Plan { ..crowded, sample_mg: 0 }, "sample_mg"),
      (Plan { ..crowded, lab: "nobody" }, "lab"),
      (Plan { ..crowded, teams: ["ann", "nobody", "cy"] }, "teams[1]"),
      (Plan { ..crowded, teams: ["ann"] }, "teams"),
      (crowded.with_entry(1, entry => entry.id = "A1"), "catalog[1].id"),
      (crowded.with_entry(1, entry => entry.id = "A1 "), "catalog[1].id"),
      (crowded.with_entry(5, entry => entry.cost_cents = -150), "catalog[5].cost_cents"),
    ] {
      expect fault_of(announce(cast.olga, plan)) == "400 {field}"
    }
  })
}

test "a title may have 200 bytes, an id or a family 64 characters, and a structure 500" {
  with_cast(cast => {
    for extra in [0, 1] {
      (code, structure) = ("x".repeat(64 + extra), "C".repeat(500 + extra))
      for (plan, field) in [
        (Plan { title: "é".repeat(100) + "e".repeat(extra) }, "title"),
        (Plan { title: "é".repeat(100 + extra) }, "title"),
        (Plan {}.with_entry(0, entry => entry.id = code), "catalog[0].id"),
        (Plan {}.with_entry(0, entry => entry.family = code), "catalog[0].family"),
        (Plan {}.with_entry(0, entry => entry.structure = structure), "catalog[0].structure"),
      ] {
        reply = announce(cast.olga, plan)
        if extra == 0 {
          expect reply.status() == 201
        } else {
          expect fault_of(reply) == "400 {field}"
        }
      }
    }

    expect fault_of(announce(cast.olga, Plan { title: "   " })) == "400 title"
  })
}

test "a misspelled field is refused, and not ignored" {
  with_cast(cast => {
    refusal = cast.olga.post("/rounds", Plan {}.json_with("control", "1"))
    expect refusal_of(refusal) == "400 unknown_name" and refusal.text_at("field") == "control"
  })
}

type Hour = Int where 0 <= it <= 23

test "a deadline is accepted just when a client could read it back" (at: Hour, zone: Hour) {
  with_cast(cast => {
    for date in ["2027-03-09", "9999-12-31"] {
      for rest in ["59:59.999999+", "59:59.999999-", "00:00-", "59:60-"] {
        sent = "{date}T{at.zero_pad(2)}:{rest}{zone.zero_pad(2)}:00"
        reply = announce(cast.olga, Plan { ..crowded, closes_at: sent })
        if time.parse(sent) is some(deadline) and time.parse(time.format(deadline)) == deadline {
          expect time.parse(reply.text_at("closes_at")) == deadline
        } else {
          expect fault_of(reply) == "400 closes_at"
        }
      }
    }
  })
}

test "controls are a whole number that's less than places, and 0 unless they're given" {
  with_cast(cast => {
    for controls in ["4", "-1", "1.5", "1536", "null", `"1"`, "true"] {
      refusal = cast.olga.post("/rounds", Plan {}.json_with("controls", controls))
      expect fault_of(refusal) == "400 controls"
    }

    for controls in 0..4 {
      expect announce(cast.olga, Plan { controls }).int_at("controls") == controls
    }

    expect announce(cast.olga).int_at("controls") == 0
  })
}

test "nobody has two roles in a round, however their name is spelled" {
  with_cast(cast => {
    for name in ["ANN", "lab", "olga"] {
      plan = Plan { ..crowded, teams: ["ann", "bo", name] }
      expect announce(cast.olga, plan).text_at("error") == "two_roles"
    }
  })
}

test "a member whose name is an email address can take part" {
  with_cast(cast => {
    dee = sign_up("dee@example.com")
    round = cast.round_at(:open, Plan { ..crowded, teams: ["ann", "bo", "dee@example.com"] })
    expect seal(dee, round, "A1 A2").status() == 201
    expect dee.get("{round}/lists/dee%40example.com").int_at("entries.size") == 2
  })
}

test "each round has a seed of its own" {
  with_cast(cast => {
    (first, second) = (cast.round_at(:open), cast.round_at(:open))
    expect cast.ann.get(first).text_at("seed_sha256") != cast.ann.get(second).text_at("seed_sha256")
  })
}
