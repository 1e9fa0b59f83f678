// These tests are about the server as a whole. src/scenes/ has those about each subject.
import server/access_test { Customer }
import server/request_search
import server/scenarios { Reply }
import ./scenes/cast { Cast, cast_of, close, seal, send_results, sign_up, with_cast, with_server }
import ./scenes/plans { crowded, id_of, Plan }
import ./scenes/replies { ordered_codes }

with scenarios

// Every write of a round, each under a key of its own, so that sending them all again is safe.
fn Cast.finish(self, round: Str) -> List<Reply> {
  [
    seal(@ann.with_header("idempotency-key", "seal"), round, crowded.ann),
    close(@olga.with_header("idempotency-key", "close"), round),
    send_results(@lab.with_header("idempotency-key", "results"), round, crowded.results),
  ]
}

test "whatever fails, what was acknowledged is kept, and retries finish the round" {
  set_time_limit(2m)
  with_cast(cast => {
    round = cast.round_at(:sealed, Plan { ..crowded, ann: "" })
    replies = simulate(() => cast.finish(round))

    saved = cast.olga.get(round)
    if replies[0].end is :status(201) { expect saved.int_at("sealed.size") == 3 }
    if replies[1].end is :status(200) { expect saved.text_at("stage") != "open" }
    if replies[2].end is :status(204) { expect saved.text_at("stage") == "reported" }

    expect cast.finish(round).map(reply => reply.status()) == [201, 200, 204]
    expect ordered_codes(cast.lab.get("{round}/order")) == "A1 A2 E1 K1 P1"
    expect cast.lab.get("{round}/report").int_at("teams.0.points") == 3
  })
}

// A customer is the people of some rounds, which here are one at each stage. The two tests below
// find a new route by themselves. If they can't make up a request that works, send it one here.
fn set_up_customer(name: Str) -> Customer {
  cast = cast_of(member => sign_up("{name}-{member}"))
  teams = crowded.teams.map(team => "{name}-{team}")
  first = Plan { ..crowded, title: "{name} plate", lab: "{name}-lab", teams }
  void = cast.round_at(:void, Plan { ..first, budget_cents: 0 })

  later = Plan { ..first, earlier_rounds: [id_of(void)] }
  reported = cast.round_at(:reported, later)
  expect cast.bo.get("{reported}/lists/{name}-ann").status() == 200
  _ = cast.round_at(:testing, later)
  _ = cast.round_at(:sealed, later)
  _ = cast.round_at(:open, later)

  Customer { people: [cast.olga, cast.lab, cast.ann, cast.bo, cast.cy] }
}

test "no route lets the people of one round see or change another" {
  set_time_limit(5m)

  // An organizer may name any member, since one laboratory or team can serve many organizers.
  // This also lets off the ids in `earlier_rounds`, which have a scene of their own.
  access_test.run(with_server, set_up_customer, [:shared("POST /rounds")])
}

test "no sequence of requests breaks a rule or causes a panic" (seed: request_search.Seed) {
  set_time_limit(5m)
  request_search.run(with_server, seed, set_up_customer)
}
