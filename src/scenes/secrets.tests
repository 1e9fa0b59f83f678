// That no request gives away the seed, the controls, a sealed list or what it did to the batch.
import server/scenarios { anonymous, Reply }
import server/two_worlds
import ./cast {
  announce, Cast, cast_of, close, path_of, seal, send_results, sign_up, with_cast, with_server,
}
import ./plans { all_seven, crowded, failed, id_of, measured, Plan, sequel }
import ./replies { controls_in }

with scenarios

// Has everyone send every request that the server has a route for, apart from those about accounts.
// The writes have no body, so none is accepted unless it's a close.
fn Cast.try_every_route(self, round: Str) -> List<Reply> {
  values: List<Text> = [id_of(round), "ann", "bo"]
  var replies = List<Reply>()
  for (method, pattern) in scenarios.served_routes() {
    if pattern is "/join" | "/login" | "/logout" { continue }
    for path in scenarios.fill_in_path(pattern, values) {
      for client in [@olga, @lab, @ann, @bo, anonymous()] {
        replies.push(client.call(method, path, ""))
      }
    }
  }

  replies
}

test "no reply has the seed before the results, and it's never logged" {
  with_server(() => {
    since = scenarios.checkpoint()
    cast = cast_of(sign_up)
    var replies: List<Reply> = [announce(cast.olga, crowded)]
    round = path_of(replies[0])
    replies.append(cast.try_every_route(round))

    for team in [cast.ann, cast.bo, cast.cy] { replies.push(seal(team, round, "A1 E1")) }
    replies.push(close(cast.olga, round))
    replies.append(cast.try_every_route(round))
    expect send_results(cast.lab, round, [failed("A1"), failed("E1")]).status() == 204

    seed = cast.ann.get("{round}/report").text_at("seed")
    expect seed.size == 32
    expect not replies.any(reply => reply.contains(seed))
    expect since.places_reached(seed).is_empty()

    // The same search does find it once it's public.
    expect cast.try_every_route(round).any(reply => reply.contains(seed))
  })
}

test "until the results are in, no reply tells which controls were drawn, or how many" {
  with_cast(cast => {
    // Each of these rounds orders A1, E1, K1 and P1. The controls may cost 30,750 cents, which
    // pays for two or three of those, as the seed has it.
    plan = Plan { controls: 3, budget_cents: 41_000 }
    var seen = Set<Text>(), counts = Set<Int>()
    for _ in 0..100 {
      round = cast.round_at(:sealed, plan)
      closed = close(cast.olga, round)
      replies = cast.try_every_route(round).filter(reply => not reply.contains(`"rounds":`))
      text = (replies + [closed]).map(reply => "{reply.status()} {reply.body}").join("\n")
      _ = seen.add(
        text.replace(closed.text_at("id"), "").replace(closed.text_at("seed_sha256"), "")
      )
      _ = counts.add(controls_in(cast.report(round)).words().count())
      if counts.size == 2 { break }
    }

    expect seen.size == 1 and counts == Set.of([2, 3])
  })
}

test "while a round is open, nobody else can tell what a team sealed" {
  set_time_limit(2m)
  two_worlds.run(with_server, worlds => {
    cast = cast_of(sign_up)
    round = cast.round_at(:open, crowded)
    _ = worlds.secretly_either(
      owner: cast.ann,
      outsiders: [cast.olga, cast.lab, cast.bo, anonymous()],
      () => seal(cast.ann, round, "A1 E1 K1"),
      () => seal(cast.ann, round, "P2 P1"),
    )

    expect close(cast.olga, round).status() == 409
    expect send_results(cast.lab, round, crowded.results).status() == 409
    for outsider in [cast.lab, cast.bo] { expect close(outsider, round).status() == 403 }
    for outsider in [cast.olga, cast.bo] {
      expect send_results(outsider, round, crowded.results).status() == 403
    }

    worlds.also_get(["{round}/lists/ann"])
  })
}

test "after closing, the order doesn't tell who wanted what, or how much" {
  set_time_limit(2m)
  two_worlds.run(with_server, worlds => {
    cast = cast_of(sign_up)
    round = cast.round_at(:sealed, Plan { ..crowded, ann: "", bo: "A1 P1", cy: "P1 A2" })
    _ = worlds.secretly_either(
      owner: cast.ann,
      outsiders: [cast.olga, cast.lab, cast.bo],
      () => seal(cast.ann, round, "A1 E1 K1"),
      () => seal(cast.ann, round, "K1 E2 E1 P1 A2"),
    )

    expect close(cast.olga, round).status() == 200
    unordered = crowded.results.filter(line => line.compound != "P1") + [measured("E2", 0)]
    expect send_results(cast.lab, round, unordered).status() == 400
    for outsider in [cast.olga, cast.bo] {
      expect send_results(outsider, round, crowded.results).status() == 403
    }

    worlds.also_get(["{round}/lists/ann", "{round}/lists/bo", "{round}/order"])
  })
}

test "nobody else can tell what a team sealed in a void round" {
  set_time_limit(2m)
  two_worlds.run(with_server, worlds => {
    cast = cast_of(sign_up)
    round = cast.round_at(:sealed, Plan { budget_cents: 500, ann: "" })
    _ = worlds.secretly_either(
      owner: cast.ann,
      outsiders: [cast.olga, cast.lab, cast.bo],
      () => seal(cast.ann, round, "A1 E1 K1"),
      () => seal(cast.ann, round, "P1 A2"),
    )

    expect close(cast.olga, round).text_at("stage") == "void"
    for outsider in [cast.olga, cast.lab, cast.bo] {
      _ = send_results(outsider, round, [])
      _ = close(outsider, round)
    }

    worlds.also_get(["{round}/lists/ann", "{round}/order", "{round}/report"])
  })
}

test "until the results are in, a team can't tell what a rival's list did to the batch" {
  set_time_limit(2m)
  two_worlds.run(with_server, worlds => {
    cast = cast_of(sign_up)
    round = cast.round_at(:sealed, Plan { ..crowded, ann: "", bo: "A1 A2 P1 K1", cy: "K2 E2" })

    // Bo gets all that he named in one world, and loses A2 to the limit on amides in the other.
    _ = worlds.secretly_either(
      owner: cast.ann,
      outsiders: [cast.bo, cast.cy, anonymous()],
      () => seal(cast.ann, round, "A1 P1"),
      () => seal(cast.ann, round, "A3 E1 P2"),
    )

    expect close(cast.olga, round).text_at("stage") == "testing"

    // Nor can it tell from a new round that would leave out the batch.
    for codes in [all_seven, "E1 N1"] {
      expect announce(cast.olga, sequel([round], codes)).status() == 409
    }

    // These results fit the first world's batch alone.
    results = crowded.results.filter(line => line.compound != "E1")
    for team in [cast.bo, cast.cy] {
      expect send_results(team, round, results).status() == 403
      expect close(team, round).status() == 403
      expect seal(team, round, "A3 E1").status() == 409
    }

    worlds.also_get(["{round}/lists/ann", "{round}/lists/bo", "{round}/order", "{round}/report"])
  })
}
