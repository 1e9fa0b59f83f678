// Who may announce a round, and how many.
import json
import server/scenarios { anonymous, start }
import /src/main
import ./cast { announce, cast_of, close, send_results, sign_up, with_cast }
import ./plans { example_results, Plan }
import ./replies { refusal_of }

with scenarios

test "an organizer has at most 100 rounds" {
  with_cast(cast => {
    for _ in 0..100 { expect announce(cast.olga).status() == 201 }
    expect announce(cast.olga).status() == 409
  })
}

test "void rounds count toward an organizer's 100, and other organizers' rounds don't" {
  with_cast(cast => {
    for _ in 0..49 { _ = cast.round_at(:void, Plan { budget_cents: 0 }) }
    for _ in 0..51 { _ = cast.round_at(:open) }
    expect refusal_of(announce(cast.olga)) == "409 conflict"
    expect announce(sign_up("pat")).status() == 201
  })
}

test "when organizers are listed, nobody else can announce a round" {
  scenarios.run(main.main, settings: ["ORGANIZERS=OLGA,pat"], () => {
    (cast, impostor) = (cast_of(sign_up), sign_up("\u{43e}lga".percent_encode()))  // A Cyrillic o.
    expect announce(cast.olga).status() == 201
    for other in [impostor, cast.ann] { expect refusal_of(announce(other)) == "403 not_organizer" }

    rounds = cast.bo.get("/rounds")
    expect rounds.int_at("rounds.size") == 1 and rounds.text_at("rounds.0.organizer") == "olga"

    // A listed name belongs to whoever joins under it, even after the start.
    expect announce(sign_up("Pat")).status() == 201
  })
}

test "when the list of organizers is empty, nobody can announce, and existing rounds go on" {
  with_cast(cast => {
    round = cast.round_at(:open)

    // In a scene, "ORGANIZERS=" would unset it, so test/no_organizers.stet has that case.
    start(["ORGANIZERS={each(" ", ",")}"])
    for member in [cast.olga, sign_up("dee")] {
      expect refusal_of(announce(member)) == "403 not_organizer"
    }

    cast.seal_lists(round)
    expect close(cast.olga, round).text_at("stage") == "testing"
    expect send_results(cast.lab, round, example_results).status() == 204
  })
}

test "someone who isn't listed is refused whatever they send" {
  scenarios.run(main.main, settings: ["ORGANIZERS=pat"], () => {
    olga = cast_of(sign_up).olga
    for reply in [
      olga.post("/rounds", "\{}"),
      announce(olga, Plan {}.with_entry(1, entry => entry.id = "A1")),
      announce(olga, Plan { teams: ["ann", "nobody"] }),
    ] {
      expect refusal_of(reply) == "403 not_organizer"
    }

    expect announce(anonymous()).status() == 401
  })
}

test "a listed name admits just the member who can log in by it" {
  with_cast(_ => {
    names: List<Text> = ["Zoë", "straße", "İpek", "dee@example.com", "van Dam"]
    clients = names.map(name => sign_up(name.percent_encode()))
    for spelling in [
      "ZOË",
      " zoe\u{308} ",
      "Zoe",
      "STRAßE",
      "STRASSE",
      "İPEK",
      "ipek",
      "DEE@example.com",
      "dee",
      "VAN DAM",
      "van",
      "*",
    ] {
      start(["ORGANIZERS=pat,{spelling}"])
      for at, name in names {
        login = json.object().put("name", spelling).put("password", "{name} password").finish()
        is_listed = anonymous().post("/login", login).status() == 200
        expect announce(clients[at]).status() == if is_listed { 201 } else { 403 }
      }
    }
  })
}

test "a repeated announcement gets its first reply, even once its organizer isn't listed" {
  with_cast(cast => {
    first = announce(cast.olga.with_header("idempotency-key", "k"))
    start(["ORGANIZERS=pat"])
    repeat = announce(cast.olga.with_header("idempotency-key", "k"))
    expect repeat.status() == 201 and repeat.body == first.body

    another = announce(cast.olga.with_header("idempotency-key", "other"))
    expect refusal_of(another) == "403 not_organizer"
    expect cast.olga.get("/rounds").int_at("rounds.size") == 1
  })
}
