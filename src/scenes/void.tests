// Rounds that close with no contest, and those that only just have one.
import server/scenarios { day, kill, start, wait }
import ./cast { Cast, close, seal, send_results, with_cast }
import ./plans { crowded, measured, Plan }
import ./replies { body_with, column, ordered_codes, refusal_of }

with scenarios

// Tries each route of a void round, in which Ann sealed the example's list.
pub fn expect_void(cast: Cast, round: Str) {
  for other in [cast.bo, cast.olga, cast.lab] {
    expect refusal_of(other.get("{round}/lists/ann")) == "403 sealed"
  }

  expect cast.ann.get("{round}/lists/ann").json_at("entries")
    == `[{"compound":"A1"},{"compound":"E1"},{"compound":"K1"}]`

  for client in [cast.ann, cast.bo, cast.olga, cast.lab] {
    expect client.get(round).text_at("stage") == "void"
    expect client.get("{round}/catalog").int_at("catalog.size") == 5
    expect refusal_of(client.get("{round}/order")) == "409 void"
    expect refusal_of(client.get("{round}/report")) == "409 void"
  }

  expect refusal_of(send_results(cast.lab, round, [])) == "409 void"
  expect refusal_of(send_results(cast.ann, round, [])) == "403 wrong_role"
  expect refusal_of(close(cast.olga, round)) == "409 closed"
  expect refusal_of(close(cast.ann, round)) == "403 wrong_role"
  expect refusal_of(seal(cast.ann, round, "P1 A1")) == "409 already_sealed"

  // Cy has no part in the example.
  for path in ["", "/catalog", "/lists/ann", "/order", "/report"] {
    expect cast.cy.get("{round}{path}").status() == 404
  }
}

test "a round with nothing to test doesn't wait for the laboratory" {
  with_cast(cast => {
    round = cast.round_at(:open, crowded)
    if each(true, false) { expect seal(cast.ann, round, "E2 K2").status() == 201 }
    wait(day)
    expect cast.ann.get(round).text_at("stage") == "void"
    expect refusal_of(cast.lab.get("{round}/order")) == "409 void"
    expect refusal_of(cast.bo.get("{round}/report")) == "409 void"
  })
}

test "a round whose draft orders nothing is void, and its lists stay sealed" {
  with_cast(cast => {
    round = cast.round_at(:sealed, Plan { budget_cents: each(500, 4_999) })
    before = cast.olga.get(round)
    closed = close(cast.olga, round)
    expect_void(cast, round)
    expect closed.status() == 200
    expect closed.body == body_with(before.body, "stage", `"open"`, `"void"`)

    // Neither a restart nor the deadline changes that.
    kill()
    start([])
    wait(2 * day)
    expect_void(cast, round)
  })
}

test "a batch of one compound is tested and reported" {
  with_cast(cast => {
    round = cast.round_at(:testing, Plan { budget_cents: 5_000 })
    order = cast.lab.get("{round}/order")
    expect ordered_codes(order) == "P1" and order.int_at("total_cents") == 5_000

    expect send_results(cast.lab, round, [measured("P1", 3.2)]).status() == 204
    expect cast.bo.get(round).text_at("stage") == "reported"
    expect column(cast.bo.get("{round}/lists/ann"), "entries", "fate")
      == "over_budget over_budget over_budget"
  })
}

test "a lone list isn't drafted, and its round is void" {
  with_cast(cast => {
    round = cast.round_at(:sealed, Plan { bo: "" })
    wait(day)
    expect refusal_of(cast.lab.get("{round}/order")) == "409 void"
    expect_void(cast, round)
    expect cast.lab.get(round).json_at("sealed") == `["ann"]`
    expect cast.lab.get("/rounds").json_at("rounds.0") == cast.lab.get(round).body
    expect refusal_of(seal(cast.bo, round, "A2 P1 A1")) == "409 closed"
  })
}

test "controls don't make a contest of a lone list" {
  with_cast(cast => {
    round = cast.round_at(:sealed, Plan { controls: 1, bo: "" })
    wait(day)
    expect_void(cast, round)
  })
}

test "two lists are a contest, even if a third team seals nothing" {
  with_cast(cast => {
    round = cast.round_at(:sealed, Plan { teams: ["ann", "bo", "cy"] })
    wait(day)
    expect cast.cy.get(round).text_at("stage") == "testing"
    order = cast.lab.get("{round}/order")
    expect ordered_codes(order) == "A1 E1 K1 P1" and order.int_at("total_cents") == 41_000
  })
}
