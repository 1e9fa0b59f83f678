// Sealing a list, and reading one.
import tasks
import server/scenarios
import ./cast { seal, sign_up, with_cast }
import ./plans { crowded, Plan }
import ./replies { column, fault_of }

with scenarios

test "a sealed list is final, and only its team can read it" {
  with_cast(cast => {
    round = cast.round_at(:open, crowded)
    expect cast.ann.get("{round}/lists/ann").status() == 404
    expect seal(cast.ann, round, "E1 A1").status() == 201
    expect seal(cast.ann, round, "A1 E1").text_at("error") == "already_sealed"
    expect cast.ann.get("{round}/lists/ann").json_at("entries")
      == `[{"compound":"E1"},{"compound":"A1"}]`

    for other in [cast.olga, cast.lab, cast.bo] {
      expect other.get(round).json_at("sealed") == `["ann"]`
      expect other.get("{round}/lists/ann").text_at("error") == "sealed"
    }
  })
}

test "only a team can seal a list, and it has to be a usable one" {
  with_cast(cast => {
    round = cast.round_at(:open, crowded)
    expect seal(sign_up("stranger"), round, "A1 A2").status() == 404
    expect seal(cast.olga, round, "A1 A2").status() == 403
    expect seal(cast.lab, round, "A1 A2").status() == 403
    for (codes, field) in [
      ("", "compounds"),
      ("A1", "compounds"),
      ("A1 A2 A1", "compounds"),
      ("A1 a2", "compounds[1]"),
    ] {
      expect fault_of(seal(cast.ann, round, codes)) == "400 {field}"
    }
  })
}

test "when a team sends two lists at once, the one that's accepted is the one that's kept" {
  with_cast(cast => {
    round = cast.round_at(:open, crowded)
    firsts = ["A1", "E1"]
    statuses = simulate(only: [], () => {
      tasks.map_index(2, i => seal(cast.ann, round, "{firsts[i]} P1").status())
    })

    expect statuses.sorted() == [201, 409]
    kept = cast.ann.get("{round}/lists/ann").text_at("entries.0.compound")
    expect kept == if statuses[0] == 201 { firsts[0] } else { firsts[1] }
  })
}

test "a team's list is found under any spelling that the team can be named by" {
  with_cast(cast => {
    zoe = sign_up("Zo%C3%AB")
    spelling = each("Zoë", "zoë", "ZOË", "Zoe\u{308}")
    round = cast.round_at(:open, Plan { ..crowded, teams: ["ann", "bo", spelling] })
    expect seal(zoe, round, "A1 A2").status() == 201

    path = "{round}/lists/{spelling.percent_encode()}"
    expect zoe.get(path).status() == 200 and zoe.get(path).text_at("team") == "Zoë"
    expect cast.ann.get(path).text_at("error") == "sealed"

    // A member who isn't a team is as unknown here as a name that nobody has.
    expect zoe.get("{round}/lists/cy").body == zoe.get("{round}/lists/nobody").body
    expect zoe.get("{round}/lists/lab").status() == 404
  })
}

test "a list says what the draft did with each entry, but not before the results" {
  with_cast(cast => {
    expect not cast.cy.get("{cast.round_at(:testing, crowded)}/lists/cy").contains("fate")
    list = cast.cy.get("{cast.round_at(:reported, crowded)}/lists/cy")
    expect column(list, "entries", "fate") == "over_budget ordered ordered no_place shared"
  })
}
