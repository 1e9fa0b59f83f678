// The laboratory's order, and its results.
import tasks
import server/scenarios
import ./cast { send_results, with_cast }
import ./plans { crowded, measured, ResultLine }
import ./replies { fault_of, ordered_codes }

with scenarios

test "the laboratory's order has each compound once, by id, and says nothing of teams" {
  with_cast(cast => {
    round = cast.round_at(:testing, crowded)
    order = cast.lab.get("{round}/order")
    expect ordered_codes(order) == "A1 A2 E1 K1 P1"
    expect order.body.starts_with(
      `{"sample_mg":2,"total_cents":600,"lines":[{"compound":"A1","structure":"CC(N)=O","cost_cents":100},`
    )

    expect cast.olga.get("{round}/order").body == order.body
    expect cast.ann.get("{round}/order").text_at("error") == "sealed"
    expect cast.lab.get("{round}/lists/ann").text_at("error") == "sealed"
  })
}

test "the laboratory sends its results once, and that unseals the round" {
  with_cast(cast => {
    open = cast.round_at(:open, crowded)
    expect send_results(cast.lab, open, crowded.results).text_at("error") == "open"
    round = cast.round_at(:testing, crowded)
    for other in [cast.olga, cast.ann] {
      expect send_results(other, round, crowded.results).status() == 403
    }

    statuses = simulate(only: [], () => {
      tasks.map_index(2, _ => send_results(cast.lab, round, crowded.results).status())
    })

    expect statuses.sorted() == [204, 409]
    expect cast.bo.get(round).text_at("stage") == "reported"
    expect cast.bo.get("{round}/lists/ann").int_at("entries.size") == 3
    expect cast.bo.get("{round}/order").int_at("lines.size") == 5
  })
}

test "results that don't match the order are refused whole" {
  with_cast(cast => {
    round = cast.round_at(:testing, crowded)

    // Each of these takes the place of one of the lines for A1, A2, E1, K1 and P1.
    for (at, line, field) in [
      (4, measured("P2", 0), "results[4]"),
      (4, measured("A1", 0), "results[4]"),
      (2, ResultLine { compound: "E1" }, "results[2]"),
      (2, ResultLine { compound: "E1", solubility_um: 1, failed: true }, "results[2]"),
      (0, measured("A1", -1), "results[0].solubility_um"),
      (1, measured("A2", 99.9999999), "results[1].solubility_um"),
    ] {
      var lines = copy crowded.results
      lines[at] = line
      expect fault_of(send_results(cast.lab, round, lines)) == "400 {field}"
    }

    without_one = crowded.results.filter(line => line.compound != "E1")
    expect fault_of(send_results(cast.lab, round, without_one)) == "400 results"
    expect cast.lab.get(round).text_at("stage") == "testing"
  })
}
