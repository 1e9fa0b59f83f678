// Closing a round, early or at its deadline. void.tests has the rounds that close with no contest.
import tasks
import time
import server/scenarios { day, hour, kill, start, wait }
import ./cast { close, seal, with_cast }
import ./plans { crowded }
import ./replies { ordered_codes }

with scenarios

test "only the organizer can close early, and only once every team has sealed" {
  with_cast(cast => {
    round = cast.round_at(:open, crowded)
    expect close(cast.olga, round).text_at("error") == "lists_missing"
    cast.seal_lists(round, crowded)
    expect cast.lab.get("{round}/order").text_at("error") == "open"
    for other in [cast.lab, cast.ann] { expect close(other, round).status() == 403 }

    statuses = simulate(only: [], () => tasks.map_index(2, _ => close(cast.olga, round).status()))
    expect statuses.sorted() == [200, 409]
  })
}

test "a round closes by itself at its deadline, with the lists that it has" {
  with_cast(cast => {
    round = cast.round_at(:open, crowded)
    wait(23h)
    expect seal(cast.ann, round, "K1 A1").status() == 201
    expect seal(cast.cy, round, "A1 E1").status() == 201
    expect cast.lab.get(round).text_at("stage") == "open"

    wait(hour)
    expect seal(cast.bo, round, "P1 P2").text_at("error") == "closed"
    expect ordered_codes(cast.lab.get("{round}/order")) == "A1 E1 K1"
  })
}

test "a deadline that passes while the server is down still closes the round" {
  with_cast(cast => {
    round = cast.round_at(:sealed, crowded)
    kill()
    wait(2 * day)
    start([])
    wait(1s)
    expect ordered_codes(cast.lab.get("{round}/order")) == "A1 A2 E1 K1 P1"
  })
}

test "a list that races the deadline is drafted if it was accepted, and not otherwise" {
  with_cast(cast => {
    round = cast.round_at(:open, crowded)
    expect seal(cast.cy, round, "E1 A1").status() == 201
    deadline = time.parse(cast.ann.get(round).text_at("closes_at")) else panic("that's a time")
    wait(deadline - Clock.now() - Duration.from_ms(each(0, 1, 50)))
    statuses = simulate(only: [], () => {
      tasks.map(
        [(cast.ann, "P1 A1"), (cast.bo, "K1 A1")],
        ((team, codes)) => seal(team, round, codes).status(),
      )
    })

    wait(1s)
    if statuses == [409, 409] {
      expect cast.lab.get(round).text_at("stage") == "void"
      return
    }

    order = ordered_codes(cast.lab.get("{round}/order"))
    for at, code in ["P1", "K1"] {
      expect statuses[at] == if order.contains(code) { 201 } else { 409 }
    }
  })
}
