// What each step that makes the teams' rows does, and why together they make the standings.
part of report

spec fn Entrant.top(self, outcomes: Outcomes) -> [Text] {
  scoring.measured(@tested, outcomes).first_items(@top_size)
}

// Whether this scores like the team's saved list, and has the same top.
spec fn Entrant.stands_for(self, team: Person, state: State, id: Str, outcomes: Outcomes) -> Bool {
  list = state.saved_list(id, team) else return false
  fates = state.saved_fates(id, team) else return false
  @name == team.name
    and scoring.scores_like(@tested, list, outcomes)
    and @top(outcomes) == leads.top_of(list, fates, outcomes)
}

spec fn stand_for(
  entrants: [Entrant],
  teams: [Person],
  state: State,
  id: Str,
  outcomes: Outcomes,
) -> Bool {
  entrants.size == teams.size
    and every at, entrant in entrants { entrant.stands_for(teams[at], state, id, outcomes) }
}

spec fn is_row_of(row: TeamReport, entrant: Entrant, controls: [Text], outcomes: Outcomes) -> Bool {
  row.team == entrant.name
    and row.successes == entrant.tested.count(code => outcomes.get(code) == :success)
    and row.misses == entrant.tested.count(code => outcomes.get(code) == :miss)
    and row.failed == entrant.tested.count(code => outcomes.get(code) == :failed)
    and row.beats_controls == leads.beats_controls(entrant.top(outcomes), controls, outcomes)
}

// Whether this has each team's position once, and goes by rank, with the unranked last.
spec fn is_order_of(order: [Int], placings: [Placing?]) -> Bool {
  is_permutation(order, range_list(0, placings.size))
    and (every team in order { 0 <= team < placings.size })
    and (every team in 0..placings.size { order.has(team) })
    and every at in 1..order.size {
      if placings[order[at]] is some(own) {
        placings[order[at - 1]] is some(above) and above.rank <= own.rank
      }
    }
}

// Whether these are the unranked rows in this order, each with its own placing and leads.
spec fn are_ranked(
  rows: [TeamReport],
  unranked: [TeamReport],
  order: [Int],
  placings: [Placing?],
  is_ahead: [List<Bool>],
) -> Bool {
  placings.size == unranked.size
    and is_ahead.size == unranked.size
    and (every team in order { 0 <= team < unranked.size })
    and rows.size == order.size
    and every at, team in order {
      (row, own) = (rows[at], unranked[team])
      row.team == own.team
        and row.successes == own.successes
        and row.misses == own.misses
        and row.failed == own.failed
        and row.beats_controls == own.beats_controls
        and row.rank == placings[team]?.rank
        and row.points == placings[team]?.points
        and row.successes_at_depth == placings[team]?.successes
        and row.clearly_ahead_of == order
          .filter(rival => is_ahead[team].get(rival) == true)
          .map(rival => unranked.get(rival)?.team else "")
    }
}

proof fn rows_make_standings(
  rows: [TeamReport],
  unranked: [TeamReport],
  order: List<Int>,
  is_ahead: [List<Bool>],
  entrants: [Entrant],
  teams: [Person],
  lists: [RankedList],
  controls: [Text],
  outcomes: Outcomes,
  comparison: Comparison,
) {
  spec measured = scoring.measured_parts(lists, outcomes)

  require entrants.size == teams.size, unranked.size == teams.size, lists.size == teams.size
  require every at, entrant in entrants {
    entrant.name == teams[at].name
      and entrant.tested == lists[at]
      and is_row_of(unranked[at], entrant, controls, outcomes)
  }

  require is_ahead.size == teams.size and every team in 0..teams.size {
    is_ahead[team].size == teams.size and every rival in 0..teams.size {
      is_ahead[team][rival] == leads.is_ahead_of(team, rival, measured, outcomes, comparison)
    }
  }

  require is_order_of(order, comparison.placings)
  require are_ranked(rows, unranked, order, comparison.placings, is_ahead)

  claim are_standings(rows, teams, lists, outcomes, comparison)
  claim are_leads(rows, teams, measured, outcomes, comparison)
  claim have_their_rows(entrants, rows, controls, outcomes)

  prove every at, team in order { is_row_of(rows[at], entrants[team], controls, outcomes) }
  prove every at, team in order {
    rows[at].team == name_at(teams, team)
      and rows[at].clearly_ahead_of
        == order
          .filter(rival => leads.is_ahead_of(team, rival, measured, outcomes, comparison))
          .map(rival => name_at(teams, rival))
  }
}

spec fn have_their_rows(
  entrants: [Entrant],
  rows: [TeamReport],
  controls: [Text],
  outcomes: Outcomes,
) -> Bool {
  every entrant in entrants {
    any row in rows { is_row_of(row, entrant, controls, outcomes) }
  }
}
