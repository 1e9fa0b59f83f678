// What a report has to say, given a round's saved rows. scoring.stet has the claims on `compare`,
// and clear_leads.stet says which leads are clear.
part of report

spec fn is_report_of(report: Report, state: State, id: Str) -> Bool {
  terms = state.saved_round(id)?.terms else return false
  results = state.saved_results(id) else return false
  controls = state.saved_controls(id) else []
  teams = state.teams_with_lists(id, terms)
  outcomes = scoring.outcomes_of(results, terms.success_um)
  report.seed == terms.secret_seed()
    and report.turn_order == seed.turn_order(report.seed, teams).map(team => team.name)
    and (any lists: List<RankedList> {
      state.are_lists_of(id, teams, lists)
        and follows_from(report, terms, results, outcomes, teams, lists)
    })
    and is_clear_winner(report.clear_winner, report.teams)
    and tells_controls(report, controls, outcomes)
    and every team in teams {
      compares_with_controls(report.teams, state, id, team, controls, outcomes)
    }
}

spec fn follows_from(
  report: Report,
  terms: Terms,
  results: Results,
  outcomes: Outcomes,
  teams: [Person],
  lists: [RankedList],
) -> Bool {
  comparison = scoring.compare(lists, outcomes, terms.min_depth)
  report.depth == comparison.depth
    and are_standings(report.teams, teams, lists, outcomes, comparison)
    and are_leads(
      report.teams,
      teams,
      scoring.measured_parts(lists, outcomes),
      outcomes,
      comparison,
    )
    and are_findings(report.compounds, results, terms.success_um, teams, lists)
}

// Whether each team has a row with its own numbers, and the rows go by rank, with the unranked
// last.
spec fn are_standings(
  rows: [TeamReport],
  teams: [Person],
  lists: [RankedList],
  outcomes: Outcomes,
  comparison: Comparison,
) -> Bool {
  rows.size == teams.size
    and lists.size == teams.size
    and comparison.placings.size == teams.size
    and (every at, team in teams {
      any row in rows {
        is_own_row(row, team, lists[at], outcomes, comparison.placings[at])
      }
    })
    and every at in 1..rows.size {
      if rows[at].rank is some(rank) { rows[at - 1].rank is some(above) and above <= rank }
    }
}

spec fn is_own_row(
  row: TeamReport,
  team: Person,
  list: [Text],
  outcomes: Outcomes,
  placing: Placing?,
) -> Bool {
  row.team == team.name
    and row.rank == placing?.rank
    and row.points == placing?.points
    and row.successes_at_depth == placing?.successes
    and row.successes == list.count(code => outcomes.get(code) == :success)
    and row.misses == list.count(code => outcomes.get(code) == :miss)
    and row.failed == list.count(code => outcomes.get(code) == :failed)
}

// Whether each row names just the teams that its own is clearly ahead of, in the rows' order.
// `order` has the team of each row.
spec fn are_leads(
  rows: [TeamReport],
  teams: [Person],
  lists: [List<Text>],
  outcomes: Outcomes,
  comparison: Comparison,
) -> Bool {
  any order: List<Int> {
    is_permutation(order, range_list(0, teams.size))
      and rows.size == order.size
      and every at, team in order {
        outdone = order.filter(rival => leads.is_ahead_of(team, rival, lists, outcomes, comparison))
        rows[at].team == name_at(teams, team)
          and rows[at].clearly_ahead_of == outdone.map(rival => name_at(teams, rival))
      }
  }
}

spec fn name_at(teams: [Person], at: Int) -> Text { teams.get(at)?.name else "" }

spec fn is_clear_winner(winner: Text?, rows: [TeamReport]) -> Bool {
  match winner {
    some(name) => any row in rows { row.team == name and outdoes_all(row, rows) }
    none => every row in rows { not outdoes_all(row, rows) }
  }
}

spec fn outdoes_all(row: TeamReport, rows: [TeamReport]) -> Bool {
  row.rank is not none
    and rows.count(other => other.rank is not none) >= 2
    and every rival in rows {
      if rival.rank is not none and rival.team != row.team { row.clearly_ahead_of.has(rival.team) }
    }
}

// Whether each tested compound has one row, with its own result and all who named it, and the rows
// go by id.
spec fn are_findings(
  rows: [CompoundReport],
  results: Results,
  success_um: Solubility,
  teams: [Person],
  lists: [RankedList],
) -> Bool {
  rows.size == results.size
    and (every row in rows {
      tells_result(row, results, success_um)
        and row.named_by == who_named(row.compound, teams, lists)
    })
    and every at in 1..rows.size { rows[at - 1].compound < rows[at].compound }
}

spec fn tells_result(row: CompoundReport, results: Results, success_um: Solubility) -> Bool {
  match results.get(row.compound) {
    some(:measured(solubility)) => row.solubility_um == solubility
      and row.outcome == if solubility < success_um { :miss } else { :success }
    some(:failed) => row.solubility_um is none and row.outcome is :failed
    none => false
  }
}

spec fn who_named(code: Text, teams: [Person], lists: [RankedList]) -> [Text] {
  list = lists.last() else return []
  others = who_named(code, teams, lists[..lists.size - 1])
  if list.has(code) and teams.get(lists.size - 1) is some(team) {
    others + [team.name]
  } else {
    others
  }
}

// Whether just these controls are marked, and they're counted by their own results.
spec fn tells_controls(report: Report, controls: [Text], outcomes: Outcomes) -> Bool {
  (every row in report.compounds { row.control == controls.has(row.compound) })
    and report.controls.successes == controls.count(code => outcomes.get(code) == :success)
    and report.controls.misses == controls.count(code => outcomes.get(code) == :miss)
    and report.controls.failed == controls.count(code => outcomes.get(code) == :failed)
}

// Whether the team has a row that compares the top of its own list with the controls.
spec fn compares_with_controls(
  rows: [TeamReport],
  state: State,
  id: Str,
  team: Person,
  controls: [Text],
  outcomes: Outcomes,
) -> Bool {
  list = state.saved_list(id, team) else return false
  fates = state.saved_fates(id, team) else return false
  top = leads.top_of(list, fates, outcomes)
  any row in rows {
    row.team == team.name and row.beats_controls == leads.beats_controls(top, controls, outcomes)
  }
}
