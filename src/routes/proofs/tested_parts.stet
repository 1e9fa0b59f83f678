// Why a report that's made from the tested parts of the lists is right for the whole lists too.
part of report

proof fn is_true_of_whole_lists(
  report: Report,
  state: State,
  id: Str,
  terms: Terms,
  results: Results,
  controls: [Text],
  outcomes: Outcomes,
  teams: [Person],
  entrants: [Entrant],
  parts: [RankedList],
) {
  require state.saved_round(id) is some(round) and identical(round.terms, terms)
  require state.saved_results(id) is some(saved) and identical(saved, results)
  require identical(outcomes, scoring.outcomes_of(results, terms.success_um))
  require teams == state.teams_with_lists(id, terms)
  require report.seed == terms.secret_seed()
  require report.turn_order == seed.turn_order(report.seed, teams).map(team => team.name)
  require scoring.compare(parts, outcomes, terms.min_depth) returns _
  require follows_from(report, terms, results, outcomes, teams, parts)
  require controls == (state.saved_controls(id) else [])
  require is_clear_winner(report.clear_winner, report.teams)
  require tells_controls(report, controls, outcomes)
  require have_their_rows(entrants, report.teams, controls, outcomes)
  require stand_for(entrants, teams, state, id, outcomes)
  require any lists: List<RankedList> { state.are_lists_of(id, teams, lists) }
  require parts == entrants.map(entrant => entrant.tested)

  claim is_report_of(report, state, id)

  prove every lists: List<RankedList> {
    if scoring.score_alike(parts, lists, outcomes) {
      scoring.compare(lists, outcomes, terms.min_depth) returns _
        and follows_from(report, terms, results, outcomes, teams, lists)
    }
  } by {
    if scoring.score_alike(parts, lists, outcomes) {
      scoring.compare_alike(parts, lists, outcomes, terms.min_depth)
      follows_from_whole_lists(report, terms, results, outcomes, teams, parts, lists)
    }
  }

  prove every lists: List<RankedList> {
    if state.are_lists_of(id, teams, lists) { scoring.score_alike(parts, lists, outcomes) }
  }

  prove every team in teams {
    compares_with_controls(report.teams, state, id, team, controls, outcomes)
  }
}

proof fn follows_from_whole_lists(
  report: Report,
  terms: Terms,
  results: Results,
  outcomes: Outcomes,
  teams: [Person],
  parts: [RankedList],
  lists: [RankedList],
) {
  require every code, _ in results { outcomes.has(code) }
  require scoring.score_alike(parts, lists, outcomes)
  require follows_from(report, terms, results, outcomes, teams, parts)

  claim follows_from(report, terms, results, outcomes, teams, lists)

  scoring.compare_alike(parts, lists, outcomes, terms.min_depth)
  prove every row in report.compounds { row.named_by == who_named(row.compound, teams, lists) } by {
    named_alike(row.compound, teams, parts, lists)
  }

  comparison = scoring.compare(parts, outcomes, terms.min_depth)
  stand_alike(report.teams, teams, parts, lists, outcomes, comparison)
}

proof fn stand_alike(
  rows: [TeamReport],
  teams: [Person],
  lists: [RankedList],
  others: [RankedList],
  outcomes: Outcomes,
  comparison: Comparison,
) {
  require scoring.score_alike(lists, others, outcomes)
  require are_standings(rows, teams, lists, outcomes, comparison)

  claim are_standings(rows, teams, others, outcomes, comparison)

  prove every at, team in teams {
    any row in rows {
      is_own_row(row, team, others[at], outcomes, comparison.placings[at])
    }
  } by {
    own_row_alike(rows, team, lists[at], others[at], outcomes, comparison.placings[at])
  }
}

proof fn own_row_alike(
  rows: [TeamReport],
  team: Person,
  list: [Text],
  other: [Text],
  outcomes: Outcomes,
  placing: Placing?,
) {
  require scoring.credit(list, outcomes) == scoring.credit(other, outcomes)
  require any row in rows { is_own_row(row, team, list, outcomes, placing) }

  claim any row in rows { is_own_row(row, team, other, outcomes, placing) }
}

proof fn named_alike(code: Text, teams: [Person], lists: [RankedList], others: [RankedList]) {
  require lists.size == others.size
  require every at in 0..lists.size { lists[at].has(code) == others[at].has(code) }

  claim who_named(code, teams, lists) == who_named(code, teams, others)

  if lists.size > 0 {
    named_alike(code, teams, lists[..lists.size - 1], others[..others.size - 1])
  }
}
