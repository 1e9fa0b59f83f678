// The report on a round whose results are in.
part true_report, proofs/rows_in_order, proofs/tested_parts

import json { Json }
import server/http { Request, SignedIn }
import server/verbs { Verbs }
import /src/access
import /src/catalog { RankedList }
import /src/leads
import /src/measurement { Results }
import /src/round { Person, Solubility, Terms }
import /src/scoring { Comparison, Credit, Outcome, Outcomes, Placing }
import /src/seed
import /src/state { database, State }

pub fn add_routes(edit router: http.Router<Text>) {
  // The largest report goes through 500,000 entries. Without a time limit of its own, only a few
  // reads that long may run at once.
  router.with(http.Options { time_limit: 60s }, group => group.read("GET /rounds/:id/report", show))
}

// The rank and the next two fields are null for a team that isn't ranked. `beats_controls` is null
// if there's too little to compare.
pub data TeamReport {
  team: Text,
  rank: Int?,
  points: Int?,
  successes_at_depth: Int?,
  successes: Int,
  misses: Int,
  failed: Int,
  beats_controls: Bool?,
  clearly_ahead_of: List<Text>,
}

pub data CompoundReport {
  compound: Text,
  outcome: Outcome,
  solubility_um: Solubility?,
  named_by: List<Text>,
  control: Bool,
}

pub data Report {
  seed: Text,
  turn_order: List<Text>,
  depth: Int,
  teams: List<TeamReport>,
  compounds: List<CompoundReport>,
  controls: Credit,
  clear_winner: Text?,
}

TeamReport is Json { writes_null = true }
CompoundReport is Json { writes_null = true }
Report is Json { writes_null = true }

fn show(caller: SignedIn<Text>, request: Request, id: Str) -> Report {
  database.read(request, state => report_for(state, caller.id, id))
}

pub fn report_for(state: State, member_id: Str, id: Str) -> Report {
  // It's made from this round's own results, and from every list that was sealed for it.
  claim if succeeds { is_report_of(result, state, id) }
  claim if succeeds { tells_controls(result, state, id) }
  claim if succeeds { is_clear_winner(result.clear_winner, result.teams) }

  viewer = access.viewer_for(state, member_id, id)
  results = access.results(state, viewer)
  revealed_seed = access.seed(viewer)
  controls = access.controls(state, viewer)
  terms = viewer.round.terms
  teams = state.sealed_teams(id, terms)
  outcomes = scoring.outcomes_of(results, terms.success_um)
  pool = leads.Pool(outcomes)
  (lists, beat_controls) = read_lists(state, viewer, teams, controls, pool)
  comparison = scoring.compare(lists, outcomes, terms.min_depth)
  standings = team_reports(teams, lists, pool, comparison, beat_controls)
  report = Report {
    seed: revealed_seed,
    turn_order: seed.turn_order(revealed_seed, teams).map(team => team.name),
    depth: comparison.depth,
    teams: standings,
    compounds: compound_reports(results, terms.success_um, teams, lists, Set.of(controls)),
    controls: scoring.credit(controls, outcomes),
    clear_winner: clear_winner(standings),
  }

  prove controls == (state.saved_controls(id) else [])
  prove every row in report.compounds { row.control == controls.has(row.compound) }
  prove every team in teams {
    any row in report.teams {
      row.team == team.name
        and is_lead_over_controls(row.beats_controls, state, id, team, controls, outcomes)
    }
  }

  proof is_true_of_whole_lists(report, state, id, terms, results, outcomes, teams, lists)
  report
}

// Whole lists can take 50 MB, and everyone in a round may ask for its report at once. So this keeps
// only what was tested of each, and whether it beats the controls, which takes the whole list.
fn read_lists(
  state: State,
  viewer: access.Viewer,
  teams: [Person],
  controls: [Text],
  pool: leads.Pool,
) -> (List<RankedList>, List<Bool?>) {
  claim if succeeds {
    any whole: List<RankedList> {
      state.are_lists_of(viewer.round_id(), teams, whole)
        and scoring.score_alike(result.0, whole, pool.outcomes)
    }
  }

  claim if succeeds {
    result.1.size == teams.size and every at, team in teams {
      is_lead_over_controls(result.1[at], state, viewer.round_id(), team, controls, pool.outcomes)
    }
  }

  spec var sealed = List<RankedList>()
  var lists = List<RankedList>(), beat_controls = List<Bool?>()
  for at, team in teams {
    // This says where the whole lists come from. Without it, the proof takes a long search.
    invariant state.are_lists_of(viewer.round_id(), teams[..at], sealed)

    // This is all that ties what's kept to what was sealed.
    invariant scoring.score_alike(lists, sealed, pool.outcomes)

    list = access.list(state, viewer, team.id)
    fates = access.fates(state, viewer, team.id) else panic("a drafted list has fates")
    lists.push(scoring.tested_part(list, pool.outcomes))
    beat_controls.push(pool.over_controls(list, fates, controls))
    spec sealed.push(list)
  }

  (lists, beat_controls)
}

fn team_reports(
  teams: [Person],
  lists: [RankedList],
  pool: leads.Pool,
  comparison: Comparison,
  beat_controls: [Bool?],
) -> List<TeamReport> {
  require lists.size == teams.size, comparison.placings.size == teams.size
  require beat_controls.size == teams.size
  claim are_standings(result, teams, lists, pool.outcomes, comparison)
  claim are_leads(
    result,
    teams,
    scoring.measured_parts(lists, pool.outcomes),
    pool.outcomes,
    comparison,
  )
  claim every at, team in teams {
    any row in result {
      row.team == team.name and row.beats_controls == beat_controls[at]
    }
  }

  placings = comparison.placings
  is_ahead = pool.between_teams(lists, comparison)
  order = List
    .filled_by(teams.size, at => at)
    .sorted_by(at => (placings[at] is none, placings[at]?.rank else 0))
  prove is_permutation(order, range_list(0, teams.size))
  prove every team in order { 0 <= team < teams.size }
  prove every team in 0..teams.size { order.has(team) }
  rows = order.map(at => {
    credit = scoring.credit(lists[at], pool.outcomes)
    team_report(
      teams[at],
      placings[at],
      credit,
      beat_controls[at],
      names_of(teams, order, is_ahead[at]),
    )
  })

  prove every at, team in order {
    is_own_row(rows[at], teams[team], lists[team], pool.outcomes, placings[team])
      and rows[at].beats_controls == beat_controls[team]
  }

  prove every at, team in order {
    rows[at].clearly_ahead_of == order
      .filter(rival => is_ahead[team].get(rival) == true)
      .map(rival => name_at(teams, rival))
  }

  proof rows_in_order(
    rows,
    order,
    is_ahead,
    teams,
    scoring.measured_parts(lists, pool.outcomes),
    pool.outcomes,
    comparison,
  )
  rows
}

// The names of the teams that are marked, in this order.
fn names_of(teams: [Person], order: [Int], is_marked: [Bool]) -> List<Text> {
  claim result
    == order.filter(rival => is_marked.get(rival) == true).map(rival => name_at(teams, rival))

  order.filter(at => is_marked[at]).map(at => teams[at].name)
}

fn team_report(
  team: Person,
  placing: Placing?,
  credit: Credit,
  beats_controls: Bool?,
  clearly_ahead_of: List<Text>,
) -> TeamReport {
  TeamReport {
    team: team.name,
    rank: placing?.rank,
    points: placing?.points,
    successes_at_depth: placing?.successes,
    successes: credit.successes,
    misses: credit.misses,
    failed: credit.failed,
    beats_controls,
    clearly_ahead_of,
  }
}

fn clear_winner(standings: [TeamReport]) -> Text? {
  claim is_clear_winner(result, standings)

  ranked = standings.filter(row => row.rank is not none)
  if ranked.size < 2 { return none }
  winner = try ranked.first_where(row => {
    ranked.all(rival => rival.team == row.team or row.clearly_ahead_of.has(rival.team))
  })

  winner.team
}

fn compound_reports(
  results: Results,
  success_um: Solubility,
  teams: [Person],
  lists: [RankedList],
  controls: Set<Text>,
) -> List<CompoundReport> {
  require lists.size == teams.size
  claim are_findings(result, results, success_um, teams, lists)
  claim every row in result { row.control == controls.has(row.compound) }

  var reports = Map<Text, CompoundReport>()
  for compound, measurement in results {
    invariant reports.size + _rest.size() == results.size
    invariant every code, report in reports {
      not _rest.has(code)
        and report.compound == code
        and tells_result(report, results, success_um)
        and report.control == controls.has(code)
        and report.named_by.is_empty()
    }

    reports[compound] = CompoundReport {
      compound,
      outcome: scoring.outcome(measurement, success_um),
      solubility_um: if measurement is :measured(solubility) { solubility } else { none },
      named_by: [],
      control: controls.has(compound),
    }
  }

  for at, list in lists {
    invariant reports.size == results.size
    invariant every code, report in reports {
      report.compound == code
        and tells_result(report, results, success_um)
        and report.control == controls.has(code)
        and report.named_by == who_named(code, teams, lists[..at])
    }

    for done, compound in list {
      invariant reports.size == results.size
      invariant every code, report in reports {
        report.compound == code
          and tells_result(report, results, success_um)
          and report.control == controls.has(code)
          and report.named_by
            == who_named(code, teams, lists[..at])
              + if list[..done].has(code) { [teams[at].name] } else { [] }
      }

      if edit reports.get(compound) is some(report) { report.named_by.push(teams[at].name) }
    }
  }

  reports.values().sorted_by(report => report.compound[..])
}
