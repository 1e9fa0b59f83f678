// The report on a round whose results are in.
part true_report, proofs/team_rows, proofs/tested_parts

import json { Json }
import server/http { Request, SignedIn }
import server/verbs { Verbs }
import /src/access
import /src/catalog { RankedList }
import /src/leads { Pool }
import /src/measurement { Results }
import /src/round { Person, Solubility, Terms }
import /src/scoring { Comparison, Credit, Outcome, Outcomes, Placing }
import /src/seed
import /src/state { database, State }

pub fn add_routes(edit router: http.Router<Text>) {
  // The largest report goes through 500,000 entries. Without a time limit of its own, only a few
  // reads that long may run at once.
  router.with(http.Options { time_limit: 60s }, group => group.read("GET /rounds/:id/report", show))
}

// The rank and the next two fields are null for a team that isn't ranked. `beats_controls` is null
// if there's too little to compare.
pub data TeamReport {
  team: Text,
  rank: Int?,
  points: Int?,
  successes_at_depth: Int?,
  successes: Int,
  misses: Int,
  failed: Int,
  beats_controls: Bool?,
  clearly_ahead_of: List<Text>,
}

pub data CompoundReport {
  compound: Text,
  outcome: Outcome,
  solubility_um: Solubility?,
  named_by: List<Text>,
  control: Bool,
}

pub data Report {
  seed: Text,
  turn_order: List<Text>,
  depth: Int,
  teams: List<TeamReport>,
  compounds: List<CompoundReport>,
  controls: Credit,
  clear_winner: Text?,
}

TeamReport is Json { writes_null = true }
CompoundReport is Json { writes_null = true }
Report is Json { writes_null = true }

fn show(caller: SignedIn<Text>, request: Request, id: Str) -> Report {
  database.read(request, state => report_for(state, caller.id, id))
}

pub fn report_for(state: State, member_id: Str, id: Str) -> Report {
  // It's made from this round's own results and controls, and every list that was sealed for it.
  claim if succeeds { is_report_of(result, state, id) }

  viewer = access.viewer_for(state, member_id, id)
  results = access.results(state, viewer)
  revealed_seed = access.seed(viewer)
  controls = access.controls(state, viewer)
  terms = viewer.round.terms
  teams = state.sealed_teams(id, terms)
  pool = Pool(scoring.outcomes_of(results, terms.success_um))

  entrants = read_entrants(state, viewer, teams, pool.outcomes)
  spec kept = entrants
  unranked = entrants.map(entrant => unranked_row(entrant, controls, pool))
  lists = into_lists(entrants)
  comparison = scoring.compare(lists, pool.outcomes, terms.min_depth)
  is_ahead = pool.between_teams(lists, comparison)
  order = by_rank(comparison.placings)
  standings = rank_rows(unranked, order, comparison.placings, is_ahead)
  proof rows_make_standings(
    standings, unranked, order, is_ahead, kept, teams, lists, controls, pool.outcomes, comparison,
  )
  report = Report {
    seed: revealed_seed,
    turn_order: seed.turn_order(revealed_seed, teams).map(team => team.name),
    depth: comparison.depth,
    teams: standings,
    compounds: compound_reports(results, terms.success_um, teams, lists, Set.of(controls)),
    controls: scoring.credit(controls, pool.outcomes),
    clear_winner: clear_winner(standings),
  }

  proof is_true_of_whole_lists(
    report, state, id, terms, results, controls, pool.outcomes, teams, kept, lists,
  )
  report
}

// What the report keeps of a team's list. Whole lists can take 50 MB, and everyone in a round may
// ask for its report at once.
data Entrant { name: Text, tested: RankedList, top_size: Size }

fn read_entrants(
  state: State,
  viewer: access.Viewer,
  teams: [Person],
  outcomes: Outcomes,
) -> List<Entrant> {
  claim if succeeds { stand_for(result, teams, state, viewer.round_id(), outcomes) }
  claim if succeeds {
    any whole: List<RankedList> { state.are_lists_of(viewer.round_id(), teams, whole) }
  }

  spec var sealed = List<RankedList>()
  var entrants = List<Entrant>()
  for at, team in teams {
    invariant stand_for(entrants, teams[..at], state, viewer.round_id(), outcomes)

    // This says where the whole lists come from. Without it, the proof takes a long search.
    invariant state.are_lists_of(viewer.round_id(), teams[..at], sealed)

    list = access.list(state, viewer, team.id)
    fates = access.fates(state, viewer, team.id) else panic("a drafted list has fates")
    entrants.push(Entrant {
      name: team.name,
      tested: scoring.tested_part(list, outcomes),
      top_size: leads.top_size(list, fates, outcomes),
    })

    spec sealed.push(list)
  }

  entrants
}

// This moves the lists, since a copy would nearly double a report's memory.
fn into_lists(take entrants: List<Entrant>) -> List<RankedList> {
  claim result == (old entrants).map(entrant => entrant.tested)

  var lists = List<RankedList>()
  for entrant in take entrants { lists.push(entrant.tested) }
  lists
}

// A team's row with all that doesn't depend on its rivals.
fn unranked_row(entrant: Entrant, controls: [Text], pool: Pool) -> TeamReport {
  claim is_row_of(result, entrant, controls, pool.outcomes)

  credit = scoring.credit(entrant.tested, pool.outcomes)
  TeamReport {
    team: entrant.name,
    rank: none,
    points: none,
    successes_at_depth: none,
    successes: credit.successes,
    misses: credit.misses,
    failed: credit.failed,
    beats_controls: pool.over_controls(entrant.tested, entrant.top_size, controls),
    clearly_ahead_of: [],
  }
}

// Puts the rows in this order, and gives each its placing and its leads.
fn rank_rows(
  rows: [TeamReport],
  order: [Int],
  placings: [Placing?],
  is_ahead: [List<Bool>],
) -> List<TeamReport> {
  require placings.size == rows.size, is_ahead.size == rows.size
  claim are_ranked(result, rows, order, placings, is_ahead)

  order.map(team => TeamReport {
    ..rows[team],
    rank: placings[team]?.rank,
    points: placings[team]?.points,
    successes_at_depth: placings[team]?.successes,
    clearly_ahead_of: order.filter(rival => is_ahead[team][rival]).map(rival => rows[rival].team),
  })
}

// The teams' positions, from the best rank down to the unranked. Ties keep their order.
fn by_rank(placings: [Placing?]) -> List<Int> {
  claim is_order_of(result, placings)

  List
    .filled_by(placings.size, at => at)
    .sorted_by(at => (placings[at] is none, placings[at]?.rank else 0))
}

fn clear_winner(standings: [TeamReport]) -> Text? {
  claim is_clear_winner(result, standings)

  ranked = standings.filter(row => row.rank is not none)
  if ranked.size < 2 { return none }
  winner = try ranked.first_where(row => {
    ranked.all(rival => rival.team == row.team or row.clearly_ahead_of.has(rival.team))
  })

  winner.team
}

fn compound_reports(
  results: Results,
  success_um: Solubility,
  teams: [Person],
  lists: [RankedList],
  controls: Set<Text>,
) -> List<CompoundReport> {
  require lists.size == teams.size
  claim are_findings(result, results, success_um, teams, lists)
  claim every row in result { row.control == controls.has(row.compound) }

  var named_by = namers(teams, lists), rows = List<CompoundReport>()
  compounds = results.keys().sorted()
  for at, compound in compounds {
    invariant every code in compounds[at..] {
      (named_by.get(code) else []) == who_named(code, teams, lists)
    }

    invariant rows.size == at and every done, row in rows {
      row.compound == compounds[done]
        and tells_result(row, results, success_um)
        and row.named_by == who_named(row.compound, teams, lists)
    }

    measurement = results[compound]
    rows.push(CompoundReport {
      compound,
      outcome: scoring.outcome(measurement, success_um),
      solubility_um: if measurement is :measured(solubility) { solubility } else { none },
      named_by: named_by.swap_remove(compound) else [],
      control: controls.has(compound),
    })
  }

  rows
}

// The names of the teams that have each compound on their lists.
fn namers(teams: [Person], lists: [RankedList]) -> Map<Text, List<Text>> {
  require lists.size == teams.size
  claim every code: Text { (result.get(code) else []) == who_named(code, teams, lists) }

  var found = Map<Text, List<Text>>()
  for at, list in lists {
    invariant every code: Text {
      (found.get(code) else []) == who_named(code, teams, lists[..at])
    }

    add_name(edit found, teams[at].name, list)
  }

  found
}

fn add_name(edit found: Map<Text, List<Text>>, name: Text, list: RankedList) {
  claim every code: Text {
    (found.get(code) else [])
      == ((old found).get(code) else []) + if list.has(code) { [name] } else { [] }
  }

  for code in list { found.get_or_insert(code, []).push(name) }
}
