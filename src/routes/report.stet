// The report on a round whose results are in.
import json { Json }
import server/http { Request, SignedIn }
import server/verbs { Verbs }
import /src/access
import /src/catalog { RankedList }
import /src/measurement { Results }
import /src/round { Person, Solubility }
import /src/scoring { Outcome }
import /src/seed
import /src/state { database }

pub fn add_routes(edit router: http.Router<Text>) { router.read("GET /rounds/:id/report", show) }

// The rank and the next two fields are null for a team that isn't ranked.
data TeamReport {
  team: Text,
  rank: Int?,
  points: Int?,
  successes_at_depth: Int?,
  successes: Int,
  misses: Int,
  failed: Int,
}

data CompoundReport {
  compound: Text,
  outcome: Outcome,
  solubility_um: Solubility?,
  named_by: List<Text>,
}

data Report {
  seed: Text,
  turn_order: List<Text>,
  depth: Int,
  teams: List<TeamReport>,
  compounds: List<CompoundReport>,
}

TeamReport is Json { writes_null = true }
CompoundReport is Json { writes_null = true }
Report is Json

fn show(caller: SignedIn<Text>, request: Request, id: Str) -> Report {
  database.read(request, state => {
    viewer = access.viewer_for(state, caller.id, id)
    results = access.results(state, viewer)
    revealed_seed = access.seed(viewer)
    terms = viewer.round.terms
    teams = state.sealed_teams(id, terms)
    lists = teams.map(team => access.list(state, viewer, team.id))
    outcomes = scoring.outcomes_of(results, terms.success_um)
    comparison = scoring.compare(lists, outcomes, terms.min_depth)

    reports = List.filled_by(teams.size, at => {
      team_report(teams[at], comparison.placings[at], scoring.credit(lists[at], outcomes))
    })

    Report {
      seed: revealed_seed,
      turn_order: seed.turn_order(revealed_seed, teams).map(team => team.name),
      depth: comparison.depth,
      teams: reports.sorted_by(report => (report.rank is none, report.rank else 0)),
      compounds: compound_reports(results, terms.success_um, teams, lists),
    }
  })
}

fn team_report(team: Person, placing: scoring.Placing?, credit: scoring.Credit) -> TeamReport {
  TeamReport {
    team: team.name,
    rank: placing?.rank,
    points: placing?.points,
    successes_at_depth: placing?.successes,
    successes: credit.successes,
    misses: credit.misses,
    failed: credit.failed,
  }
}

fn compound_reports(
  results: Results,
  success_um: Solubility,
  teams: [Person],
  lists: [RankedList],
) -> List<CompoundReport> {
  var reports = Map<Text, CompoundReport>()
  for compound, measurement in results {
    reports[compound] = CompoundReport {
      compound,
      outcome: scoring.outcome(measurement, success_um),
      solubility_um: if measurement is :measured(solubility) { solubility } else { none },
      named_by: [],
    }
  }

  for at, list in lists {
    for compound in list {
      if edit reports.get(compound) is some(report) { report.named_by.push(teams[at].name) }
    }
  }

  reports.values().sorted_by(report => report.compound[..])
}
