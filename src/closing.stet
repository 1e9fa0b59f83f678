// Closing a round: its lists are drafted, and the batch is saved, in one change.
import server/jobs
import server/private_rows { Private }
import ./catalog { RankedList }
import ./draft
import ./measurement { Results }
import ./plate { is_within }
import ./round { Round, Stage }
import ./seed
import ./state { database, State }

// Runs for as long as the server does. A deadline that passed while it was down is met as it
// starts.
pub fn close_when_due() {
  jobs.when_due(
    database,
    state => state.rounds.times(it => it.closes),
    (state, _, id) => close(edit state, id),
  )
}

// This is the one place that reads every team's list while it's sealed, so it returns nothing.
pub fn close(edit state: State, id: Str) {
  // The batch that's saved is within this round's own limits.
  claim (old state).rounds.row(id)?.read(private_rows.read_as(id)) is some(announced)
    and state.batches.row(id)?.read(private_rows.read_as(id)) is some(batch)
    and is_within(announced.terms.limits, batch)

  reader = private_rows.read_as(id)
  round = state.rounds.get(id)?.read(reader) else panic("the round exists")
  catalog = state.catalogs.get(id)?.read(reader) else panic("a round has a catalog")
  teams = seed.turn_order(round.terms.secret_seed(), state.sealed_teams(id, round.terms))
  var lists = List<RankedList>()
  for team in teams {
    list = state.lists.get((id, team.id))?.read(reader) else panic("this team has sealed a list")
    lists.push(list)
  }

  drafted = draft.run(round.terms.limits, catalog, lists)
  for at, team in teams {
    state.fates.insert((id, team.id), Private(id, drafted.fates[at]))
  }

  state.batches.insert(id, Private(id, drafted.batch))

  // With nothing to test, there are no results to wait for.
  if drafted.batch.is_empty() { state.results.insert(id, Private(id, Results())) }
  stage: Stage = if drafted.batch.is_empty() { :reported } else { :testing }
  state.rounds.put(id, Private(id, Round { ..round, stage }))
}
