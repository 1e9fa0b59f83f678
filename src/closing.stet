// Closing a round: in one change, its controls are drawn and its lists are drafted, and it gets its
// batch or becomes void.
import server/jobs
import server/private_rows { Private }
import ./catalog { RankedList }
import ./controls
import ./draft
import ./plate { Batch, is_within }
import ./round { Round, Stage }
import ./seed
import ./state { database, State }

// Runs for as long as the server does. A deadline that passed while it was down is met as it
// starts.
pub fn close_when_due() {
  jobs.when_due(
    database,
    state => state.rounds.times(it => it.closes),
    (state, tx, id) => close(edit state, id, tx.now),
  )
}

// Whether the batch that's saved is the draft of all the lists that were sealed for this round, in
// its seed's order, and each of those teams has the fates of its own list. The draft starts from
// the controls, which come from the terms and the catalog alone.
spec fn saves_the_draft(before: State, after: State, id: Str) -> Bool {
  round = before.saved_round(id) else return false
  catalog = before.saved_catalog(id) else return false
  sealed = round.terms.teams.filter(team => before.lists.row((id, team.id)) is not none)
  teams = seed.turn_order(round.terms.secret_seed(), sealed)
  start =
    controls.draw(round.terms.secret_seed(), round.terms.limits, round.terms.controls, catalog)
  any lists: List<RankedList> {
    before.are_lists_of(id, teams, lists)
      and after.holds_draft(id, teams, draft.run(start, catalog, lists))
  }
}

// Whether this round has fewer than two lists, or none of them has a compound in their draft.
spec fn has_no_contest(state: State, id: Str) -> Bool {
  round = state.saved_round(id) else return false
  catalog = state.saved_catalog(id) else return false
  sealed = round.terms.teams.filter(team => state.lists.row((id, team.id)) is not none)
  teams = seed.turn_order(round.terms.secret_seed(), sealed)
  start =
    controls.draw(round.terms.secret_seed(), round.terms.limits, round.terms.controls, catalog)
  sealed.size < 2 or any lists: List<RankedList> {
    state.are_lists_of(id, teams, lists)
      and every list in lists { not names_any(list, draft.run(start, catalog, lists).batch) }
  }
}

spec fn names_any(list: [Text], batch: Batch) -> Bool {
  any code in list { batch.has(code) }
}

// This is the one place that reads every team's list while it's sealed, so it returns nothing.
pub fn close(edit state: State, id: Str, now: Moment) {
  // A round with a contest gets a batch that's within its own limits, and any other is void.
  claim state.saved_round(id)?.stage is some(:testing | :void)
  claim if state.saved_round(id)?.stage == :testing {
    (old state).saved_round(id) is some(announced)
      and (old state).batches.row(id) is none
      and state.saved_batch(id) is some(batch)
      and is_within(announced.terms.limits, batch)
      and not batch.is_empty()
      and announced.terms.teams.filter(team => state.lists.row((id, team.id)) is not none).size >= 2
  }

  claim if state.saved_round(id)?.stage == :testing { saves_the_draft(old state, state, id) }
  claim if state.saved_round(id)?.stage == :void {
    has_no_contest(old state, id)
      and identical(state.batches, (old state).batches)
      and identical(state.controls, (old state).controls)
      and identical(state.fates, (old state).fates)
  }

  claim if state.saved_round(id)?.stage == :testing {
    (old state).saved_round(id) is some(announced)
      and state.saved_batch(id) is some(batch)
      and (old state).has_named(
        id,
        announced.terms.teams.filter(team => state.lists.row((id, team.id)) is not none),
        batch,
      )
  }

  // No other round changes, and this one's terms stay as they were.
  claim state.rounds.differs_only_at((old state).rounds, id)
  claim (old state).saved_round(id) is some(announced)
    and state.saved_round(id) is some(closed)
    and closed.terms == announced.terms

  claim state.batches.differs_only_at((old state).batches, id)
  claim state.controls.differs_only_at((old state).controls, id)
  claim every key: (Text, Text) {
    identical(state.fates.row(key), (old state).fates.row(key))
      or (key.0 == id and (old state).fates.row(key) is none)
  }

  claim identical(state.results, (old state).results)

  reader = private_rows.read_as(id)
  round = state.rounds.get(id)?.read(reader) else panic("the round exists")
  is_due = now >= round.terms.closes_at or state.has_every_list(id, round.terms)
  if round.stage is not :open or not is_due { panic("only an open round that's due is closed") }
  catalog = state.catalogs.get(id)?.read(reader) else panic("a round has a catalog")
  teams = seed.turn_order(round.terms.secret_seed(), state.sealed_teams(id, round.terms))
  var lists = List<RankedList>()
  for at, team in teams {
    invariant state.are_lists_of(id, teams[..at], lists)

    list = state.lists.get((id, team.id))?.read(reader) else panic("this team has sealed a list")
    lists.push(list)
  }

  start =
    controls.draw(round.terms.secret_seed(), round.terms.limits, round.terms.controls, catalog)
  drafted = draft.run(start, catalog, lists)
  has_contest = teams.size >= 2 and lists.any(list => list.any(code => drafted.batch.has(code)))
  prove if not has_contest and teams.size >= 2 {
    every list in lists { not names_any(list, drafted.batch) }
  }

  prove if not has_contest { has_no_contest(state, id) }
  if has_contest { state.save_draft(id, teams, drafted) }
  stage: Stage = if has_contest { :testing } else { :void }
  state.rounds.put(id, Private(id, Round { ..round, stage }))
  prove (old state).are_lists_of(id, teams, lists)
    and if has_contest { state.holds_draft(id, teams, drafted) }
}
