// Closing a round: in one change, its controls are drawn and its lists are drafted, and it gets its
// batch or becomes void.
part true_closing

import server/jobs
import server/private_rows { Private }
import ./catalog { RankedList }
import ./controls
import ./draft { Draft }
import ./plate { Batch, is_within }
import ./round { Person, Round, Stage, Terms }
import ./seed
import ./state { database, State }

// Runs for as long as the server does. A deadline that passed while it was down is met as it
// starts.
pub fn close_when_due() {
  jobs.when_due(
    database,
    state => state.rounds.times(it => it.closes),
    (state, tx, id) => close(edit state, id, tx.now),
  )
}

// This is the one place that reads every team's list while it's sealed, so it returns nothing.
pub fn close(edit state: State, id: Str, now: Moment) {
  // The round gets a batch that's fit to test, or else it's void.
  claim match state.saved_round(id)?.stage {
    some(:testing) => gets_a_fit_batch(old state, state, id)
    some(:void) => saves_no_draft(old state, state)
    else => false
  }

  // The draft of its lists decides which, and what's in the batch.
  claim if state.saved_round(id)?.stage == :void {
    has_no_contest(old state, id)
  } else {
    saves_the_draft(old state, state, id)
  }

  claim leaves_the_rest(old state, state, id)

  round = state.rounds.get(id)?.read(private_rows.read_as(id)) else panic("the round exists")
  is_due = now >= round.terms.closes_at or state.has_every_list(id, round.terms)
  if round.stage is not :open or not is_due { panic("only an open round that's due is closed") }

  contest = hold_contest(state, id, round.terms)
  if contest is some(held) { state.save_draft(id, held.teams, held.drafted) }
  stage: Stage = if contest is none { :void } else { :testing }
  state.rounds.put(id, Private(id, Round { ..round, stage }))
}

// The teams are in the order of their first turns, as the draft's fates are.
data Contest { teams: List<Person>, drafted: Draft }

// Draws the controls and drafts the lists. Returns none if there's no contest.
fn hold_contest(state: State, id: Str, terms: Terms) -> Contest? {
  proved require state.saved_round(id) is some(round) and identical(round.terms, terms)
  claim if result is some(held) { is_fit_to_test(held.drafted.batch, state, id) }
  claim match result {
    some(held) => held.teams == teams_in_turn(state, id) and is_draft_of(held.drafted, state, id)
    none => has_no_contest(state, id)
  }

  reader = private_rows.read_as(id)
  catalog = state.catalogs.get(id)?.read(reader) else panic("a round has a catalog")
  teams = seed.turn_order(terms.secret_seed(), state.sealed_teams(id, terms))
  lists = lists_of(state, id, teams)
  start = controls.draw(terms.secret_seed(), terms.limits, terms.controls, catalog)
  drafted = draft.run(start, catalog, lists)
  is_named = lists.any(list => list.any(code => drafted.batch.has(code)))
  prove is_named == state.has_named(id, teams, drafted.batch)
  prove teams == teams_in_turn(state, id) and is_draft_of(drafted, state, id)
  if teams.size >= 2 and is_named { Contest { teams, drafted } } else { none }
}

fn lists_of(state: State, id: Str, teams: [Person]) -> List<RankedList> {
  claim state.are_lists_of(id, teams, result)

  reader = private_rows.read_as(id)
  teams.map(team => {
    state.lists.get((id, team.id))?.read(reader) else panic("this team has sealed a list")
  })
}
