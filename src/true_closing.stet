// What closing a round has to save, given the rows that it had before.
part of closing

// The teams that sealed a list, in the order of their first turns.
spec fn teams_in_turn(state: State, id: Str) -> List<Person> {
  terms = state.saved_round(id)?.terms else return []
  seed.turn_order(terms.secret_seed(), state.teams_with_lists(id, terms))
}

// Whether this is the draft of all the round's sealed lists. It starts from the controls, which
// come from the terms and the catalog alone.
spec fn is_draft_of(drafted: Draft, state: State, id: Str) -> Bool {
  terms = state.saved_round(id)?.terms else return false
  catalog = state.saved_catalog(id) else return false
  start = controls.draw(terms.secret_seed(), terms.limits, terms.controls, catalog)
  any lists: List<RankedList> {
    state.are_lists_of(id, teams_in_turn(state, id), lists)
      and identical(drafted, draft.run(start, catalog, lists))
  }
}

// Whether the saved batch and controls are the draft's, and each team has its own list's fates.
spec fn saves_the_draft(before: State, after: State, id: Str) -> Bool {
  any drafted: Draft {
    is_draft_of(drafted, before, id) and after.holds_draft(id, teams_in_turn(before, id), drafted)
  }
}

spec fn gets_a_fit_batch(before: State, after: State, id: Str) -> Bool {
  before.batches.row(id) is none
    and after.saved_batch(id) is some(batch)
    and is_fit_to_test(batch, before, id)
}

// Whether a batch is within the round's limits, and the round has at least two lists, one of which
// has a compound in it.
spec fn is_fit_to_test(batch: Batch, state: State, id: Str) -> Bool {
  terms = state.saved_round(id)?.terms else return false
  teams = state.teams_with_lists(id, terms)
  is_within(terms.limits, batch) and teams.size >= 2 and state.has_named(id, teams, batch)
}

// Whether the round has fewer than two lists, or none of them has a compound in their draft.
spec fn has_no_contest(state: State, id: Str) -> Bool {
  teams = teams_in_turn(state, id)
  teams.size < 2 or any drafted: Draft {
    is_draft_of(drafted, state, id) and not state.has_named(id, teams, drafted.batch)
  }
}

spec fn saves_no_draft(before: State, after: State) -> Bool {
  identical(after.batches, before.batches)
    and identical(after.controls, before.controls)
    and identical(after.fates, before.fates)
}

// Whether no other round changes, and nor do this one's terms or results.
spec fn leaves_the_rest(before: State, after: State, id: Str) -> Bool {
  before.saved_round(id) is some(announced)
    and after.saved_round(id) is some(closed)
    and closed.terms == announced.terms
    and after.rounds.differs_only_at(before.rounds, id)
    and after.batches.differs_only_at(before.batches, id)
    and after.controls.differs_only_at(before.controls, id)
    and (every key: (Text, Text) {
      identical(after.fates.row(key), before.fates.row(key))
        or (key.0 == id and before.fates.row(key) is none)
    })
    and identical(after.results, before.results)
}
