// The rules that `State.rules` lists, in its order. These spell out their deadlines and don't call
// the routes' helpers, or a mistake in one would change the rule along with the route.
part of state

fn terms_never_change(before: State, after: State, edit tx: Tx) {
  same_terms = after.rounds.all_changes(before.rounds, (id, was, now) => {
    was is none or opened(id, was)?.terms == opened(id, now)?.terms
  })

  same_catalogs = after.catalogs.all_old_rows(before.catalogs, _ => false)
  kept = tx.keeps_rule("a round's terms and catalog never change", same_terms and same_catalogs)
  proved require kept
}

fn nobody_has_two_roles(before: State, after: State, edit tx: Tx) {
  holds = after.rounds.all_changes(before.rounds, (id, was, now) => {
    was is not none or opened(id, now)?.terms.has_one_role_each() == true
  })

  kept = tx.keeps_rule("nobody has two roles in a round", holds)
  proved require kept
}

fn only_organizers_announce(before: State, after: State, edit tx: Tx) {
  holds = after.rounds.all_changes(before.rounds, (_, was, _) => {
    was is not none or match organizers.chosen() {
      :anyone => true
      :only(names) => names.any(name => tx.members.any_by_name(name)?.id == tx.user_id)
    }
  })

  kept = tx.keeps_rule("only a listed organizer announces a round", holds)
  proved require kept
}

fn lists_never_change(before: State, after: State, edit tx: Tx) {
  holds = after.lists.all_old_rows(before.lists, _ => false)
  kept = tx.keeps_rule("a sealed list never changes", holds)
  proved require kept
}

fn teams_seal_their_own_lists_in_time(before: State, after: State, edit tx: Tx) {
  holds = after.lists.all_changes(before.lists, ((id, team), _, _) => {
    round = before.round(id) else return false
    team == tx.user_id
      and round.terms.role_of(team) == :team
      and round.stage is :open
      and tx.now < round.terms.closes_at
  })

  kept = tx.keeps_rule("a list is sealed by its own team, before closing", holds)
  proved require kept
}

// Fates and controls are saved with their batch, so adding any later would change the draft too.
fn drafts_never_change(before: State, after: State, edit tx: Tx) {
  holds = after.batches.all_old_rows(before.batches, _ => false)
    and after.fates.all_old_rows(before.fates, _ => false)
    and after.fates.all_changes(before.fates, ((id, _), _, _) => adds_batch(before, after, id))
    and after.controls.all_old_rows(before.controls, _ => false)
    and after.controls.all_changes(before.controls, (id, _, _) => adds_batch(before, after, id))
  kept = tx.keeps_rule("a draft never changes", holds)
  proved require kept
}

fn adds_batch(before: State, after: State, id: Str) -> Bool {
  after.batches.has(id) and not before.batches.has(id)
}

fn a_draft_waits_until_due(before: State, after: State, edit tx: Tx) {
  holds = after.batches.all_changes(before.batches, (id, _, _) => before.is_due(id, tx.now))
  kept = tx.keeps_rule("the draft waits for the deadline, or for every list", holds)
  proved require kept
}

fn void_comes_at_closing_and_stays(before: State, after: State, edit tx: Tx) {
  holds = after.rounds.all_changes(before.rounds, (id, _, _) => {
    is_void = after.stage(id) == :void
    if before.stage(id) == :void { is_void } else { not is_void or before.is_due(id, tx.now) }
  })

  kept = tx.keeps_rule("a round becomes void only as it closes, and stays void", holds)
  proved require kept
}

// Whether a round is open, and has reached its deadline or has every list.
fn State.is_due(self, id: Str, now: Moment) -> Bool {
  round = @round(id) else return false
  round.stage is :open
    and (now >= round.terms.closes_at or round.terms.teams.all(team => @lists.has((id, team.id))))
}

fn a_batch_is_affordable(before: State, after: State, edit tx: Tx) {
  holds = after.batches.all_changes(before.batches, (id, _, now) => {
    limits = after.round(id)?.terms.limits else return false
    batch = opened(id, now) else return false
    batch.size <= limits.places
      and batch.values().sum(compound => compound.cost_cents) <= limits.budget_cents
  })

  kept = tx.keeps_rule("a batch is within its round's places and budget", holds)
  proved require kept
}

// An order from one list would tell the laboratory whose it is. And the laboratory could answer
// one that's empty or has only controls, and so unseal the lists with none of them tested.
fn only_a_contest_has_a_batch(before: State, after: State, edit tx: Tx) {
  holds = after.batches.all_changes(before.batches, (id, _, now) => {
    terms = before.round(id)?.terms else return false
    batch = opened(id, now) else return false
    teams = before.sealed_teams(id, terms)
    teams.size >= 2 and not batch.is_empty() and before.has_list_in(id, teams, batch)
  })

  kept = tx.keeps_rule("only a round with a contest has a batch", holds)
  proved require kept
}

fn State.has_list_in(self, id: Str, teams: [Person], batch: Batch) -> Bool {
  claim result == @has_named(id, teams, batch)

  teams.any(team => {
    list = opened(id, @lists.get((id, team.id))) else return false
    list.any(code => batch.has(code))
  })
}

fn results_never_change(before: State, after: State, edit tx: Tx) {
  holds = after.results.all_old_rows(before.results, _ => false)
  kept = tx.keeps_rule("results never change", holds)
  proved require kept
}

// Results unseal the lists, so nobody may save them in the laboratory's place.
fn the_laboratory_answers_the_order(before: State, after: State, edit tx: Tx) {
  holds = after.results.all_changes(before.results, (id, _, now) => {
    round = after.round(id) else return false
    batch = opened(id, after.batches.get(id)) else return false
    found = opened(id, now) else return false
    round.terms.lab.id == tx.user_id
      and found.size == batch.size
      and batch.keys().all(code => found.has(code))
  })

  kept = tx.keeps_rule("the laboratory gives one result for each compound of the batch", holds)
  proved require kept
}

fn stages_follow_from_rows(before: State, after: State, edit tx: Tx) {
  true_stage = after.rounds.all_changes(before.rounds, (id, _, now) => {
    round = opened(id, now) else return false
    match round.stage {
      :open | :void => not after.batches.has(id) and not after.results.has(id)
      :testing => after.batches.has(id) and not after.results.has(id)
      :reported => after.results.has(id)
    }
  })

  // That only looks at the rounds that changed, so a batch or results have to change theirs.
  holds = true_stage
    and after.batches.all_changes(before.batches, (id, _, _) => after.stage(id) != before.stage(id))
    and after.results.all_changes(before.results, (id, _, _) => after.stage(id) != before.stage(id))
  tx.guard_rule("a round's stage follows from its rows", holds)

  // The proof needs a fact about rows that the change doesn't read, which every change keeps true.
  if not tx.skips_proof {
    proved require if before.is_in_order() { after.is_in_order() and holds }
  }
}

// Whether each round got its rows in the order of its stages.
spec fn State.is_in_order(self) -> Bool {
  every id: Text {
    (@results.row(id) is none or @batches.row(id) is not none)
      and (@batches.row(id) is none or @saved_round(id)?.stage is some(:testing | :reported))
  }
}

pub proof fn a_new_state_is_in_order() { claim State {}.is_in_order() }

const max_rounds_per_organizer = 100

fn an_organizer_has_at_most_100_rounds(after: State, edit tx: Tx) {
  tx.guard_rule(
    "an organizer has at most 100 rounds",
    after.rounds.count_by(it => it.organizer, tx.user_id) <= max_rounds_per_organizer,
    message: "You have organized too many rounds.",
  )
}

// Whether each new batch keeps to its round's places, budget, stock and limit for each family.
spec fn new_batches_keep_every_limit(before: State, after: State) -> Bool {
  every id: Text {
    if before.batches.row(id) is none and after.batches.row(id) is not none {
      after.saved_round(id) is some(round)
        and after.saved_batch(id) is some(batch)
        and is_within(round.terms.limits, batch)
    }
  }
}

// Whether each new round's catalog could fill the shortest list that a team may seal.
spec fn new_catalogs_can_fill_a_list(before: State, after: State) -> Bool {
  every id: Text {
    if before.rounds.row(id) is none and after.rounds.row(id) is not none {
      after.saved_round(id) is some(round)
        and after.saved_catalog(id) is some(catalog)
        and catalog.size >= round.terms.min_depth
    }
  }
}

// This is how the rules read a row of a round. It's private, so no route can borrow it.
fn opened<T>(id: Str, row: Private<T>?) -> read T? { row?.read(private_rows.read_as(id)) }

fn State.round(self, id: Str) -> Round? { opened(id, @rounds.get(id)) }
fn State.stage(self, id: Str) -> Stage? { @round(id)?.stage }
