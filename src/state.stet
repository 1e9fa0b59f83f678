// The stored data, and the rules that every change to it has to pass.
import server/private_rows { Private }
import server/saved_state { Tx }
import server/store { OnDisk }
import ./catalog { Catalog, RankedList }
import ./draft { Draft, Fate }
import ./measurement { Results }
import ./organizers
import ./plate { Batch, is_within }
import ./round { Person, Round, Stage, Terms }

const max_rounds_per_organizer = 100

pub data RoundIndexes { organizer: store.Index<Text>, person: store.Index<Text>, closes: store.Due }

pub RoundIndexes is store.Indexes<Text, Private<Round>> {
  fn add_keys(edit self, _id: Text, stored: Private<Round>) {
    @organizer.add(stored.read_for_index(@organizer).terms.organizer.id)
    for person in stored.read_for_index(@person).terms.people() { @person.add(person.id) }
    round = stored.read_for_index(@closes)
    if round.stage is :open { @closes.add(round.terms.closes_at) }
  }
}

// Every row is keyed by its round's id, which is also its `Private` owner. Lists and their fates
// are then keyed by the team's member id. Rows are never deleted, so every table is on disk.
pub type State {
  pub rounds: store.Table<Text, Private<Round>, OnDisk, RoundIndexes> = store.Table(),
  pub catalogs: store.Table<Text, Private<Catalog>, OnDisk> = store.Table(),
  pub lists: store.Table<(Text, Text), Private<RankedList>, OnDisk> = store.Table(),
  pub readonly batches: store.Table<Text, Private<Batch>, OnDisk> = store.Table(),
  pub readonly fates: store.Table<(Text, Text), Private<List<Fate>>, OnDisk> = store.Table(),
  pub results: store.Table<Text, Private<Results>, OnDisk> = store.Table(),

  // The ids of the controls in each batch. A batch from before there were controls has no row.
  pub readonly controls: store.Table<Text, Private<List<Text>>, OnDisk> = store.Table(),
}

pub State is store.Tables

pub const database = saved_state.Database<State>.new()

pub State is saved_state.Stored {
  keeps_members = true

  fn rules(before: State, after: State, edit tx: Tx) {
    // These spell out their deadlines, and don't call the routes' helpers, or a mistake in one
    // would change the rule along with the route.

    // A new table won't compile until it's listed here.
    State { rounds, catalogs, lists, batches, fates, results, controls } = after

    // This reader stays inside the rules, where no route can borrow it.
    same_terms = rounds.all_changes(before.rounds, (id, was, now) => {
      reader = private_rows.read_as(id)
      was is none or was?.read(reader)?.terms == now?.read(reader)?.terms
    })

    same_catalog = catalogs.all_old_rows(before.catalogs, _ => false)
    kept_terms =
      tx.keeps_rule("a round's terms and catalog never change", same_terms and same_catalog)
    proved require kept_terms

    one_role_each = rounds.all_changes(before.rounds, (id, was, now) => {
      was is not none or now?.read(private_rows.read_as(id))?.terms.has_one_role_each() == true
    })

    kept_one_role_each = tx.keeps_rule("nobody has two roles in a round", one_role_each)
    proved require kept_one_role_each

    announced_by_organizer = rounds.all_changes(before.rounds, (_, was, _) => {
      was is not none or match organizers.chosen() {
        :anyone => true
        :only(names) => names.any(name => tx.members.any_by_name(name)?.id == tx.user_id)
      }
    })

    kept_announced_by_organizer =
      tx.keeps_rule("only a listed organizer announces a round", announced_by_organizer)
    proved require kept_announced_by_organizer

    kept_lists =
      tx.keeps_rule("a sealed list never changes", lists.all_old_rows(before.lists, _ => false))
    proved require kept_lists

    sealed_fairly = lists.all_changes(before.lists, ((id, team), _, _) => {
      round = before.rounds.get(id)?.read(private_rows.read_as(id)) else return false
      team == tx.user_id
        and round.terms.role_of(team) == :team
        and round.stage is :open
        and tx.now < round.terms.closes_at
    })

    kept_sealed_fairly =
      tx.keeps_rule("a list is sealed by its own team, before closing", sealed_fairly)
    proved require kept_sealed_fairly

    // Fates and controls are saved with their batch, so adding any later would change the draft
    // too.
    same_draft = batches.all_old_rows(before.batches, _ => false)
      and fates.all_old_rows(before.fates, _ => false)
      and fates.all_changes(
        before.fates,
        ((id, _), _, _) => batches.has(id) and not before.batches.has(id),
      )
      and controls.all_old_rows(before.controls, _ => false)
      and controls.all_changes(
        before.controls,
        (id, _, _) => batches.has(id) and not before.batches.has(id),
      )
    kept_draft = tx.keeps_rule("a draft never changes", same_draft)
    proved require kept_draft

    closed_fairly = batches.all_changes(before.batches, (id, _, _) => before.is_due(id, tx.now))
    kept_closed_fairly =
      tx.keeps_rule("the draft waits for the deadline, or for every list", closed_fairly)
    proved require kept_closed_fairly

    voided_fairly = rounds.all_changes(before.rounds, (id, _, _) => {
      is_void = after.stage(id) == :void
      if before.stage(id) == :void { is_void } else { not is_void or before.is_due(id, tx.now) }
    })

    kept_voided_fairly =
      tx.keeps_rule("a round becomes void only as it closes, and stays void", voided_fairly)
    proved require kept_voided_fairly

    affordable = batches.all_changes(before.batches, (id, _, stored) => {
      reader = private_rows.read_as(id)
      limits = rounds.get(id)?.read(reader)?.terms.limits else return false
      batch = stored?.read(reader) else return false
      batch.size <= limits.places
        and batch.values().sum(compound => compound.cost_cents) <= limits.budget_cents
    })

    kept_affordable = tx.keeps_rule("a batch is within its round's places and budget", affordable)
    proved require kept_affordable

    // An order from one list would tell the laboratory whose it is. And the laboratory could answer
    // one that's empty or has only controls, and so unseal the lists with none of them tested.
    has_contest = batches.all_changes(before.batches, (id, _, stored) => {
      reader = private_rows.read_as(id)
      terms = before.rounds.get(id)?.read(reader)?.terms else return false
      batch = stored?.read(reader) else return false
      teams = before.sealed_teams(id, terms)
      teams.size >= 2 and not batch.is_empty() and before.has_list_in(id, teams, batch)
    })

    kept_has_contest = tx.keeps_rule("only a round with a contest has a batch", has_contest)
    proved require kept_has_contest

    kept_results =
      tx.keeps_rule("results never change", results.all_old_rows(before.results, _ => false))
    proved require kept_results

    // Results unseal the lists, so nobody may save them in the laboratory's place.
    from_the_lab = results.all_changes(before.results, (id, _, stored) => {
      reader = private_rows.read_as(id)
      round = rounds.get(id)?.read(reader) else return false
      batch = batches.get(id)?.read(reader) else return false
      found = stored?.read(reader) else return false
      round.terms.lab.id == tx.user_id
        and found.size == batch.size
        and batch.keys().all(code => found.has(code))
    })

    kept_from_the_lab =
      tx.keeps_rule("the laboratory gives one result for each compound of the batch", from_the_lab)
    proved require kept_from_the_lab

    true_stage = rounds.all_changes(before.rounds, (id, _, stored) => {
      round = stored?.read(private_rows.read_as(id)) else return false
      match round.stage {
        :open | :void => not batches.has(id) and not results.has(id)
        :testing => batches.has(id) and not results.has(id)
        :reported => results.has(id)
      }
    })

    // That only looks at the rounds that changed, so a batch or results have to change theirs.
    moved_on = batches.all_changes(
      before.batches,
      (id, _, _) => after.stage(id) != before.stage(id),
    ) and results.all_changes(before.results, (id, _, _) => after.stage(id) != before.stage(id))

    tx.guard_rule("a round's stage follows from its rows", true_stage and moved_on)

    tx.guard_rule(
      "an organizer has at most 100 rounds",
      rounds.count_by(it => it.organizer, tx.user_id) <= max_rounds_per_organizer,
      message: "You have organized too many rounds.",
    )

    // These never run. They're proved of every route and job, and so of any that's added later.
    if not tx.skips_proof {
      proved require if before.is_in_order() { after.is_in_order() and true_stage and moved_on }
      proved require every id: Text {
        if before.batches.row(id) is none and batches.row(id) is not none {
          after.is_within_limits(id)
        }
      }

      proved require every id: Text {
        if before.rounds.row(id) is none and rounds.row(id) is not none {
          after.has_enough_compounds(id)
        }
      }
    }
  }
}

fn State.stage(self, id: Str) -> Stage? { @rounds.get(id)?.read(private_rows.read_as(id))?.stage }

// Whether a round is open, and has reached its deadline or has every list.
fn State.is_due(self, id: Str, now: Moment) -> Bool {
  round = @rounds.get(id)?.read(private_rows.read_as(id)) else return false
  round.stage is :open
    and (now >= round.terms.closes_at or round.terms.teams.all(team => @lists.has((id, team.id))))
}

fn State.has_list_in(self, id: Str, teams: [Person], batch: Batch) -> Bool {
  claim result == @has_named(id, teams, batch)

  teams.any(team => {
    list = @lists.get((id, team.id))?.read(private_rows.read_as(id)) else return false
    list.any(code => batch.has(code))
  })
}

// Whether one of these teams has a compound of the batch on its list.
pub spec fn State.has_named(self, id: Str, teams: [Person], batch: Batch) -> Bool {
  any team in teams {
    @saved_list(id, team) is some(list) and any code in list { batch.has(code) }
  }
}

// Whether each round got its rows in the order of its stages.
spec fn State.is_in_order(self) -> Bool {
  every id: Text {
    (@results.row(id) is none or @batches.row(id) is not none)
      and (@batches.row(id) is none or @saved_round(id)?.stage is some(:testing | :reported))
  }
}

pub proof fn a_new_state_is_in_order() { claim State {}.is_in_order() }

// A round's rows as claims read them. Nothing that runs can call these.
pub spec fn State.saved_round(self, id: Str) -> Round? {
  @rounds.row(id)?.read(private_rows.read_as(id))
}

pub spec fn State.saved_catalog(self, id: Str) -> Catalog? {
  @catalogs.row(id)?.read(private_rows.read_as(id))
}

pub spec fn State.saved_list(self, id: Str, team: Person) -> RankedList? {
  @lists.row((id, team.id))?.read(private_rows.read_as(id))
}

pub spec fn State.are_lists_of(self, id: Str, teams: [Person], found: [RankedList]) -> Bool {
  found.size == teams.size and every at, team in teams { @saved_list(id, team) == found[at] }
}

pub spec fn State.saved_batch(self, id: Str) -> Batch? {
  @batches.row(id)?.read(private_rows.read_as(id))
}

pub spec fn State.saved_controls(self, id: Str) -> List<Text>? {
  @controls.row(id)?.read(private_rows.read_as(id))
}

pub spec fn State.saved_fates(self, id: Str, team: Person) -> List<Fate>? {
  @fates.row((id, team.id))?.read(private_rows.read_as(id))
}

pub spec fn State.saved_results(self, id: Str) -> Results? {
  @results.row(id)?.read(private_rows.read_as(id))
}

// Whether a round's batch keeps to its places, budget, stock and limit for each family.
pub spec fn State.is_within_limits(self, id: Str) -> Bool {
  @saved_round(id) is some(round)
    and @saved_batch(id) is some(batch)
    and is_within(round.terms.limits, batch)
}

// Whether a round's catalog could fill the shortest list that a team may seal.
spec fn State.has_enough_compounds(self, id: Str) -> Bool {
  @saved_round(id) is some(round)
    and @saved_catalog(id) is some(catalog)
    and catalog.size >= round.terms.min_depth
}

// Whether these are a round's batch and controls, and the fates of these teams.
pub spec fn State.holds_draft(self, id: Str, teams: [Person], drafted: Draft) -> Bool {
  @saved_batch(id) == drafted.batch
    and @saved_controls(id) == drafted.controls
    and drafted.fates.size == teams.size
    and every at, team in teams { @saved_fates(id, team) == drafted.fates[at] }
}

// main.stet lets only closing call this, so what's proved there is true of every saved draft.
pub fn State.save_draft(edit self, id: Str, teams: [Person], drafted: Draft) {
  require drafted.fates.size == teams.size
  claim @holds_draft(id, teams, drafted)
  claim @batches.differs_only_at(old @batches, id) and (old @batches).row(id) is none
  claim @controls.differs_only_at(old @controls, id) and (old @controls).row(id) is none
  claim identical(@saved_batch(id), some(drafted.batch))
  claim every key: (Text, Text) {
    identical(@fates.row(key), (old @fates).row(key))
      or (key.0 == id and (old @fates).row(key) is none)
  }

  for at, team in teams {
    invariant every done in 0..at { @saved_fates(id, teams[done]) == drafted.fates[done] }

    @fates.insert((id, team.id), Private(id, drafted.fates[at]))
  }

  @batches.insert(id, Private(id, drafted.batch))
  @controls.insert(id, Private(id, drafted.controls))
}

// The teams that have sealed a list. That's no secret, though the lists are.
pub fn State.sealed_teams(self, round_id: Str, terms: Terms) -> List<Person> {
  claim result == terms.teams.filter(team => @lists.row((round_id, team.id)) is not none)

  terms.teams.filter(team => @lists.has((round_id, team.id)))
}

pub fn State.has_every_list(self, round_id: Str, terms: Terms) -> Bool {
  terms.teams.all(team => @lists.has((round_id, team.id)))
}
