// The stored data, and the rules that every change to it has to pass.
part rules

import server/private_rows { Private }
import server/saved_state { Tx }
import server/store { OnDisk }
import ./catalog { Catalog, RankedList }
import ./draft { Draft, Fate }
import ./measurement { Results }
import ./organizers
import ./plate { Batch, is_within }
import ./round { Person, Round, Stage, Terms }

pub data RoundIndexes { organizer: store.Index<Text>, person: store.Index<Text>, closes: store.Due }

pub RoundIndexes is store.Indexes<Text, Private<Round>> {
  fn add_keys(edit self, _id: Text, stored: Private<Round>) {
    @organizer.add(stored.read_for_index(@organizer).terms.organizer.id)
    for person in stored.read_for_index(@person).terms.people() { @person.add(person.id) }
    round = stored.read_for_index(@closes)
    if round.stage is :open { @closes.add(round.terms.closes_at) }
  }
}

// Every row is keyed by its round's id, which is also its `Private` owner. Lists and their fates
// are then keyed by the team's member id. Rows are never deleted, so every table is on disk.
pub type State {
  pub rounds: store.Table<Text, Private<Round>, OnDisk, RoundIndexes> = store.Table(),
  pub catalogs: store.Table<Text, Private<Catalog>, OnDisk> = store.Table(),
  pub lists: store.Table<(Text, Text), Private<RankedList>, OnDisk> = store.Table(),
  pub readonly batches: store.Table<Text, Private<Batch>, OnDisk> = store.Table(),
  pub readonly fates: store.Table<(Text, Text), Private<List<Fate>>, OnDisk> = store.Table(),
  pub results: store.Table<Text, Private<Results>, OnDisk> = store.Table(),

  // The ids of the controls in each batch. A batch from before there were controls has no row.
  pub readonly controls: store.Table<Text, Private<List<Text>>, OnDisk> = store.Table(),
}

pub State is store.Tables

pub const database = saved_state.Database<State>.new()

pub State is saved_state.Stored {
  keeps_members = true

  // Each of these is in rules.stet. If a change breaks several, the log names the first.
  fn rules(before: State, after: State, edit tx: Tx) {
    // A new table won't compile until it's listed here, as a reminder to give it rules.
    State { rounds: _, catalogs: _, lists: _, batches: _, fates: _, results: _, controls: _ } =
      after

    // These are checked on every change, and proved of every route and job.
    terms_never_change(before, after, edit tx)
    nobody_has_two_roles(before, after, edit tx)
    only_organizers_announce(before, after, edit tx)
    lists_never_change(before, after, edit tx)
    teams_seal_their_own_lists_in_time(before, after, edit tx)
    drafts_never_change(before, after, edit tx)
    a_draft_waits_until_due(before, after, edit tx)
    void_comes_at_closing_and_stays(before, after, edit tx)
    a_batch_is_affordable(before, after, edit tx)
    only_a_contest_has_a_batch(before, after, edit tx)
    results_never_change(before, after, edit tx)
    the_laboratory_answers_the_order(before, after, edit tx)
    stages_follow_from_rows(before, after, edit tx)

    // An honest request can break this one, so it's only checked.
    an_organizer_has_at_most_100_rounds(after, edit tx)

    // These never run, and are only proved.
    if not tx.skips_proof {
      proved require new_batches_keep_every_limit(before, after)
      proved require new_catalogs_can_fill_a_list(before, after)
    }
  }
}

// A round's rows as claims read them. Nothing that runs can call these.
pub spec fn State.saved_round(self, id: Str) -> Round? {
  @rounds.row(id)?.read(private_rows.read_as(id))
}

pub spec fn State.saved_catalog(self, id: Str) -> Catalog? {
  @catalogs.row(id)?.read(private_rows.read_as(id))
}

pub spec fn State.saved_list(self, id: Str, team: Person) -> RankedList? {
  @lists.row((id, team.id))?.read(private_rows.read_as(id))
}

// The teams whose lists are saved, in the order that they were announced.
pub spec fn State.teams_with_lists(self, id: Str, terms: Terms) -> List<Person> {
  terms.teams.filter(team => @lists.row((id, team.id)) is not none)
}

pub spec fn State.are_lists_of(self, id: Str, teams: [Person], found: [RankedList]) -> Bool {
  found.size == teams.size and every at, team in teams { @saved_list(id, team) == found[at] }
}

// Whether one of these teams has a compound of the batch on its list.
pub spec fn State.has_named(self, id: Str, teams: [Person], batch: Batch) -> Bool {
  any team in teams {
    @saved_list(id, team) is some(list) and any code in list { batch.has(code) }
  }
}

pub spec fn State.saved_batch(self, id: Str) -> Batch? {
  @batches.row(id)?.read(private_rows.read_as(id))
}

pub spec fn State.saved_controls(self, id: Str) -> List<Text>? {
  @controls.row(id)?.read(private_rows.read_as(id))
}

pub spec fn State.saved_fates(self, id: Str, team: Person) -> List<Fate>? {
  @fates.row((id, team.id))?.read(private_rows.read_as(id))
}

pub spec fn State.saved_results(self, id: Str) -> Results? {
  @results.row(id)?.read(private_rows.read_as(id))
}

// Whether these are a round's batch and controls, and the fates of these teams.
pub spec fn State.holds_draft(self, id: Str, teams: [Person], drafted: Draft) -> Bool {
  @saved_batch(id) == drafted.batch
    and @saved_controls(id) == drafted.controls
    and drafted.fates.size == teams.size
    and every at, team in teams { @saved_fates(id, team) == drafted.fates[at] }
}

// main.stet lets only closing call this, so what's proved there is true of every saved draft.
pub fn State.save_draft(edit self, id: Str, teams: [Person], drafted: Draft) {
  require drafted.fates.size == teams.size
  claim @holds_draft(id, teams, drafted)
  claim @batches.differs_only_at(old @batches, id) and (old @batches).row(id) is none
  claim @controls.differs_only_at(old @controls, id) and (old @controls).row(id) is none
  claim identical(@saved_batch(id), some(drafted.batch))
  claim every key: (Text, Text) {
    identical(@fates.row(key), (old @fates).row(key))
      or (key.0 == id and (old @fates).row(key) is none)
  }

  for at, team in teams {
    invariant every done in 0..at { @saved_fates(id, teams[done]) == drafted.fates[done] }

    @fates.insert((id, team.id), Private(id, drafted.fates[at]))
  }

  @batches.insert(id, Private(id, drafted.batch))
  @controls.insert(id, Private(id, drafted.controls))
}

// The teams that have sealed a list. That's no secret, though the lists are.
pub fn State.sealed_teams(self, round_id: Str, terms: Terms) -> List<Person> {
  claim result == @teams_with_lists(round_id, terms)

  terms.teams.filter(team => @lists.has((round_id, team.id)))
}

pub fn State.has_every_list(self, round_id: Str, terms: Terms) -> Bool {
  terms.teams.all(team => @lists.has((round_id, team.id)))
}
