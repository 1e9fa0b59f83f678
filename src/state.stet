// The stored data, and the rules that every change to it has to pass.
import server/private_rows { Private }
import server/saved_state { Tx }
import server/store
import ./catalog { Catalog }
import ./round { Round }

const max_rounds_per_organizer = 100

pub data RoundIndexes { organizer: store.Index<Text>, person: store.Index<Text> }

pub RoundIndexes is store.Indexes<Text, Private<Round>> {
  fn add_keys(edit self, _id: Text, stored: Private<Round>) {
    @organizer.add(stored.read_for_index(@organizer).terms.organizer.id)
    for person in stored.read_for_index(@person).terms.people() { @person.add(person.id) }
  }
}

// Every row is keyed by its round's id, which is also its `Private` owner.
pub type State {
  pub rounds: store.Table<Text, Private<Round>, store.InMemory, RoundIndexes> = store.Table(),
  pub catalogs: store.Table<Text, Private<Catalog>> = store.Table(),
}

pub State is store.Tables

pub const database = saved_state.Database<State>.new()

pub State is saved_state.Stored {
  keeps_members = true

  fn rules(_before: State, after: State, edit tx: Tx) {
    State { rounds, catalogs: _ } = after  // A new table won't compile until it's listed here.

    tx.guard_rule(
      "an organizer has at most 100 rounds",
      rounds.count_by(it => it.organizer, tx.user_id) <= max_rounds_per_organizer,
      message: "You have organized too many rounds.",
    )
  }
}
