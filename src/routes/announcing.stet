// Announcing a round.
part true_announcement

import error
import json { Json }
import server/http { Created, Reply, Request, Response, SignedIn }
import server/private_rows { Private }
import server/saved_state { Tx }
import server/verbs { Verbs }
import /src/access
import /src/catalog { Catalog, Compound, max_compounds }
import /src/round {
  Cents, ControlCount, Limits, max_teams, Person, Places, Round, SampleSize, Solubility, Terms,
  Title,
}
import /src/seed
import /src/state { database, State }
import ./earlier_rounds
import ./refusals { bad_field }
import ./rounds { CatalogEntry, round_for }

pub fn add_routes(edit router: http.Router<Text>) {
  // The largest catalog is about 7 MB.
  router.with(http.Options { max_body: 10 << 20, cpu: 1s }, group => {
    group.write("POST /rounds", announce)
  })
}

type TeamNames = List<Text> where 2 <= it.size <= max_teams, "must name 2 to 50 teams"

// A reply gives times in UTC, and RFC 3339 has four digits for the year.
const year_10000 = Moment.from_seconds(253_402_300_800)
type Deadline = Moment where it < year_10000, "must be before the year 10000, in UTC"

type CatalogEntries = List<CatalogEntry>
  where 1 <= it.size <= max_compounds, "must have 1 to 10,000 compounds"

data NewRound is Json {
  title: Title,
  lab: Text,
  teams: TeamNames,
  closes_at: Deadline,
  places: Places,
  budget_cents: Cents,
  max_per_family: Places,
  sample_mg: SampleSize,
  success_um: Solubility,
  min_depth: Places,
  controls: ControlCount = 0,
  catalog: CatalogEntries,
  earlier_rounds: List<Text> = [],
}

fn announce(caller: SignedIn<Text>, request: Request, sent: http.Later<NewRound>) -> Response {
  // Anyone else is refused whatever their terms are. That's done in a write, so that a repeat of an
  // announcement from before they were unlisted still gets its first reply.
  if not access.may_announce(database.members(), caller.id) {
    return database.write(request, caller, (_, _) => fail access.not_organizer())
  }

  new = sent.read()
  catalog = catalog_of(new.catalog)
  database.write(request, caller, (state, tx) => {
    // This asks again of the change's own members and user, which is what the store's rule is
    // about. Its proof knows nothing of what was asked before the change.
    if not access.may_announce(tx.members, tx.user_id) { fail access.not_organizer() }
    id = tx.new_id()
    save_round(edit state, tx, id, new, catalog)
    Created(round_for(state, tx.user_id, id)).respond()
  })
}

// The catalog is built beforehand, since other writers wait for a change.
fn save_round(edit state: State, tx: Tx, id: Str, new: NewRound, catalog: Catalog) {
  proved require has_entries(catalog, new.catalog)
  claim if succeeds {
    state.saved_round(id) is some(round)
      and state.saved_catalog(id) is some(saved)
      and new.has_numbers_of(round.terms)
      and is_ready_for_lists(round, saved)
      and new.has_catalog_left(saved, catalog, old state)
      and pays_for_nothing_twice(saved, old state, new.earlier_rounds)
      and earlier_rounds.are_organized_by(old state, new.earlier_rounds, tx.user_id)
  }

  claim if succeeds { adds_one_round(old state, state, id) } else { identical(state, old state) }

  terms = new.terms(tx)
  left = earlier_rounds.catalog_after(state, tx.user_id, new.earlier_rounds, catalog)
  if left.size < terms.min_depth {
    fail bad_field("min_depth", "min_depth can't be more than the compounds that are left")
  }

  state.rounds.insert(id, Private(id, Round { terms }))
  state.catalogs.insert(id, Private(id, left))
}

// Fails unless a round could be run on these terms.
fn NewRound.terms(self, tx: Tx) -> Terms {
  claim if succeeds { @has_numbers_of(result) }
  claim if succeeds {
    result.has_one_role_each() and result.organizer.id == tx.user_id
  }

  if @closes_at <= tx.now {
    fail bad_field("closes_at", "closes_at must be in the future")
  }

  if @min_depth > @places {
    fail bad_field("min_depth", "min_depth can't be more than places")
  }

  if @controls >= @places {
    fail bad_field("controls", "controls must be fewer than places")
  }

  organizer = tx.members.get(tx.user_id) else panic("a signed-in caller is a member")
  var teams = List<Person>()
  for at, name in @teams { teams.push(person_named(tx, name, "teams[{at}]")) }

  terms = Terms(
    title: @title,
    organizer: Person { id: tx.user_id, name: organizer.name },
    lab: person_named(tx, @lab, "lab"),
    teams: teams,
    closes_at: @closes_at,
    seed: seed.draw(),
    limits: Limits {
      places: @places,
      budget_cents: @budget_cents,
      max_per_family: @max_per_family,
      sample_mg: @sample_mg,
    },
    success_um: @success_um,
    min_depth: @min_depth,
    controls: @controls,
  )

  error.check(terms.has_one_role_each(), "nobody may have two roles in a round", code: "two_roles")
  terms
}

fn person_named(tx: Tx, name: Str, field: Str) -> Person {
  // No name is ever confirmed here, so one that looks like an email address is found like any
  // other.
  member = tx.members.any_by_name(name) else fail bad_field(field, "no member has this name")
  Person { id: member.id, name: member.name }
}

// Fails if an id comes twice.
fn catalog_of(entries: [CatalogEntry]) -> Catalog {
  claim if succeeds { has_entries(result, entries) }

  var catalog = Catalog()
  for at, entry in entries {
    if catalog.has(entry.id) {
      fail bad_field("catalog[{at}].id", "this id is already used")
    }

    catalog[entry.id] = Compound {
      family: entry.family,
      cost_cents: entry.cost_cents,
      stock_mg: entry.stock_mg,
      structure: entry.structure,
    }
  }

  catalog
}
