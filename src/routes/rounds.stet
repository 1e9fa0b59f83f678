// Announcing a round.
import error
import json { Json }
import server/http { Created, Reply, Request, Response, SignedIn }
import server/private_rows { Private }
import server/saved_state { Tx }
import server/verbs { Verbs }
import /src/round {
  Cents, Limits, max_teams, Person, Places, Round, SampleSize, Solubility, Stage, Terms, Title,
}
import /src/state { database }

pub fn add_routes(edit router: http.Router<Text>) { router.write("POST /rounds", announce) }

type TeamNames = List<Text> where 2 <= it.size <= max_teams, "must name 2 to 50 teams"

data NewRound is Json {
  title: Title,
  lab: Text,
  teams: TeamNames,
  closes_at: Moment,
  places: Places,
  budget_cents: Cents,
  max_per_family: Places,
  sample_mg: SampleSize,
  success_um: Solubility,
  min_depth: Places,
}

data RoundReply is Json {
  id: Text,
  stage: Stage,
  title: Text,
  organizer: Text,
  lab: Text,
  teams: List<Text>,
  closes_at: Moment,
  places: Int,
  budget_cents: Int,
  max_per_family: Int,
  sample_mg: Int,
  success_um: Solubility,
  min_depth: Int,
}

fn announce(caller: SignedIn<Text>, request: Request, new: NewRound) -> Response {
  database.write(request, caller, (state, tx) => {
    round = Round { terms: new.terms(tx) }
    id = tx.new_id()
    state.rounds.insert(id, Private(id, round))
    Created(describe(id, round)).respond()
  })
}

// Fails unless a round could be run on these terms.
fn NewRound.terms(self, tx: Tx) -> Terms {
  if @closes_at <= tx.now {
    fail bad_field("closes_at", "closes_at must be in the future")
  }

  if @min_depth > @places {
    fail bad_field("min_depth", "min_depth can't be more than places")
  }

  organizer = tx.members.get(tx.user_id) else panic("a signed-in caller is a member")
  var teams = List<Person>()
  for at, name in @teams { teams.push(person_named(tx, name, "teams[{at}]")) }

  terms = Terms {
    title: @title,
    organizer: Person { id: tx.user_id, name: organizer.name },
    lab: person_named(tx, @lab, "lab"),
    teams,
    closes_at: @closes_at,
    limits: Limits {
      places: @places,
      budget_cents: @budget_cents,
      max_per_family: @max_per_family,
      sample_mg: @sample_mg,
    },
    success_um: @success_um,
    min_depth: @min_depth,
  }

  error.check(terms.has_one_role_each(), "nobody may have two roles in a round", code: "two_roles")
  terms
}

fn person_named(tx: Tx, name: Str, field: Str) -> Person {
  member = tx.members.by_name(name) else fail bad_field(field, "no member has this name")
  Person { id: member.id, name: member.name }
}

fn bad_field(field: Str, take reason: error.Sentence) -> error.Error {
  error.with_field(error.bad_request(reason), field)
}

fn describe(id: Str, round: Round) -> RoundReply {
  terms = round.terms
  RoundReply {
    id,
    stage: round.stage,
    title: terms.title,
    organizer: terms.organizer.name,
    lab: terms.lab.name,
    teams: terms.teams.map(team => team.name),
    closes_at: terms.closes_at,
    places: terms.limits.places,
    budget_cents: terms.limits.budget_cents,
    max_per_family: terms.limits.max_per_family,
    sample_mg: terms.limits.sample_mg,
    success_um: terms.success_um,
    min_depth: terms.min_depth,
  }
}
