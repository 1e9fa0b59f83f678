// Reading a round's terms and its catalog.
import json { Json }
import server/http { Request, SignedIn }
import server/verbs { Verbs }
import /src/access
import /src/catalog { Code, Structure }
import /src/round { Cents, Milligrams, Person, Role, Round, Solubility, Stage }
import /src/state { database, State }

pub fn add_routes(edit router: http.Router<Text>) {
  router.read("GET /rounds/:id", show)
  router.read("GET /rounds/:id/catalog", show_catalog)
}

pub data RoundReply is Json {
  id: Text,
  stage: Stage,
  your_role: Role,
  title: Text,
  organizer: Text,
  lab: Text,
  teams: List<Text>,
  sealed: List<Text>,
  closes_at: Moment,
  seed_sha256: Text,
  places: Int,
  budget_cents: Int,
  max_per_family: Int,
  sample_mg: Int,
  success_um: Solubility,
  min_depth: Int,
  controls: Int,
}

fn show(caller: SignedIn<Text>, request: Request, id: Str) -> RoundReply {
  database.read(request, state => round_for(state, caller.id, id))
}

pub fn round_for(state: State, member_id: Str, id: Str) -> RoundReply {
  claim if succeeds {
    result.id == id and shows_round(result, state, member_id, id)
  }

  viewer = access.viewer_for(state, member_id, id)
  round_reply(id, viewer.round, viewer.role, state.sealed_teams(id, viewer.round.terms))
}

// Whether a reply is about a round that the member takes part in, and is made only of that round's
// own row and of who has sealed a list.
pub spec fn shows_round(reply: RoundReply, state: State, member_id: Str, id: Str) -> Bool {
  round = state.saved_round(id) else return false
  role = round.terms.role_of(member_id) else return false
  reply == round_reply(id, round, role, state.teams_with_lists(id, round.terms))
}

fn round_reply(id: Str, round: Round, role: Role, sealed: [Person]) -> RoundReply {
  terms = round.terms
  RoundReply {
    id,
    stage: round.stage,
    your_role: role,
    title: terms.title,
    organizer: terms.organizer.name,
    lab: terms.lab.name,
    teams: terms.teams.map(team => team.name),
    sealed: sealed.map(team => team.name),
    closes_at: terms.closes_at,
    seed_sha256: terms.seed_sha256(),
    places: terms.limits.places,
    budget_cents: terms.limits.budget_cents,
    max_per_family: terms.limits.max_per_family,
    sample_mg: terms.limits.sample_mg,
    success_um: terms.success_um,
    min_depth: terms.min_depth,
    controls: terms.controls,
  }
}

pub data CatalogEntry is Json {
  id: Code,
  family: Code,
  cost_cents: Cents,
  stock_mg: Milligrams,
  structure: Structure = "",
}

pub data CatalogReply is Json { catalog: List<CatalogEntry> }

fn show_catalog(caller: SignedIn<Text>, request: Request, id: Str) -> CatalogReply {
  database.read(request, state => catalog_for(state, caller.id, id))
}

pub fn catalog_for(state: State, member_id: Str, id: Str) -> CatalogReply {
  catalog = access.catalog(state, access.viewer_for(state, member_id, id))
  CatalogReply {
    catalog: catalog.map((code, compound) => CatalogEntry {
      id: code,
      family: compound.family,
      cost_cents: compound.cost_cents,
      stock_mg: compound.stock_mg,
      structure: compound.structure,
    }),
  }
}
