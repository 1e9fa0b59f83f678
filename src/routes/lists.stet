// Sealing a team's ranked list, and reading one.
import error
import json { Json }
import server/http { Created, Reply, Request, Response, SignedIn }
import server/private_rows { Private }
import server/saved_state { Tx }
import server/verbs { Verbs }
import /src/access
import /src/catalog { RankedList }
import /src/draft { Fate }
import /src/round { Person, Round }
import /src/state { database, State }
import ./refusals { bad_field }

pub fn add_routes(edit router: http.Router<Text>) {
  // A list may rank the whole catalog.
  router.with(
    http.Options { max_body: 2 << 20 },
    group => group.write("POST /rounds/:id/lists", seal),
  )
  router.read("GET /rounds/:id/lists/:team", show)
}

data NewList is Json { compounds: RankedList }
data SealedReply is Json { size: Int }

fn seal(caller: SignedIn<Text>, request: Request, id: Str, new: NewList) -> Response {
  database.write(request, caller, (state, tx) => {
    save_list(edit state, tx, id, new.compounds)
    Created(SealedReply { size: new.compounds.size }).respond()
  })
}

fn save_list(edit state: State, tx: Tx, id: Str, list: RankedList) {
  claim if succeeds {
    state.saved_round(id) is some(round) and any team in round.terms.teams {
      team.id == tx.user_id and state.saved_list(id, team) == list
    }
  }

  // A compound that the draft couldn't find would keep the round from ever closing.
  claim if succeeds {
    state.saved_catalog(id) is some(saved) and every code in list { saved.has(code) }
  }

  viewer = access.viewer_for(state, tx.user_id, id)
  viewer.require_role(:team)
  if state.lists.has((id, tx.user_id)) {
    fail error.conflict("your list is already sealed", code: "already_sealed")
  }

  if not viewer.round.takes_lists(tx.now) {
    fail error.conflict("the round has closed", code: "closed")
  }

  if list.size < viewer.round.terms.min_depth {
    fail bad_field("compounds", "a list that's shorter than min_depth could never be ranked")
  }

  catalog = access.catalog(state, viewer)
  if list.find_where(code => not catalog.has(code)) is some(at) {
    fail bad_field("compounds[{at}]", "this compound isn't in the catalog")
  }

  state.lists.insert((id, tx.user_id), Private(id, list))
}

// `fate` is left out until the results are in.
pub data EntryReply is Json { compound: Text, fate: Text? }
pub data ListReply is Json { team: Text, entries: List<EntryReply> }

fn show(caller: SignedIn<Text>, request: Request, id: Str, team: Str) -> ListReply {
  // This finds a name as announcing does, so both take the same spellings.
  member = error.found(database.members().any_by_name(team))
  database.read(request, state => list_for(state, caller.id, id, member.id))
}

pub fn list_for(state: State, member_id: Str, id: Str, team_id: Str) -> ListReply {
  claim if succeeds {
    state.saved_round(id) is some(round) and any author in round.terms.teams {
      author.id == team_id
        and result.team == author.name
        and shows_list(result, state, round, id, author)
    }
  }

  viewer = access.viewer_for(state, member_id, id)
  author = error.found(viewer.round.terms.teams.first_where(person => person.id == team_id))
  list = access.list(state, viewer, author.id)
  fates = access.fates(state, viewer, author.id)
  entries = List.filled_by(list.size, at => {
    EntryReply { compound: list[at], fate: fates.map(all => fate_name(all[at])) }
  })

  ListReply { team: author.name, entries }
}

// Whether a reply has its author's own list, in order, and once the results are in its own fates.
spec fn shows_list(reply: ListReply, state: State, round: Round, id: Str, author: Person) -> Bool {
  list = state.saved_list(id, author) else return false
  fates = if round.stage is :reported { state.saved_fates(id, author) } else { none }
  reply.entries.size == list.size and every at, entry in reply.entries {
    entry.compound == list[at]
      and if fates?.get(at) is some(fate) {
        entry.fate == fate_name(fate)
      } else {
        entry.fate is none
      }
  }
}

fn fate_name(fate: Fate) -> Text {
  match fate {
    :ordered => "ordered"
    :shared => "shared"
    :left_out(obstacle) => obstacle.name
  }
}
