// Who may see and do what. Handlers look inside rows only through these functions.
import error
import server/members { Members }
import server/private_rows { Private, Reader }
import ./catalog { Catalog, RankedList }
import ./draft { Fate }
import ./measurement { Results }
import ./organizers
import ./plate { Batch }
import ./round { Role, Round }
import ./state { State }

// A listed name is looked up among the members, so it takes the spellings that a login does.
pub fn may_announce(members: Members, member_id: Str) -> Bool {
  match organizers.chosen() {
    :anyone => true
    :only(names) => names.any(name => members.any_by_name(name)?.id == member_id)
  }
}

pub fn not_organizer() -> error.Error {
  error.forbidden("only a listed organizer may announce a round", code: "not_organizer")
}

// Someone who takes part in a round, with the round as it stands. The reader is private, so that
// a handler can't read a row for itself.
pub check Viewer {
  reader: Reader,
  pub readonly member_id: Text,
  pub readonly role: Role,
  pub readonly round: Round,
}

// To anyone who has no part in it, a round doesn't exist.
pub fn viewer_for(state: State, member_id: Str, round_id: Str) -> Viewer {
  claim if succeeds {
    result.reader.owner == round_id and result.member_id == member_id
  }

  claim if succeeds { identical(state.saved_round(round_id), some(result.round)) }
  claim if succeeds { result.round.terms.role_of(member_id) == result.role }

  reader = private_rows.read_as(round_id)
  stored = error.found(state.rounds.get(round_id))
  round = stored.read(reader) else panic("a row is owned by its round")
  role = error.found(round.terms.role_of(member_id))
  Viewer { reader, member_id, role, round }
}

// None unless the member organized this round, whether or not it exists.
pub fn organizer_viewer_for(state: State, member_id: Str, round_id: Str) -> Viewer? {
  viewer = viewer_for(state, member_id, round_id) catch error.Error { status: 404, .. } {
    return none
  }

  if viewer.role is :organizer { viewer } else { none }
}

pub fn Viewer.round_id(self) -> Str { @reader.owner }

pub fn Viewer.require_role(self, role: Role) {
  if @role != role {
    fail error.forbidden("that isn't your part in this round", code: "wrong_role")
  }
}

// Everyone in a round may read its catalog.
pub fn catalog(state: State, viewer: Viewer) -> Catalog {
  viewer.open(state.catalogs.get(viewer.round_id()) else panic("a round has a catalog"))
}

// Only its own team may read a list until the results are in, and then everyone in the round may.
pub fn list(state: State, viewer: Viewer, team_id: Str) -> RankedList {
  claim if succeeds {
    team_id == viewer.member_id or viewer.round.stage is :reported
  }

  if team_id != viewer.member_id and viewer.round.stage is not :reported {
    fail error.forbidden("this list is sealed until the results are in", code: "sealed")
  }

  viewer.open(error.found(state.lists.get((viewer.round_id(), team_id))))
}

// The batch gives away the tops of the lists, so teams don't see it until the results are in.
pub fn batch(state: State, viewer: Viewer) -> Batch {
  claim if succeeds { viewer.role is not :team or viewer.round.stage is :reported }

  viewer.refuse_if_void()
  if viewer.role is :team and viewer.round.stage is not :reported {
    fail error.forbidden("teams see the order once the results are in", code: "sealed")
  }

  if viewer.round.stage is :open { fail error.conflict("the round is still open", code: "open") }
  viewer.open(state.batches.get(viewer.round_id()) else panic("this stage has a batch"))
}

// What the draft did with a team's list, which tells of its rivals' lists too. So even that team
// gets none until the results are in.
pub fn fates(state: State, viewer: Viewer, team_id: Str) -> List<Fate>? {
  claim if result is not none { viewer.round.stage is :reported }

  if viewer.round.stage is not :reported { return none }
  viewer.open(try state.fates.get((viewer.round_id(), team_id)))
}

pub fn results(state: State, viewer: Viewer) -> Results {
  claim if succeeds {
    identical(state.saved_results(viewer.round_id()), some(result))
  }

  viewer.require_results()
  viewer.open(state.results.get(viewer.round_id()) else panic("a reported round has results"))
}

// The laboratory has to be blind to which compounds are controls, so nobody sees them early.
pub fn controls(state: State, viewer: Viewer) -> List<Text> {
  claim if succeeds { viewer.round.stage is :reported }
  claim if succeeds { result == (state.saved_controls(viewer.round_id()) else []) }

  viewer.require_results()
  viewer.open(state.controls.get(viewer.round_id()) else return [])  // An old batch has no row.
}

// A team that knew the seed would know its turn, and could fit its list to that.
pub fn seed(viewer: Viewer) -> Text {
  claim succeeds == (viewer.round.stage is :reported)

  viewer.require_results()
  viewer.round.terms.secret_seed()
}

fn Viewer.refuse_if_void(self) {
  if @round.stage is :void {
    fail error.conflict("the round is void, since it closed with no contest", code: "void")
  }
}

fn Viewer.require_results(self) {
  @refuse_if_void()
  if @round.stage is not :reported {
    fail error.conflict("the results aren't in yet", code: "no_results")
  }
}

fn Viewer.open<T: Copy>(self, stored: Private<T>) -> T {
  stored.read(@reader) else panic("a row is owned by its round")
}
